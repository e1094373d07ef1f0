// What the tablets last reported.
import json { Json }

// - `edition`: the one that it holds, or `index.no_edition`.
// - `limit`: the most bytes that it may download to catch up.
pub data Tablet { id: Text, edition: NonNegative, limit: NonNegative }

pub type NonNegative = Int where it >= 0, "can't be negative"

// An empty list is more likely a failed export than a company with no tablets.
data Reports { tablets: List<Tablet> } where not tablets.is_empty(), "no tablets are listed"

Reports is Json

// Skips fields that it doesn't know, since reports say more than this program needs.
pub fn parse(source: [u8]) -> List<Tablet> {
  json.decode_strict<Reports>(source, ignores_unknown_names: true).tablets
}

test "other fields are skipped" {
  expect parse(`{"tablets":[{"id":"a","edition":0,"limit":9,"battery":80}]}`)
    == [Tablet { id: "a", edition: 0, limit: 9 }]
}

test "reports that are empty, incomplete or out of range are refused" {
  source = each(
    "",
    `{"tablets":[]}`,
    `{"tablets":[{"id":"a","edition":1,"limit":9}`,
    `{"tablets":[{"id":"a","limit":9}]}`,
    `{"tablets":[{"id":"a","edition":1}]}`,
    `{"tablets":[{"id":"a","edition":1,"limit":-1}]}`,
  )

  expect parse(source) fails json.Error { .. }
}
