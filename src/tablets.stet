// What the tablets last reported.
import json { Json }

// - `edition`: the one that it held when it reported, or `index.no_edition`.
// - `limit`: the most bytes that it may download to catch up.
// - `at_most`: the latest edition that it can be holding now, if that's known.
pub data Tablet { id: Text, edition: NonNegative, limit: NonNegative, at_most: Int? = none }
  where edition <= (at_most else edition), "`at_most` can't be less than `edition`"

pub type NonNegative = Int where it >= 0, "can't be negative"

// An empty list is more likely a failed export than a company with no tablets.
data TabletsFile { tablets: List<Tablet> } where not tablets.is_empty(), "no tablets are listed"

TabletsFile is Json

// Skips fields that it doesn't know, since reports say more than this program needs.
pub fn parse(source: [u8]) -> List<Tablet> {
  json.decode_strict<TabletsFile>(source, ignores_unknown_names: true).tablets
}
