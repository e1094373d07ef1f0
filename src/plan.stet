// Works out all that a run will do, before it does any of it.
import ./index { File, Index, no_edition }
import ./inspection { Inspected, sound_files }
import ./ledger { Ledger, Withdrawal }
import ./needs { Preference, Stranded, has_route }
import ./tablets { Tablet }

// What a run finds: the index, the ledger, and the state of each file that either names.
pub data Survey { index: Index, ledger: Ledger, inspected: List<Inspected> }

pub data Plan {
  index: Index,
  ledger: Ledger,  // safe to save beside either the old index or the new
  to_withdraw: List<File>,
  to_restore: List<File>,  // withdrawn earlier, and needed again
  damaged: List<Inspected>,
  stranded: List<Stranded>,
  has_fresh_start: Bool,
}

// With a mistyped edition, or an upload that failed, no file would seem to be needed.
pub data NewestIsUnreachable { newest: Int }

pub NewestIsUnreachable is Shown {
  fn text(self) -> LogLine {
    "no sound file leads to edition {@newest}, so nothing was changed"
  }
}

pub fn make(survey: Survey, tablets: [Tablet], preference: Preference) -> Plan {
  claim fails == not sound_files(survey.inspected).any(file => file.to == survey.index.newest)
  claim if succeeds { result.index.newest == survey.index.newest }

  // Rule 1: no tablet loses its route.
  claim if succeeds {
    every tablet in tablets {
      if has_route(
        sound_files(survey.inspected),
        tablet.edition,
        survey.index.newest,
        tablet.limit,
      ) {
        has_route(result.index.files, tablet.edition, survey.index.newest, tablet.limit)
      }
    }
  }

  // Rule 2: the new index has no damaged file, so no route can have one.
  claim if succeeds {
    every file in result.index.files {
      any found in survey.inspected { found.file == file and found.damage is none }
    }
  }

  newest = survey.index.newest
  sound = sound_files(survey.inspected)
  if not sound.any(file => file.to == newest) { fail NewestIsUnreachable { newest } }

  kept = Index { newest, files: needs.needed(sound, newest, tablets, preference) }
  (old_names, new_names) = (survey.index.names(), kept.names())
  Plan {
    index: kept,
    ledger: next_ledger(survey, kept),
    to_withdraw: survey.index.files.filter(file => not new_names.has(file.name)),
    to_restore: kept.files.filter(file => not old_names.has(file.name)),
    damaged: survey.inspected.filter(
      found => found.damage is not none and old_names.has(found.file.name)
    ),
    stranded: needs.stranded(sound, newest, tablets),
    has_fresh_start: kept.files.any(file => file.start() == no_edition),
  }
}

// Has an entry for each file that's out of the old index or the new. A file that's in either has no
// date, so its grace period can't run while tablets may see it.
fn next_ledger(survey: Survey, kept: Index) -> Ledger {
  (old_names, new_names) = (survey.index.names(), kept.names())
  earlier = Map.of(survey.ledger.entries, entry => (Text(entry.file.name), entry))
  var entries = List<Withdrawal>()
  for found in survey.inspected {
    name = found.file.name
    if old_names.has(name) and new_names.has(name) { continue }
    is_listed = old_names.has(name) or new_names.has(name)
    since = if is_listed { none } else { earlier.get(name)?.since }
    entries.push(Withdrawal { file: found.file, since })
  }

  Ledger { entries }
}

pub fn Plan.needs_attention(self) -> Bool {
  not @damaged.is_empty() or not @stranded.is_empty() or not @has_fresh_start
}
