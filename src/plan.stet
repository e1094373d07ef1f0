// Works out all that a run will do, before it does any of it.
import ./index { File, Index, no_edition }
import ./inspection { Inspected, sound_files }
import ./ledger { Ledger, Withdrawal }
import ./needs { Preference, Stranded, has_route }
import ./tablets { Tablet }

// What a run finds: the index, the ledger, and the state of each listed file.
pub data Survey { index: Index, ledger: Ledger, inspected: List<Inspected> }

pub data Plan {
  index: Index,
  ledger: Ledger,  // safe to save beside either the old index or the new
  to_withdraw: List<File>,
  damaged: List<Inspected>,
  stranded: List<Stranded>,
  has_fresh_start: Bool,
}

// With a mistyped edition, or an upload that failed, no file would seem to be needed.
pub data NewestIsUnreachable { newest: Int }

pub NewestIsUnreachable is Shown {
  fn text(self) -> LogLine {
    "no sound file leads to edition {@newest}, so nothing was changed"
  }
}

pub fn make(survey: Survey, tablets: [Tablet], preference: Preference) -> Plan {
  claim fails == not sound_files(survey.inspected).any(file => file.to == survey.index.newest)
  claim if succeeds { result.index.newest == survey.index.newest }

  // Rule 1: no tablet loses its route.
  claim if succeeds {
    every tablet in tablets {
      if has_route(
        sound_files(survey.inspected),
        tablet.edition,
        survey.index.newest,
        tablet.limit,
      ) {
        has_route(result.index.files, tablet.edition, survey.index.newest, tablet.limit)
      }
    }
  }

  // Rule 2: the new index has no damaged file, so no route can have one.
  claim if succeeds {
    every file in result.index.files {
      any found in survey.inspected { found.file == file and found.damage is none }
    }
  }

  newest = survey.index.newest
  sound = sound_files(survey.inspected)
  if not sound.any(file => file.to == newest) { fail NewestIsUnreachable { newest } }

  kept = Index { newest, files: needs.needed(sound, newest, tablets, preference) }
  kept_names = kept.names()
  to_withdraw = survey.index.files.filter(file => not kept_names.has(file.name))
  entries = survey.ledger.outside(survey.index).entries
    + to_withdraw.map(file => Withdrawal { file, since: none })
  Plan {
    index: kept,
    ledger: Ledger { entries },
    to_withdraw,
    damaged: survey.inspected.filter(found => found.damage is not none),
    stranded: needs.stranded(sound, newest, tablets),
    has_fresh_start: kept.files.any(file => file.start() == no_edition),
  }
}

pub fn Plan.needs_attention(self) -> Bool {
  not @damaged.is_empty() or not @stranded.is_empty() or not @has_fresh_start
}
