// Builds the next ledger, and so decides which waiting files keep the dates of their withdrawal.
import ./index { File, Index }
import ./ledger { Ledger, Withdrawal }
import ./survey { Survey }

pub spec fn was_withdrawn_for(ledger: Ledger, name: Str, grace: Duration, now: Moment) -> Bool {
  any entry in ledger.entries {
    entry.file.name == name and entry.since is some(since) and now - since >= grace
  }
}

// Whether this entry has the date that the ledger had for its file, and nothing has restarted that.
pub spec fn is_carried_over(survey: Survey, entry: Withdrawal) -> Bool {
  any was in survey.ledger.entries {
    was.file == entry.file and was.since == entry.since and survey.is_undisturbed(was)
  }
}

// Has an entry for each file that's out of the old index or the new. A file that's in either has no
// date, so its grace period can't run while tablets may see it. Nor has one that's held.
pub fn next_ledger(survey: Survey, kept: Index, held: Set<File>) -> Ledger {
  claim every entry in result.entries {
    if entry.since is not none {
      not kept.lists(entry.file.name)
        and not held.has(entry.file)
        and is_carried_over(survey, entry)
    }
  }

  claim every was in survey.ledger.entries {
    if survey.is_undisturbed(was) and not kept.lists(was.file.name) and not held.has(was.file) {
      any entry in result.entries { entry.file == was.file and entry.since == was.since }
    }
  }

  claim every found in survey.inspected {
    result.has(found.file) or (survey.index.lists(found.file.name) and kept.lists(found.file.name))
  }

  claim every entry in result.entries {
    any found in survey.inspected { found.file == entry.file }
  }

  claim result.names_differ()

  (old_names, new_names) = (survey.index.names(), kept.names())
  earlier = Map.of(survey.ledger.entries, entry => (Text(entry.file.name), entry))

  var entries = List<Withdrawal>()
  for done, found in survey.inspected {
    invariant every entry in entries {
      any i in 0..done { survey.inspected[i].file == entry.file }
    }

    invariant every was in survey.ledger.entries {
      every i in 0..done {
        if survey.inspected[i].file == was.file
            and survey.is_undisturbed(was)
            and not kept.lists(was.file.name)
            and not held.has(was.file) {
          any entry in entries { entry.file == was.file and entry.since == was.since }
        }
      }
    }

    name = found.file.name
    if old_names.has(name) and new_names.has(name) { continue }
    is_listed = old_names.has(name) or new_names.has(name)
    since = if not is_listed
        and not held.has(found.file)
        and earlier.get(name) is some(was)
        and not was.is_replaced(found.modified) {
      was.since
    } else {
      none
    }

    entries.push(Withdrawal { file: found.file, since, modified: found.modified })
  }

  Ledger { entries }
}
