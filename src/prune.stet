// Carries out a plan, in an order that's safe to cut off at any point:
//
// 1. Sync the index, so that a power cut can't bring back an older one.
// 2. Save the ledger, if a held file has a date to lose.
// 3. Delete the files that are due.
// 4. Save the ledger and then the index, if the index needs saving.
// 5. Read the clock, and save the ledger with the new dates.
import ./folder { Folder }
import ./index { File }
import ./ledger { Ledger, Withdrawal }
import ./plan { Plan }
import ./report { Report }
import ./survey { Survey }
import ./watch { IndexWatch }

pub data NotAllDeleted { count: Int }

pub NotAllDeleted is Shown {
  fn text(self) -> LogLine { "{@count} of the files that were due couldn't be deleted" }
}

pub spec fn was_deleted(file: File) -> Bool {
  any Folder.delete(_, entry) returned _ { entry.file == file }
}

// Whether this ledger has each file that the plan leaves waiting, with a date unless it's held.
pub spec fn is_settled(settled: Ledger, plan: Plan) -> Bool {
  every planned in plan.ledger.entries {
    plan.index.lists(planned.file.name)
      or was_deleted(planned.file)
      or any entry in settled.entries {
        entry.file == planned.file
          and (entry.since is not none or plan.held.has(entry.file))
          and entry.modified == planned.modified
          and (planned.since is none or entry.since == planned.since)
      }
  }
}

type Work = nothing | without_index | with_index

// An undated file calls for a save of the index even if that hasn't changed, because a grace period
// only starts once this run has saved an index without the file (rule 4). The entry may be left
// from a run that failed while it saved the index, and the ledger doesn't say how far that got.
fn work_for(survey: Survey, plan: Plan, held: Set<File>) -> Work {
  if plan.index != survey.index or plan.ledger.has_undated(held) { return :with_index }
  if plan.to_delete.is_empty() and plan.ledger == survey.ledger { :nothing } else { :without_index }
}

pub fn carry_out(edit folder: Folder, survey: Survey, plan: Plan, edit report: Report) {
  claim never uses files except [
    files.read,
    Folder.confirm_index,
    Folder.delete,
    Folder.sync_names,
    Folder.sync_contents,
    Folder.save_ledger,
    Folder.save_index,
  ]

  // A file is on record before it leaves the index, so that a crash can't leave it behind for good.
  claim before Folder.save_index(_, saved) {
    saved == plan.index
      and any Folder.save_ledger(_, recorded) returned _ {
        every entry in plan.ledger.entries {
          recorded.entries.has(entry) or any due in plan.to_delete { due.file == entry.file }
        }
      }
  }

  claim before Folder.delete(_, entry) {
    plan.to_delete.has(entry) and Folder.confirm_index returned _
  }

  claim before Folder.save_index(_, _) {
    every Folder.delete(_, entry) returned _ { plan.to_delete.has(entry) }
  }

  // Rule 10: the index is checked anew before each deletion, and a failed check ends the run.
  claim before Folder.delete(_, _) {
    IndexWatch.check returned _
      and IndexWatch.check never failed
      and (after Folder.delete(_, _) returned _ { IndexWatch.check returned _ })
      and after Folder.delete(_, _) failed _ { IndexWatch.check returned _ }
  }

  claim before IndexWatch.check(watch, _, _, _) {
    watch.expects_same_as(old folder.watch) or Folder.save_index returned _
  }

  claim before Folder.save_index(_, _) { IndexWatch.check never failed }
  claim if succeeds {
    IndexWatch.check never failed
      and after Folder.delete(_, _) returned _ { IndexWatch.check returned _ }
  }

  // The ledger drops a file that's listed, so the index mustn't be one that a failed run never
  // synced.
  claim before Folder.save_ledger(_, _) { Folder.confirm_index returned _ }

  // A power cut can't bring back a file that the ledger has dropped, or spoil a restored one.
  claim before Folder.save_ledger(_, _) {
    after Folder.delete(_, _) returned _ { Folder.sync_names returned _ }
  }

  claim before Folder.save_index(_, _) { Folder.sync_contents(_, plan.to_restore) returned _ }

  // Rule 5: only the plan puts a file in the ledger.
  claim before Folder.save_ledger(_, saved) {
    every entry in saved.entries { plan.ledger.has(entry.file) }
  }

  // Rule 4: a new date is the clock's, read after the last save of the index.
  claim before Folder.save_ledger(_, saved) {
    every entry in saved.entries {
      if entry.since is some(since) {
        plan.ledger.entries.has(entry)
          or (not plan.index.lists(entry.file.name)
            and not plan.held.has(entry.file)
            and Folder.save_index(_, plan.index) returned _
            and last Clock.now returned since)
      }
    }
  }

  claim before Folder.save_index(_, _) { Clock.now never called }

  // A file that the new index lists has lost any date that it had, before tablets can see it again.
  claim before Folder.save_index(_, _) {
    Folder.save_ledger returned _
      and every Folder.save_ledger(_, recorded) returned _ {
        every entry in recorded.entries { plan.ledger.entries.has(entry) }
      }
  }

  // Rule 6: a run that succeeds has done all that was planned.
  claim if succeeds {
    plan.index == survey.index or Folder.save_index(_, plan.index) returned _
  }

  claim if succeeds {
    every entry in plan.to_delete { Folder.delete(_, entry) returned _ }
  }

  // Every withdrawn file that's still there is then in the ledger, with a date unless it's held.
  claim if succeeds or fails NotAllDeleted {
    (Folder.save_ledger never called and is_settled(survey.ledger, plan))
      or (last Folder.save_ledger(_, saved) returned _ and is_settled(saved, plan))
  }

  held = Set.of(plan.held)
  work = work_for(survey, plan, held)
  if work is :nothing {
    prove is_settled(survey.ledger, plan)
    folder.check_index()
    return report.summary(survey, plan, plan.ledger.outside(plan.index).files(), [])
  }

  folder.confirm_index()
  clear_held_dates(folder, survey, plan, held)

  // This comes before the other saves, since a full disk has no room for them until it's done.
  deleted = delete_all(edit folder, plan.to_delete, edit report)
  remaining = plan.ledger.without(deleted)
  if work is :with_index { replace_index(edit folder, plan, remaining, edit report) }

  // The clock is read only now, when no tablet can get the old index.
  settled = remaining.outside(plan.index).dated(Clock.now(), held)
  prove is_settled(settled, plan)
  folder.save_ledger(settled)

  folder.check_index()
  report.summary(survey, plan, settled.files(), deleted)
  if deleted.size < plan.to_delete.size {
    fail NotAllDeleted { count: plan.to_delete.size - deleted.size }
  }
}

// Deleting can take a while, and a run that's cut off then mustn't leave a held file its date. If
// this fails, as on a full disk, the later saves try again and report it.
fn clear_held_dates(folder: Folder, survey: Survey, plan: Plan, held: Set<File>) {
  if survey.ledger.dates_any(held) {
    folder.save_ledger(plan.ledger) catch _ {}
  }
}

// The ledger is saved first, so that each file is on record before it leaves the index, and has
// lost its date before it goes back in.
fn replace_index(edit folder: Folder, plan: Plan, remaining: Ledger, edit report: Report) {
  folder.sync_contents(plan.to_restore)  // One may just have been copied from a backup.
  folder.save_ledger(remaining)
  folder.save_index(plan.index)
  report.index_changes(plan)
}

// Returns the files that are gone. One that can't be deleted doesn't hold up the rest, but a change
// to the index does, since it may list any of them again.
fn delete_all(edit folder: Folder, due: [Withdrawal], edit report: Report) -> List<File> {
  claim if succeeds {
    every file in result {
      any entry in due { entry.file == file }
    }
  }

  claim if succeeds {
    every file in result { was_deleted(file) }
  }

  claim if succeeds and result.size >= due.size {
    every entry in due { Folder.delete(_, entry) returned _ }
  }

  claim if succeeds { IndexWatch.check never failed }

  if due.is_empty() { return [] }

  var deleted = List<File>()
  for done, entry in due {
    invariant deleted.size <= done
    invariant deleted.size < done or every i in 0..done { Folder.delete(_, due[i]) returned _ }

    folder.check_index(is_between_deletions: done > 0)
    folder.delete(entry) catch e {
      Log.line("prune-updates: {e}")
      continue
    }

    report.actions(:delete, [entry.file])
    deleted.push(entry.file)
  }

  folder.sync_names()
  deleted
}

// Prints what `carry_out` would.
pub fn preview(survey: Survey, plan: Plan, edit report: Report) {
  due = plan.to_delete.map(entry => entry.file)
  report.actions(:delete, due)
  report.index_changes(plan)
  waiting = plan.ledger.without(due).outside(plan.index).files()
  report.summary(survey, plan, waiting, due)
  report.dry_run_notice()
}
