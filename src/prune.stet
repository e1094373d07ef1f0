// Carries out a plan, in an order that's safe to cut off at any point.
import ./folder { Folder }
import ./index { File }
import ./ledger { Withdrawal }
import ./plan { Plan }
import ./report { Report }
import ./survey { Survey }

pub data NotAllDeleted { count: Int }

pub NotAllDeleted is Shown {
  fn text(self) -> LogLine { "{@count} of the files that were due couldn't be deleted" }
}

pub fn carry_out(folder: Folder, survey: Survey, plan: Plan, edit report: Report) {
  claim never uses files except [
    Folder.confirm_index,
    Folder.delete,
    Folder.sync_names,
    Folder.sync_contents,
    Folder.save_ledger,
    Folder.save_index,
  ]

  // A file is on record before it leaves the index, so that a crash can't leave it behind for good.
  claim before Folder.save_index(_, saved) {
    saved == plan.index
      and any Folder.save_ledger(_, recorded) returned _ {
        every entry in plan.ledger.entries {
          recorded.entries.has(entry) or any due in plan.to_delete { due.file == entry.file }
        }
      }
  }

  claim before Folder.delete(_, entry) {
    plan.to_delete.has(entry) and Folder.confirm_index returned _
  }

  // This comes first, since a full disk has no room for the saves until it's done.
  deleted = delete_all(folder, plan.to_delete, edit report)
  remaining = plan.ledger.without(deleted)

  if plan.index != survey.index or plan.ledger.has_undated() {
    folder.sync_contents(plan.to_restore)  // One may just have been copied from a backup.
    folder.save_ledger(remaining)
    folder.save_index(plan.index)
    report.index_changes(plan)
  }

  // The clock is read only now, when no tablet can get the old index.
  settled = remaining.outside(plan.index).dated(Clock.now())
  if settled != survey.ledger { folder.save_ledger(settled) }
  report.summary(plan.index.files, settled.files(), deleted)
  if deleted.size < plan.to_delete.size {
    fail NotAllDeleted { count: plan.to_delete.size - deleted.size }
  }
}

// Returns the files that are gone. One that can't be deleted doesn't hold up the rest.
fn delete_all(folder: Folder, due: [Withdrawal], edit report: Report) -> List<File> {
  claim if succeeds {
    every file in result {
      any entry in due { entry.file == file }
    }
  }

  if due.is_empty() { return [] }

  folder.confirm_index()
  var deleted = List<File>()
  for entry in due {
    folder.delete(entry) catch e {
      Log.line("prune-updates: {e}")
      continue
    }

    report.actions(:delete, [entry.file])
    deleted.push(entry.file)
  }

  folder.sync_names()
  deleted
}

// Prints what `carry_out` would.
pub fn preview(plan: Plan, edit report: Report) {
  due = plan.to_delete.map(entry => entry.file)
  report.actions(:delete, due)
  report.index_changes(plan)
  report.summary(plan.index.files, plan.ledger.without(due).outside(plan.index).files(), due)
  report.dry_run_notice()
}
