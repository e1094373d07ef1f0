// Carries out a plan, in an order that's safe to cut off at any point.
import ./folder { Folder }
import ./plan { Plan, Survey }
import ./report

pub fn carry_out(folder: Folder, survey: Survey, plan: Plan) {
  // A file is on record before it leaves the index, so that a crash can't leave it behind for good.
  claim before Folder.save_index(_, saved) {
    saved == plan.index and Folder.save_ledger(_, plan.ledger) returned _
  }

  if plan.index != survey.index or plan.ledger.has_undated() {
    folder.sync_contents(plan.to_restore)  // One may just have been copied from a backup.
    folder.save_ledger(plan.ledger)
    folder.save_index(plan.index)
    report_index_changes(plan)
  }

  // The clock is read only now, when no tablet can get the old index.
  settled = plan.ledger.outside(plan.index).dated(Clock.now())
  if settled != survey.ledger { folder.save_ledger(settled) }
  report.summary(plan.index.files, settled.files())
}

// Prints what `carry_out` would.
pub fn preview(plan: Plan) {
  report_index_changes(plan)
  report.summary(plan.index.files, plan.ledger.outside(plan.index).files())
  Console.print("dry run: nothing was changed")
}

fn report_index_changes(plan: Plan) {
  report.actions(:restore, plan.to_restore)
  report.actions(:withdraw, plan.to_withdraw)
}
