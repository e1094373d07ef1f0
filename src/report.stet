// What a run prints: a line for each thing that it found or did, and then a summary.
import error
import io
import printf
import ./index { File }
import ./inspection { Inspected }
import ./needs { Shortfall }
import ./plan { Plan }
import ./survey { Survey }
import ./tablets { Tablet }

pub type Action = hold | delete | restore | withdraw

// Losing output doesn't stop a run, since its log may be on the full disk that it's about to free.
// The failure waits in `loss` until the work is done.
pub type Report { loss: io.Error? }

pub fn Report.new() -> Report { Report { loss: none } }

// Fails if any of the report couldn't be written.
pub fn Report.finish(self) {
  if @loss is some(cause) {
    fail error.other("the run finished, but its output was lost: {cause}")
  }
}

// Nothing is written after a loss, so what did get out has no gaps.
fn Report.print(edit self, lines: [Text]) {
  if lines.is_empty() or @loss is not none { return }
  io.write_stdout(lines.join("\n") + "\n") catch cause { @loss = cause }
}

pub fn Report.damage(edit self, damaged: [Inspected]) {
  @print(damaged.map(found => {
    damage = found.damage else panic("only damaged files are listed")
    "damaged {found.file.name}: {damage.reason}"
  }))
}

pub fn Report.findings(edit self, plan: Plan) {
  @damage(plan.damaged)
  @print(plan.ahead.map(tablet => {
    "ahead {position(tablet, tablet.edition)}: the newest is {plan.index.newest}"
  }))

  @print(plan.stranded.map(shortfall => "stranded {describe(shortfall)}"))
  @print(plan.at_risk.map(shortfall => "risk {describe(shortfall)}"))
  @actions(:hold, plan.held)
  if not plan.has_fresh_start {
    @print(["warning: no full catalog leads to edition {plan.index.newest}"])
  }
}

fn describe(shortfall: Shortfall) -> Text {
  Shortfall { tablet, price } = shortfall
  reason = if price.cost is some(cost) {
    "its cheapest route is {cost} bytes, and its limit is {tablet.limit}"
  } else {
    "it has no route"
  }

  "{position(tablet, price.edition)}: {reason}"
}

fn position(tablet: Tablet, edition: Int) -> Text {
  "{printf.replace_control_chars(tablet.id)} at edition {edition}"
}

pub fn Report.actions(edit self, action: Action, files: [File]) {
  @print(files.map(file => "{action.name} {file.name}"))
}

pub fn Report.index_changes(edit self, plan: Plan) {
  @actions(:restore, plan.to_restore)
  @actions(:withdraw, plan.to_withdraw)
}

pub fn Report.summary(edit self, survey: Survey, plan: Plan, waiting: [File], deleted: [File]) {
  if not plan.reserve.is_empty() { @print(["reserve: {amount(survey, plan.reserve)}"]) }

  parts = [
    "listed: {amount(survey, plan.index.files)}",
    "waiting: {amount(survey, waiting)}",
    "deleted: {amount(survey, deleted)}",
  ]

  @print([parts.join("; ")])
}

pub fn Report.dry_run_notice(edit self) { @print(["dry run: nothing was changed"]) }

fn amount(survey: Survey, files: [File]) -> Text {
  bytes = survey.bytes_on_disk(files)
  "{files.size.with_noun("file", "files")}, {"{bytes}".with_commas()} bytes"
}
