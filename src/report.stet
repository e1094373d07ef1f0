// What a run prints: a line for each thing that it found or did, and then a summary.
import printf
import ./index { File }
import ./plan { Plan }

pub type Action = hold | delete | restore | withdraw

pub fn findings(plan: Plan) {
  for found in plan.damaged {
    damage = found.damage else panic("only damaged files are listed")
    Console.print("damaged {found.file.name}: {damage.reason}")
  }

  for stranded in plan.stranded {
    tablet = stranded.tablet
    reason = if stranded.cost is some(cost) {
      "its cheapest route is {cost} bytes, and its limit is {tablet.limit}"
    } else {
      "it has no route"
    }

    Console.print(
      "stranded {printf.replace_control_chars(tablet.id)} at edition {tablet.edition}: {reason}"
    )
  }

  actions(:hold, plan.held)
  if not plan.has_fresh_start {
    Console.print("warning: no full catalog leads to edition {plan.index.newest}")
  }
}

pub fn actions(action: Action, files: [File]) {
  for file in files { Console.print("{action.name} {file.name}") }
}

pub fn summary(listed: [File], waiting: [File], deleted: [File]) {
  Console.print("listed: {amount(listed)}; waiting: {amount(waiting)}; deleted: {amount(deleted)}")
}

fn amount(files: [File]) -> Text {
  bytes = files.sum(file => i128(file.size))
  "{files.size.with_noun("file", "files")}, {"{bytes}".with_commas()} bytes"
}
