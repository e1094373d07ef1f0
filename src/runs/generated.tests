// Generated histories, with a run after each step.
import server/scenarios { day, move_clock, read_file, run_command, write_file }
import ../histories { Faults, History }
import ../index { File }
import ../main { on_new_machine }
import ../samples { contents, four_editions, names }
import ./scene { command, listed, stored, waiting, with_server, write_tablet }

type Which = Int where 0 <= it < 6  // a position in `four_editions`
type Reported = Int where 0 <= it <= 4
type Limit = tiny | modest | ample
type Days = Int where 1 <= it <= 31

type Event =
  | prune
  | pass_days(Days)
  | tablet_reports(Reported, Limit)
  | damage(Which)
  | repair(Which)

// The bytes in the cheapest route through these files, found by trying them all.
fn model_cost(files: [File], edition: Int, is_first: Bool = true) -> Int? {
  if edition == 4 { return 0 }
  files
    .filter(file => file.from == edition or (is_first and file.from is none))
    .filter_map(file => model_cost(files, file.to, false).map(rest => rest + file.size))
    .min()
}

fn intact(among: [Text]) -> List<File> {
  four_editions()
    .filter(file => among.has(file.name) and read_file("srv/{file.name}") == contents(file.size))
}

test "the rules hold through any history of reports, damage and repairs" (events: List<Event>)
    with scenarios {
  with_server(() => {
    var edition = 1, limit = 20, today = 0
    write_tablet(edition, limit)
    var last_listed = Map<Text, Int>()
    for event in events.first_items(20) {
      for name in listed() { last_listed[name] = today }
      match event {
        :prune => {}
        :pass_days(days) => {
          move_clock(day * days)
          today += days
          for name in listed() { last_listed[name] = today }
        }
        :tablet_reports(reported, size) => {
          edition = reported
          limit = match size {
            :tiny => 9
            :modest => 19
            :ample => 100
          }

          write_tablet(edition, limit)
        }
        :damage(at) =>
          write_file("srv/{four_editions()[at].name}", "y".repeat(four_editions()[at].size))
        :repair(at) =>
          write_file("srv/{four_editions()[at].name}", contents(four_editions()[at].size))
      }

      if event is not :prune and event is not :pass_days(_) { continue }
      (was_listed, was_stored) = (listed(), stored())
      was_intact = intact(was_listed + waiting())
      result = run_command(command)
      if result.exit_code == 2 {
        expect result.stderr.contains("no sound file")
          and intact(was_listed).all(file => file.to != 4)
        expect listed() == was_listed and stored() == was_stored
        continue
      }

      expect names(intact(listed())) == listed()
      for held in edition..=(if edition == 0 { 0 } else { 4 }) {
        expect model_cost(intact(listed()), held) == model_cost(was_intact, held)
      }

      for name in was_stored {
        if not stored().has(name) { expect today - last_listed[name] >= 30 }
      }
    }
  })
}

test "every run does just what a plain model does, as editions and tablets move on" (
  history: History,
) with scenarios {
  on_new_machine(() => histories.compare_with_model(history))
}

test "the rules hold through any history of runs that are cut off" (
  history: History,
  faults: Faults,
) with scenarios {
  on_new_machine(() => histories.survive_faults(history, faults))
}
