// Generated histories of a server with three tablets, which the tests in runs/ play on main.
import server/scenarios {
  CommandResult, main_host, move_clock, power_loss, read_file, remove_file, run_command, write_file,
}
import ./index { File, Index }
import ./ledger
import ./model
import ./samples { Mishap, catalog, contents, names, tablet_entry, tablets_file, update }
import ./tablets { Tablet }

// Sizes and limits are close together, so that ties and exact fits are common.
type UpdateSize = Int where 0 <= it <= 4
type CatalogSize = Int where 0 <= it <= 9, it == 0 or it >= 6
type Limit = Int where 0 <= it <= 9
type Behind = Int where -1 <= it <= 4
type Leeway = Int where 0 <= it <= 3  // from a report's edition to its `at_most`
type Who = Int where 0 <= it < 3
type Which = Int where 0 <= it < 12  // counts back from the latest file

data Release { catalog: CatalogSize?, step: UpdateSize, skip: UpdateSize? }
data TabletReport { behind: Behind, limit: Limit, leeway: Leeway? }

type Change =
  | nothing
  | publish(Release)
  | publish_after_gap(Release)  // The edition before it is never listed.
  | report(Who, TabletReport)
  | damage(Which, Mishap)
  | repair(Which)
  | list_again(Which)

table Grace | days: Int {
  no_grace  | 0
  short     | 2
  usual     | 30
}

table Pause | days: Int {
  a_day     | 1
  no_pause  | 0
  two_days  | 2
  a_month   | 29
}

type Keep = no_names | two_names(Which, Which)  // They may be the same.

pub data Step { change: Change, pause: Pause, grace: Grace, says_cheapest: Bool, keep: Keep }
pub data History { releases: [Release; 4], reports: [TabletReport; 3], steps: [Step; 12] }

// - `withdrawn_on`: the day on which each waiting file's grace period should have started.
// - `written`: the files that the publisher has written since the last run that changed anything.
// - `was_held`: the files that that run held.
type Server {
  newest: Int = 0,
  published: List<File> = [],
  fleet: List<Tablet> = [],
  today: Int = 0,
  withdrawn_on: Map<Text, Int> = Map(),
  written: Set<Text> = Set(),
  was_held: List<File> = [],
}

fn listed_files() -> List<File> {
  index.parse(read_file("srv/index.json") else return []).files
}

fn waiting_files() -> List<File> {
  ledger.parse(read_file("srv/.withdrawn.json") else return []).files()
}

fn is_stored(file: File) -> Bool { read_file("srv/{file.name}") is not none }
fn is_intact(file: File) -> Bool { read_file("srv/{file.name}") == contents(file.size) }
fn is_sound(file: File) -> Bool { is_intact(file) and model.can_be_on_route(file) }

fn stored_size(file: File) -> Int {
  (read_file("srv/{file.name}") else panic("the file is stored")).size
}

// The report's line for a file that isn't sound.
fn damage_line(file: File) -> Text {
  stored = read_file("srv/{file.name}") else return "damaged {file.name}: it's missing"
  if is_intact(file) { return "damaged {file.name}: it's empty" }
  "damaged {file.name}: its {if stored.size == file.size { "checksum" } else { "size" }} is wrong"
}

fn Server.start(history: History) -> Server {
  var server = Server {}
  for release in history.releases { server.apply(:publish(release)) }
  for who in 0..3 {
    server.fleet.push(Tablet { id: "t{who}", edition: 0, limit: 0 })
  }

  for who, report in history.reports { server.apply(:report(who, report)) }
  server
}

fn Server.stored_files(self) -> List<File> { @published.filter(is_stored) }

fn Server.known(self) -> List<File> {
  named = listed_files() + waiting_files()
  @published.filter(file => named.has(file))
}

fn Server.write(edit self, file: File, text: Str) {
  write_file("srv/{file.name}", text)
  @written.add(file.name)
}

fn Server.list(edit self, file: File) {
  @write(file, contents(file.size))
  var files = listed_files()
  files.push_unique(file)

  // A publisher has to make its edit durable. Here a new file is, but one that's written in place
  // would be lost along with a rename that a failed run never synced.
  remove_file("srv/index.json")
  write_file("srv/index.json", Index { newest: @newest, files }.encode())
}

fn Server.pick(self, which: Which) -> File {
  files = @known()
  if files.is_empty() { @published[0] } else { files[files.size - 1 - which % files.size] }
}

fn Server.apply(edit self, change: Change) {
  match change {
    :nothing => {}
    :publish(release) => {
      @newest += 1
      var files = List<File>()
      if release.catalog is not none or @newest == 1 {
        files.push(catalog(@newest, release.catalog else 6))
      }

      if @newest > 1 { files.push(update(@newest - 1, @newest, release.step)) }
      if @newest > 2 and release.skip is some(size) {
        files.push(update(@newest - 2, @newest, size))
      }

      for file in files { @list(file) }
      @published.append(files)
    }
    :publish_after_gap(release) => {
      @newest += 1
      @apply(:publish(release))
    }
    :report(who, report) => {
      edition = max(@newest - report.behind, 0)
      at_most = report.leeway.map(leeway => edition + leeway)
      @fleet[who] = Tablet { id: "t{who}", edition, limit: report.limit, at_most }
      entries = @fleet.map(one => tablet_entry(one.id, one.edition, one.limit, one.at_most))
      write_file("tablets.json", tablets_file(entries))
    }
    :damage(which, damage) => {
      file = @pick(which)
      match damage {
        :missing => remove_file("srv/{file.name}")
        :wrong_size => @write(file, contents(file.size + 1))
        :wrong_checksum => @write(file, "y".repeat(file.size))
      }
    }
    :repair(which) => {
      broken = @known().filter(file => not is_intact(file))
      if broken.is_empty() { return }
      file = broken[which % broken.size]
      @write(file, contents(file.size))
    }
    :list_again(which) => @list(@published[@published.size - 1 - which % @published.size])
  }
}

fn Server.named(self, keep: Keep) -> List<File> {
  match keep {
    :no_names => []
    :two_names(one, other) => [@pick(one), @pick(other)]
  }
}

// Makes the step's change, lets its days pass, and returns its command line.
fn Server.prepare(edit self, step: Step) -> Text {
  @apply(step.change)
  move_clock(24h * step.pause.days)
  @today += step.pause.days
  cheapest = if step.says_cheapest { " --cheapest" } else { "" }
  keep = @named(step.keep).map(file => " --keep {file.name}").join("")
  "srv tablets.json --grace-days {step.grace.days}{cheapest}{keep}"
}

fn labeled(action: Str, files: [File]) -> List<Text> { files.map(file => "{action} {file.name}") }

// The first two words of each line.
fn headings(output: Str) -> List<Text> {
  output.lines().map(line => line.words().list().first_items(2).join(" ").replace(":", "")).sorted()
}

// The summary's words for these files, given the size of each one that was on the disk.
fn amount(files: [File], sizes: Map<Text, Int>) -> Text {
  bytes = files.filter_map(file => sizes.get(file.name)).sum()
  "{files.size.with_noun("file", "files")}, {bytes} bytes"
}

// Checks each run's index, ledger, deletions, report and exit code against the model's.
pub fn compare_with_model(history: History) {
  var server = Server.start(history)
  for step in history.steps {
    command = server.prepare(step)
    (was_listed, was_waiting, was_stored) = (listed_files(), waiting_files(), server.stored_files())
    (known, named) = (server.known(), server.named(step.keep))
    sound = known.filter(is_sound)
    listed_damage = was_listed.filter(file => not sound.has(file)).map(damage_line)
    sizes = Map.of(was_stored, file => (Text(file.name), stored_size(file)))
    result = run_command(command)

    // However a run ends, it begins by naming each listed file that's damaged.
    expect result.stdout.starts_with(listed_damage.map(line => "{line}\n").join(""))
    if not sound.any(file => file.to == server.newest) {
      expect result.exit_code == 2 and result.stderr.contains("no sound file")
      expect result.stdout.lines().size == listed_damage.size
      expect (listed_files(), waiting_files(), server.stored_files())
        == (was_listed, was_waiting, was_stored)
      continue
    }

    choice = model.choose(known, was_listed, sound, server.newest, server.fleet, named)
    as_reported = server.fleet.map(tablet => Tablet { ..tablet, at_most: tablet.edition })
    kept_anyway = model.choose(known, was_listed, sound, server.newest, as_reported, named).kept
    reserve = choice.kept.filter(file => not kept_anyway.has(file))
    var deleted = List<File>(), withdrawn_on = Map<Text, Int>()
    for file in known.filter(file => not choice.kept.has(file)) {
      if was_listed.has(file)
          or server.was_held.has(file)
          or (server.written.has(file.name) and was_stored.has(file)) {
        withdrawn_on[file.name] = server.today
      } else if not choice.has_catalog
          or choice.held.has(file)
          or server.today - server.withdrawn_on[file.name] < step.grace.days {
        withdrawn_on[file.name] = server.withdrawn_on[file.name]
      } else {
        deleted.push(file)
      }
    }

    expect names(listed_files()) == names(choice.kept)
    expect names(waiting_files()) == withdrawn_on.keys().sorted()
    expect names(server.stored_files()) == names(was_stored.filter(file => not deleted.has(file)))

    damaged =
      known.filter(file => not sound.has(file) and (was_listed.has(file) or choice.held.has(file)))
    ahead = server.fleet
      .filter(tablet => tablet.edition > server.newest)
      .map(tablet => "ahead {tablet.id} at edition {tablet.edition}: the newest is {server.newest}")
    expect result.stdout.lines()[damaged.size..].first_items(ahead.size).join("\n")
      == ahead.join("\n")

    var alarms = labeled("damaged", damaged)
      + headings(ahead.join("\n"))
      + choice.stranded.map(id => "stranded {id}")
    if not choice.has_catalog { alarms.push("warning no") }
    var expected = alarms
      + headings(choice.risks.join("\n"))
      + labeled("hold", choice.held)
      + labeled("delete", deleted)
      + labeled("restore", choice.kept.filter(file => not was_listed.has(file)))
      + labeled("withdraw", was_listed.filter(file => not choice.kept.has(file)))
      + ["listed {choice.kept.size}"]
    if not reserve.is_empty() {
      expected.push("reserve {reserve.size}")
      expect result.stdout.contains("reserve: {amount(reserve, sizes)}\nlisted: ")
    }

    expect headings(result.stdout) == expected.sorted()
    expect result.stdout.lines().filter(line => line.starts_with("risk ")).join("\n")
      == choice.risks.join("\n")
    expect result.stdout.lines().last()
      == "listed: {amount(choice.kept, sizes)}; waiting: {amount(waiting_files(), sizes)}; deleted: {amount(deleted, sizes)}"
    expect result.exit_code == if alarms.is_empty() { 0 } else { 1 }

    server.withdrawn_on = withdrawn_on
    server.written = Set()
    server.was_held = choice.held
  }
}

// A fault comes after this many of the run's changes to the disk, if it makes that many.
type Changes = Int where 0 <= it <= 32
pub type Fault = power_cut(Changes) | disk_error(Changes) | no_fault
pub type Faults = [Fault; 12]

pub fn run_with_fault(command: Str, fault: Fault) -> CommandResult {
  main_host().edit_disk(disk => match fault {
    :power_cut(changes) => disk.power_loss_after = changes
    :disk_error(changes) => disk.failing_changes = [changes]
    :no_fault => {}
  })

  result = run_command(command)
  if fault is :power_cut(_) { power_loss() }
  main_host().edit_disk(disk => {
    disk.power_loss_after = -1
    disk.failing_changes = []
  })

  result
}

// No model can say how far a failed run got, so this only checks that no harm is done.
pub fn survive_faults(history: History, faults: Faults) {
  var server = Server.start(history), last_listed = Map<Text, Int>()

  // the indexes that failed runs have replaced since the last success
  var replaced = List<List<File>>()
  for at, step in history.steps {
    command = server.prepare(step)
    (was_listed, was_known, was_stored) = (listed_files(), server.known(), server.stored_files())
    (was_usable, named) = (was_listed.filter(is_sound), server.named(step.keep))
    had_catalog = model.cost(was_known.filter(is_sound), 0, server.newest) is not none
    for file in was_listed { last_listed[file.name] = server.today }
    exit_code = run_with_fault(command, faults[at]).exit_code

    // A power cut may undo a save that was reported to have failed.
    is_undone =
      faults[at] is :power_cut(_) and listed_files() != was_listed and replaced.has(listed_files())
    if exit_code != 2 {
      replaced.clear()
    } else if listed_files() != was_listed {
      replaced.push(was_listed)
    }

    expect is_undone or listed_files() == was_listed or listed_files().all(is_sound)
    expect server.stored_files().all(file => server.known().has(file))
    for file in was_stored.filter(file => not is_stored(file)) {
      expect not listed_files().has(file) and not named.has(file)
      expect server.today - last_listed[file.name] >= step.grace.days
    }

    if not had_catalog {
      expect server.stored_files() == was_stored
      expect is_undone or was_usable.all(file => listed_files().has(file))
    }

    for tablet in server.fleet {
      for edition in model.may_hold(tablet, was_known, server.newest) {
        if not is_undone and model.cost(was_usable, edition, server.newest) is some(before) {
          expect model.can_afford(listed_files().filter(is_sound), edition, server.newest, before)
        }

        // A repair would do as much for it as before the run.
        if model.cost(was_known, edition, server.newest) is some(repaired) {
          budget = max(repaired, tablet.limit)
          expect model.can_afford(server.known(), edition, server.newest, budget)
        }
      }
    }
  }

  // Once the damage is repaired and there's a new catalog, two runs leave nothing waiting.
  for file in server.known() { server.write(file, contents(file.size)) }
  server.apply(:publish(Release { catalog: 9, step: 1, skip: none }))
  for _ in 0..2 {
    expect run_command("srv tablets.json").stderr == ""
    move_clock(24h * 30)
  }

  expect names(server.stored_files()) == names(listed_files()) and waiting_files().is_empty()
}

// Two editions are published, and the runs after them meet a disk error each, and then a power cut.
pub fn publish_between_faults(first_error: Changes) {
  release = Release { catalog: none, step: 1, skip: 1 }
  quiet = Step {
    change: :nothing,
    pause: :a_day,
    grace: :no_grace,
    says_cheapest: false,
    keep: :no_names,
  }

  var steps = [quiet; 12], faults: Faults = [:no_fault; 12]
  (steps[5].change, steps[6].change) = (:publish(release), :publish(release))
  (faults[5], faults[6], faults[7]) = (:disk_error(first_error), :disk_error(0), :power_cut(0))
  reports = [TabletReport { behind: 0, limit: 0, leeway: none }; 3]
  survive_faults(History { releases: [release; 4], reports, steps }, faults)
}
