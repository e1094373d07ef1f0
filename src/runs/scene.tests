// What the tests of whole runs share: ways to set up the folder `srv`, and to look at it afterward.
import io
import server/scenarios {
  CommandResult, day, main_host, move_clock, read_file, run_command, write_file,
}
import ../index { File, Index }
import ../ledger
import ../main { on_new_machine }
import ../samples { catalog, contents, four_editions, names, tablet_entry, tablets_file, update }

pub const command = "srv tablets.json"

pub fn write_index(newest: index.Edition, files: [File]) {
  write_file("srv/index.json", Index { newest, files }.encode())
}

pub fn write_tablets(entries: [Text]) { write_file("tablets.json", tablets_file(entries)) }

pub fn write_tablet(edition: Int, limit: Int, at_most: Int? = none) {
  write_tablets([tablet_entry("recife", edition, limit, at_most)])
}

// Adds a sound file to the folder and the index, as the publisher does.
pub fn publish(file: File) {
  current = current_index()
  write_file("srv/{file.name}", contents(file.size))
  write_index(max(current.newest, file.to), current.files + [file])
}

pub fn current_index() -> Index {
  index.parse(read_file("srv/index.json") else panic("there's always an index"))
}

pub fn listed() -> List<Text> { names(current_index().files) }

pub fn waiting() -> List<Text> {
  names(ledger.parse(read_file("srv/.withdrawn.json") else return []).files())
}

// The names of all the files in the folder, apart from the index and hidden ones.
pub fn stored() -> List<Text> {
  main_host()
    .run_function(() => io.list_names("srv"))
    .filter(name => name != "index.json" and not name.starts_with("."))
}

// What this folder has under each name of `four_editions`, and in its index and its ledger.
pub fn contents_of(folder_name: Str) -> List<Text?> {
  (names(four_editions()) + ["index.json", ".withdrawn.json"]).map(
    name => read_file("{folder_name}/{name}")
  )
}

pub fn index_names_only_stored_files() -> Bool { listed().all(name => stored().has(name)) }

pub fn lines(texts: [Str]) -> Text { texts.map(text => "{text}\n").join("") }

pub fn refusal(message: Str) -> CommandResult {
  CommandResult { exit_code: 2, stderr: "prune-updates: {message}\n" }
}

// The names in the run's `hold` lines.
pub fn holds(result: CommandResult) -> List<Text> {
  result.stdout.lines().filter_map(line => line.strip_prefix("hold ").map(name => Text(name)))
}

// Checks that a dry run leaves the disk alone and prints what a real run then does.
pub fn preview_and_run(options: Str = "") -> CommandResult {
  before = main_host().edit_disk(disk => copy disk.files)
  preview = run_command("{command} {options} --dry-run")
  expect main_host().edit_disk(disk => copy disk.files) == before

  result = run_command("{command} {options}")
  expect preview
    == CommandResult { ..result, stdout: result.stdout + "dry run: nothing was changed\n" }
  result
}

// The scene begins with these files listed, and one tablet that's known to be at edition 1.
pub fn with_folder(newest: index.Edition, files: [File], scene: fn()) {
  on_new_machine(() => {
    for file in files { write_file("srv/{file.name}", contents(file.size)) }
    write_index(newest, files)
    write_tablet(1, 20, at_most: 1)
    scene()
  })
}

pub fn with_server(scene: fn()) { with_folder(4, four_editions(), scene) }

// The scene begins when full-1, 2-3 and 3-4 are due to be deleted.
pub fn with_files_due(scene: fn()) {
  with_server(() => {
    _ = run_command(command)
    move_clock(day * 30)
    scene()
  })
}

// The next run has every kind of work: it deletes full-1 and 2-3, restores 3-4, and withdraws 1-2
// and 2-4.
pub fn with_busy_run(scene: fn()) {
  with_files_due(() => {
    write_tablet(3, 20)
    scene()
  })
}

// Two ties: 1-4 costs as much as full-4, and 2-4 as much as 2-3 and 3-4 together.
pub fn with_tied_routes(scene: fn()) {
  files: List<File> = [
    update(1, 4, 12),
    update(2, 3, 4),
    update(3, 4, 4),
    update(2, 4, 8),
    catalog(4, 12),
  ]

  with_folder(4, files, () => {
    write_tablets([
      tablet_entry("natal", 1, 12, at_most: 1),
      tablet_entry("recife", 2, 8, at_most: 2),
    ])

    scene()
  })
}
