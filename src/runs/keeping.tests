// Files that are named with --keep.
import server/scenarios {
  CommandResult, day, main_host, move_clock, remove_file, run_command, write_file,
}
import ../index { File }
import ../samples { catalog, contents, update }
import ./scene {
  command, holds, lines, listed, preview_and_run, publish, refusal, waiting, with_folder,
  with_server, write_tablet,
}

// The tablet is up to date, so only full-3 is needed. The scene begins after a run that kept
// full-1.
fn with_disputed_catalog(scene: fn()) {
  files: List<File> = [
    catalog(1, 10),
    catalog(2, 11),
    catalog(3, 12),
    update(1, 2, 3),
    update(2, 3, 4),
  ]

  with_folder(3, files, () => {
    write_tablet(3, 20)
    expect preview_and_run("--keep full-1") == CommandResult {
      stdout: lines([
        "withdraw full-2",
        "withdraw 1-2",
        "withdraw 2-3",
        "listed: 2 files, 22 bytes; waiting: 3 files, 18 bytes; deleted: 0 files, 0 bytes",
      ]),
    }

    scene()
  })
}

test "a named file stays listed, without a route onward from it" with scenarios {
  with_disputed_catalog(() => { expect listed() == ["full-1", "full-3"] })
}

test "a named file is restored even if it's due, and naming it twice changes nothing"
    with scenarios {
  named = each("--keep full-1 --keep 1-2 --keep full-1", "--keep 1-2 --keep full-1")
  with_disputed_catalog(() => {
    expect preview_and_run("{named} --grace-days 0") == CommandResult {
      stdout: lines([
        "delete full-2",
        "delete 2-3",
        "restore 1-2",
        "listed: 3 files, 25 bytes; waiting: 0 files, 0 bytes; deleted: 2 files, 15 bytes",
      ]),
    }
  })
}

test "a file that's no longer named is withdrawn, with a new grace period" with scenarios {
  with_disputed_catalog(() => {
    move_clock(day * 30)
    _ = run_command("{command} --keep full-1 --keep 1-2")
    move_clock(day * 30)
    expect preview_and_run("--keep full-1 --grace-days 0") == CommandResult {
      stdout: lines([
        "withdraw 1-2",
        "listed: 2 files, 22 bytes; waiting: 1 file, 3 bytes; deleted: 0 files, 0 bytes",
      ]),
    }

    move_clock(day * 30 - 1s)
    expect not run_command("{command} --keep full-1").stdout.contains("delete 1-2")
    move_clock(1s)
    expect run_command("{command} --keep full-1").stdout.contains("delete 1-2")
  })
}

test "a named file that's damaged is held, and is listed once it's repaired" with scenarios {
  with_disputed_catalog(() => {
    write_file("srv/full-1", contents(4))
    remove_file("srv/1-2")
    options = "--keep full-1 --keep 1-2 --grace-days 0"
    expect preview_and_run(options) == CommandResult {
      exit_code: 1,
      stdout: lines([
        "damaged full-1: its size is wrong",
        "damaged 1-2: it's missing",
        "hold full-1",
        "hold 1-2",
        "delete full-2",
        "delete 2-3",
        "withdraw full-1",
        "listed: 1 file, 12 bytes; waiting: 2 files, 4 bytes; deleted: 2 files, 15 bytes",
      ]),
    }

    move_clock(day * 365)
    changes = main_host().edit_disk(disk => disk.changes_tried)
    expect holds(preview_and_run(options)) == ["full-1", "1-2"]
    expect main_host().edit_disk(disk => disk.changes_tried) == changes

    write_file("srv/full-1", contents(10))
    write_file("srv/1-2", contents(3))
    expect run_command("{command} {options}").exit_code == 0
    expect listed() == ["1-2", "full-1", "full-3"]
  })
}

// Checks that a run with these options only complains of this name, in a dry run too.
fn expect_unknown(options: Str, name: Str) {
  before = main_host().edit_disk(disk => copy disk.files)
  for mode in ["", "--dry-run"] {
    expect run_command("{command} {mode} {options}")
      == refusal("\"{name}\" is neither listed nor waiting, so nothing was changed")
    expect main_host().edit_disk(disk => copy disk.files) == before
  }
}

test "the first name that's neither listed nor waiting stops the run" with scenarios {
  name = each("notes.txt", "index.json", "full", "FULL-1", "srv/full-1", "preço", "--dry-run")
  with_disputed_catalog(() => {
    write_file("srv/notes.txt", "not in the index")
    expect_unknown("--keep full-1 --keep {name} --keep 1-3 --grace-days 0", name)
  })
}

test "a file that has been deleted can't be kept" with scenarios {
  with_disputed_catalog(() => {
    _ = run_command("{command} --keep full-1 --grace-days 0")
    expect_unknown("--keep full-1 --keep full-2", "full-2")
  })
}

test "an unknown name is refused before any damage is reported" with scenarios {
  with_disputed_catalog(() => {
    remove_file("srv/full-3")
    remove_file("srv/2-3")
    expect run_command(command).stdout == "damaged full-3: it's missing\n"
    expect_unknown("--keep 1-3", "1-3")
  })
}

// The tablet needs 1-4, and may need 2-4 and 3-4. The scene begins when full-1 is waiting.
fn with_named_reserve(scene: fn()) {
  files: List<File> = [
    catalog(1, 30),
    catalog(4, 33),
    update(1, 4, 6),
    update(2, 4, 5),
    update(3, 4, 4),
  ]

  with_folder(4, files, () => {
    write_tablet(1, 20)
    expect preview_and_run("--keep 2-4 --keep 1-4") == CommandResult {
      stdout: lines([
        "withdraw full-1",
        "reserve: 1 file, 4 bytes",
        "listed: 4 files, 48 bytes; waiting: 1 file, 30 bytes; deleted: 0 files, 0 bytes",
      ]),
    }

    scene()
  })
}

test "a named file never counts in the reserve" with scenarios {
  with_named_reserve(() => {
    expect not run_command("{command} --keep 2-4 --keep 3-4").stdout.contains("reserve")
  })
}

test "a run that warns restores a named catalog, and still warns" with scenarios {
  with_named_reserve(() => {
    publish(update(5, 6, 2))
    write_tablet(5, 20)
    expect preview_and_run("--keep full-1 --grace-days 0") == CommandResult {
      exit_code: 1,
      stdout: lines([
        "warning: no full catalog leads to edition 6",
        "restore full-1",
        "listed: 6 files, 80 bytes; waiting: 0 files, 0 bytes; deleted: 0 files, 0 bytes",
      ]),
    }
  })
}

test "any name that an index can have can be kept" with scenarios {
  name = each("-n", "--help", "preço,1=2")
  with_server(() => {
    publish(File { ..catalog(2, 95), name })
    expect run_command("{command} --keep {name}").exit_code == 0
    expect listed().has(name) and waiting() == ["2-3", "3-4", "full-1"]
  })
}

test "the help explains --keep" with scenarios {
  with_server(() => { expect run_command("--help").stdout.contains("--keep NAME") })
}
