// These tests run the real main on a simulated machine. They try a plain run, the command line and
// the input that stops a run. Those in runs/ try the rest, with a file for each subject.
import server/scenarios {
  CommandResult, main_host, read_file, remove_file, run_command, write_file,
}
import ./samples { catalog, contents, four_editions, names, update }
import ./runs/scene {
  command, lines, listed, preview_and_run, refusal, stored, waiting, with_files_due, with_folder,
  with_server, write_index, write_tablet,
}

// Only this file can name main, so the tests in runs/ reach it through here.
pub fn on_new_machine(scene: fn()) { scenarios.run(main, autostart: false, scene) }

test "files that no tablet needs are withdrawn" with scenarios {
  with_server(() => {
    expect run_command(command) == CommandResult {
      stdout: lines([
        "withdraw full-1",
        "withdraw 2-3",
        "withdraw 3-4",
        "listed: 3 files, 115 bytes; waiting: 3 files, 104 bytes; deleted: 0 files, 0 bytes",
      ]),
    }

    expect listed() == ["1-2", "2-4", "full-4"]
    expect waiting() == ["2-3", "3-4", "full-1"]
    expect stored() == names(four_editions())
  })
}

test "--cheapest is accepted, and changes nothing" with scenarios {
  with_server(() => {
    write_tablet(1, 100)
    expect run_command("{command} --dry-run --cheapest") == run_command("{command} --dry-run")
    expect run_command("{command} --cheapest").exit_code == 0
    expect listed() == ["1-2", "2-4", "3-4", "full-4"]
  })
}

test "a newest edition that no file leads to stops the run" with scenarios {
  with_server(() => {
    write_index(40, four_editions())
    expect run_command(command)
      == refusal("no sound file leads to edition 40, so nothing was changed")
  })
}

test "a run that finds no sound file for the newest edition names the damaged ones" with scenarios {
  options = each("", "--dry-run")
  with_folder(3, [update(1, 2, 9), catalog(2, 17), update(2, 3, 8)], () => {
    remove_file("srv/1-2")
    write_file("srv/2-3", contents(4))
    before = main_host().edit_disk(disk => copy disk.files)
    expect run_command("{command} {options}") == CommandResult {
      ..refusal("no sound file leads to edition 3, so nothing was changed"),
      stdout: lines(["damaged 1-2: it's missing", "damaged 2-3: its size is wrong"]),
    }

    expect main_host().edit_disk(disk => copy disk.files) == before
  })
}

test "a file that can't be read stops the run, and isn't taken for damaged" with scenarios {
  with_server(() => {
    main_host().edit_disk(disk => disk.denied = ["srv/2-4"])
    expect run_command(command) == refusal(`"srv/2-4": access is denied`)
  })
}

test "input that can't be used stops the run" with scenarios {
  with_server(() => {
    expect run_command("nowhere tablets.json") == refusal(`"nowhere": no such file or folder`)
    write_index(3, four_editions())
    expect run_command(command)
      == refusal(`"srv/index.json": "full-4" leads past the newest edition`)
    write_file("tablets.json", `{"tablets":[]}`)
    expect run_command(command) == refusal(`"tablets.json": no tablets are listed`)
  })
}

test "a report whose `at_most` is before its edition stops the run" with scenarios {
  with_server(() => {
    write_tablet(3, 20, at_most: 2)
    expect run_command(command)
      == refusal("\"tablets.json\": \"tablets[0]\": `at_most` can't be less than `edition`")
    expect listed() == names(four_editions())
  })
}

test "a wrong command line is refused, with a pointer to the help" with scenarios {
  with_server(() => {
    expect run_command("{command} --dearest") == refusal("unknown option --dearest (see --help)")
    expect listed() == names(four_editions())
  })
}

test "a second run has nothing to do, and writes nothing" with scenarios {
  with_server(() => {
    _ = run_command(command)
    changes = main_host().edit_disk(disk => disk.changes_tried)
    expect run_command(command).stdout
      == "listed: 3 files, 115 bytes; waiting: 3 files, 104 bytes; deleted: 0 files, 0 bytes\n"
    expect main_host().edit_disk(disk => disk.changes_tried) == changes
  })
}

test "a dry run shows the withdrawals" with scenarios {
  with_server(() => { expect preview_and_run().stdout.contains("withdraw full-1") })
}

test "a damaged ledger stops the run, and isn't overwritten" with scenarios {
  with_server(() => {
    write_file("srv/.withdrawn.json", `{"entries":[`)
    expect run_command(command).exit_code == 2
    expect read_file("srv/.withdrawn.json") == `{"entries":[`
    expect listed() == names(four_editions())
  })
}

test "a ledger that can't be read stops the run, and isn't taken for empty" with scenarios {
  with_files_due(() => {
    main_host().edit_disk(disk => disk.denied = ["srv/.withdrawn.json"])
    expect run_command(command) == refusal(`"srv/.withdrawn.json": access is denied`)
  })
}

test "an index that has a name twice stops the run" with scenarios {
  with_folder(2, [catalog(1, 10), catalog(2, 10), catalog(1, 10)], () => {
    expect run_command(command) == refusal(`"srv/index.json": "full-1" is listed twice`)
  })
}
