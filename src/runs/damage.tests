// Damaged files, empty catalogs, and runs that find no catalog leading to the newest edition.
import server/scenarios { CommandResult, day, move_clock, remove_file, run_command, write_file }
import ../index { File }
import ../samples { Mishap, catalog, contents, tablet_entry, update }
import ./scene {
  command, holds, lines, listed, preview_and_run, publish, refusal, stored, waiting, with_files_due,
  with_folder, with_server, write_index, write_tablet, write_tablets,
}

test "a route goes around a damaged file" with scenarios {
  damage = each(Mishap.all)
  with_server(() => {
    match damage {
      :missing => remove_file("srv/2-4")
      :wrong_size => write_file("srv/2-4", contents(9))
      :wrong_checksum => write_file("srv/2-4", contents(9) + "y")
    }

    waiting_bytes = match damage {
      :missing => 90
      :wrong_size => 99
      :wrong_checksum => 100
    }

    expect run_command(command) == CommandResult {
      exit_code: 1,
      stdout: lines([
        "damaged 2-4: {damage.reason}",
        "withdraw full-1",
        "withdraw 2-4",
        "listed: 4 files, 119 bytes; waiting: 2 files, {waiting_bytes} bytes; deleted: 0 files, 0 bytes",
      ]),
    }
  })
}

test "withdrawn files stand in for a damaged one, until it's repaired" with scenarios {
  with_server(() => {
    _ = run_command(command)
    write_file("srv/2-4", "")
    expect run_command(command).exit_code == 1
    expect listed() == ["1-2", "2-3", "3-4", "full-4"]
    expect run_command(command).exit_code == 0

    write_file("srv/2-4", contents(10))
    expect run_command(command).exit_code == 0
    expect listed() == ["1-2", "2-4", "full-4"]
  })
}

test "a withdrawn file that has been damaged doesn't come back" with scenarios {
  with_server(() => {
    _ = run_command(command)
    write_file("srv/3-4", "y".repeat(9))
    write_tablet(3, 20)
    expect run_command(command).stdout.contains("stranded recife")
    expect listed() == ["full-4"]
  })
}

test "a damaged file that nobody needs is deleted like any other" with scenarios {
  with_server(() => {
    write_file("srv/full-1", "")
    remove_file("srv/2-3")
    expect run_command("{command} --grace-days 0").exit_code == 1
    expect run_command("{command} --grace-days 0").exit_code == 0
    expect stored() == listed() and waiting().is_empty()
  })
}

test "the summary counts the bytes that are on the disk, and none for a missing file"
    with scenarios {
  files: List<File> = [
    catalog(1, 17),
    catalog(2, 17),
    catalog(3, 17),
    update(1, 2, 9),
    update(2, 3, 8),
  ]
  with_folder(3, files, () => {
    remove_file("srv/full-1")
    write_file("srv/full-2", contents(4))
    write_file(
      "tablets.json",
      `{"tablets":[{"id":"natal","edition":1,"limit":100},{"id":"olinda","edition":2,"limit":100}]}`,
    )

    expect preview_and_run() == CommandResult {
      exit_code: 1,
      stdout: lines([
        "damaged full-1: it's missing",
        "damaged full-2: its size is wrong",
        "withdraw full-1",
        "withdraw full-2",
        "withdraw 1-2",
        "listed: 2 files, 25 bytes; waiting: 3 files, 13 bytes; deleted: 0 files, 0 bytes",
      ]),
    }

    move_clock(day * 30)
    expect preview_and_run() == CommandResult {
      stdout: lines([
        "delete full-1",
        "delete full-2",
        "delete 1-2",
        "listed: 2 files, 25 bytes; waiting: 0 files, 0 bytes; deleted: 3 files, 13 bytes",
      ]),
    }
  })
}

// The export of full-4 has failed, and it's listed with the true checksum of no bytes.
fn with_empty_catalog(scene: fn()) {
  files: List<File> = [
    catalog(3, 30),
    update(1, 2, 5),
    update(2, 3, 5),
    catalog(4, 0),
    update(3, 4, 5),
  ]

  with_folder(4, files, () => {
    write_tablet(1, 20)
    scene()
  })
}

test "an empty catalog is damaged, costs no good file, and isn't held for repair" with scenarios {
  with_empty_catalog(() => {
    expect preview_and_run() == CommandResult {
      exit_code: 1,
      stdout: lines([
        "damaged full-4: it's empty",
        "withdraw full-4",
        "listed: 4 files, 45 bytes; waiting: 1 file, 0 bytes; deleted: 0 files, 0 bytes",
      ]),
    }

    write_tablet(1, 12)
    expect preview_and_run("--grace-days 0") == CommandResult {
      exit_code: 1,
      stdout: lines([
        "stranded recife at edition 1: its cheapest route is 15 bytes, and its limit is 12",
        "delete full-4",
        "listed: 4 files, 45 bytes; waiting: 0 files, 0 bytes; deleted: 1 file, 0 bytes",
      ]),
    }
  })
}

test "a catalog that's listed as empty keeps any other reason, and still isn't held"
    with scenarios {
  is_missing = each(true, false)
  with_empty_catalog(() => {
    if is_missing { remove_file("srv/full-4") } else { write_file("srv/full-4", contents(30)) }
    write_tablet(1, 12)
    result = run_command(command)
    expect result.stdout.lines()[0]
      == "damaged full-4: {if is_missing { "it's missing" } else { "its size is wrong" }}"
    expect holds(result).is_empty()
  })
}

test "an empty catalog that's named is held, like any damaged file" with scenarios {
  with_empty_catalog(() => {
    for _ in 0..2 {
      result = run_command("{command} --keep full-4 --grace-days 0")
      expect result.stdout.starts_with(lines(["damaged full-4: it's empty", "hold full-4"]))
      expect listed() == ["1-2", "2-3", "3-4", "full-3"]
    }
  })
}

test "good files come back once a bad catalog is unlisted and deleted, as README.md says"
    with scenarios {
  with_server(() => {
    publish(File { ..catalog(4, 1), name: "cut-short" })
    expect run_command(command).exit_code == 0 and listed() == ["cut-short"]
    write_index(4, [])
    remove_file("srv/cut-short")
    expect run_command(command).exit_code == 0 and listed() == ["1-2", "2-4", "full-4"]
  })
}

test "a run stops if only an empty catalog leads to the newest edition" with scenarios {
  with_folder(2, [catalog(1, 30), catalog(2, 0)], () => {
    write_tablets([tablet_entry("natal", 1, 50), tablet_entry("olinda", 7, 50)])
    expect run_command(command) == CommandResult {
      ..refusal("no sound file leads to edition 2, so nothing was changed"),
      stdout: "damaged full-2: it's empty\n",
    }
  })
}

test "a folder with no catalog is reported" with scenarios {
  with_server(() => {
    write_index(4, [update(3, 4, 9)])
    result = run_command(command)
    expect result.exit_code == 1
    expect result.stdout.starts_with(lines([
      "stranded recife at edition 1: it has no route",
      "warning: no full catalog leads to edition 4",
    ]))
  })
}

test "the updates after a damaged catalog stay listed, if it's the only one" with scenarios {
  with_server(() => {
    write_index(4, [catalog(1, 90), update(1, 2, 5), update(2, 3, 5), update(2, 4, 10)])
    write_tablet(4, 0)
    write_file("srv/full-1", "")
    for _ in 0..2 {
      expect run_command("{command} --grace-days 0").exit_code == 1
    }

    expect listed() == ["1-2", "2-3", "2-4"] and waiting() == ["full-1"]
  })
}

test "a gap in the updates costs no file, and pruning goes on once it's filled" with scenarios {
  with_folder(4, [catalog(3, 17), catalog(4, 25), update(3, 4, 17)], () => {
    write_tablet(3, 100)
    _ = run_command(command)
    publish(update(5, 6, 8))
    for _ in 0..2 {
      move_clock(day * 30)
      expect preview_and_run() == CommandResult {
        exit_code: 1,
        stdout: lines([
          "stranded recife at edition 3: it has no route",
          "warning: no full catalog leads to edition 6",
          "listed: 3 files, 50 bytes; waiting: 1 file, 17 bytes; deleted: 0 files, 0 bytes",
        ]),
      }
    }

    publish(update(4, 5, 8))
    expect run_command(command) == CommandResult {
      stdout: lines([
        "delete full-3",
        "listed: 4 files, 58 bytes; waiting: 0 files, 0 bytes; deleted: 1 file, 17 bytes",
      ]),
    }
  })
}

test "a run that warns withdraws only damaged files, and holds none that's listed" with scenarios {
  with_folder(3, [catalog(1, 17), update(1, 2, 9), update(2, 3, 8)], () => {
    write_file("srv/1-2", "y".repeat(9))
    write_tablet(2, 100)
    expect preview_and_run() == CommandResult {
      exit_code: 1,
      stdout: lines([
        "damaged 1-2: its checksum is wrong",
        "hold 1-2",
        "warning: no full catalog leads to edition 3",
        "withdraw 1-2",
        "listed: 2 files, 25 bytes; waiting: 1 file, 9 bytes; deleted: 0 files, 0 bytes",
      ]),
    }
  })
}

test "a run that warns restores what a tablet needs, and nothing else" with scenarios {
  with_files_due(() => {
    remove_file("srv/full-1")
    remove_file("srv/full-4")
    write_tablet(3, 20)
    expect preview_and_run().exit_code == 1
    expect listed() == ["1-2", "2-4", "3-4"] and waiting() == ["2-3", "full-1", "full-4"]
  })
}
