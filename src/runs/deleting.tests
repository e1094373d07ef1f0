// When a waiting file is deleted.
import server/scenarios { CommandResult, day, move_clock, read_file, run_command, write_file }
import ../index { File }
import ../samples { catalog, contents, four_editions, names }
import ./scene {
  command, current_index, lines, listed, preview_and_run, refusal, stored, waiting, with_files_due,
  with_folder, with_server, write_index, write_tablet, write_tablets,
}

test "withdrawn files are deleted when the grace period is over, and no others" with scenarios {
  with_server(() => {
    write_file("srv/notes.txt", "never listed")
    _ = run_command(command)
    move_clock(day * 30 - 1s)
    _ = run_command(command)
    expect stored() == names(four_editions()) + ["notes.txt"]

    move_clock(1s)
    expect preview_and_run() == CommandResult {
      stdout: lines([
        "delete full-1",
        "delete 2-3",
        "delete 3-4",
        "listed: 3 files, 115 bytes; waiting: 0 files, 0 bytes; deleted: 3 files, 104 bytes",
      ]),
    }

    expect stored() == listed() + ["notes.txt"] and waiting().is_empty()
    expect read_file("srv/notes.txt") == "never listed"
  })
}

test "with no grace period, files are deleted by the next run" with scenarios {
  with_server(() => {
    _ = run_command("{command} --grace-days 0")
    expect stored() == names(four_editions())
    _ = run_command("{command} --grace-days 0")
    expect stored() == ["1-2", "2-4", "full-4"]
  })
}

test "a clock that has gone back deletes nothing" with scenarios {
  with_server(() => {
    _ = run_command(command)
    move_clock(day * -400)
    expect run_command("{command} --grace-days 0").exit_code == 0
    expect stored() == names(four_editions())
  })
}

test "a file that's needed on its last day is restored and not deleted" with scenarios {
  with_files_due(() => {
    write_tablet(3, 20)
    _ = run_command(command)
    expect stored() == ["1-2", "2-4", "3-4", "full-4"]
  })
}

type Revival = listed_again | written_again

test "a file that the publisher lists or writes again gets a new grace period" with scenarios {
  revival = each(Revival.all)
  with_files_due(() => {
    match revival {
      :listed_again => write_index(4, [catalog(1, 90)] + current_index().files)
      :written_again => write_file("srv/full-1", "something new")
    }

    _ = run_command(command)
    move_clock(day * 29)
    _ = run_command(command)
    expect stored() == ["1-2", "2-4", "full-1", "full-4"]
    move_clock(day)
    _ = run_command(command)
    expect stored() == ["1-2", "2-4", "full-4"]
  })
}

// This is spelled out, so that it stays as earlier versions wrote it.
fn saved_ledger_entry(file: File, since: Str) -> Text {
  """
    \{"file": \{"name": "{file.name}", "kind": "catalog", "to": {file.to}, "size": {file.size},
    "sha256": "{file.sha256}"}, "since": "{since}", "modified": "1577836800000000000"}
    """
}

test "a saved ledger's dates stand, except for a file that has been written since" with scenarios {
  with_folder(4, [catalog(4, 1200)], () => {
    entries = [
      saved_ledger_entry(catalog(1, 10), "2020-01-02T00:00:00Z"),
      saved_ledger_entry(catalog(2, 20), "2020-01-02T00:00:00Z"),
      saved_ledger_entry(catalog(3, 30), "2999-01-02T00:00:00Z"),
    ]

    write_file("srv/.withdrawn.json", "\{\"entries\": [{entries.join(", ")}]}")
    write_file("srv/full-2", contents(20))
    write_file("srv/notes.txt", "never listed")
    write_tablet(4, 0)
    expect preview_and_run() == CommandResult {
      stdout: lines([
        "delete full-1",
        "listed: 1 file, 1,200 bytes; waiting: 2 files, 20 bytes; deleted: 1 file, 0 bytes",
      ]),
    }

    expect run_command("{command} -n --grace-days 0") == CommandResult {
      stdout: lines([
        "delete full-2",
        "listed: 1 file, 1,200 bytes; waiting: 1 file, 0 bytes; deleted: 1 file, 20 bytes",
        "dry run: nothing was changed",
      ]),
    }

    write_tablets([])
    expect run_command("{command} --grace-days 0")
      == refusal(`"tablets.json": no tablets are listed`)
    expect read_file("srv/full-2") == contents(20)
  })
}
