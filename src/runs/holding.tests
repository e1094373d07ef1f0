// Files that are held for a repair or for their name, and their grace periods afterward.
import server/scenarios {
  CommandResult, day, main_host, move_clock, remove_file, run_command, write_file,
}
import ../histories { Fault }
import ../samples { catalog, contents, tablet_entry, update }
import ./scene {
  command, holds, lines, listed, preview_and_run, stored, waiting, with_files_due, with_folder,
  with_server, with_tied_routes, write_index, write_tablet, write_tablets,
}

test "a broken chain is held until it's repaired, however long that takes" with scenarios {
  with_files_due(() => {
    _ = run_command(command)
    remove_file("srv/2-4")
    _ = run_command(command)
    move_clock(day * 365)
    expect preview_and_run() == CommandResult {
      exit_code: 1,
      stdout: lines([
        "damaged 2-4: it's missing",
        "stranded recife at edition 1: its cheapest route is 100 bytes, and its limit is 20",
        "hold 1-2",
        "hold 2-4",
        "listed: 1 file, 100 bytes; waiting: 2 files, 5 bytes; deleted: 0 files, 0 bytes",
      ]),
    }

    write_file("srv/2-4", contents(10))
    expect run_command(command).exit_code == 0
    expect listed() == ["1-2", "2-4", "full-4"]
  })
}

// 2-3 is missing, and only a tablet at edition 1 would have 1-2 held.
fn with_broken_chain(scene: fn()) {
  with_folder(3, [catalog(3, 30), update(1, 2, 5), update(2, 3, 5)], () => {
    remove_file("srv/2-3")
    scene()
  })
}

test "a file that has been held for a month gets a whole grace period afterward" with scenarios {
  with_broken_chain(() => {
    for _ in 0..2 {
      expect holds(run_command(command)) == ["1-2", "2-3"]
      move_clock(day * 31)
    }

    write_tablet(3, 20)
    expect run_command(command).exit_code == 0 and stored() == ["1-2", "full-3"]
    move_clock(day * 30 - 1s)
    expect run_command(command).exit_code == 0 and stored() == ["1-2", "full-3"]
    move_clock(1s)
    expect run_command(command).exit_code == 0 and stored() == ["full-3"]
  })
}

test "a waiting file loses its date when it's held, so the next run can't delete it"
    with scenarios {
  with_broken_chain(() => {
    write_tablet(3, 20)
    expect preview_and_run() == CommandResult {
      exit_code: 1,
      stdout: lines([
        "damaged 2-3: it's missing",
        "withdraw 1-2",
        "withdraw 2-3",
        "listed: 1 file, 30 bytes; waiting: 2 files, 5 bytes; deleted: 0 files, 0 bytes",
      ]),
    }

    write_tablets([tablet_entry("recife", 3, 20), tablet_entry("natal", 1, 20)])
    expect preview_and_run("--grace-days 0") == CommandResult {
      exit_code: 1,
      stdout: lines([
        "damaged 2-3: it's missing",
        "stranded natal at edition 1: its cheapest route is 30 bytes, and its limit is 20",
        "hold 1-2",
        "hold 2-3",
        "listed: 1 file, 30 bytes; waiting: 2 files, 5 bytes; deleted: 0 files, 0 bytes",
      ]),
    }

    write_tablet(3, 20)
    expect preview_and_run("--grace-days 0") == CommandResult {
      stdout: "listed: 1 file, 30 bytes; waiting: 2 files, 5 bytes; deleted: 0 files, 0 bytes\n",
    }

    expect preview_and_run("--grace-days 0") == CommandResult {
      stdout: lines([
        "delete 1-2",
        "delete 2-3",
        "listed: 1 file, 30 bytes; waiting: 0 files, 0 bytes; deleted: 2 files, 5 bytes",
      ]),
    }
  })
}

// The cheap route from edition 2 is broken, and the one from edition 1 isn't.
fn with_later_damage(scene: fn()) {
  with_folder(4, [catalog(4, 40), update(1, 4, 17), update(2, 3, 8), update(3, 4, 8)], () => {
    write_file("srv/3-4", contents(4))
    scene()
  })
}

test "a later edition's route is held for repair, though no tablet is stranded" with scenarios {
  with_later_damage(() => {
    write_tablet(1, 20)
    expect preview_and_run() == CommandResult {
      exit_code: 1,
      stdout: lines([
        "damaged 3-4: its size is wrong",
        "risk recife at edition 2: its cheapest route is 40 bytes, and its limit is 20",
        "hold 2-3",
        "hold 3-4",
        "withdraw 2-3",
        "withdraw 3-4",
        "listed: 2 files, 57 bytes; waiting: 2 files, 12 bytes; deleted: 0 files, 0 bytes",
      ]),
    }

    move_clock(day * 365)
    expect run_command(command).exit_code == 1 and waiting() == ["2-3", "3-4"]
    write_file("srv/3-4", contents(8))
    expect run_command(command).exit_code == 0
    expect listed() == ["1-4", "2-3", "3-4", "full-4"]
  })
}

test "files are held for a stranded tablet's later editions too" with scenarios {
  with_later_damage(() => {
    write_tablet(1, 5)
    expect holds(run_command(command)) == ["2-3", "3-4"]
  })
}

test "a report's limit holds nothing for an edition that's past its own bound" with scenarios {
  with_later_damage(() => {
    write_tablets([tablet_entry("natal", 1, 20, at_most: 1), tablet_entry("natal", 1, 40)])
    expect holds(run_command(command)).is_empty()
  })
}

test "files that are held for a name and for a route all come back once they're repaired"
    with scenarios {
  with_folder(3, [catalog(1, 25), catalog(3, 30), update(1, 2, 5), update(2, 3, 5)], () => {
    write_file("srv/full-1", "y".repeat(25))
    remove_file("srv/2-3")
    write_tablet(1, 20)
    expect preview_and_run("--keep full-1") == CommandResult {
      exit_code: 1,
      stdout: lines([
        "damaged full-1: its checksum is wrong",
        "damaged 2-3: it's missing",
        "stranded recife at edition 1: its cheapest route is 30 bytes, and its limit is 20",
        "hold full-1",
        "hold 1-2",
        "hold 2-3",
        "withdraw full-1",
        "withdraw 1-2",
        "withdraw 2-3",
        "listed: 1 file, 30 bytes; waiting: 3 files, 30 bytes; deleted: 0 files, 0 bytes",
      ]),
    }

    write_file("srv/full-1", contents(25))
    write_file("srv/2-3", contents(5))
    expect preview_and_run("--keep full-1 --grace-days 0") == CommandResult {
      stdout: lines([
        "restore full-1",
        "restore 1-2",
        "restore 2-3",
        "listed: 4 files, 65 bytes; waiting: 0 files, 0 bytes; deleted: 0 files, 0 bytes",
      ]),
    }
  })
}

test "a held file's grace period starts with the first run that doesn't name it" with scenarios {
  with_server(() => {
    write_file("srv/full-1", "")
    _ = run_command(command)
    move_clock(day * 30)
    expect holds(run_command("{command} --keep full-1")) == ["full-1"]
    move_clock(day * 30)
    expect preview_and_run("--grace-days 0") == CommandResult {
      stdout: "listed: 3 files, 115 bytes; waiting: 1 file, 0 bytes; deleted: 0 files, 0 bytes\n",
    }

    move_clock(day * 30 - 1s)
    expect run_command(command).exit_code == 0 and stored().has("full-1")
    move_clock(1s)
    expect run_command(command).exit_code == 0 and not stored().has("full-1")
  })
}

test "a named file that leads past the newest edition is held, so the index stays valid"
    with scenarios {
  with_files_due(() => {
    write_index(2, [update(1, 2, 5)])  // The publisher has taken back editions 3 and 4.
    for _ in 0..2 {
      result = preview_and_run("--keep 3-4")
      expect result.exit_code == 0 and holds(result) == ["3-4"]
      expect listed() == ["1-2", "full-1"] and stored().has("3-4")
    }
  })
}

test "a sound file that's held for its name alone raises no alarm" with scenarios {
  with_tied_routes(() => {
    _ = run_command(command)
    write_file("srv/full-2", contents(10))
    write_index(2, [catalog(2, 10)])  // The publisher has taken back editions 3 and 4.
    write_tablet(2, 8)
    expect preview_and_run("--keep 3-4") == CommandResult {
      stdout: lines([
        "hold 3-4",
        "listed: 1 file, 10 bytes; waiting: 3 files, 20 bytes; deleted: 0 files, 0 bytes",
      ]),
    }
  })
}

test "files are deleted even if the disk has no room to note a new hold" with scenarios {
  with_files_due(() => {
    remove_file("srv/3-4")
    write_tablet(3, 20)
    main_host().edit_disk(disk => disk.free_bytes = 0)
    result = run_command(command)
    expect result.exit_code == 2 and holds(result) == ["3-4"]
    expect stored() == ["1-2", "2-4", "full-4"]
  })
}

// Deleting can take a while, so that's where a run is likeliest to be cut off.
test "a held file loses its date even if the run meets a fault while it's deleting" with scenarios {
  changes = each(0..=32)
  fault = each(Fault.power_cut(changes), Fault.disk_error(changes))
  with_files_due(() => {
    remove_file("srv/3-4")
    write_tablet(3, 20)
    result = histories.run_with_fault(command, fault)
    if changes == 32 { expect result.exit_code == 1 }  // So no change was left out.
    if not result.stdout.contains("delete full-1") { return }

    expect holds(result) == ["3-4"]
    write_tablet(1, 20, at_most: 1)
    expect run_command("{command} --grace-days 0").exit_code == 0 and waiting().has("3-4")
  })
}

type HoldReason = no_reason | stranded | at_risk | no_catalog | named
type FewDays = Int where 0 <= it <= 3
data Turn { reason: HoldReason, pause: FewDays, grace: FewDays }

// The generated histories seldom hold a file and then let it go.
test "whatever a file was held for, it's deleted a whole grace period after it's let go" (
  turns: [Turn; 10],
) with scenarios {
  with_folder(4, [catalog(2, 9), catalog(4, 40), update(1, 4, 5), update(2, 4, 5)], () => {
    remove_file("srv/2-4")
    var days_free: Int? = none  // since the first run that didn't hold 2-4
    for turn in turns {
      move_clock(day * turn.pause)
      days_free = days_free.map(days => days + turn.pause)
      write_file("srv/full-4", contents(if turn.reason is :no_catalog { 1 } else { 40 }))
      match turn.reason {
        :stranded => write_tablet(2, 20)
        :at_risk => write_tablet(1, 20)
        else => write_tablet(1, 20, at_most: 1)
      }

      keep = if turn.reason is :named { "--keep 2-4" } else { "" }
      result = run_command("{command} --keep full-2 --keep 1-4 {keep} --grace-days {turn.grace}")
      is_held = turn.reason is not :no_reason
      expect holds(result).has("2-4") == is_held

      is_due = not is_held and days_free is some(days) and days >= turn.grace
      expect result.stdout.contains("delete 2-4") == is_due
      if is_due { return }
      days_free = if is_held { none } else { days_free else 0 }
    }
  })
}
