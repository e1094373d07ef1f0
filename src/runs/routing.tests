// Which routes a run keeps or restores, and what it says of the tablets.
import printf
import server/scenarios { CommandResult, day, move_clock, remove_file, run_command }
import ../index { File }
import ../samples { catalog, tablet_entry, update }
import ./scene {
  command, lines, listed, preview_and_run, publish, waiting, with_folder, with_server,
  with_tied_routes, write_index, write_tablet, write_tablets,
}

test "an offline tablet isn't stranded when the catalog outgrows its limit" with scenarios {
  with_folder(4, [catalog(3, 17), catalog(4, 25), update(3, 4, 17)], () => {
    write_tablet(3, 100)
    expect run_command(command) == CommandResult {
      stdout: lines([
        "withdraw full-3",
        "listed: 2 files, 42 bytes; waiting: 1 file, 17 bytes; deleted: 0 files, 0 bytes",
      ]),
    }

    move_clock(day * 30)
    expect run_command(command).exit_code == 0
    publish(catalog(5, 120))
    publish(update(4, 5, 80))
    expect run_command(command).exit_code == 0
    expect listed() == ["3-4", "4-5", "full-4"]
  })
}

test "a tie goes to the catalog, and then to the file that leads furthest" with scenarios {
  with_tied_routes(() => {
    expect preview_and_run() == CommandResult {
      stdout: lines([
        "withdraw 1-4",
        "withdraw 2-3",
        "withdraw 3-4",
        "listed: 2 files, 20 bytes; waiting: 3 files, 20 bytes; deleted: 0 files, 0 bytes",
      ]),
    }
  })
}

test "a withdrawn file comes back when a tablet turns out to need it" with scenarios {
  with_server(() => {
    _ = run_command(command)
    write_tablet(3, 20)
    expect preview_and_run() == CommandResult {
      stdout: lines([
        "restore 3-4",
        "withdraw 1-2",
        "withdraw 2-4",
        "listed: 2 files, 109 bytes; waiting: 4 files, 110 bytes; deleted: 0 files, 0 bytes",
      ]),
    }

    expect listed() == ["3-4", "full-4"]
    expect waiting() == ["1-2", "2-3", "2-4", "full-1"]
  })
}

// The scene begins with only full-4 and 1-4 listed, and the other updates due to be deleted.
fn with_later_routes_due(scene: fn()) {
  files: List<File> = [
    catalog(4, 40),
    update(1, 4, 17),
    update(1, 2, 9),
    update(2, 3, 8),
    update(2, 4, 9),
    update(3, 4, 8),
  ]

  with_folder(4, files, () => {
    write_tablets([
      tablet_entry("natal", 1, 20, at_most: 1),
      tablet_entry("recife", 0, 100),
      tablet_entry("olinda", 9, 100),
    ])

    expect preview_and_run() == CommandResult {
      exit_code: 1,
      stdout: lines([
        "ahead olinda at edition 9: the newest is 4",
        "withdraw 1-2",
        "withdraw 2-3",
        "withdraw 2-4",
        "withdraw 3-4",
        "listed: 2 files, 57 bytes; waiting: 4 files, 34 bytes; deleted: 0 files, 0 bytes",
      ]),
    }

    move_clock(day * 30)
    scene()
  })
}

test "the route from each later edition is restored, even if it's due" with scenarios {
  with_later_routes_due(() => {
    write_tablet(1, 20)
    expect preview_and_run() == CommandResult {
      stdout: lines([
        "delete 1-2",
        "delete 2-3",
        "restore 2-4",
        "restore 3-4",
        "reserve: 2 files, 17 bytes",
        "listed: 4 files, 74 bytes; waiting: 0 files, 0 bytes; deleted: 2 files, 17 bytes",
      ]),
    }
  })
}

test "no route is kept from an edition after `at_most`" with scenarios {
  with_later_routes_due(() => {
    write_tablet(1, 20, at_most: 2)
    expect preview_and_run() == CommandResult {
      stdout: lines([
        "delete 1-2",
        "delete 2-3",
        "delete 3-4",
        "restore 2-4",
        "reserve: 1 file, 9 bytes",
        "listed: 3 files, 66 bytes; waiting: 0 files, 0 bytes; deleted: 3 files, 25 bytes",
      ]),
    }
  })
}

test "a run that warns restores the routes from later editions too" with scenarios {
  with_later_routes_due(() => {
    write_index(4, [update(1, 4, 17)])
    write_tablet(1, 20)
    expect preview_and_run() == CommandResult {
      exit_code: 1,
      stdout: lines([
        "warning: no full catalog leads to edition 4",
        "restore 2-4",
        "restore 3-4",
        "reserve: 2 files, 17 bytes",
        "listed: 3 files, 34 bytes; waiting: 2 files, 17 bytes; deleted: 0 files, 0 bytes",
      ]),
    }

    // Now that they're listed, the warning would keep them anyway.
    expect not run_command(command).stdout.contains("reserve")
  })
}

test "a tablet that can't afford a route is reported" with scenarios {
  with_server(() => {
    write_tablet(1, 14)
    result = run_command(command)
    expect result.exit_code == 1
    expect result.stdout.lines()[0]
      == "stranded recife at edition 1: its cheapest route is 15 bytes, and its limit is 14"
  })
}

test "a tablet that can't afford a later edition is at risk, unless it's stranded" with scenarios {
  files: List<File> = [
    catalog(40, 40),
    update(10, 40, 17),
    update(10, 20, 9),
    update(20, 30, 17),
    update(30, 40, 8),
  ]

  with_folder(40, files, () => {
    write_tablets([
      `{"id":"natal","edition":10,"limit":20,"at_most":null}`,
      tablet_entry("recife", 10, 25, at_most: 99),
    ])

    expect preview_and_run() == CommandResult {
      stdout: lines([
        "risk natal at edition 20: its cheapest route is 25 bytes, and its limit is 20",
        "withdraw 10-20",
        "reserve: 2 files, 25 bytes",
        "listed: 4 files, 82 bytes; waiting: 1 file, 9 bytes; deleted: 0 files, 0 bytes",
      ]),
    }

    write_tablets([
      tablet_entry("natal", 10, 20),
      tablet_entry("olinda", 10, 5),
      tablet_entry("recife", 30, 8),
      tablet_entry("natal", 10, 20, at_most: 19),
    ])

    expect preview_and_run() == CommandResult {
      exit_code: 1,
      stdout: lines([
        "stranded olinda at edition 10: its cheapest route is 17 bytes, and its limit is 5",
        "risk natal at edition 20: its cheapest route is 25 bytes, and its limit is 20",
        "reserve: 1 file, 17 bytes",
        "listed: 4 files, 82 bytes; waiting: 1 file, 9 bytes; deleted: 0 files, 0 bytes",
      ]),
    }
  })
}

test "a tablet is at risk at a dead end" with scenarios {
  with_folder(4, [update(1, 4, 17), update(1, 2, 9), update(3, 4, 8)], () => {
    write_tablet(1, 20)
    expect preview_and_run() == CommandResult {
      exit_code: 1,
      stdout: lines([
        "risk recife at edition 2: it has no route",
        "warning: no full catalog leads to edition 4",
        "listed: 3 files, 34 bytes; waiting: 0 files, 0 bytes; deleted: 0 files, 0 bytes",
      ]),
    }
  })
}

test "each report from past the newest edition gets a line, and an `at_most` doesn't"
    with scenarios {
  files: List<File> = [catalog(2, 28), catalog(3, 30), update(1, 2, 5), update(2, 3, 0)]
  with_folder(3, files, () => {
    remove_file("srv/full-2")
    write_tablets([
      tablet_entry("olinda", 4, 5),
      tablet_entry("recife", 2, 20, at_most: 99),
      tablet_entry("natal", 212, 500),
    ])

    expect preview_and_run() == CommandResult {
      exit_code: 1,
      stdout: lines([
        "damaged full-2: it's missing",
        "ahead olinda at edition 4: the newest is 3",
        "ahead natal at edition 212: the newest is 3",
        "stranded olinda at edition 4: its cheapest route is 30 bytes, and its limit is 5",
        "hold full-2",
        "withdraw full-2",
        "withdraw 1-2",
        "listed: 2 files, 30 bytes; waiting: 2 files, 5 bytes; deleted: 0 files, 0 bytes",
      ]),
    }
  })
}

test "an id can't add a line to the report" with scenarios {
  with_folder(4, [catalog(4, 40), update(1, 4, 17), update(1, 2, 9)], () => {
    write_tablets([
      tablet_entry(`a\nb`, 1, 5),
      tablet_entry(`a\nb`, 1, 20),
      tablet_entry(`a\nb`, 5, 40),
    ])

    id = printf.replace_control_chars("a\nb")
    expect run_command(command).stdout.lines().first_items(3) == [
      "ahead {id} at edition 5: the newest is 4",
      "stranded {id} at edition 1: its cheapest route is 17 bytes, and its limit is 5",
      "risk {id} at edition 2: its cheapest route is 40 bytes, and its limit is 20",
    ]
  })
}
