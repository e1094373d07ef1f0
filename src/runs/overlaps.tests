// What other programs do during a run: other runs, the publisher, and the reader of its output.
import file_details
import io
import sim
import server/scenarios {
  CommandResult, check_concurrent, day, main_host, move_clock, read_file, run_command,
  start_command, write_file,
}
import ../ledger
import ../samples { catalog, contents, four_editions, names, update }
import ./scene {
  command, contents_of, current_index, index_names_only_stored_files, listed, publish, stored,
  waiting, with_busy_run, with_files_due, with_server, write_index, write_tablet,
}

// More than any of these runs makes. `interrupt_anywhere` checks that.
const file_operation_limit = 220

// Repeats the test with `interrupt` called before each of the run's file operations in turn.
// Returns both results. The second is none if the run had ended by then.
fn interrupt_anywhere<A, B>(run: concurrent fn() -> A, interrupt: concurrent fn() -> B) -> (A, B?) {
  operation = each(1..=file_operation_limit)
  results = sim.pause_at_file_operation(operation, 1m, run, _ => interrupt())
  if operation == file_operation_limit { expect results.1 is none }  // So none was left out.
  results
}

fn count_file_operations(arguments: Str) -> Int {
  before = sim.file_operations()
  _ = run_command(arguments)
  sim.file_operations() - before
}

// Like `interrupt_anywhere`, but only while the run is checking the files. That's after the point
// where a run with no tablets' file ends, and before the point where a dry run does.
fn interrupt_checks<B>(arguments: Str, interrupt: concurrent fn() -> B) -> (CommandResult, B?) {
  (first, last) = (count_file_operations("srv nowhere"), count_file_operations("{command} -n"))
  operation = each(first..last)
  sim.pause_at_file_operation(operation, 1m, () => run_command(arguments), _ => interrupt())
}

// Puts a new folder in srv's place, with just the index and these files. The old one is then `old`.
fn replace_folder(stored_names: [Text]) {
  for name in stored_names + ["index.json"] {
    write_file("new/{name}", read_file("srv/{name}") else panic("it's in the old folder"))
  }

  main_host().run_function(() => {
    io.rename("srv", "old")
    io.rename("new", "srv")
  })
}

test "two runs at once act as if one ran after the other" with scenarios {
  set_time_limit(120s)
  second = each(command, "{command} --cheapest", "{command} --dry-run", "{command} --keep 1-2")
  with_busy_run(() => check_concurrent(command, second, reads: ["{command} --dry-run"]))
}

test "a run that has waited 10 seconds for the lock says only that" with scenarios {
  wait = each(12s, 10m)
  with_server(() => {
    pruner = main_host().run_function(() => {
      _lock = io.lock("srv/")
      started = start_command(command)
      expect started.wait_for_exit(wait) is none
      started
    })

    expect pruner.wait_for_exit(1s) == 0 and listed() == ["1-2", "2-4", "full-4"]
    expect pruner.stderr() == "prune-updates: waiting for the lock on srv\n"
  })
}

type Wait = Int where 0 <= it <= 30  // in seconds

// The publisher has one folder's lock for a while, and then that of a copy that takes its place.
test "however a run's wait goes, it's mentioned once, after 10 seconds in all" (
  first: Wait,
  second: Wait,
  is_dry_run: Bool,
  has_slash: Bool,
) with scenarios {
  folder_name = if has_slash { "./srv/" } else { "srv" }
  notice = "prune-updates: waiting for the lock on {folder_name}\n"
  with_server(() => {
    pruner = main_host().run_function(() => {
      first_lock = io.lock("srv/")
      started = start_command("{folder_name} tablets.json {if is_dry_run { "-n" } else { "" }}")
      expect started.wait_for_exit(1s * first + 250ms) is none
      expect started.stderr() == if first >= 10 { notice } else { "" }

      replace_folder(stored())
      _second_lock = io.lock("srv/")
      _ = take first_lock
      expect started.wait_for_exit(1s * second + 250ms) is none
      started
    })

    expect pruner.wait_for_exit(1s) == 0
    expect pruner.stderr() == if first + second >= 10 { notice } else { "" }
  })
}

test "a folder that's replaced while a run waits for its lock lists no missing file"
    with scenarios {
  with_busy_run(() => {
    pruner = main_host().run_function(() => {
      _lock = io.lock("srv/")
      started = start_command(command)
      expect started.wait_for_exit(1s) is none
      replace_folder(listed())
      started
    })

    exit_code = pruner.wait_for_exit(1m)
    expect listed() == ["full-4"]
    expect exit_code == 1 and pruner.stdout().contains("stranded recife")
    expect waiting() == ["1-2", "2-4"]
  })
}

test "whenever a copy takes the folder's place, a run keeps to one of the two" with scenarios {
  with_busy_run(() => {
    (result, copied) = interrupt_anywhere(
      () => run_command(command),
      () => {
        replace_folder(stored() + [".withdrawn.json"])
        contents_of("srv")
      },
    )

    if copied is some(both) {
      expect contents_of("srv") == both or contents_of("old") == both
    }

    expect result.exit_code == 0 or (result.exit_code == 2 and result.stderr.contains("changed"))
    expect index_names_only_stored_files()

    for _ in 0..2 {
      expect run_command(command).exit_code == 0
      move_clock(day * 30)
    }

    expect listed() == ["3-4", "full-4"] and stored() == listed() and waiting().is_empty()
  })
}

// Only the lock can protect a change that comes between the index's last check and its rename.
test "a publisher that ignores the lock is noticed, if it comes before the saves" with scenarios {
  with_server(() => {
    (result, was_early) = interrupt_anywhere(
      () => run_command(command),
      () => {
        write_file("srv/4-5", contents(1))
        write_index(5, four_editions() + [update(4, 5, 1)])
        waiting().is_empty()
      },
    )

    if was_early == true { expect listed().has("4-5") }
    expect result.exit_code == 0 or result.stderr.contains("changed")
  })
}

test "a file that's listed again while the folder is being checked isn't deleted" with scenarios {
  with_files_due(() => {
    (result, _) = interrupt_checks(command, () => write_index(4, four_editions()))
    expect result.exit_code == 2 and result.stderr.contains("changed")
    expect stored() == names(four_editions())
  })
}

test "the last due file isn't deleted if it's listed again once the first has gone" with scenarios {
  with_files_due(() => {
    (result, was_listed) = interrupt_anywhere(
      () => run_command(command),
      () => {
        is_time = not stored().has("full-1") and stored().has("2-3")
        if is_time { write_index(4, current_index().files + [update(3, 4, 9)]) }
        is_time
      },
    )

    if was_listed == true {
      expect listed().has("3-4") and index_names_only_stored_files()
      expect result.exit_code == 2
    }
  })
}

test "a due file that's written while the folder is being checked isn't deleted" with scenarios {
  with_files_due(() => {
    (_, was_early) = interrupt_anywhere(
      () => run_command(command),
      () => {
        write_file("srv/3-4", "something new")
        stored().has("full-1")  // That's the first to be deleted, and 3-4 is the last.
      },
    )

    if was_early == true { expect read_file("srv/3-4") == "something new" }
  })
}

type IndexChange =
  | rewritten
  | replaced
  | disguised  // rewritten in place, with its old size and modification time
  | same_bytes
  | removed
  | whole_folder

// Changes the index as a publisher that skips the lock might.
fn change_index(change: IndexChange) {
  was = read_file("srv/index.json") else panic("there's an index until now")
  relisting = was.replace(`"name": "2-4"`, `"name": "3-4"`)
  expect relisting != was
  if change is :whole_folder { return replace_folder(stored() + [".withdrawn.json"]) }

  main_host().run_function(() => {
    modified = io.open("srv/index.json").stat().modified
    match change {
      :rewritten => io.open_to_write("srv/index.json").add("\n")
      :replaced => io.save("srv/index.json", relisting)
      :disguised => {
        io.open_to_write("srv/index.json").write_at(0, relisting)
        file_details.set_times("srv/index.json", modified, modified)
      }
      :same_bytes => io.save("srv/index.json", was)
      :removed => io.remove("srv/index.json")
      :whole_folder => {}
    }
  })
}

test "however the index changes while the folder is being checked, the run only fails"
    with scenarios {
  (change, grace_days) = (each(IndexChange.all), each(30, 31))
  with_files_due(() => {
    (result, changed) = interrupt_checks("{command} --grace-days {grace_days}", () => {
      change_index(change)
      contents_of("srv")
    })

    expect result.exit_code == 2 and result.stderr.contains("changed")
    expect changed == contents_of("srv") and not result.stdout.contains("delete ")
  })
}

test "however the index changes during the deletions, one more file goes at most" with scenarios {
  (change, will_save) = (each(IndexChange.all), each(false, true))
  with_files_due(() => {
    if will_save { write_tablet(2, 20) }  // 1-2 is then to be withdrawn, and 3-4 restored.
    (result, paused) = interrupt_anywhere(
      () => run_command(command),
      () => {
        left = stored()
        is_deleting = not left.has("full-1") and waiting() == ["2-3", "3-4", "full-1"]
        if is_deleting { change_index(change) }
        (is_deleting, left, read_file("srv/index.json"))
      },
    )

    some((true, left, index_left)) = paused else return
    folder_name = if change is :whole_folder { "old" } else { "srv" }
    expect left.count(name => read_file("{folder_name}/{name}") is none) <= 1
    expect read_file("srv/index.json") == index_left
    expect result.exit_code == 2 and result.stderr.contains("changed")

    write_index(4, [catalog(4, 100), update(1, 2, 5), update(2, 4, 10)])
    write_tablet(1, 20, at_most: 1)
    expect run_command("{command} --grace-days 0").exit_code == 0
    expect run_command("{command} --grace-days 0").exit_code == 0
    expect stored() == listed() and waiting().is_empty()
  })
}

test "a run also fails if the index that it has saved is changed" with scenarios {
  with_server(() => {
    (result, was_changed) = interrupt_anywhere(
      () => run_command(command),
      () => {
        // The index has been saved, and the ledger has yet to get its dates.
        is_time = not listed().has("full-1")
          and ledger.parse(read_file("srv/.withdrawn.json") else "").has_undated(Set())
        if is_time { publish(update(4, 5, 1)) }
        is_time
      },
    )

    expect listed().has("4-5") == (was_changed == true)
    expect result.exit_code == if was_changed == true { 2 } else { 0 }
  })
}

test "a change to the index's permissions, or a new link to it, doesn't stop a run" with scenarios {
  with_files_due(() => {
    (result, _) = interrupt_anywhere(
      () => run_command(command),
      () => main_host().run_function(() => {
        file_details.chmod("srv/index.json", 0o640)
        file_details.make_hard_link("srv/index.json", "srv/backup")
      }),
    )

    expect result.exit_code == 0 and stored().filter(name => name != "backup") == listed()
  })
}

test "a run whose reader goes away finishes its work, and then fails" with scenarios {
  with_busy_run(() => {
    whole = run_command("{command} --dry-run").stdout.trim_suffix("dry run: nothing was changed\n")
    pruner = start_command(command)
    (exit_code, _) = interrupt_anywhere(() => pruner.wait_for_exit(2m), () => pruner.close_output())

    expect whole.starts_with(pruner.stdout())
    expect exit_code == if pruner.stdout() == whole { 0 } else { 2 }
    expect pruner.stderr().contains("its output was lost") == (exit_code == 2)
    expect listed() == ["3-4", "full-4"] and waiting() == ["1-2", "2-4"]
    expect stored() == ["1-2", "2-4", "3-4", "full-4"]
  })
}
