// Runs that meet a full or failing disk, a kill or a power cut.
import server/scenarios { day, main_host, move_clock, power_loss, run_command, write_file }
import ../histories
import ../main { on_new_machine }
import ../samples { four_editions, names }
import ./scene {
  command, holds, index_names_only_stored_files, listed, stored, waiting, with_busy_run,
  with_files_due, with_server, write_tablet,
}

test "files are deleted even if the disk is full" with scenarios {
  with_files_due(() => {
    main_host().edit_disk(disk => disk.free_bytes = 0)
    _ = run_command(command)
    expect stored() == ["1-2", "2-4", "full-4"]
  })
}

test "a file that can't be deleted doesn't hold up the others, and is tried again" with scenarios {
  with_files_due(() => {
    main_host().edit_disk(disk => disk.failing_changes = [2])  // after the two syncs
    result = run_command(command)
    expect result.exit_code == 2
    expect stored() == ["1-2", "2-4", "full-1", "full-4"] and waiting() == ["full-1"]
    expect run_command(command).exit_code == 0
    expect stored() == listed()
  })
}

test "whatever fails, no listed file is gone, no grace period is cut short, and later runs finish the job"
    with scenarios {
  with_busy_run(() => {
    var exit_code = -1
    simulate(() => exit_code = run_command(command).exit_code)
    expect index_names_only_stored_files()
    power_loss()
    expect index_names_only_stored_files()
    expect listed() == ["3-4", "full-4"]
      or (exit_code != 0 and listed() == ["1-2", "2-4", "full-4"])

    // If the old index survived, tablets have been using it all this time.
    is_old_index = listed().has("1-2")
    if is_old_index { move_clock(day * 60) }
    expect run_command(command).exit_code == 0
    move_clock(day * 29)
    expect run_command(command).exit_code == 0
    expect stored() == ["1-2", "2-4", "3-4", "full-4"]

    move_clock(day)
    expect run_command(command).exit_code == 0
    power_loss()
    expect listed() == ["3-4", "full-4"] and stored() == listed() and waiting().is_empty()
  })
}

test "whatever fails, a restored file doesn't keep its old date" with scenarios {
  with_busy_run(() => {
    simulate(() => _ = run_command(command))
    was_restored = listed().has("3-4")
    write_tablet(1, 20, at_most: 1)
    for _ in 0..2 { expect run_command(command).exit_code == 0 }
    if was_restored { expect stored().has("3-4") }
  })
}

test "whatever fails, named files that are due survive, and the next run keeps them"
    with scenarios {
  with_busy_run(() => {
    write_file("srv/2-3", "")
    keeping = "{command} --keep full-1 --keep 2-3 --grace-days 0"
    simulate(() => _ = run_command(keeping))
    power_loss()
    expect stored() == names(four_editions())
    expect holds(run_command(keeping)) == ["2-3"] and listed() == ["3-4", "full-1", "full-4"]

    expect run_command("{command} --grace-days 0").exit_code == 0
    expect stored() == ["2-3", "3-4", "full-1", "full-4"]
  })
}

// The first run fails after renaming its index, perhaps before the sync. The second sees that
// index.
test "a restored file isn't forgotten if two runs in a row are cut off" with scenarios {
  with_server(() => {
    write_tablet(4, 20)
    _ = run_command(command)
    write_tablet(3, 20)
    first_error = each(0..24)
    main_host().edit_disk(disk => disk.failing_changes = [first_error])
    if run_command(command).exit_code != 2 or not listed().has("3-4") { return }

    (second_cut, losses) = (each(0..12), each(0..24))
    main_host().edit_disk(disk => {
      disk.failing_changes = []
      disk.power_loss_after = second_cut
    })

    _ = run_command(command)
    main_host().edit_disk(disk => disk.restart(losses))
    expect run_command(command).exit_code == 0
    expect listed() == ["3-4", "full-4"]
  })
}

test "an edition that's published after a failed run survives a power cut" with scenarios {
  first_error = each(0..=32)
  on_new_machine(() => histories.publish_between_faults(first_error))
}
