// Saves that fail, are cut off or come at the same time.
import server/scenarios {
  CommandResult, check_all_or_nothing, check_concurrent, run_command, start_command,
}
import ../main { with_tool }
import ./kept_nights {
  expect_unchanged, first_night, is_changed_by, keep_1ms_seed_5, list, plain_keep, rivals,
  second_night, third_night,
}

test "a run that can't save prints nothing, not even its trace, and exits with 3" with scenarios {
  is_first = each(true, false)
  with_tool(() => {
    if not is_first { _ = run_command(keep_1ms_seed_5, input: first_night) }
    expect_unchanged("night.disks", () => {
      scenarios.main_host().edit_disk(disk => disk.free_bytes = 0)

      result = run_command("{plain_keep} --trace", input: second_night)
      expect result.exit_code == 3 and result.stdout == ""
      expect result.stderr.starts_with("doorplans: the disks couldn't be saved: \"night.disks\": ")
    })
  })
}

test "a run whose file can't be made prints nothing, and exits with 3" with scenarios {
  with_tool(() => {
    result = run_command("--keep nowhere/night.disks --trace", input: rivals)
    expect result.exit_code == 3 and result.stdout == ""
    expect result.stderr.starts_with("doorplans: the disks couldn't be saved: ")
  })
}

test "a save that fails at its last sync exits with 3, though the file has been replaced"
    with scenarios {
  (good_syncs, is_replaced) = each((0, false), (1, true))
  with_tool(() => {
    _ = run_command("night {plain_keep}")
    scenarios.main_host().edit_disk(disk => disk.syncs_before_failure = good_syncs)
    expect is_replaced == is_changed_by("night.disks", () => {
      result = run_command("night {plain_keep} --new-disk 1")
      expect result.exit_code == 3 and result.stdout == ""
    })
  })
}

test "the disks are saved even if the reader has gone away" with scenarios {
  with_tool(() => {
    process = start_command("night {plain_keep}")
    process.close_output()
    expect process.wait_for_exit(1m) == 141
    expect run_command(list) == CommandResult { stdout: "Door north: peas\nDoor south: eggs\n" }
  })
}

test "a kill, a power cut or a failing disk leaves the file as it was, or fully saved"
    with scenarios {
  set_time_limit(120s)
  is_first = each(true, false)
  with_tool(() => {
    if not is_first { _ = run_command(keep_1ms_seed_5, input: first_night) }
    check_all_or_nothing(keep_1ms_seed_5, input: second_night, reads: [list])
  })
}

test "a kill, a power cut or a failing disk saves a swap with its run, or neither" with scenarios {
  set_time_limit(120s)
  swap = "--new-disk 1 --new-disk 2 --new-disk 3"
  with_tool(() => {
    // The list shows the swap at the north door, and the run at the west one.
    _ = run_command(keep_1ms_seed_5, input: first_night)
    check_all_or_nothing("{plain_keep} {swap}", input: third_night, reads: [list])
  })
}

test "two runs on one file take turns, even if it doesn't exist yet" with scenarios {
  is_first = each(true, false)
  with_tool(() => {
    if not is_first { _ = run_command(keep_1ms_seed_5, input: first_night) }
    check_concurrent("night {plain_keep}", keep_1ms_seed_5, second_input: second_night)
  })
}

test "a swap and another run on its file take turns" with scenarios {
  swap = "{plain_keep} --new-disk 2 --new-disk 3"
  with_tool(() => {
    _ = run_command(keep_1ms_seed_5, input: first_night)
    if each(true, false) {
      check_concurrent(swap, plain_keep, first_input: third_night, second_input: second_night)
    } else {
      check_concurrent(plain_keep, swap, first_input: second_night, second_input: third_night)
    }
  })
}

test "--list sees the file from before a run or after it" with scenarios {
  with_tool(() => {
    _ = run_command(keep_1ms_seed_5, input: first_night)
    check_concurrent(keep_1ms_seed_5, list, first_input: second_night)
    check_concurrent(list, plain_keep, second_input: third_night)
  })
}
