// Carrying a night on by `--keep`, and listing its doors.
import server/scenarios { CommandResult, run_command }
import ../kept { Kept }
import ../kept_file
import ../main { with_tool }
import ../night
import ../simulator { Settings }
import ./kept_nights {
  expect_unchanged, first_night, keep_1ms_seed_5, list, plain_keep, second_night, third_night,
}

test "a night is carried on from its kept disks" with scenarios {
  first = """
    Door north has no plan: it needs 2 of the 3 disks to respond, and has 1.
      The latest vote on the disks is "fish" in 1.alder. No server chose it.
      These blocks hold a vote:
        disk  block of  ballot   vote
        1     alder     1.alder  "fish" in 1.alder
        2     alder     1.alder  "fish" in 1.alder
        3     alder     1.alder  "fish" in 1.alder

    Door south: milk
      Chosen by alder at 11 ms, in ballot 1.alder.
      On each disk that counted, alder wrote its block and then read the others:
        disk  step   block of  ballot   vote
        1     wrote  alder     1.alder  "milk" in 1.alder
              read   birch     -        -
        2     wrote  alder     1.alder  "milk" in 1.alder
              read   birch     -        -

    """
  second = """
    Door north: fish
      Chosen by birch at 16 ms, in ballot 1.birch.
      On each disk that counted, birch wrote its block and then read the others:
        disk  step   block of  ballot   vote
        2     wrote  birch     1.birch  "fish" in 1.birch
              read   alder     1.alder  "fish" in 1.alder
        3     wrote  birch     1.birch  "fish" in 1.birch
              read   alder     1.alder  "fish" in 1.alder

    Door south: milk
      Chosen by alder at 11 ms of an earlier run, in ballot 1.alder.
      On each disk that counted, alder wrote its block and then read the others:
        disk  step   block of  ballot   vote
        1     wrote  alder     1.alder  "milk" in 1.alder
              read   birch     -        -
        2     wrote  alder     1.alder  "milk" in 1.alder
              read   birch     -        -
      Confirmed by birch at 15 ms, in ballot 1.birch.

    Door east: rice
      Chosen by birch at 12 ms, in ballot 1.birch.
      On each disk that counted, birch wrote its block and then read the others:
        disk  step   block of  ballot   vote
        2     wrote  birch     1.birch  "rice" in 1.birch
              read   alder     -        -
        3     wrote  birch     1.birch  "rice" in 1.birch
              read   alder     -        -

    """
  third = """
    Door west has no plan: every server has stopped.

    Door south: milk
      Chosen by alder at 11 ms of an earlier run, in ballot 1.alder.
      On each disk that counted, alder wrote its block and then read the others:
        disk  step   block of  ballot   vote
        1     wrote  alder     1.alder  "milk" in 1.alder
              read   birch     -        -
        2     wrote  alder     1.alder  "milk" in 1.alder
              read   birch     -        -

    """
  with_tool(() => {
    expect run_command(keep_1ms_seed_5, input: first_night)
      == CommandResult { exit_code: 1, stdout: first }
    expect run_command(keep_1ms_seed_5, input: second_night) == CommandResult { stdout: second }
    expect run_command(plain_keep, input: third_night)
      == CommandResult { exit_code: 1, stdout: third }
  })
}

test "the order of a later night's servers changes nothing" with scenarios {
  options = "--trace --wipes 3 --outages 3"
  alder = "plan north alder beans\nplan east alder oats\nwipe alder at 30\n"
  birch = "plan north birch corn\nplan east birch rice\n"
  with_tool(() => {
    for file in ["one", "other"] { _ = run_command("--keep {file}", input: first_night) }
    expect run_command("--keep one {options}", input: "disks 3\n{alder}{birch}")
      == run_command("--keep other {options}", input: "disks 3\n{birch}{alder}")
  })
}

test "a door's random numbers go by its place in tonight's lines" with scenarios {
  input = "disks 3\nplan west alder ham\nplan west birch jam"
  with_tool(() => {
    _ = run_command(plain_keep, input: first_night)
    expect run_command("{plain_keep} --trace", input: input) == run_command("--trace", input: input)
  })
}

test "the exit code goes by tonight's doors, even if nobody confirms their plans" with scenarios {
  input = "disks 3\nplan south alder tea\nplan south birch soup\nfail 1 at 0\nfail 2 at 0"
  with_tool(() => {
    expect run_command(keep_1ms_seed_5, input: first_night).exit_code == 1
    result = run_command(plain_keep, input: input)
    expect result.exit_code == 0 and not result.stdout.contains("Confirmed")
  })
}

test "a blank plan that's already kept stays the door's plan" with scenarios {
  var earlier = night.parse("disks 1\nplan north alder fish")
  earlier.doors[0].drafts[0] = Frozen.of("# to do")
  var kept = Kept.blank(earlier)
  _ = kept.run_door(earlier, 0, Settings {})
  with_tool(() => {
    scenarios.write_file("night.disks", kept_file.encode(kept))
    later = run_command(plain_keep, input: "disks 1\nplan north alder fish").stdout
    expect later.starts_with("Door north: # to do\n") and later.contains("Confirmed by alder")
    expect run_command(list) == CommandResult { stdout: "Door north: # to do\n" }
  })
}

test "--list has a line for each door, in the order that they were first kept" with scenarios {
  first = """
    Door north has no plan. The latest vote on the disks is "fish" in 1.alder.
    Door south: milk

    """
  planned = "Door north: fish\nDoor south: milk\nDoor east: rice\n"
  with_tool(() => {
    _ = run_command(keep_1ms_seed_5, input: first_night)
    expect run_command(list) == CommandResult { exit_code: 1, stdout: first }

    _ = run_command(keep_1ms_seed_5, input: second_night)
    expect run_command(list, input: "not a night") == CommandResult { stdout: planned }

    _ = run_command(plain_keep, input: third_night)
    expect_unchanged("night.disks", () => {
      expect run_command(list)
        == CommandResult { exit_code: 1, stdout: "{planned}Door west has no plan.\n" }
    })
  })
}
