// Swapping disks by `--new-disk`, and the warning that a swap can lead to.
import server/scenarios { CommandResult, run_command }
import ../main { with_tool }
import ./kept_nights {
  first_night, five_disks, keep_1ms_seed_20, keep_1ms_seed_5, kept_plan_line, list, plain_keep,
  rivals, second_night, south_again, third_night,
}

test "new disks are blank and used like any other, and an earlier choice keeps its blocks"
    with scenarios {
  first = """
    Door north has no plan: every server has stopped.
      The latest vote on the disks is "fish" in 1.alder. No server chose it.
      These blocks hold a vote:
        disk  block of  ballot   vote
        1     alder     1.alder  "fish" in 1.alder
        2     alder     1.alder  "fish" in 1.alder
        3     alder     1.alder  "fish" in 1.alder
        4     alder     1.alder  "fish" in 1.alder
        5     alder     1.alder  "fish" in 1.alder

    Door south: milk
      Chosen by alder at 11 ms, in ballot 1.alder.
      On each disk that counted, alder wrote its block and then read the others:
        disk  step   block of  ballot   vote
        1     wrote  alder     1.alder  "milk" in 1.alder
              read   birch     -        -
        2     wrote  alder     1.alder  "milk" in 1.alder
              read   birch     -        -
        3     wrote  alder     1.alder  "milk" in 1.alder
              read   birch     -        -

    """
  second = """
    south     0 ms  alder stops, and loses its memory
    south     0 ms  disk 1 stops responding
    south     0 ms  disk 5 stops responding
    south     1 ms  birch reads birch's block on disk 2: blank
    south     1 ms  birch reads birch's block on disk 3: blank
    south     1 ms  birch reads birch's block on disk 4: blank
    south     2 ms  birch starts ballot 1.birch
    south     3 ms  birch writes on disk 2: ballot 1.birch, no vote
    south     3 ms  birch writes on disk 3: ballot 1.birch, no vote
    south     3 ms  birch writes on disk 4: ballot 1.birch, no vote
    south     5 ms  birch reads alder's block on disk 2: blank
    south     5 ms  birch reads alder's block on disk 3: ballot 1.alder, vote "milk" in 1.alder
    south     5 ms  birch reads alder's block on disk 4: blank
    south     6 ms  birch proposes "milk" in 1.birch
    south     7 ms  birch writes on disk 2: ballot 1.birch, vote "milk" in 1.birch
    south     7 ms  birch writes on disk 3: ballot 1.birch, vote "milk" in 1.birch
    south     7 ms  birch writes on disk 4: ballot 1.birch, vote "milk" in 1.birch
    south     9 ms  birch reads alder's block on disk 2: blank
    south     9 ms  birch reads alder's block on disk 3: ballot 1.alder, vote "milk" in 1.alder
    south     9 ms  birch reads alder's block on disk 4: blank
    south    10 ms  birch chooses "milk" in 1.birch
    Door south: milk
      Chosen by alder at 11 ms of an earlier run, in ballot 1.alder.
      On each disk that counted, alder wrote its block and then read the others:
        disk  step   block of  ballot   vote
        1     wrote  alder     1.alder  "milk" in 1.alder
              read   birch     -        -
        2     wrote  alder     1.alder  "milk" in 1.alder
              read   birch     -        -
        3     wrote  alder     1.alder  "milk" in 1.alder
              read   birch     -        -
      Confirmed by birch at 10 ms, in ballot 1.birch.

    """
  swap = "--new-disk 2 --new-disk 4 --new-disk 2"
  with_tool(() => {
    expect run_command(keep_1ms_seed_20, input: five_disks)
      == CommandResult { exit_code: 1, stdout: first }
    expect run_command("{keep_1ms_seed_20} {swap} --trace", input: south_again)
      == CommandResult { stdout: second }
  })
}

test "a swap is saved, even for a door that its night leaves out" with scenarios {
  north = "disks 5\nplan north alder beans\nplan north birch corn\nstop alder at 0\n"
  stopped = """
    Door north has no plan: every server has stopped.
      The latest vote on the disks is "fish" in 1.alder. No server chose it.
      These blocks hold a vote:
        disk  block of  ballot   vote
        1     alder     1.alder  "fish" in 1.alder
        3     alder     1.alder  "fish" in 1.alder
        5     alder     1.alder  "fish" in 1.alder

    """
  finished = """
    Door north: fish
      Chosen by birch at 10 ms, in ballot 1.birch.
      On each disk that counted, birch wrote its block and then read the others:
        disk  step   block of  ballot   vote
        2     wrote  birch     1.birch  "fish" in 1.birch
              read   alder     -        -
        4     wrote  birch     1.birch  "fish" in 1.birch
              read   alder     -        -
        5     wrote  birch     1.birch  "fish" in 1.birch
              read   alder     1.alder  "fish" in 1.alder

    """
  with_tool(() => {
    _ = run_command(keep_1ms_seed_20, input: five_disks)
    _ = run_command("{keep_1ms_seed_20} --new-disk 2 --new-disk 4", input: south_again)
    expect run_command(keep_1ms_seed_20, input: north + "stop birch at 0")
      == CommandResult { exit_code: 1, stdout: stopped }
    expect run_command(keep_1ms_seed_20, input: north + "fail 1 at 0\nfail 3 at 0")
      == CommandResult { stdout: finished }
  })
}

test "with every disk swapped, a vote is gone, but a plan is kept and confirmed" with scenarios {
  swap = "--new-disk 1 --new-disk 2 --new-disk 3"
  with_tool(() => {
    _ = run_command(keep_1ms_seed_5, input: first_night)
    _ = run_command("{plain_keep} {swap}", input: third_night)
    expect run_command(list).stdout
      == "Door north has no plan.\nDoor south: milk\nDoor west has no plan.\n"

    later = run_command("{keep_1ms_seed_5} --trace", input: second_night).stdout
    expect later.contains("birch chooses \"milk\"") and not later.contains("cream")
    expect run_command(list).stdout.starts_with("Door north: corn\nDoor south: milk\n")
  })
}

test "after a swap, a vote that nobody chose can be passed over while a failed disk holds it"
    with scenarios {
  first = """
    Door north has no plan: every server has stopped.
      The latest vote on the disks is "fish" in 1.alder. No server chose it.
      These blocks hold a vote:
        disk  block of  ballot   vote
        1     alder     1.alder  "fish" in 1.alder
        2     alder     1.alder  "fish" in 1.alder

    """
  later_night = """
    disks 3
    plan north alder beans
    plan north birch corn
    stop birch at 0
    fail 1 at 0
    stop alder at 22

    """
  second = """
    north     0 ms  birch stops, and loses its memory
    north     0 ms  disk 1 stops responding
    north     1 ms  alder reads alder's block on disk 2: blank
    north     1 ms  alder reads alder's block on disk 3: blank
    north     3 ms  alder starts ballot 1.alder
    north     4 ms  alder writes on disk 2: ballot 1.alder, no vote
    north     4 ms  alder writes on disk 3: ballot 1.alder, no vote
    north     6 ms  alder reads birch's block on disk 2: blank
    north     6 ms  alder reads birch's block on disk 3: blank
    north     7 ms  alder is outbid by ballot 1.alder
    north    16 ms  alder starts ballot 2.alder
    north    17 ms  alder writes on disk 2: ballot 2.alder, no vote
    north    17 ms  alder writes on disk 3: ballot 2.alder, no vote
    north    19 ms  alder reads birch's block on disk 2: blank
    north    19 ms  alder reads birch's block on disk 3: blank
    north    20 ms  alder proposes "beans" in 2.alder
    north    21 ms  alder writes on disk 2: ballot 2.alder, vote "beans" in 2.alder
    north    21 ms  alder writes on disk 3: ballot 2.alder, vote "beans" in 2.alder
    north    22 ms  alder stops, and loses its memory
    Door north has no plan: every server has stopped.
      The latest vote on the disks is "beans" in 2.alder. No server chose it.
      These blocks hold a vote:
        disk  block of  ballot   vote
        1     alder     1.alder  "fish" in 1.alder
        2     alder     2.alder  "beans" in 2.alder
        3     alder     2.alder  "beans" in 2.alder

    """
  listed = "Door north has no plan. The latest vote on the disks is \"beans\" in 2.alder.\n"
  options = "{plain_keep} --max-delay 1"
  with_tool(() => {
    expect run_command(options, input: rivals + "stop birch at 0\nfail 3 at 0\nstop alder at 8\n")
      == CommandResult { exit_code: 1, stdout: first }
    expect run_command("{options} --new-disk 2 --trace --trace", input: later_night)
      == CommandResult { exit_code: 1, stdout: second }
    expect run_command("{list} --list --seed 9 --trace")
      == CommandResult { exit_code: 1, stdout: listed }
  })
}

test "a door's report says when a server only had its plan from the kept file" with scenarios {
  first = """
    Door north: fish
      Chosen by alder at 11 ms, in ballot 1.alder.
      On each disk that counted, alder wrote its block and then read the others:
        disk  step   block of  ballot   vote
        1     wrote  alder     1.alder  "fish" in 1.alder
              read   birch     -        -
        2     wrote  alder     1.alder  "fish" in 1.alder
              read   birch     -        -

    """
  earlier = first.replace("11 ms", "11 ms of an earlier run")
  options = "{plain_keep} --max-delay 1"
  swap_all = "{options} --new-disk 1 --new-disk 2 --new-disk 3"
  with_tool(() => {
    expect run_command(options, input: rivals + "stop birch at 0\nfail 3 at 0")
      == CommandResult { stdout: first }

    // Birch reads only blank blocks.
    expect run_command("{options} --new-disk 2", input: rivals + "stop alder at 0\nfail 1 at 0")
      == CommandResult {
        stdout: "{earlier}  Confirmed by birch at 11 ms, in ballot 1.birch.\n{kept_plan_line}",
      }

    // Now it finds the plan on the disks.
    hashes = "disks 3\nplan north alder fish # then peas\nplan north birch #4 pallet first\n"
    expect run_command(options, input: hashes + "stop alder at 0\nfail 1 at 0")
      == CommandResult { stdout: "{earlier}  Confirmed by birch at 11 ms, in ballot 2.birch.\n" }

    // Its own draft is the plan.
    alone = "disks 3\nplan north alder beans\nstop alder at 0\n"
    expect run_command(swap_all, input: alone + "plan north birch fish")
      == CommandResult { stdout: "{earlier}  Confirmed by birch at 10 ms, in ballot 1.birch.\n" }

    // It stops between its proposal and its choice.
    expect run_command(swap_all, input: alone + "plan north birch corn\nstop birch at 9")
      == CommandResult { stdout: earlier + kept_plan_line }
    expect run_command(list) == CommandResult { stdout: "Door north: fish\n" }
  })
}
