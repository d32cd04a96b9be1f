// These tests run the real main on a simulated machine. Those in command/ do too, by subject.
import server/scenarios { CommandResult, run_command, start_command }

pub const two_doors = """
  disks 3
  plan north alder fish
  plan north birch peas
  plan south alder milk
  plan south birch eggs
  stop alder at 0
  fail 2 at 0

  """

pub fn with_tool(scene: fn()) {
  scenarios.run(main, autostart: false, files: [("night", two_doors)], scene)
}

test "a lone server chooses a plan for each door on two of three disks" with scenarios {
  stdout = """
    Door north: peas
      Chosen by birch at 11 ms, in ballot 1.birch.
      On each disk that counted, birch wrote its block and then read the others:
        disk  step   block of  ballot   vote
        1     wrote  birch     1.birch  "peas" in 1.birch
              read   alder     -        -
        3     wrote  birch     1.birch  "peas" in 1.birch
              read   alder     -        -

    Door south: eggs
      Chosen by birch at 16 ms, in ballot 1.birch.
      On each disk that counted, birch wrote its block and then read the others:
        disk  step   block of  ballot   vote
        1     wrote  birch     1.birch  "eggs" in 1.birch
              read   alder     -        -
        3     wrote  birch     1.birch  "eggs" in 1.birch
              read   alder     -        -

    """
  with_tool(() => {
    expect run_command("night --max-delay 1") == CommandResult { stdout }
    expect run_command("--max-delay 1", input: two_doors) == CommandResult { stdout }
  })
}

test "a server confirms the plan again after each wipe or stop" with scenarios {
  input = "disks 4\r\nplan north alder fish,  then\tpeas\r\nplan north birch milk\r\n"
    + "wipe alder at 200\r\nstop birch at 300 for 50\r\n"
  stdout = """
    Door north: fish, then peas
      Chosen by alder at 11 ms, in ballot 1.alder.
      On each disk that counted, alder wrote its block and then read the others:
        disk  step   block of  ballot   vote
        1     wrote  alder     1.alder  "fish, then peas" in 1.alder
              read   birch     -        -
        2     wrote  alder     1.alder  "fish, then peas" in 1.alder
              read   birch     -        -
        4     wrote  alder     1.alder  "fish, then peas" in 1.alder
              read   birch     -        -
      Confirmed by birch at 25 ms, in ballot 1.birch.
      Confirmed by alder at 210 ms, in ballot 2.alder.
      Confirmed by birch at 362 ms, in ballot 2.birch.

    """
  with_tool(() => {
    scenarios.write_file("tonight.txt", input)
    expect run_command("tonight.txt --max-delay 1 --seed 4 --wipes 2 --outages 2")
      == CommandResult { stdout }
  })
}

test "the second word of a door's name is taken for its server" with scenarios {
  input = "disks 1\nplan door 1 alder fish\nplan door 2 alder peas\n"
  stdout = """
    Door door: alder peas
      Chosen by 2 at 11 ms, in ballot 1.2.
      On each disk that counted, 2 wrote its block and then read the others:
        disk  step   block of  ballot  vote
        1     wrote  2         1.2     "alder peas" in 1.2
              read   1         1.1     -
      Confirmed by 1 at 19 ms, in ballot 2.1.

    """
  with_tool(() => {
    expect run_command("--max-delay 1", input: input) == CommandResult { stdout }
  })
}

test "a trace shows each step before the plan" with scenarios {
  steps = """
    north     0 ms  birch stops, and loses its memory
    north     1 ms  alder reads alder's block on disk 1: blank
    north     6 ms  alder starts ballot 1.alder
    north     7 ms  alder writes on disk 1: ballot 1.alder, no vote
    north     9 ms  alder reads birch's block on disk 1: blank
    north    10 ms  alder proposes "fish" in 1.alder
    north    11 ms  alder writes on disk 1: ballot 1.alder, vote "fish" in 1.alder
    north    13 ms  alder reads birch's block on disk 1: blank
    north    14 ms  alder chooses "fish" in 1.alder

    """
  input = "disks 1\nplan north alder fish\nplan north birch peas\nstop birch at 0"
  with_tool(() => {
    plan = run_command("--max-delay 1", input: input).stdout
    expect run_command("--max-delay 1 --trace", input: input)
      == CommandResult { stdout: steps + plan }
  })
}

test "each option changes the run" with scenarios {
  option = each("--seed 2", "--max-delay 50", "--wipes 9", "--outages 9")
  with_tool(() => {
    changed = run_command("night {option}")
    expect changed.exit_code == 0 and changed.stdout != run_command("night").stdout
  })
}

test "--wipes only hits servers, and --outages only hits disks" with scenarios {
  input = "disks 3\nplan north alder fish\nplan south alder milk"
  with_tool(() => {
    wiped = run_command("--trace --wipes 3", input: input).stdout
    expect wiped.count("loses its memory") == 2 * 3 and not wiped.contains("stops responding")

    failed = run_command("--trace --outages 1", input: input).stdout
    expect failed.count("stops responding") == 2 and not failed.contains("loses its memory")
  })
}

test "a door without a plan gives exit code 1" with scenarios {
  with_tool(() => {
    expect run_command("", input: "disks 2\nplan north alder fish\nfail 1 at 0") == CommandResult {
      exit_code: 1,
      stdout: "Door north has no plan: it needs 2 of the 2 disks to respond, and has 1.\n",
    }
  })
}

test "any one door without a plan gives exit code 1, and the others still get theirs"
    with scenarios {
  // Whether alder finishes a door before it stops depends on its pause there.
  input = "disks 1\nplan a alder fish\nplan b alder milk\nplan c alder eggs\nstop alder at 9"
  (seed, unplanned) = each((6, "a"), (1, "b"), (18, "c"))
  with_tool(() => {
    result = run_command("--max-delay 1 --seed {seed}", input: input)
    expect result.exit_code == 1
    expect result.stdout.count("Chosen by alder") == 2
    expect result.stdout.contains("Door {unplanned} has no plan: every server has stopped.\n")
  })
}

test "a door with no plan shows the vote that its stopped server left" with scenarios {
  input = """
    disks 3
    plan north alder fish
    stop alder at 6
    """
  stdout = """
    Door north has no plan: every server has stopped.
      The latest vote on the disks is "fish" in 1.alder. No server chose it.
      These blocks hold a vote:
        disk  block of  ballot   vote
        1     alder     1.alder  "fish" in 1.alder
        2     alder     1.alder  "fish" in 1.alder
        3     alder     1.alder  "fish" in 1.alder

    """
  with_tool(() => {
    expect run_command("--max-delay 1", input: input) == CommandResult { exit_code: 1, stdout }
  })
}

test "rival votes are listed by disk and then by server" with scenarios {
  input = """
    disks 3
    plan north alder fish
    plan north birch peas
    fail 1 at 7 for 4
    fail 2 at 6 for 6
    fail 1 at 31
    stop alder at 18
    stop birch at 16
    """
  stdout = """
    Door north has no plan: every server has stopped.
      The latest vote on the disks is "peas" in 1.birch. No server chose it.
      These blocks hold a vote:
        disk  block of  ballot   vote
        1     alder     1.alder  "fish" in 1.alder
        1     birch     1.birch  "peas" in 1.birch
        2     alder     1.alder  "fish" in 1.alder
        3     alder     1.alder  "fish" in 1.alder
        3     birch     1.birch  "peas" in 1.birch

    """
  with_tool(() => {
    expect run_command("--max-delay 1 --seed 8", input: input)
      == CommandResult { exit_code: 1, stdout }
  })
}

test "votes on failed disks are shown, each with its block's own ballot" with scenarios {
  input = """
    disks 3
    plan north alder fish
    plan north birch peas
    fail 3 at 14
    fail 1 at 3 for 5
    fail 2 at 2 for 2
    fail 2 at 12
    """
  stdout = """
    Door north has no plan: it needs 2 of the 3 disks to respond, and has 1.
      The latest vote on the disks is "peas" in 1.birch. No server chose it.
      These blocks hold a vote:
        disk  block of  ballot   vote
        1     alder     2.alder  "peas" in 1.birch
        1     birch     1.birch  "peas" in 1.birch
        3     alder     1.alder  "fish" in 1.alder
        3     birch     1.birch  "peas" in 1.birch

    """
  with_tool(() => {
    expect run_command("--max-delay 1 --seed 8", input: input)
      == CommandResult { exit_code: 1, stdout }
  })
}

test "each door shows only its own votes, and an accent makes another door" with scenarios {
  input = """
    disks 3
    plan cote cote fish
    plan côte cote peas
    plan south cote milk
    stop cote at 7
    """
  stdout = """
    Door cote has no plan: every server has stopped.
      The latest vote on the disks is "fish" in 1.cote. No server chose it.
      These blocks hold a vote:
        disk  block of  ballot  vote
        1     cote      1.cote  "fish" in 1.cote
        2     cote      1.cote  "fish" in 1.cote
        3     cote      1.cote  "fish" in 1.cote

    Door côte: peas
      Chosen by cote at 6 ms, in ballot 1.cote.
      On each disk that counted, cote wrote its block and then read the others:
        disk  step   block of  ballot  vote
        1     wrote  cote      1.cote  "peas" in 1.cote
        2     wrote  cote      1.cote  "peas" in 1.cote

    Door south has no plan: every server has stopped.

    """
  with_tool(() => {
    expect run_command("--max-delay 1 --seed 5", input: input)
      == CommandResult { exit_code: 1, stdout }
  })
}

test "a reader that goes away ends the tool with 141" with scenarios {
  with_tool(() => {
    process = start_command("night")
    process.close_output()
    expect process.wait_for_exit(1m) == 141
  })
}
