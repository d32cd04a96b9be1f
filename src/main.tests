// These tests run the real main on a simulated machine. Those in command/ do too, by subject.
import random
import server/scenarios { CommandResult, run_command, start_command }
import ./helpers { trees }
import ./command/kept_nights { kept_plan_line, plain_keep }

pub const two_doors = """
  disks 3
  plan north alder fish
  plan north birch peas
  plan south alder milk
  plan south birch eggs
  stop alder at 0
  fail 2 at 0

  """

pub fn with_tool(scene: fn()) {
  scenarios.run(main, autostart: false, files: [("night", two_doors)], scene)
}

test "a lone server chooses a plan for each door on two of three disks" with scenarios {
  stdout = """
    Door north: peas
      Chosen by birch at 11 ms, in ballot 1.birch.
      On each disk that counted, birch wrote its block and then read the others:
        disk  step   block of  ballot   vote
        1     wrote  birch     1.birch  "peas" in 1.birch
              read   alder     -        -
        3     wrote  birch     1.birch  "peas" in 1.birch
              read   alder     -        -

    Door south: eggs
      Chosen by birch at 16 ms, in ballot 1.birch.
      On each disk that counted, birch wrote its block and then read the others:
        disk  step   block of  ballot   vote
        1     wrote  birch     1.birch  "eggs" in 1.birch
              read   alder     -        -
        3     wrote  birch     1.birch  "eggs" in 1.birch
              read   alder     -        -

    """
  with_tool(() => {
    expect run_command("night --max-delay 1") == CommandResult { stdout }
    expect run_command("--max-delay 1", input: two_doors) == CommandResult { stdout }
  })
}

test "a trace shows each step before the plan" with scenarios {
  steps = """
    north     0 ms  birch stops, and loses its memory
    north     1 ms  alder reads alder's block on disk 1: blank
    north     6 ms  alder starts ballot 1.alder
    north     7 ms  alder writes on disk 1: ballot 1.alder, no vote
    north     9 ms  alder reads birch's block on disk 1: blank
    north    10 ms  alder proposes "fish" in 1.alder
    north    11 ms  alder writes on disk 1: ballot 1.alder, vote "fish" in 1.alder
    north    13 ms  alder reads birch's block on disk 1: blank
    north    14 ms  alder chooses "fish" in 1.alder

    """
  input = "disks 1\nplan north alder fish\nplan north birch peas\nstop birch at 0"
  with_tool(() => {
    plan = run_command("--max-delay 1", input: input).stdout
    expect run_command("--max-delay 1 --trace", input: input)
      == CommandResult { stdout: steps + plan }
  })
}

test "each option changes the run" with scenarios {
  option = each("--seed 2", "--max-delay 50", "--wipes 9", "--outages 9")
  with_tool(() => {
    changed = run_command("night {option}")
    expect changed.exit_code == 0 and changed.stdout != run_command("night").stdout
  })
}

test "--wipes only hits servers, and --outages only hits disks" with scenarios {
  input = "disks 3\nplan north alder fish\nplan south alder milk"
  with_tool(() => {
    wiped = run_command("--trace --wipes 3", input: input).stdout
    expect wiped.count("loses its memory") == 2 * 3 and not wiped.contains("stops responding")

    failed = run_command("--trace --outages 1", input: input).stdout
    expect failed.count("stops responding") == 2 and not failed.contains("loses its memory")
  })
}

test "a door without a plan gives exit code 1" with scenarios {
  with_tool(() => {
    expect run_command("", input: "disks 2\nplan north alder fish\nfail 1 at 0") == CommandResult {
      exit_code: 1,
      stdout: "Door north has no plan: it needs 2 of the 2 disks to respond, and has 1.\n",
    }
  })
}

test "any one door without a plan gives exit code 1, and the others still get theirs"
    with scenarios {
  // Whether alder finishes a door before it stops depends on its pause there.
  input = "disks 1\nplan a alder fish\nplan b alder milk\nplan c alder eggs\nstop alder at 9"
  (seed, unplanned) = each((6, "a"), (1, "b"), (18, "c"))
  with_tool(() => {
    result = run_command("--max-delay 1 --seed {seed}", input: input)
    expect result.exit_code == 1
    expect result.stdout.count("Chosen by alder") == 2
    expect result.stdout.contains("Door {unplanned} has no plan: every server has stopped.\n")
  })
}

test "a door with no plan shows the vote that its stopped server left" with scenarios {
  input = """
    disks 3
    plan north alder fish
    stop alder at 6
    """
  stdout = """
    Door north has no plan: every server has stopped.
      The latest vote on the disks is "fish" in 1.alder. No server chose it.
      These blocks hold a vote:
        disk  block of  ballot   vote
        1     alder     1.alder  "fish" in 1.alder
        2     alder     1.alder  "fish" in 1.alder
        3     alder     1.alder  "fish" in 1.alder

    """
  with_tool(() => {
    expect run_command("--max-delay 1", input: input) == CommandResult { exit_code: 1, stdout }
  })
}

test "rival votes are listed by disk and then by server" with scenarios {
  input = """
    disks 3
    plan north alder fish
    plan north birch peas
    fail 1 at 7 for 4
    fail 2 at 6 for 6
    fail 1 at 31
    stop alder at 18
    stop birch at 16
    """
  stdout = """
    Door north has no plan: every server has stopped.
      The latest vote on the disks is "peas" in 1.birch. No server chose it.
      These blocks hold a vote:
        disk  block of  ballot   vote
        1     alder     1.alder  "fish" in 1.alder
        1     birch     1.birch  "peas" in 1.birch
        2     alder     1.alder  "fish" in 1.alder
        3     alder     1.alder  "fish" in 1.alder
        3     birch     1.birch  "peas" in 1.birch

    """
  with_tool(() => {
    expect run_command("--max-delay 1 --seed 8", input: input)
      == CommandResult { exit_code: 1, stdout }
  })
}

test "votes on failed disks are shown, each with its block's own ballot" with scenarios {
  input = """
    disks 3
    plan north alder fish
    plan north birch peas
    fail 3 at 14
    fail 1 at 3 for 5
    fail 2 at 2 for 2
    fail 2 at 12
    """
  stdout = """
    Door north has no plan: it needs 2 of the 3 disks to respond, and has 1.
      The latest vote on the disks is "peas" in 1.birch. No server chose it.
      These blocks hold a vote:
        disk  block of  ballot   vote
        1     alder     2.alder  "peas" in 1.birch
        1     birch     1.birch  "peas" in 1.birch
        3     alder     1.alder  "fish" in 1.alder
        3     birch     1.birch  "peas" in 1.birch

    """
  with_tool(() => {
    expect run_command("--max-delay 1 --seed 8", input: input)
      == CommandResult { exit_code: 1, stdout }
  })
}

test "each door shows only its own votes, and an accent makes another door" with scenarios {
  input = """
    disks 3
    plan cote cote fish
    plan côte cote peas
    plan south cote milk
    stop cote at 7
    """
  stdout = """
    Door cote has no plan: every server has stopped.
      The latest vote on the disks is "fish" in 1.cote. No server chose it.
      These blocks hold a vote:
        disk  block of  ballot  vote
        1     cote      1.cote  "fish" in 1.cote
        2     cote      1.cote  "fish" in 1.cote
        3     cote      1.cote  "fish" in 1.cote

    Door côte: peas
      Chosen by cote at 6 ms, in ballot 1.cote.
      On each disk that counted, cote wrote its block and then read the others:
        disk  step   block of  ballot  vote
        1     wrote  cote      1.cote  "peas" in 1.cote
        2     wrote  cote      1.cote  "peas" in 1.cote

    Door south has no plan: every server has stopped.

    """
  with_tool(() => {
    expect run_command("--max-delay 1 --seed 5", input: input)
      == CommandResult { exit_code: 1, stdout }
  })
}

test "a reader that goes away ends the tool with 141" with scenarios {
  with_tool(() => {
    process = start_command("night")
    process.close_output()
    expect process.wait_for_exit(1m) == 141
  })
}

// Checks one door's printed blocks against the trace above them, using only the printed words.
fn expect_blocks_from_trace(output: Str, servers: [Text], disk_count: Size) {
  (trace, some(report)) = output.cut_text("Door north: ") else panic("the door has no plan")
  lines = report.lines()
  decider = lines[1].words().get(2) else panic("nobody chose the plan")
  (steps, _) = trace.cut_text(" chooses ")
  expect steps.ends_with(decider)
  for line in trace.lines() {
    if line.contains(" chooses ") { expect line.contains(" chooses \"{lines[0]}\" in ") }
  }

  rows = lines[4..].filter(line => not line.contains("Confirmed by"))
  expect rows.size % servers.size == 0 and rows.size / servers.size > disk_count / 2
  var disks = Set<Text>()
  for visit in rows.chunks(servers.size) {
    own = visit[0].words().list()
    disk = own[0]
    disks.add(disk)
    expect own[1] == "wrote" and own[2] == decider and own[5..] == ["in", own[3]]
    expect own[4] == "\"{lines[0]}\""

    since_write = steps.split_text("{decider} writes on disk {disk}: ").last() else ""
    expect since_write.starts_with(as_traced(own[3..]))
    for at, owner in servers.filter(server => server != decider) {
      other = visit[at + 1].words().list()
      expect other[0] == "read" and other[1] == owner
      expect since_write.contains(
        "{decider} reads {owner}'s block on disk {disk}: {as_traced(other[2..])}"
      )
    }
  }

  expect disks.size == rows.size / servers.size
}

// Each choice in the trace is reported once, in order, with its server, its time and its ballot.
fn expect_choices_from_trace(output: Str) {
  var expected = List<Text>()
  for line in output.lines() {
    [_, time, "ms", server, "chooses", _, "in", ballot] = line.words().list() else continue
    verb = if expected.is_empty() { "Chosen" } else { "Confirmed" }
    expected.push("  {verb} by {server} at {time} ms, in ballot {ballot}.")
  }

  reported = output.lines().filter(line => line.contains(", in ballot "))
  expect reported.join("\n") == expected.join("\n")
}

// Rewrites a row's ballot and vote in the words of a trace.
fn as_traced(cells: [Str]) -> Text {
  match cells {
    ["-", "-"] => "blank\n"
    [ballot, "-"] => "ballot {ballot}, no vote\n"
    else => "ballot {cells[0]}, vote {cells[1..].join(" ")}\n"
  }
}

type FewServers = Int where 1 <= it <= 5
type FewDisks = Int where 1 <= it <= 12

test "the printed choices are the trace's, with the blocks that it wrote and then read" (
  seed: u16,
  server_count: FewServers,
  disk_count: FewDisks,
) with scenarios {
  servers = List.filled_by(server_count, id => "server{id}")
  plans = servers.map(server => "plan north {server} draft-of-{server}\n").join("")
  with_tool(() => {
    input = "disks {disk_count}\n{plans}"
    result = run_command("--trace --wipes 8 --outages 8 --seed {seed}", input: input)
    expect result.exit_code == 0
    expect_blocks_from_trace(result.stdout, servers, disk_count)
    expect_choices_from_trace(result.stdout)
  })
}

// Three servers on three disks, which fail on and off. Each server stops for good, often too soon.
fn night_with_early_stops(seed: Int) -> Text {
  var rng = random.new(seed), night = "disks 3\n"
  for server in trees {
    night.add("plan north {server} draft-of-{server}\nstop {server} at {rng.between(24, 40)}\n")
  }

  for _ in 0..3 {
    length = if rng.chance(0.1) { "" } else { " for {rng.between(1, 10)}" }
    night.add("fail {rng.between(1, 3)} at {rng.below(30)}{length}\n")
  }

  night
}

// A block as the trace last showed it being written.
data TracedVote { disk: Text, owner: Text, ballot: Text, plan: Text, cast_in: Text }

fn traced_votes(trace: Str) -> List<TracedVote> {
  var votes = List<TracedVote>()
  for disk in 1..=3 {
    for owner in trees {
      since_write = trace.split_text("{owner} writes on disk {disk}: ").last() else continue
      ["ballot", ballot, "vote", plan, "in", cast_in, ..] = since_write.words().list() else continue
      votes.push(TracedVote {
        disk: "{disk}",
        owner,
        ballot: ballot.trim_suffix(","),
        plan,
        cast_in,
      })
    }
  }

  votes
}

fn ballot_rank(name: Str) -> (Int, Int) {
  (round, some(server)) = name.cut('.') else panic("a ballot has a dot")
  (round.to_int() else panic("no round"), trees.find(server) else panic("no server"))
}

test "a door with no plan shows the votes in its trace, and the latest of them" with scenarios {
  with_tool(() => {
    var without_votes = 0, with_rivals = 0
    for seed in 0..2000 {
      result =
        run_command("--trace --max-delay 2 --seed {seed}", input: night_with_early_stops(seed))
      (trace, some(report)) = result.stdout.cut_text("Door north has no plan: ") else continue
      expect result.exit_code == 1 and not trace.contains(" chooses ")

      votes = traced_votes(trace)
      shown = report.lines()[1..].map(line => line.words().list().join(" "))
      latest = votes.max_by(vote => ballot_rank(vote.cast_in)) else {
        expect shown.is_empty()
        without_votes += 1
        continue
      }

      expect shown[0]
        == "The latest vote on the disks is {latest.plan} in {latest.cast_in}. No server chose it."
      expect shown[3..] == votes.map(vote => {
        "{vote.disk} {vote.owner} {vote.ballot} {vote.plan} in {vote.cast_in}"
      })

      if votes.any(vote => vote.plan != latest.plan) { with_rivals += 1 }
    }

    // The nights have to reach empty disks, and disks that hold two different plans.
    expect without_votes >= 100 and with_rivals >= 10
  })
}

test "the first run on a file prints what a run without one does" (seed: u16) with scenarios {
  options = "--trace --wipes 2 --outages 2 --max-delay 2 --seed {seed}"
  input = night_with_early_stops(seed)
  with_tool(() => {
    expect run_command("{plain_keep} {options}", input: input) == run_command(options, input: input)
    expect scenarios.read_file_bytes("night.disks") is not none
  })
}

// What a lone server would propose by Disk Paxos: the latest vote that it has read, or its draft.
fn plan_by_the_disks(trace: Str, draft: Str) -> Text {
  var votes = List<(Text, Text)>()
  for line in trace.lines() {
    (_, some(vote)) = line.cut_text(", vote ") else continue
    [plan, "in", ballot] = vote.words().list() else panic("a vote has a plan and a ballot")
    votes.push((plan.trim_chars("\""), ballot))
  }

  votes.max_by(((_, ballot)) => ballot_rank(ballot))?.0 else draft
}

test "a report warns exactly when the trace has a proposal that its reads don't explain"
    with scenarios {
  with_tool(() => {
    var warned = 0, explained = 0, rng = random.new(1)
    for run in 0..400 {
      // One server runs on just a majority, so it has had every reply by the time it proposes.
      survivor = trees[rng.below(3)]
      draft = "draft{rng.below(4)}"
      var input = "disks 3\nfail {rng.between(1, 3)} at 0\n"
      for server in trees {
        stop = if server == survivor { rng.between(15, 90) } else { 0 }
        input.add("plan north {server} {draft}\nstop {server} at {stop}\n")
      }

      var options = "--keep night{run / 10} --trace --max-delay 1 --seed {run}"
      for disk in 1..=3 {
        if run % 10 > 0 and rng.chance(0.4) { options.add(" --new-disk {disk}") }
      }

      output = run_command(options, input: input).stdout
      (reads, proposal) = output.cut_text(" proposes ")
      is_unexplained =
        proposal is some(rest) and not rest.starts_with("\"{plan_by_the_disks(reads, draft)}\"")
      expect output.count(kept_plan_line) == Int(is_unexplained)
      expect output.ends_with(kept_plan_line) == is_unexplained

      if is_unexplained {
        warned += 1
      } else if proposal is not none and options.contains("--new-disk") {
        explained += 1
      }
    }

    // Swaps have to lead to both answers.
    expect warned >= 50 and explained >= 50
  })
}
