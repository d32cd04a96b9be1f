// Checks the reports of random nights against their own traces, using only the printed words.
import random
import server/scenarios { run_command }
import ../helpers { trees }
import ../main { with_tool }
import ./kept_nights { kept_plan_line, plain_keep }

// Checks one door's printed blocks against the trace above them, using only the printed words.
fn expect_blocks_from_trace(output: Str, servers: [Text], disk_count: Size) {
  (trace, some(report)) = output.cut_text("Door north: ") else panic("the door has no plan")
  lines = report.lines()
  decider = lines[1].words().get(2) else panic("nobody chose the plan")
  (steps, _) = trace.cut_text(" chooses ")
  expect steps.ends_with(decider)
  for line in trace.lines() {
    if line.contains(" chooses ") { expect line.contains(" chooses \"{lines[0]}\" in ") }
  }

  rows = lines[4..].filter(line => not line.contains("Confirmed by"))
  expect rows.size % servers.size == 0 and rows.size / servers.size > disk_count / 2
  var disks = Set<Text>()
  for visit in rows.chunks(servers.size) {
    own = visit[0].words().list()
    disk = own[0]
    disks.add(disk)
    expect own[1] == "wrote" and own[2] == decider and own[5..] == ["in", own[3]]
    expect own[4] == "\"{lines[0]}\""

    since_write = steps.split_text("{decider} writes on disk {disk}: ").last() else ""
    expect since_write.starts_with(as_traced(own[3..]))
    for at, owner in servers.filter(server => server != decider) {
      other = visit[at + 1].words().list()
      expect other[0] == "read" and other[1] == owner
      expect since_write.contains(
        "{decider} reads {owner}'s block on disk {disk}: {as_traced(other[2..])}"
      )
    }
  }

  expect disks.size == rows.size / servers.size
}

// Each choice in the trace is reported once, in order, with its server, its time and its ballot.
fn expect_choices_from_trace(output: Str) {
  var expected = List<Text>()
  for line in output.lines() {
    [_, time, "ms", server, "chooses", _, "in", ballot] = line.words().list() else continue
    verb = if expected.is_empty() { "Chosen" } else { "Confirmed" }
    expected.push("  {verb} by {server} at {time} ms, in ballot {ballot}.")
  }

  reported = output.lines().filter(line => line.contains(", in ballot "))
  expect reported.join("\n") == expected.join("\n")
}

// Rewrites a row's ballot and vote in the words of a trace.
fn as_traced(cells: [Str]) -> Text {
  match cells {
    ["-", "-"] => "blank\n"
    [ballot, "-"] => "ballot {ballot}, no vote\n"
    else => "ballot {cells[0]}, vote {cells[1..].join(" ")}\n"
  }
}

type FewServers = Int where 1 <= it <= 5
type FewDisks = Int where 1 <= it <= 12

test "the printed choices are the trace's, with the blocks that it wrote and then read" (
  seed: u16,
  server_count: FewServers,
  disk_count: FewDisks,
) with scenarios {
  servers = List.filled_by(server_count, id => "server{id}")
  plans = servers.map(server => "plan north {server} draft-of-{server}\n").join("")
  with_tool(() => {
    input = "disks {disk_count}\n{plans}"
    result = run_command("--trace --wipes 8 --outages 8 --seed {seed}", input: input)
    expect result.exit_code == 0
    expect_blocks_from_trace(result.stdout, servers, disk_count)
    expect_choices_from_trace(result.stdout)
  })
}

// Three servers on three disks, which fail on and off. Each server stops for good, often too soon.
fn night_with_early_stops(seed: Int) -> Text {
  var rng = random.new(seed), night = "disks 3\n"
  for server in trees {
    night.add("plan north {server} draft-of-{server}\nstop {server} at {rng.between(24, 40)}\n")
  }

  for _ in 0..3 {
    length = if rng.chance(0.1) { "" } else { " for {rng.between(1, 10)}" }
    night.add("fail {rng.between(1, 3)} at {rng.below(30)}{length}\n")
  }

  night
}

test "the first run on a file prints what a run without one does" (seed: u16) with scenarios {
  options = "--trace --wipes 2 --outages 2 --max-delay 2 --seed {seed}"
  input = night_with_early_stops(seed)
  with_tool(() => {
    expect run_command("{plain_keep} {options}", input: input) == run_command(options, input: input)
    expect scenarios.read_file_bytes("night.disks") is not none
  })
}

// A block as the trace last showed it being written.
data TracedVote { disk: Text, owner: Text, ballot: Text, plan: Text, cast_in: Text }

fn traced_votes(trace: Str) -> List<TracedVote> {
  var votes = List<TracedVote>()
  for disk in 1..=3 {
    for owner in trees {
      since_write = trace.split_text("{owner} writes on disk {disk}: ").last() else continue
      ["ballot", ballot, "vote", plan, "in", cast_in, ..] = since_write.words().list() else continue
      votes.push(TracedVote {
        disk: "{disk}",
        owner,
        ballot: ballot.trim_suffix(","),
        plan,
        cast_in,
      })
    }
  }

  votes
}

fn ballot_rank(name: Str) -> (Int, Int) {
  (round, some(server)) = name.cut('.') else panic("a ballot has a dot")
  (round.to_int() else panic("no round"), trees.find(server) else panic("no server"))
}

test "a door with no plan shows the votes in its trace, and the latest of them" with scenarios {
  with_tool(() => {
    var without_votes = 0, with_rivals = 0
    for seed in 0..2000 {
      result =
        run_command("--trace --max-delay 2 --seed {seed}", input: night_with_early_stops(seed))
      (trace, some(report)) = result.stdout.cut_text("Door north has no plan: ") else continue
      expect result.exit_code == 1 and not trace.contains(" chooses ")

      votes = traced_votes(trace)
      shown = report.lines()[1..].map(line => line.words().list().join(" "))
      latest = votes.max_by(vote => ballot_rank(vote.cast_in)) else {
        expect shown.is_empty()
        without_votes += 1
        continue
      }

      expect shown[0]
        == "The latest vote on the disks is {latest.plan} in {latest.cast_in}. No server chose it."
      expect shown[3..] == votes.map(vote => {
        "{vote.disk} {vote.owner} {vote.ballot} {vote.plan} in {vote.cast_in}"
      })

      if votes.any(vote => vote.plan != latest.plan) { with_rivals += 1 }
    }

    // The nights have to reach empty disks, and disks that hold two different plans.
    expect without_votes >= 100 and with_rivals >= 10
  })
}

// What a lone server would propose by Disk Paxos: the latest vote that it has read, or its draft.
fn plan_by_the_disks(trace: Str, draft: Str) -> Text {
  var votes = List<(Text, Text)>()
  for line in trace.lines() {
    (_, some(vote)) = line.cut_text(", vote ") else continue
    [plan, "in", ballot] = vote.words().list() else panic("a vote has a plan and a ballot")
    votes.push((plan.trim_chars("\""), ballot))
  }

  votes.max_by(((_, ballot)) => ballot_rank(ballot))?.0 else draft
}

test "a report warns exactly when the trace has a proposal that its reads don't explain"
    with scenarios {
  with_tool(() => {
    var warned = 0, explained = 0, rng = random.new(1)
    for run in 0..400 {
      // One server runs on just a majority, so it has had every reply by the time it proposes.
      survivor = trees[rng.below(3)]
      draft = "draft{rng.below(4)}"
      var input = "disks 3\nfail {rng.between(1, 3)} at 0\n"
      for server in trees {
        stop = if server == survivor { rng.between(15, 90) } else { 0 }
        input.add("plan north {server} {draft}\nstop {server} at {stop}\n")
      }

      var options = "--keep night{run / 10} --trace --max-delay 1 --seed {run}"
      for disk in 1..=3 {
        if run % 10 > 0 and rng.chance(0.4) { options.add(" --new-disk {disk}") }
      }

      output = run_command(options, input: input).stdout
      (reads, proposal) = output.cut_text(" proposes ")
      is_unexplained =
        proposal is some(rest) and not rest.starts_with("\"{plan_by_the_disks(reads, draft)}\"")
      expect output.count(kept_plan_line) == Int(is_unexplained)
      expect output.ends_with(kept_plan_line) == is_unexplained

      if is_unexplained {
        warned += 1
      } else if proposal is not none and options.contains("--new-disk") {
        explained += 1
      }
    }

    // Swaps have to lead to both answers.
    expect warned >= 50 and explained >= 50
  })
}
