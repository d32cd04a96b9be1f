// Writes what happened at a door, for the supervisor to read.
import unicode
import ./blocks { Ballot, Block, Vote }
import ./kept_door { Announcement, KeptDoor }
import ./night { DoorDrafts, Night }
import ./server { Decision, Phase }
import ./simulator { Happening, Outcome, TraceEntry }
import ./votes { HeldVote, are_votes_on, held_votes, is_latest_on, latest_vote }

// Shows the door's plan with the blocks behind its first choice, or says why it has none
// and lists the votes on its disks.
pub fn describe(night: Night, door: DoorDrafts, outcome: Outcome) -> Text {
  proved require outcome.is_agreed(door.drafts.size, night.disk_count)

  // The plan in the heading is that of every announcement, so each later one really confirms it.
  claim every announcement in outcome.announcements {
    result.starts_with("Door {door.name}: {announcement.decision.vote.plan}\n")
  }

  // A door with no plan goes on with the votes that its run left, and one with a plan doesn't.
  claim if not outcome.has_plan() {
    result
      == "Door {door.name} has no plan: {obstacle(night, outcome)}.\n".bytes
        + leftover_votes(night, outcome.disks).bytes
  }

  // The rest is the first announcement with its blocks, a line for each later one, and any warning.
  claim if outcome.earlier is none and outcome.announcements.first() is some(first) {
    result
      == "Door {door.name}: {first.decision.vote.plan}\n".bytes
        + justification(night, first, false).bytes
        + outcome.announcements[1..].flat_map(later => confirmation(night, later).bytes)
        + kept_plan_warning(outcome).bytes
  }

  // After an earlier run's choice, every announcement of this run gets such a line.
  claim if outcome.earlier is some(first) {
    result
      == "Door {door.name}: {first.decision.vote.plan}\n".bytes
        + justification(night, first, true).bytes
        + outcome.announcements.flat_map(later => confirmation(night, later).bytes)
        + kept_plan_warning(outcome).bytes
  }

  first = outcome.choice() else {
    heading = "Door {door.name} has no plan: {obstacle(night, outcome)}.\n"
    return heading + leftover_votes(night, outcome.disks)
  }

  var text = "Door {door.name}: {first.decision.vote.plan}\n"
  text.add(justification(night, first, outcome.earlier is not none))
  text.add(confirmations(night, outcome.confirmations()))
  text.add(kept_plan_warning(outcome))
  text
}

fn justification(night: Night, first: Announcement, is_earlier: Bool) -> Text {
  claim any evidence_rows(decision) returned _ { decision == first.decision }

  ballot = first.decision.vote.ballot
  server = night.servers[ballot.server]
  run = if is_earlier { " of an earlier run" } else { "" }
  var text =
    "  Chosen by {server} at {first.at} ms{run}, in ballot {ballot_name(night.servers, ballot)}.\n"
  text.add("  On each disk that counted, {server} wrote its block and then read the others:\n")
  for line in evidence_table(night, first.decision).lines() { text.add("    {line}\n") }
  text
}

fn confirmations(night: Night, announcements: [Announcement]) -> Text {
  claim result == announcements.flat_map(later => confirmation(night, later).bytes)

  var text = ""
  for later in announcements { text.add(confirmation(night, later)) }
  text
}

fn confirmation(night: Night, later: Announcement) -> Text {
  ballot = later.decision.vote.ballot
  server = night.servers[ballot.server]
  "  Confirmed by {server} at {later.at} ms, in ballot {ballot_name(night.servers, ballot)}.\n"
}

// Real servers have only their disks, so they could have given this door a second plan.
fn kept_plan_warning(outcome: Outcome) -> Text {
  claim result.is_empty() == not outcome.needed_kept_plan

  if not outcome.needed_kept_plan { return "" }
  "  A server had this plan from the kept file, and would otherwise have proposed another.\n"
}

fn obstacle(night: Night, outcome: Outcome) -> Text {
  if outcome.running_servers == 0 { return "every server has stopped" }

  needed = night.disk_count / 2 + 1
  if outcome.working_disks >= needed { panic("a server gave up on a majority of the disks") }
  "it needs {needed} of the {Int(night.disk_count).with_noun("disk", "disks")} to respond, "
    + "and has {outcome.working_disks}"
}

// A server that came back might choose one of these, so the supervisor needs to know of them.
fn leftover_votes(night: Night, disks: [List<Block>]) -> Text {
  claim result.is_empty() == every blocks in disks {
    every block in blocks { block.vote is none }
  }

  // It lists just the votes on the disks. The one that it calls the latest is among them, and none
  // of them is later.
  claim result.is_empty() or any votes_table(_, listed) returned _ { are_votes_on(listed, disks) }
  claim result.is_empty() or any latest_line(_, latest) returned line {
    result.starts_with(line) and is_latest_on(latest, disks)
  }

  latest = latest_vote(disks) else return ""
  var text = latest_line(night, latest)
  text.add("  These blocks hold a vote:\n")
  for line in votes_table(night, held_votes(disks)).lines() { text.add("    {line}\n") }
  text
}

fn latest_line(night: Night, latest: Vote) -> Text {
  "  {latest_sentence(night.servers, latest)} No server chose it.\n"
}

fn latest_sentence(servers: [Text], latest: Vote) -> Text {
  "The latest vote on the disks is {vote_text(servers, latest)}."
}

fn votes_table(night: Night, votes: [HeldVote]) -> Text {
  // Below the heading, there's a row for each vote, in order.
  claim any unicode.format_table(rows, _) returned text {
    text == result
      and rows.size == 1 + votes.size
      and every at, held in votes { rows[1 + at] == vote_cells(night, held) }
  }

  var cells: List<List<Text>> = [["disk", "block of", "ballot", "vote"]]
  for held in votes { cells.push(vote_cells(night, held)) }
  unicode.format_table(cells, [])
}

fn vote_cells(night: Night, held: HeldVote) -> List<Text> {
  disk: List<Text> = ["{held.disk + 1}"]
  disk + block_cells(night, held.owner, Block { ballot: held.ballot, vote: held.vote })
}

fn evidence_table(night: Night, decision: Decision) -> Text {
  var cells: List<List<Text>> = [["disk", "step", "block of", "ballot", "vote"]]
  for row in evidence_rows(decision) {
    step: List<Text> = if row.is_write { ["{row.disk + 1}", "wrote"] } else { ["", "read"] }
    cells.push(step + block_cells(night, row.owner, row.block))
  }

  unicode.format_table(cells, [])
}

// One block that a server wrote or read on its way to a decision.
data Row { disk: Size, is_write: Bool, owner: Size, block: Block }

spec fn has_row(decision: Decision, row: Row) -> Bool {
  decider = decision.vote.ballot.server
  decision.evidence.get(row.disk) is some(some(sighting))
    and row.is_write == (row.owner == decider)
    and if row.is_write {
      sighting.own == row.block
    } else {
      sighting.others.get(if row.owner < decider { row.owner } else { row.owner - 1 }) == row.block
    }
}

// Whether the row is listed before the read at this position on this disk.
spec fn comes_before(row: Row, disk: Int, decider: Int, position: Int) -> Bool {
  next_owner = if position < decider { position } else { position + 1 }
  row.disk < disk or (row.disk == disk and (row.is_write or row.owner < next_owner))
}

fn evidence_rows(decision: Decision) -> List<Row> {
  // The rows are exactly the decision's blocks, each under its own disk and owner.
  claim every row: Row { result.has(row) == has_row(decision, row) }

  decider = decision.vote.ballot.server
  var rows = List<Row>()
  for disk, seen in decision.evidence {
    invariant every row: Row {
      rows.has(row) == (has_row(decision, row) and row.disk < disk)
    }

    sighting = seen else continue
    rows.push(Row { disk, is_write: true, owner: decider, block: sighting.own })
    for position, block in sighting.others {
      invariant every row: Row {
        rows.has(row) == (has_row(decision, row) and comes_before(row, disk, decider, position))
      }

      rows.push(Row { disk, is_write: false, owner: server.other_server(decider, position), block })
    }
  }

  rows
}

fn block_cells(night: Night, owner: Size, block: Block) -> List<Text> {
  [
    night.servers[owner],
    ballot_name(night.servers, block.ballot),
    vote_text(night.servers, block.vote),
  ]
}

// A kept door's line in `--list`.
pub fn summary(servers: [Text], name: Str, door: KeptDoor) -> Text {
  claim if door.choice is some(first) { result == "Door {name}: {first.decision.vote.plan}\n" }
  claim if door.choice is none { result.starts_with("Door {name} has no plan.") }

  if door.chosen() is some(vote) { return "Door {name}: {vote.plan}\n" }
  latest = latest_vote(door.disks) else return "Door {name} has no plan.\n"
  "Door {name} has no plan. {latest_sentence(servers, latest)}\n"
}

// Shows one step on the way to a door's plan.
pub fn trace_line(night: Night, door: DoorDrafts, entry: TraceEntry) -> Text {
  time = "{entry.at}".pad_start(5)
  "{door.name} {time} ms  {happening_text(night, entry.happening)}\n"
}

fn happening_text(night: Night, happening: Happening) -> Text {
  names = night.servers
  match happening {
    :went_down(:server(id)) => "{names[id]} stops, and loses its memory"
    :came_up(:server(id)) => "{names[id]} starts again"
    :went_down(:disk(disk)) => "disk {disk + 1} stops responding"
    :came_up(:disk(disk)) => "disk {disk + 1} responds again"
    :wrote(id, disk, block) => "{names[id]} writes on disk {disk + 1}: {block_text(night, block)}"
    :read(id, disk, owner, block) =>
      "{names[id]} reads {names[owner]}'s block on disk {disk + 1}: {block_text(night, block)}"
    :lost(id, disk) => "{names[id]}'s operation on disk {disk + 1} fails"
    :entered(id, phase, block) => "{names[id]} {phase_text(night, phase, block)}"
  }
}

fn phase_text(night: Night, phase: Phase, block: Block) -> Text {
  match phase {
    :idle => "is outbid by ballot {ballot_name(night.servers, block.ballot)}"
    :preparing => "starts ballot {ballot_name(night.servers, block.ballot)}"
    :proposing => "proposes {vote_text(night.servers, block.vote)}"
    :decided => "chooses {vote_text(night.servers, block.vote)}"
  }
}

fn block_text(night: Night, block: Block) -> Text {
  if block == Block.blank() { return "blank" }
  vote = if block.vote is none { "no vote" } else { "vote {vote_text(night.servers, block.vote)}" }
  "ballot {ballot_name(night.servers, block.ballot)}, {vote}"
}

fn vote_text(servers: [Text], vote: Vote?) -> Text {
  cast = vote else return "-"
  "\"{cast.plan}\" in {ballot_name(servers, cast.ballot)}"
}

fn ballot_name(servers: [Text], ballot: Ballot) -> Text {
  if ballot == Block.blank().ballot { "-" } else { "{ballot.round}.{servers[ballot.server]}" }
}
