// Writes what happened at a door, for the supervisor to read.
import unicode
import ./blocks { Ballot, Block }
import ./night { DoorDrafts, Night }
import ./server { Decision, Phase, Sighting }
import ./simulator { Happening, Outcome, TraceEntry }

// Shows the door's plan with the blocks behind its first announcement, or says why it has none.
pub fn describe(night: Night, door: DoorDrafts, outcome: Outcome) -> Text {
  first = outcome.announcements.first()
    else return "Door {door.name} has no plan: {obstacle(night, outcome)}.\n"

  vote = first.decision.vote
  server = night.servers[vote.ballot.server]
  var text = "Door {door.name}: {vote.plan}\n"
  text.add("  Chosen by {server} at {first.at} ms, in ballot {ballot_name(night, vote.ballot)}.\n")
  text.add("  On each disk that counted, {server} wrote its block and then read the others:\n")
  for line in evidence_table(night, first.decision).lines() { text.add("    {line}\n") }

  for later in outcome.announcements[1..] {
    ballot = later.decision.vote.ballot
    text.add("  Confirmed by {night.servers[ballot.server]} at {later.at} ms, ")
    text.add("in ballot {ballot_name(night, ballot)}.\n")
  }

  text
}

fn obstacle(night: Night, outcome: Outcome) -> Text {
  if outcome.running_servers == 0 { return "every server has stopped" }

  needed = night.disk_count / 2 + 1
  if outcome.working_disks >= needed { panic("a server gave up on a majority of the disks") }
  "it needs {needed} of the {Int(night.disk_count).with_noun("disk", "disks")} to respond, "
    + "and has {outcome.working_disks}"
}

fn evidence_table(night: Night, decision: Decision) -> Text {
  var rows: List<List<Text>> = [["disk", "step", "block of", "ballot", "vote"]]
  for disk, seen in decision.evidence {
    if seen is some(sighting) {
      rows.append(sighting_rows(night, decision.vote.ballot.server, disk, sighting))
    }
  }

  unicode.format_table(rows, [])
}

fn sighting_rows(night: Night, decider: Size, disk: Size, sighting: Sighting) -> List<List<Text>> {
  var rows: List<List<Text>> = [["{disk + 1}", "wrote"] + block_cells(night, decider, sighting.own)]
  for position, block in sighting.others {
    rows.push(["", "read"] + block_cells(night, server.other_server(decider, position), block))
  }

  rows
}

fn block_cells(night: Night, owner: Size, block: Block) -> List<Text> {
  [night.servers[owner], ballot_name(night, block.ballot), vote_text(night, block)]
}

// Shows one step on the way to a door's plan.
pub fn trace_line(night: Night, door: DoorDrafts, entry: TraceEntry) -> Text {
  time = "{entry.at}".pad_start(5)
  "{door.name} {time} ms  {happening_text(night, entry.happening)}\n"
}

fn happening_text(night: Night, happening: Happening) -> Text {
  names = night.servers
  match happening {
    :went_down(:server(id)) => "{names[id]} stops, and loses its memory"
    :came_up(:server(id)) => "{names[id]} starts again"
    :went_down(:disk(disk)) => "disk {disk + 1} stops responding"
    :came_up(:disk(disk)) => "disk {disk + 1} responds again"
    :wrote(id, disk, block) => "{names[id]} writes on disk {disk + 1}: {block_text(night, block)}"
    :read(id, disk, owner, block) =>
      "{names[id]} reads {names[owner]}'s block on disk {disk + 1}: {block_text(night, block)}"
    :lost(id, disk) => "{names[id]}'s operation on disk {disk + 1} fails"
    :entered(id, phase, block) => "{names[id]} {phase_text(night, phase, block)}"
  }
}

fn phase_text(night: Night, phase: Phase, block: Block) -> Text {
  match phase {
    :idle => "is outbid by ballot {ballot_name(night, block.ballot)}"
    :preparing => "starts ballot {ballot_name(night, block.ballot)}"
    :proposing => "proposes {vote_text(night, block)}"
    :decided => "chooses {vote_text(night, block)}"
  }
}

fn block_text(night: Night, block: Block) -> Text {
  if block == Block.blank() { return "blank" }
  vote = if block.vote is none { "no vote" } else { "vote {vote_text(night, block)}" }
  "ballot {ballot_name(night, block.ballot)}, {vote}"
}

fn vote_text(night: Night, block: Block) -> Text {
  vote = block.vote else return "-"
  "\"{vote.plan}\" in {ballot_name(night, vote.ballot)}"
}

fn ballot_name(night: Night, ballot: Ballot) -> Text {
  if ballot == Block.blank().ballot { "-" } else { "{ballot.round}.{night.servers[ballot.server]}" }
}
