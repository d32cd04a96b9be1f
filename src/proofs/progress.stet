// Why one running server is enough to get a plan. The argument has two halves.
//
// A server is never stuck: while it has no plan, there's a step for it to take on any majority of
// the disks. That holds whatever its rivals do.
//
// And alone, it runs out of steps. Only a ballot that was already there can outbid it, so it starts
// finitely many. Each has two phases, and each step leaves less to do in its phase.
part of door

// What can happen when one server runs alone, and nothing is lost or wiped.
pub type Step = start_ballot | send(disk: Size) | perform(disk: Size) | deliver(disk: Size)

// States the rule, and isn't part of the command. From any state of the door, one server takes
// steps until it has none left, in whatever order `choose` picks. Only the disks in `responds`
// answer it.
pub fn run_alone(
  edit door: Door,
  server: Size,
  responds: [Bool],
  choose: fn(Door, [Step]) -> Size,
) {
  require server < door.servers.size, responds.size == door.disks.size
  claim terminates
  claim if 2 * responds.count(is_up => is_up) > responds.size {
    // An announcement from before its last wipe isn't enough.
    door.servers[server].phase is :decided and has_announced(door.decisions, server)
  }

  // So it doesn't end by outbidding itself until the round overflows.
  claim door.servers[server].block.ballot.round <= top_round(old door, server) + 1

  spec top = top_round(door, server)
  loop {
    // Nothing in a later round than `top` can outbid it, so its own round has a limit.
    invariant is_capped(door, server, top)
    decreases (
      top + 1 - door.servers[server].block.ballot.round,
      phases_left(door.servers[server]),
      disk_work(door, server).sum(),
    )

    // Without this, finding that the work can't be negative takes a long search.
    prove every work in disk_work(door, server) { work >= 0 }
    steps = possible_steps(door, server, responds)
    if steps.is_empty() { break }
    take_step(edit door, server, responds, steps[choose(door, steps) % steps.size], proof_only(top))
  }

  prove every disk, is_up in responds {
    if is_up { door.is_quiet(server, disk) }
  } by {
    prove not is_possible(door, server, responds, :send(disk))
    prove not is_possible(door, server, responds, :perform(disk))
    prove not is_possible(door, server, responds, :deliver(disk))
  }

  prove not is_possible(door, server, responds, :start_ballot)
  prove if 2 * responds.count(is_up => is_up) > responds.size {
    door.servers[server].phase is :decided
  } by {
    is_never_stuck(door, server, responds)
  }
}

// What this argument keeps true of a door at each step.
spec fn Door.wastes_no_step(self) -> Bool {
  (every server in @servers { is_caught_up(server, @decisions) }) and every id, server in @servers {
    every at, visit in server.visits { is_useful(visit, @links[id][at], @drafts.size) }
  }
}

// A server ends a phase as soon as a majority of the disks count, and announces what it decides.
spec fn is_caught_up(server: Server, decisions: [Decision]) -> Bool {
  match server.phase {
    :idle => true
    :preparing | :proposing => not has_counted_majority(server)
    :decided => has_announced(decisions, server.id)
  }
}

// A server is never stuck. If it can't start a ballot, and has nothing left to do on a majority of
// the disks, then it has announced a plan.
pub proof fn is_never_stuck(door: Door, server: Size, responds: [Bool]) {
  require server < door.servers.size, responds.size == door.disks.size
  require 2 * responds.count(is_up => is_up) > responds.size
  require every disk, is_up in responds {
    if is_up { door.is_quiet(server, disk) }
  }

  require not door.servers[server].can_start_ballot()
  claim door.servers[server].phase is :decided and has_announced(door.decisions, server)

  own = door.servers[server]
  if own.phase is :idle {
    count_at_most(responds, own.visits, is_up => is_up, visit => visit.is_recalled)
  }

  if is_active(own) {
    count_at_most(responds, own.visits, is_up => is_up, visit => visit.counts(own.server_count))
  }
}

// A reply that a server is waiting for takes its visit forward. No read goes past the last block.
spec fn is_useful(visit: Visit, link: Link, server_count: Int) -> Bool {
  (if visit.sighting is some(sighting) { sighting.others.size < server_count })
    and (if link is :request(:read(owner)) { owner < server_count })
    and if visit.is_waiting {
      match link {
        :request(:write(_)) | :reply(:written(_)) => visit.sighting is none
        :request(:read(_)) | :reply(:read(_)) => match visit.sighting {
          some(sighting) => sighting.others.size < server_count - 1
          none => not visit.is_recalled
        }
        :idle | :reply(:failed) => true
      }
    }
}

spec fn is_possible(door: Door, server: Size, responds: [Bool], step: Step) -> Bool {
  match step {
    :start_ballot => door.servers[server].can_start_ballot()
    :send(disk) => disk < responds.size
      and door.links[server][disk] is :idle
      and door.servers[server].has_request(disk)
    :perform(disk) => responds.get(disk) == true and door.links[server][disk] is :request(_)
    :deliver(disk) => responds.get(disk) == true and door.links[server][disk] is :reply(_)
  }
}

fn possible_steps(door: Door, server: Size, responds: [Bool]) -> List<Step> {
  proved require server < door.servers.size and responds.size == door.disks.size
  claim every step: Step {
    result.has(step) == is_possible(door, server, responds, step)
  }

  var steps = List<Step>()
  if door.servers[server].can_start_ballot() { steps.push(:start_ballot) }
  for disk, is_up in responds {
    invariant every step: Step {
      steps.has(step)
        == (is_possible(door, server, responds, step) and match step {
          :start_ballot => true
          :send(at) | :perform(at) | :deliver(at) => at < disk
        })
    }

    var trial = copy door.servers[server]
    match door.links[server][disk] {
      :idle => if trial.send(disk) is not none { steps.push(:send(disk)) }
      :request(_) => if is_up { steps.push(:perform(disk)) }
      :reply(_) => if is_up { steps.push(:deliver(disk)) }
    }
  }

  steps
}

// The block that's on its way to a disk, or back from a read.
spec fn carried(link: Link) -> Block {
  match link {
    :request(:write(block)) | :reply(:read(block)) => block
    else => Block.blank()
  }
}

spec fn cannot_outbid(block: Block, server: Server, top: Int) -> Bool {
  block.ballot.round <= top or not server.block.ballot.is_below(block.ballot)
}

// Nothing above round `top` can outbid the server, so a ballot in the round after that is its last.
spec fn is_capped(door: Door, id: Size, top: Int) -> Bool {
  server = door.servers[id]
  (server.block.ballot.round <= top
      or (server.block.ballot.round == top + 1 and server.phase is not :idle))
    and (every vote in door.handover.votes { vote.ballot.round <= top })
    and (every link in door.links[id] { cannot_outbid(carried(link), server, top) })
    and every disk in door.disks {
      every block in disk.blocks { cannot_outbid(block, server, top) }
    }
}

// An operation takes three steps. One whose reply won't be used has to end before the next starts.
spec fn work_on(door: Door, id: Size, disk: Int) -> Int {
  server = door.servers[id]
  visit = server.visits[disk]
  done = Int(visit.is_recalled)
    + if visit.sighting is some(seen) { 1 + seen.others.size } else { 0 }
  is_wanted = visit.is_waiting and server.phase is not :decided
  3 * (1 + server.server_count - done) + match door.links[id][disk] {
    :idle => 0
    :request(_) => if is_wanted { -1 } else { 2 }
    :reply(:failed) => 1
    :reply(_) => if is_wanted { -2 } else { 1 }
  }
}

spec fn disk_work(door: Door, id: Size) -> [Int] {
  range_list(0, door.disks.size).map(disk => work_on(door, id, disk))
}

spec fn phases_left(server: Server) -> Int {
  match server.phase {
    :preparing => 3
    :proposing => 2
    :idle => 1
    :decided => 0
  }
}

spec fn has_progressed(before: Door, after: Door, id: Size) -> Bool {
  was = before.servers[id]
  now = after.servers[id]
  now.block.ballot.round > was.block.ballot.round
    or (now.block.ballot.round == was.block.ballot.round
      and (phases_left(now) < phases_left(was)
        or (now.phase == was.phase and disk_work(after, id).sum() < disk_work(before, id).sum())))
}

fn take_step(edit door: Door, server: Size, responds: [Bool], step: Step, top: ProofOnly<Size>) {
  proved require server < door.servers.size and responds.size == door.disks.size
  proved require is_possible(door, server, responds, step) and is_capped(door, server, top)
  claim door.servers.size == old door.servers.size and door.disks.size == old door.disks.size
  claim is_capped(door, server, top)
  claim has_progressed(old door, door, server)
  claim never panics except [rounds_ran_out]

  spec before = door
  match step {
    :start_ballot => door.start_ballot(server)
    :send(disk) => {
      door.send(server, disk)
      proof work_shrinks(before, door, server, disk)
    }
    :perform(disk) => {
      door.perform(server, disk)
      proof work_shrinks(before, door, server, disk)
    }
    :deliver(disk) => {
      door.deliver(server, disk)
      prove if door.servers[server].phase == before.servers[server].phase {
        disk_work(door, server).sum() < disk_work(before, server).sum()
      } by {
        work_shrinks(before, door, server, disk)
      }
    }
  }
}

proof fn work_shrinks(before: Door, after: Door, id: Size, disk: Size) {
  require id < before.servers.size, id < after.servers.size
  require disk < before.disks.size, after.disks.size == before.disks.size
  require every at in 0..before.disks.size {
    at == disk or work_on(after, id, at) == work_on(before, id, at)
  }

  require work_on(after, id, disk) < work_on(before, id, disk)
  claim disk_work(after, id).sum() < disk_work(before, id).sum()

  prove disk_work(after, id) == disk_work(before, id).with_item_at(disk, work_on(after, id, disk))
}

spec fn highest(rounds: [Size]) -> Size {
  claim every round in rounds { round <= result }

  last = rounds.last() else return 0
  max(highest(rounds[..rounds.size - 1]), last)
}

// The highest round that the server knows of, or could come to read.
spec fn top_round(door: Door, id: Size) -> Size {
  on_disks = door.disks.map(disk => highest(disk.blocks.map(block => block.ballot.round)))
  on_links = door.links[id].map(link => carried(link).ballot.round)
  handed_over = door.handover.votes.map(vote => vote.ballot.round)
  known = max(door.servers[id].block.ballot.round, highest(handed_over))
  max(known, max(highest(on_disks), highest(on_links)))
}
