// Why a door whose disks were never swapped never needs the handover.
//
// Such a door's disks are *intact*: a majority of them have reached the ballot of each vote, and a
// majority remember the choice. Blank disks are intact, and a run leaves intact disks that way,
// since it makes those majorities for its own votes, and no block goes back.
//
// A server ends its first phase knowing all that a majority of the disks held when the run began.
// Two majorities share a disk. So its ballot is above every kept vote, and none of them outbids it.
// And it has a vote that isn't below the choice, and so is for the same plan. The handover then
// changes nothing, so the agreement in proofs/door.stet comes from the disks alone.
part of door

pub spec fn are_intact(disks: [List<Block>], chosen: Vote?) -> Bool {
  (every vote: Vote {
    if is_kept(disks, none, vote) { is_used_up(disks, vote.ballot) }
  }) and if chosen is some(first) { is_remembered(disks, first.ballot) }
}

pub spec fn Door.began_intact(self) -> Bool { are_intact(@first_blocks, @handover.chosen) }

spec fn has_reached(blocks: [Block], ballot: Ballot) -> Bool {
  blocks.get(ballot.server) is some(own) and not own.ballot.is_below(ballot)
}

// The ballot's server will find it, or a higher one, on any majority. So it won't use it again.
spec fn is_used_up(disks: [List<Block>], ballot: Ballot) -> Bool {
  2 * disks.count(blocks => has_reached(blocks, ballot)) > disks.size
}

// Any majority of the disks has this proposal, or a later vote.
spec fn is_remembered(disks: [List<Block>], ballot: Ballot) -> Bool {
  2 * disks.count(blocks => remembers(blocks, ballot)) > disks.size
}

// What this argument keeps true of a door at each step, whether or not it began intact.
spec fn Door.builds_on_first_blocks(self) -> Bool {
  are_no_older(@disks, @first_blocks)
    and (every vote in @handover.votes { is_kept(@first_blocks, none, vote) })
    and (every server in @servers {
      if server.phase is :preparing { not is_used_up(@first_blocks, server.block.ballot) }
    })
    and every server in @servers { @needed_kept_plan or not server.needed_kept_plan }
}

// What this reply would make of a server that had only its disks. It isn't part of the command.
pub fn unaided(take server: Server, disk: Size, reply: Reply) -> Server {
  server.receive(disk, reply)
  _ = server.advance(Handover {})
  server
}

spec fn can_do_without(server: Server, handover: Handover) -> Bool {
  (every vote in handover.votes { vote.ballot.is_below(server.block.ballot) })
    and if handover.chosen is some(first) { server.block.vote?.plan == first.plan }
}

// Nothing that's on the disk, or was read from it, is older than the blocks that it began with.
spec fn is_no_older(disk: Disk, first: [Block]) -> Bool {
  first.size == disk.blocks.size
    and (every owner, block in first { disk.blocks[owner].covers(block) })
    and every reading in disk.readings {
      reading.owner < first.size and reading.block.covers(first[reading.owner])
    }
}

spec fn are_no_older(disks: [Disk], first_blocks: [List<Block>]) -> Bool {
  first_blocks.size == disks.size
    and every at, disk in disks { is_no_older(disk, first_blocks[at]) }
}

// The server has learned all that each disk that counts began with.
spec fn knows_counted_disks(server: Server, first_blocks: [List<Block>]) -> Bool {
  first_blocks.size == server.visits.size and every at, visit in server.visits {
    if visit.counts(server.server_count) {
      every block in first_blocks[at] { server.block.covers(block) }
    }
  }
}

proof fn learns_first_block(server: Server, visit: Visit, disk: Disk, first: [Block], owner: Size) {
  require server.visits.has(visit), visit.counts(server.server_count)
  require server.id < server.server_count, disk.blocks.size == server.server_count
  require is_sound_visit(server, visit, disk), is_no_older(disk, first), owner < first.size
  require visit.sighting is some(seen) and wrote_then_read(server.id, seen, disk)
  claim server.block.covers(first[owner])

  if owner != server.id and visit.sighting is some(sighting) {
    at = position(server.id, owner)
    prove has_read(disk, server.id, at, sighting.others[at])
  }
}

proof fn finds_kept_ballot(server: Server, first_blocks: [List<Block>], ballot: Ballot) {
  require has_counted_majority(server), knows_counted_disks(server, first_blocks)
  claim if is_used_up(first_blocks, ballot) { not server.block.ballot.is_below(ballot) }
  claim if is_remembered(first_blocks, ballot) { reaches(server.block.vote, ballot) }
}

proof fn first_phase_is_enough(
  server: Server,
  links: [Link],
  disks: [Disk],
  first_blocks: [List<Block>],
  handover: Handover,
) {
  require server.phase is :preparing, has_counted_majority(server)
  require are_sound_visits(server, disks), are_no_older(disks, first_blocks)
  require links.size == disks.size
  require every at, disk in disks { is_true_to_disk(server, server.visits[at], links[at], disk) }
  require are_intact(first_blocks, handover.chosen)
  require not is_used_up(first_blocks, server.block.ballot)
  require every vote in handover.votes { is_kept(first_blocks, none, vote) }
  claim every vote in handover.votes { vote.ballot.is_below(server.block.ballot) }
  claim if handover.chosen is some(first) { reaches(server.block.vote, first.ballot) }

  prove every at, visit in server.visits {
    if visit.counts(server.server_count) {
      every block in first_blocks[at] { server.block.covers(block) }
    }
  } by {
    prove every owner, block in first_blocks[at] { server.block.covers(block) } by {
      learns_first_block(server, visit, disks[at], first_blocks[at], owner)
    }
  }

  prove every vote in handover.votes { vote.ballot.is_below(server.block.ballot) } by {
    finds_kept_ballot(server, first_blocks, vote.ballot)
  }

  if handover.chosen is some(first) { finds_kept_ballot(server, first_blocks, first.ballot) }
}

// A majority of the disks have reached each ballot that a run voted in, and remember its choice.
proof fn makes_its_own_majorities(door: Door, disks: [List<Block>]) {
  require disks == blocks_of(door.disks)
  claim every vote: Vote {
    if is_kept(disks, none, vote) {
      door.handover.votes.has(vote) or is_used_up(disks, vote.ballot)
    }
  }

  claim if door.handover.chosen is none and door.chosen() is some(first) {
    is_remembered(disks, first.ballot)
  }

  prove every vote: Vote {
    if is_proposed(door.proposals, vote) { is_used_up(disks, vote.ballot) }
  } by {
    if door.proposals.get(vote.ballot) is some(proposal) {
      count_at_most(
        door.disks,
        disks,
        disk => backs(disk, vote.ballot, proposal.inherited),
        blocks => has_reached(blocks, vote.ballot),
      )
    }
  }

  if door.handover.chosen is none and door.chosen() is some(first) {
    count_at_most(
      door.disks,
      disks,
      disk => disk.accepted.has(first.ballot),
      blocks => remembers(blocks, first.ballot),
    )
  }
}

// Wherever a run is cut off, it leaves the disks intact if it found them so.
pub proof fn stays_intact(door: Door, disks: [List<Block>]) {
  require disks == blocks_of(door.disks)
  claim if door.began_intact() { are_intact(disks, door.chosen()) }

  makes_its_own_majorities(door, disks)
  prove every ballot: Ballot {
    if is_used_up(door.first_blocks, ballot) { is_used_up(disks, ballot) }
  } by {
    count_at_most(
      door.first_blocks,
      disks,
      blocks => has_reached(blocks, ballot),
      blocks => has_reached(blocks, ballot),
    )
  }

  if door.handover.chosen is some(first) {
    count_at_most(
      door.first_blocks,
      disks,
      blocks => remembers(blocks, first.ballot),
      blocks => remembers(blocks, first.ballot),
    )
  }
}
