// One door's servers and disks, and the network between them.
//
// Each method is one thing that can happen, and does nothing if it can't happen yet. The caller
// chooses their order, so a delay, a failed disk or a stopped server is just a call that it puts
// off or never makes. Servers have no links to each other.
part proofs/door, proofs/progress, proofs/resume, proofs/unswapped

import ./blocks { Ballot, Block, Plan, Vote, have_moved_on, reaches }
import ./disk { Disk, Reply, Request, blocks_of, remembers }
import ./server { Decision, Handover, Server, Sighting, Visit, rounds_ran_out }

// The connection between one server and one disk, which carries one operation at a time.
pub type Link = idle | request(Request) | reply(Reply)

pub type Door {
  pub readonly drafts: List<Plan>,
  pub readonly servers: List<Server>,
  pub readonly disks: List<Disk>,
  // Indexed by server, and then by disk.
  pub readonly links: List<List<Link>>,
  // Every choice that a server has announced, even if it was wiped afterward.
  pub readonly decisions: List<Decision>,
  // Like the drafts, this is fixed when the run starts, and a wipe doesn't lose it.
  pub readonly handover: Handover = Handover {},
  // Whether a server has proposed the handover's plan in place of another, even if it was wiped
  // afterward.
  pub readonly needed_kept_plan: Bool = false,
  // The drafts, and the plans of the votes that earlier runs left.
  pub readonly candidates: ProofOnly<List<Plan>>,
  // Each disk's blocks, as the run found them.
  pub readonly first_blocks: ProofOnly<List<List<Block>>>,
  proposals: ProofOnly<Proposals> = proof_only(SpecMap<Ballot, Proposal>()),
}
  // A door never gets two different plans.
  claim every one in @decisions {
    every other in @decisions { one.vote.plan == other.vote.plan }
  }
  claim if @handover.chosen is some(chosen) {
    every decision in @decisions { decision.vote.plan == chosen.plan }
  }
  // It notes exactly whether a server has proposed a plan that its votes or its draft didn't call
  // for. Until a swap, none does.
  claim @needed_kept_plan == has_unexplained(@proposals, @drafts)
  claim if @began_intact() { not @needed_kept_plan }
  // A chosen plan is one of the drafts, or was already in a vote when the run began.
  claim every decision in @decisions { @candidates.has(decision.vote.plan) }
  // Every decision comes with the blocks that justify it.
  claim every decision in @decisions { is_justified(decision, @drafts.size, @disks.size) }
  // When a decision is made, each disk that counts has had the server's write and then its reads.
  claim every method {
    every at in (old @decisions.size)..@decisions.size { is_witnessed(@decisions[at], @disks) }
  }
  // No decision is withdrawn, and no block on a disk goes back to an older ballot or vote.
  claim every method {
    @drafts == old @drafts
      and @handover == old @handover
      and @candidates == old @candidates
      and @first_blocks == old @first_blocks
      and (old @decisions).is_prefix_of(@decisions)
      and have_moved_on(blocks_of(old @disks), blocks_of(@disks))
  }
  // A block only changes to what its owner had asked to write there.
  claim every method {
    every at, disk in @disks {
      every owner, block in disk.blocks {
        block == (old @disks)[at].blocks[owner]
          or (old @links)[owner][at] == :request(:write(block))
      }
    }
  }
  // The promises end here. These two are for the proof of agreement, in proofs/door.stet.
  claim @is_well_formed()
  claim @is_sound()
  // This is for the proof that a plan does get chosen, in proofs/progress.stet.
  claim @wastes_no_step()
  // And this is for the proof that only a swap calls for the handover, in proofs/unswapped.stet.
  claim @builds_on_first_blocks()

// On more than half of the disks, the server's own block holds the vote, and it has a block for
// every other server, none of which has a higher ballot.
pub spec fn is_justified(decision: Decision, server_count: Int, disk_count: Int) -> Bool {
  ballot = decision.vote.ballot
  decision.evidence.size == disk_count
    and 2 * decision.evidence.count(seen => seen is not none) > disk_count
    and every seen in decision.evidence {
      if seen is some(sighting) {
        sighting.own == Block { ballot, vote: decision.vote }
          and sighting.others.size == server_count - 1
          and every block in sighting.others { not ballot.is_below(block.ballot) }
      }
    }
}

pub spec fn is_witnessed(decision: Decision, disks: [Disk]) -> Bool {
  decision.evidence.size == disks.size and every at, seen in decision.evidence {
    if seen is some(sighting) {
      wrote_then_read(decision.vote.ballot.server, sighting, disks[at])
    }
  }
}

// The server's own block on the disk is the sighting's, and since writing it, the server has read
// each of the sighting's other blocks from its owner's place there.
pub spec fn wrote_then_read(reader: Size, sighting: Sighting, disk: Disk) -> Bool {
  disk.blocks.get(reader) == sighting.own
    and every at, block in sighting.others { has_read(disk, reader, at, block) }
}

// `at` is a position among the servers other than the reader.
pub spec fn has_read(disk: Disk, reader: Size, at: Int, block: Block) -> Bool {
  owner = if at < reader { at } else { at + 1 }
  any reading in disk.readings {
    reading.reader == reader and reading.owner == owner and reading.block == block
  }
}

pub spec fn has_announced(decisions: [Decision], server: Int) -> Bool {
  any decision in decisions { decision.vote.ballot.server == server }
}

// The server has no operation under way on the disk, and none to send there.
pub spec fn Door.is_quiet(self, server: Size, disk: Int) -> Bool {
  @links[server][disk] is :idle and not @servers[server].has_request(disk)
}

// There's one server for each draft.
pub fn Door.new(drafts: [Plan], disk_count: Size) -> Door {
  claim result.drafts == drafts and result.disks.size == disk_count and result.decisions.is_empty()
  claim result.handover.chosen is none and result.candidates == drafts
  claim result.began_intact()

  server_count = drafts.size
  Door {
    drafts,
    servers: List.filled_by(
      server_count,
      id => Server.new(id, server_count, disk_count, drafts[id]),
    ),
    disks: List.filled(disk_count, Disk.new(server_count)),
    links: List.filled(server_count, List.filled(disk_count, Link.idle)),
    decisions: [],
    candidates: proof_only(drafts),
    first_blocks: proof_only(range_list(0, disk_count).map(_ => drafts.map(_ => Block.blank()))),
  }
}

// Starts on the disks that an earlier run left, with every server wiped and nothing on its way.
pub fn Door.resume(drafts: [Plan], disks: [List<Block>], chosen: Vote?) -> Door {
  proved require every blocks in disks { blocks.size == drafts.size }
  proved require can_resume(disks, chosen)
  claim result.drafts == drafts and result.decisions.is_empty() and result.handover.chosen == chosen
  claim blocks_of(result.disks) == disks and result.first_blocks == disks
  claim every plan in result.candidates { drafts.has(plan) or has_vote_for(disks, chosen, plan) }

  votes = disks.flat_map(blocks => blocks.filter_map(block => block.vote))
  prove every vote in votes { kept_votes(disks, chosen).has(vote) }
  fresh = Door.new(drafts, disks.size)
  reopened = disks.map(blocks => Disk.reopen(blocks))
  handover = Handover { chosen, votes }
  spec candidates = drafts + kept_votes(disks, chosen).map(vote => vote.plan)

  // `is_sound` is much quicker to prove a part at a time.
  prove is_sound_handover(handover, candidates) and are_inherited(fresh.proposals, handover)
  prove every disk in reopened { is_sound_disk(fresh.proposals, handover.votes, disk) }
  prove every server in fresh.servers { server.phase is :idle }
  Door {
    ..fresh,
    disks: reopened,
    handover,
    candidates: proof_only(candidates),
    first_blocks: proof_only(disks),
  }
}

pub fn Door.start_ballot(edit self, server: Size) {
  require server < @servers.size

  spec before = @servers[server]
  prove every used: Ballot {
    if before.can_start_ballot() and @proposals.has(used) and used.server == server {
      not before.block.ballot.is_below(used)
    }
  } by {
    // So the new ballot is above all that the server has proposed in, even before a wipe.
    recalls_its_ballots(@proposals, before, @disks, used)
  }

  // It's also above any of its ballots that a majority of the disks began with.
  prove every used: Ballot {
    if before.can_start_ballot() and is_used_up(@first_blocks, used) and used.server == server {
      not before.block.ballot.is_below(used)
    }
  }

  @servers[server].start_ballot()
}

// The server sends its next request to the disk. Returns whether it sent one.
pub fn Door.send(edit self, server: Size, disk: Size) -> ignorable Bool {
  require server < @servers.size, disk < @disks.size
  claim result == (old @links[server][disk] is :idle and (old @servers[server]).has_request(disk))

  if @links[server][disk] is not :idle { return false }
  request = @servers[server].send(disk) else return false
  @links[server][disk] = :request(request)
  true
}

// The disk carries out the server's request.
pub fn Door.perform(edit self, server: Size, disk: Size) {
  require server < @servers.size, disk < @disks.size

  :request(request) = @links[server][disk] else return
  @links[server][disk] = :reply(@disks[disk].perform(server, request))
}

// The request or its reply is lost, and the server will only hear that the operation failed.
pub fn Door.lose(edit self, server: Size, disk: Size) {
  if @links[server][disk] is not :idle { @links[server][disk] = :reply(:failed) }
}

// The disk's reply reaches the server.
pub fn Door.deliver(edit self, server: Size, disk: Size) {
  require server < @servers.size, disk < @disks.size

  // Until a swap, the server does just what it would without the handover. This is the only
  // step that shows a server the handover, so the same goes for its whole run.
  claim if @began_intact() and old @links[server][disk] is :reply(heard) {
    @servers[server] == unaided(old @servers[server], disk, heard)
  }

  :reply(reply) = copy @links[server][disk] else return
  @links[server][disk] = :idle
  @servers[server].receive(disk, reply)

  // Taking the reply and ending the phase are much quicker to prove one at a time.
  prove every at, target in @disks {
    is_sound_link(
      @proposals,
      @handover.votes,
      @servers[server],
      @servers[server].visits[at],
      @links[server][at],
      target,
    )
  }

  spec before = @servers[server]
  proof phase_ends(@proposals, @handover.votes, before, @disks)
  prove if @began_intact() and before.phase is :preparing and has_counted_majority(before) {
    can_do_without(before, @handover)
  } by {
    first_phase_is_enough(before, @links[server], @disks, @first_blocks, @handover)
  }

  if @servers[server].advance(@handover) is some(decision) {
    prove every earlier in @decisions { earlier.vote.plan == decision.vote.plan } by {
      accepted_votes_agree(@proposals, @disks, @handover, earlier.vote, decision.vote)
    }

    // These take a much longer search once the decision is in the list.
    prove is_justified(decision, @drafts.size, @disks.size) and is_witnessed(decision, @disks)
    @decisions.push(decision)
  }

  if @servers[server].needed_kept_plan { @needed_kept_plan = true }
  proof notes_unexplained(@proposals, @drafts, before, @servers[server])
  @proposals = proof_only(noting_proposal(@proposals, before, @servers[server]))

  // Without this, `is_sound` takes a long search.
  prove are_inherited(@proposals, @handover) and are_backed(@proposals, @disks)

  // These are quicker to prove of the one server that changed than of them all.
  prove @servers[server].visits.size == @disks.size
    and is_sound_server(@proposals, @handover.votes, @servers[server])
    and every at, target in @disks {
      is_true_to_disk(@servers[server], @servers[server].visits[at], @links[server][at], target)
    }
}

// The server forgets everything but its draft. What it has already sent is still on its way.
pub fn Door.wipe(edit self, server: Size) {
  @servers[server] = Server.new(server, @servers.size, @disks.size, @drafts[server])
}
