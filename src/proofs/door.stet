// Why a door never gets two plans. The argument treats each disk as an acceptor in ordinary Paxos.
//
// A disk *accepts* a ballot if its proposal is written there before any higher ballot is. A server
// can't see that directly. But blocks never go back, so if it finds no higher ballot after its
// write, there was none before it. So a decision's ballot is accepted by a majority of the disks.
//
// A disk *backs* a proposal if it holds that ballot or a higher one, so that it can't accept a
// lower one any more, and the proposer knew of a vote at least as late as each lower ballot that it
// did accept. The first phase leaves a proposal backed by a majority.
//
// Two majorities share a disk. So a proposal that's above a decision inherits a vote that isn't
// below that decision, and by induction that vote has the same plan.
//
// That's only about this run's proposals, since a swap may have taken the majority from an earlier
// one. The handover covers those: no proposal differs from an earlier choice, or from a handed-over
// vote that isn't below it.
part of door

// There's a server for each draft, and each has a link, a visit and a block for each disk.
spec fn Door.is_well_formed(self) -> Bool {
  @servers.size == @drafts.size
    and @links.size == @drafts.size
    and (every row in @links { row.size == @disks.size })
    and (every disk in @disks { disk.blocks.size == @drafts.size })
    and every id, server in @servers {
      server.id == id
        and server.server_count == @drafts.size
        and server.visits.size == @disks.size
        and server.draft == @drafts[id]
    }
}

// What this argument keeps true of a door at each step.
spec fn Door.is_sound(self) -> Bool {
  (every server in @servers { is_sound_server(@proposals, @handover.votes, server) })
    and (every disk in @disks { is_sound_disk(@proposals, @handover.votes, disk) })
    and (every id, server in @servers {
      every at, disk in @disks {
        is_sound_link(@proposals, @handover.votes, server, server.visits[at], @links[id][at], disk)
      }
    })
    and (every id, server in @servers {
      every at, disk in @disks {
        is_true_to_disk(server, server.visits[at], @links[id][at], disk)
      }
    })
    and are_backed(@proposals, @disks)
    and (every draft in @drafts { @candidates.has(draft) })
    and are_among(@proposals, @candidates)
    and are_inherited(@proposals, @handover)
    and is_sound_handover(@handover, @candidates)
    and every decision in @decisions {
      is_proposed(@proposals, decision.vote) and is_accepted(@disks, decision.vote.ballot)
    }
}

// `inherited` is the latest vote that the proposer knew of when its first phase ended.
data Proposal { plan: Plan, inherited: Vote? }

// Every proposal that this run has made, even if no disk or server has it any more.
type Proposals = SpecMap<Ballot, Proposal>

spec fn noting_proposal(proposals: Proposals, before: Server, after: Server) -> Proposals {
  if before.phase is :preparing and after.phase is :proposing and after.block.vote is some(vote) {
    proposals.with_entry(vote.ballot, Proposal { plan: vote.plan, inherited: before.block.vote })
  } else {
    proposals
  }
}

spec fn is_proposed(proposals: Proposals, vote: Vote) -> Bool {
  proposals.get(vote.ballot) is some(proposal) and proposal.plan == vote.plan
}

// Some proposal isn't for its server's latest vote, or for its draft if it had no vote.
spec fn has_unexplained(proposals: Proposals, drafts: [Plan]) -> Bool {
  opaque

  any ballot: Ballot {
    proposals.get(ballot) is some(proposal) and match proposal.inherited {
      some(vote) => vote.plan != proposal.plan
      none => drafts.get(ballot.server) != proposal.plan
    }
  }
}

proof fn notes_unexplained(proposals: Proposals, drafts: [Plan], before: Server, after: Server) {
  spec is_new = before.phase is :preparing and after.phase is :proposing

  require if is_new {
    after.block.vote is some(vote)
      and not proposals.has(vote.ballot)
      and drafts.get(vote.ballot.server) == before.draft
  }

  claim has_unexplained(noting_proposal(proposals, before, after), drafts)
    == (has_unexplained(proposals, drafts)
      or (is_new and after.block.vote?.plan != (before.block.vote?.plan else before.draft)))
}

// Every vote comes from a proposal, or was handed over from an earlier run.
spec fn is_sound_block(proposals: Proposals, handed_over: [Vote], block: Block) -> Bool {
  if block.vote is some(vote) {
    (is_proposed(proposals, vote) or handed_over.has(vote))
      and not block.ballot.is_below(vote.ballot)
  }
}

// An accepted ballot can still be found, in its server's block.
spec fn is_sound_disk(proposals: Proposals, handed_over: [Vote], disk: Disk) -> Bool {
  (every block in disk.blocks { is_sound_block(proposals, handed_over, block) })
    and every ballot in disk.accepted {
      ballot.server < disk.blocks.size and reaches(disk.blocks[ballot.server].vote, ballot)
    }
}

// A server only uses its own ballots, and never proposes twice in one, even across a wipe.
spec fn is_sound_server(proposals: Proposals, handed_over: [Vote], server: Server) -> Bool {
  ballot = server.block.ballot
  is_sound_block(proposals, handed_over, server.block) and match server.phase {
    :preparing => ballot.server == server.id and every used: Ballot {
      if proposals.has(used) and used.server == server.id { used.is_below(ballot) }
    }
    :proposing => ballot.server == server.id
      and server.block.vote is some(vote)
      and vote.ballot == ballot
      and is_proposed(proposals, vote)
    :idle | :decided => true
  }
}

spec fn is_active(server: Server) -> Bool { server.phase is :preparing | :proposing }

// Where the owner's block comes among the ones that the reader reads.
spec fn position(reader: Int, owner: Int) -> Int {
  if owner < reader { owner } else { owner - 1 }
}

// The server knows of the lower ballots that the disk accepted from the owners it has read so far.
// `extra` is the vote in a reply that's still on its way.
spec fn is_up_to_date(server: Server, disk: Disk, read_count: Int, extra: Vote?) -> Bool {
  every accepted in disk.accepted {
    if accepted.server != server.id
        and position(server.id, accepted.server) < read_count
        and accepted.is_below(server.block.ballot) {
      reaches(server.block.vote, accepted) or reaches(extra, accepted)
    }
  }
}

spec fn is_accepted_or_will_see_rival(server: Server, disk: Disk, read_count: Int) -> Bool {
  disk.accepted.has(server.block.ballot) or any owner, block in disk.blocks {
    owner != server.id
      and position(server.id, owner) >= read_count
      and server.block.ballot.is_below(block.ballot)
  }
}

// What holds once the server's write has landed, and the disk has answered this many of its reads.
spec fn has_visited(server: Server, disk: Disk, own: Block, read_count: Int, extra: Vote?) -> Bool {
  not disk.blocks[server.id].ballot.is_below(server.block.ballot)
    and is_up_to_date(server, disk, read_count, extra)
    and if server.phase is :proposing {
      own == server.block and is_accepted_or_will_see_rival(server, disk, read_count)
    }
}

spec fn is_sound_visit(server: Server, visit: Visit, disk: Disk) -> Bool {
  (if visit.is_recalled { server.block.covers(disk.blocks[server.id]) })
    and if visit.sighting is some(sighting) {
      visit.is_recalled
        and if is_active(server) {
          has_visited(server, disk, sighting.own, sighting.others.size, none)
            and every block in sighting.others { not server.block.ballot.is_below(block.ballot) }
        }
    }
}

// An operation that's under way keeps the visit sound when it ends. A write can't take its block
// back even if its server has been wiped since.
spec fn is_sound_link(
  proposals: Proposals,
  handed_over: [Vote],
  server: Server,
  visit: Visit,
  link: Link,
  disk: Disk,
) -> Bool {
  server.id < disk.blocks.size and is_sound_visit(server, visit, disk) and match link {
    :idle | :reply(:failed) => true
    :request(:write(block)) => is_sound_block(proposals, handed_over, block)
      and block.covers(disk.blocks[server.id])
      and (if visit.is_recalled { server.block.covers(block) })
      and if visit.is_waiting {
        visit.is_recalled
          and (if is_active(server) { block.ballot == server.block.ballot })
          and if server.phase is :proposing { block == server.block }
      }
    :request(:read(owner)) => if visit.is_waiting {
      match visit.sighting {
        some(sighting) => owner != server.id and position(server.id, owner) == sighting.others.size
        none => owner == server.id
      }
    }
    :reply(:written(block)) => if visit.is_waiting {
      visit.is_recalled and if is_active(server) { has_visited(server, disk, block, 0, none) }
    }
    :reply(:read(block)) => is_sound_block(proposals, handed_over, block)
      and if visit.is_waiting {
        match visit.sighting {
          some(sighting) => if is_active(server)
              and not server.block.ballot.is_below(block.ballot) {
            has_visited(server, disk, sighting.own, sighting.others.size + 1, block.vote)
          }
          none => block.covers(disk.blocks[server.id])
        }
      }
  }
}

// During a ballot, what a server has noted of a disk, or is about to, is what happened there.
spec fn is_true_to_disk(server: Server, visit: Visit, link: Link, disk: Disk) -> Bool {
  if is_active(server) {
    match visit.sighting {
      some(sighting) => wrote_then_read(server.id, sighting, disk) and match link {
        :request(:write(_)) | :reply(:written(_)) => false
        :reply(:read(block)) => if visit.is_waiting {
          has_read(disk, server.id, sighting.others.size, block)
        }
        :idle | :request(:read(_)) | :reply(:failed) => true
      }
      none => if visit.is_waiting and link is :reply(:written(own)) {
        disk.blocks.get(server.id) == own
      }
    }
  }
}

spec fn backs(disk: Disk, ballot: Ballot, inherited: Vote?) -> Bool {
  ballot.server < disk.blocks.size
    and not disk.blocks[ballot.server].ballot.is_below(ballot)
    and every accepted in disk.accepted {
      if accepted.is_below(ballot) { reaches(inherited, accepted) }
    }
}

spec fn is_backed(disks: [Disk], ballot: Ballot, inherited: Vote?) -> Bool {
  2 * disks.count(disk => backs(disk, ballot, inherited)) > disks.size
}

spec fn is_accepted(disks: [Disk], ballot: Ballot) -> Bool {
  2 * disks.count(disk => disk.accepted.has(ballot)) > disks.size
}

spec fn are_backed(proposals: Proposals, disks: [Disk]) -> Bool {
  every ballot: Ballot {
    if proposals.get(ballot) is some(proposal) { is_backed(disks, ballot, proposal.inherited) }
  }
}

spec fn are_among(proposals: Proposals, candidates: [Plan]) -> Bool {
  every ballot: Ballot {
    if proposals.get(ballot) is some(proposal) { candidates.has(proposal.plan) }
  }
}

// A proposal has the plan of an earlier run's choice, or else of any vote that it inherited. And
// it's above each handed-over vote for another plan.
spec fn are_inherited(proposals: Proposals, handover: Handover) -> Bool {
  every ballot: Ballot {
    if proposals.get(ballot) is some(proposal) {
      (every vote in handover.votes { vote.ballot.is_below(ballot) or vote.plan == proposal.plan })
        and match handover.chosen {
          some(chosen) => chosen.plan == proposal.plan
          none => if proposal.inherited is some(vote) {
            vote.plan == proposal.plan
              and (handover.votes.has(vote)
                or (is_proposed(proposals, vote) and vote.ballot.is_below(ballot)))
          }
        }
    }
  }
}

proof fn count_at_most<A: Exact, B: Exact>(xs: [A], ys: [B], f: fn(A) -> Bool, g: fn(B) -> Bool) {
  require xs.size == ys.size
  require every at in 0..xs.size {
    if f(xs[at]) { g(ys[at]) }
  }

  claim xs.count(f) <= ys.count(g)

  if xs.size > 0 { count_at_most(xs[..xs.size - 1], ys[..ys.size - 1], f, g) }
}

spec fn are_sound_visits(server: Server, disks: [Disk]) -> Bool {
  server.visits.size == disks.size and server.id < server.server_count and every at, disk in disks {
    disk.blocks.size == server.server_count and is_sound_visit(server, server.visits[at], disk)
  }
}

spec fn has_counted_majority(server: Server) -> Bool {
  2 * server.visits.count(visit => visit.counts(server.server_count)) > server.visits.size
}

// A disk that counts backs the ballot in the first phase, and has accepted it in the second.
proof fn phase_ends(proposals: Proposals, handed_over: [Vote], server: Server, disks: [Disk]) {
  require is_sound_server(proposals, handed_over, server)
  require are_sound_visits(server, disks),
    every disk in disks { is_sound_disk(proposals, handed_over, disk) }
  claim if has_counted_majority(server) and server.phase is :preparing {
    is_backed(disks, server.block.ballot, server.block.vote)
  }

  claim if has_counted_majority(server) and server.phase is :proposing {
    is_accepted(disks, server.block.ballot)
  }

  if server.phase is :preparing {
    count_at_most(
      server.visits,
      disks,
      visit => visit.counts(server.server_count),
      disk => backs(disk, server.block.ballot, server.block.vote),
    )
  }

  if server.phase is :proposing {
    count_at_most(
      server.visits,
      disks,
      visit => visit.counts(server.server_count),
      disk => disk.accepted.has(server.block.ballot),
    )
  }
}

// One of the disks that the server recalled its block from backs each of its old proposals.
proof fn recalls_its_ballots(proposals: Proposals, server: Server, disks: [Disk], used: Ballot) {
  require are_sound_visits(server, disks), are_backed(proposals, disks)
  require proposals.has(used), used.server == server.id
  require 2 * server.visits.count(visit => visit.is_recalled) > server.visits.size
  claim not server.block.ballot.is_below(used)
}

// Once a majority has accepted a ballot, every later proposal has the same plan.
proof fn later_votes_agree(
  proposals: Proposals,
  disks: [Disk],
  handover: Handover,
  chosen: Vote,
  later: Vote,
) {
  require are_backed(proposals, disks), are_inherited(proposals, handover)
  require is_proposed(proposals, chosen), is_accepted(disks, chosen.ballot)
  require is_proposed(proposals, later), not later.ballot.is_below(chosen.ballot)
  claim later.plan == chosen.plan
  decreases (later.ballot.round, later.ballot.server)

  if later.ballot != chosen.ballot and proposals.get(later.ballot) is some(proposal) {
    // The disk that they share accepted the chosen ballot, so the proposer knew of it or a later
    // one.
    prove reaches(proposal.inherited, chosen.ballot)
    if handover.chosen is none
        and proposal.inherited is some(vote)
        and not handover.votes.has(vote) {
      later_votes_agree(proposals, disks, handover, chosen, vote)
    }
  }
}

proof fn accepted_votes_agree(
  proposals: Proposals,
  disks: [Disk],
  handover: Handover,
  a: Vote,
  b: Vote,
) {
  require are_backed(proposals, disks), are_inherited(proposals, handover)
  require is_proposed(proposals, a), is_accepted(disks, a.ballot)
  require is_proposed(proposals, b), is_accepted(disks, b.ballot)
  claim a.plan == b.plan

  if a.ballot.is_below(b.ballot) {
    later_votes_agree(proposals, disks, handover, a, b)
  } else {
    later_votes_agree(proposals, disks, handover, b, a)
  }
}
