// Why a door keeps its plan from one run to the next.
//
// The argument in proofs/door.stet needs a history of proposals and of the ballots that each disk
// accepted, and that isn't saved. But a much shorter history will do, and the blocks give it: each
// vote on them was proposed, only the chosen ballot was accepted, and each proposal above that
// inherited its vote. `can_resume` says when that history is sound, and every run ends that way.
part of door

// The vote is on one of these disks, or is the one that was chosen.
pub spec fn is_kept(disks: [List<Block>], chosen: Vote?, vote: Vote) -> Bool {
  chosen == vote or any blocks in disks {
    any block in blocks { block.vote == vote }
  }
}

pub spec fn has_plan(disks: [List<Block>], chosen: Vote?, plan: Plan) -> Bool {
  any vote: Vote { is_kept(disks, chosen, vote) and vote.plan == plan }
}

pub spec fn has_reached(blocks: [Block], ballot: Ballot) -> Bool {
  blocks.get(ballot.server) is some(own) and not own.ballot.is_below(ballot)
}

// The ballot's server will find it, or a higher one, on any majority. So it won't use it again.
pub spec fn is_used_up(disks: [List<Block>], ballot: Ballot) -> Bool {
  2 * disks.count(blocks => has_reached(blocks, ballot)) > disks.size
}

// This asks nothing of how many disks hold a vote, since a swap can leave it on few or none.
pub spec fn can_resume(disks: [List<Block>], chosen: Vote?) -> Bool {
  (every blocks in disks {
    every block in blocks {
      if block.vote is some(vote) { not block.ballot.is_below(vote.ballot) }
    }
  })
    and (every vote: Vote {
      if is_kept(disks, chosen, vote) and chosen is some(first) {
        vote.ballot.is_below(first.ballot) or vote.plan == first.plan
      }
    })
    and (every one: Vote {
      every other: Vote {
        if is_kept(disks, chosen, one)
            and is_kept(disks, chosen, other)
            and one.ballot == other.ballot {
          one.plan == other.plan
        }
      }
    })
}

spec fn kept_votes(disks: [List<Block>], chosen: Vote?) -> [Vote] {
  claim every vote: Vote { result.has(vote) == is_kept(disks, chosen, vote) }

  on_disks = disks.flat_map(blocks => blocks.filter_map(block => block.vote))
  if chosen is some(vote) { on_disks + [vote] } else { on_disks }
}

spec fn as_proposal(vote: Vote, chosen: Vote?) -> Proposal {
  is_later = chosen is some(first) and first.ballot.is_below(vote.ballot)
  Proposal { plan: vote.plan, inherited: if is_later { chosen } else { none } }
}

spec fn as_proposals(votes: [Vote], chosen: Vote?) -> Proposals {
  claim every vote in votes { result.has(vote.ballot) }
  claim every ballot: Ballot {
    if result.get(ballot) is some(proposal) {
      vote = Vote { ballot, plan: proposal.plan }
      votes.has(vote) and proposal == as_proposal(vote, chosen)
    }
  }

  last = votes.last() else return SpecMap<Ballot, Proposal>()
  as_proposals(votes[..votes.size - 1], chosen).with_entry(last.ballot, as_proposal(last, chosen))
}

proof fn history_is_sound(disks: [List<Block>], reopened: [Disk], chosen: Vote?) {
  require can_resume(disks, chosen), reopened.size == disks.size
  require every at, disk in reopened {
    disk.blocks == disks[at]
      and disk.accepted
        == if chosen is some(vote) and remembers(disks[at], vote.ballot) {
          [vote.ballot]
        } else {
          []
        }
  }

  spec proposals = as_proposals(kept_votes(disks, chosen), chosen)
  claim are_backed(proposals, reopened)
  claim every vote: Vote {
    if is_kept(disks, chosen, vote) { is_proposed(proposals, vote) }
  }

  claim if chosen is some(first) { is_accepted(reopened, first.ballot) }

  prove every ballot: Ballot {
    if proposals.get(ballot) is some(proposal) { is_backed(reopened, ballot, proposal.inherited) }
  } by {
    if proposals.get(ballot) is some(proposal) {
      count_at_most(
        disks,
        reopened,
        blocks => has_reached(blocks, ballot),
        disk => backs(disk, ballot, proposal.inherited),
      )
    }
  }
}

// The vote that was chosen first, in this run or an earlier one.
pub spec fn Door.chosen(self) -> Vote? {
  if @handover.chosen is some(vote) { vote } else { @decisions.first()?.vote }
}

// Wherever a run is cut off, another can resume it, and it leaves no vote for a plan of its own
// making.
pub proof fn can_always_resume(door: Door, disks: [List<Block>]) {
  require disks == door.disks.map(disk => disk.blocks)
  claim can_resume(disks, door.chosen())
  claim every vote: Vote {
    if is_kept(disks, door.chosen(), vote) { door.candidates.has(vote.plan) }
  }

  chosen = door.chosen()
  prove every vote: Vote {
    if is_kept(disks, chosen, vote) { is_proposed(door.proposals, vote) }
  }

  prove every vote: Vote {
    if is_proposed(door.proposals, vote) { is_used_up(disks, vote.ballot) }
  } by {
    if door.proposals.get(vote.ballot) is some(proposal) {
      count_at_most(
        door.disks,
        disks,
        disk => backs(disk, vote.ballot, proposal.inherited),
        blocks => has_reached(blocks, vote.ballot),
      )
    }
  }

  if chosen is some(first) {
    count_at_most(
      door.disks,
      disks,
      disk => disk.accepted.has(first.ballot),
      blocks => remembers(blocks, first.ballot),
    )
    prove every vote: Vote {
      if is_proposed(door.proposals, vote) and not vote.ballot.is_below(first.ballot) {
        vote.plan == first.plan
      }
    } by {
      later_votes_agree(door.proposals, door.disks, door.candidates, first, vote)
    }
  }
}
