// Why a door keeps its plan from one run to the next.
//
// The argument in proofs/door.stet needs a history of proposals and of the ballots that each disk
// accepted, and that isn't saved. But a much shorter history will do, and the blocks give it: each
// vote on them was proposed, only the chosen ballot was accepted, and each proposal above that
// inherited its vote. `can_resume` says when that history is sound, and every run ends that way.
part of door

// The vote is on one of these disks, or is the one that was chosen.
pub spec fn is_kept(disks: [List<Block>], chosen: Vote?, vote: Vote) -> Bool {
  chosen == vote or any blocks in disks {
    any block in blocks { block.vote == vote }
  }
}

pub spec fn has_plan(disks: [List<Block>], chosen: Vote?, plan: Plan) -> Bool {
  any vote: Vote { is_kept(disks, chosen, vote) and vote.plan == plan }
}

// The ballot's server will find it, or a higher one, on any majority. So it won't use it again.
pub spec fn is_used_up(disks: [List<Block>], ballot: Ballot) -> Bool {
  2 * disks.count(
    blocks => blocks.get(ballot.server) is some(own) and not own.ballot.is_below(ballot)
  ) > disks.size
}

pub spec fn can_resume(disks: [List<Block>], chosen: Vote?) -> Bool {
  (every blocks in disks {
    every block in blocks {
      if block.vote is some(vote) { not block.ballot.is_below(vote.ballot) }
    }
  })
    and (every vote: Vote {
      if is_kept(disks, chosen, vote) {
        is_used_up(disks, vote.ballot)
          and if chosen is some(first) and not vote.ballot.is_below(first.ballot) {
            vote.plan == first.plan
          }
      }
    })
    and (every one: Vote {
      every other: Vote {
        if is_kept(disks, chosen, one)
            and is_kept(disks, chosen, other)
            and one.ballot == other.ballot {
          one.plan == other.plan
        }
      }
    })
    and if chosen is some(first) {
      2 * disks.count(blocks => remembers(blocks, first.ballot)) > disks.size
    }
}

spec fn kept_votes(disks: [List<Block>], chosen: Vote?) -> [Vote] {
  claim every vote: Vote { result.has(vote) == is_kept(disks, chosen, vote) }

  on_disks = disks.flat_map(blocks => blocks.filter_map(block => block.vote))
  if chosen is some(vote) { on_disks + [vote] } else { on_disks }
}

spec fn as_proposal(vote: Vote, chosen: Vote?) -> Proposal {
  is_later = chosen is some(first) and first.ballot.is_below(vote.ballot)
  Proposal { plan: vote.plan, inherited: if is_later { chosen } else { none } }
}

spec fn as_proposals(votes: [Vote], chosen: Vote?) -> Proposals {
  claim every vote in votes { result.has(vote.ballot) }
  claim every ballot: Ballot {
    if result.get(ballot) is some(proposal) {
      vote = Vote { ballot, plan: proposal.plan }
      votes.has(vote) and proposal == as_proposal(vote, chosen)
    }
  }

  last = votes.last() else return SpecMap<Ballot, Proposal>()
  as_proposals(votes[..votes.size - 1], chosen).with_entry(last.ballot, as_proposal(last, chosen))
}
