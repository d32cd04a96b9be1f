// Why a door keeps its plan from one run to the next.
//
// A swap can take away any of the majorities that earlier runs relied on, so the argument in
// proofs/door.stet starts afresh in each run, from the handover. That only needs the kept votes to
// agree with each other and with the choice. `can_resume` says so, every run ends that way, and
// losing votes can't spoil it.
part of door

// The vote is on one of these disks, or is the one that was chosen.
pub spec fn is_kept(disks: [List<Block>], chosen: Vote?, vote: Vote) -> Bool {
  chosen == vote or any blocks in disks {
    any block in blocks { block.vote == vote }
  }
}

pub spec fn has_vote_for(disks: [List<Block>], chosen: Vote?, plan: Plan) -> Bool {
  any vote: Vote { is_kept(disks, chosen, vote) and vote.plan == plan }
}

// This asks nothing of how many disks hold a vote, since a swap can leave it on few or none.
pub spec fn can_resume(disks: [List<Block>], chosen: Vote?) -> Bool {
  (every blocks in disks {
    every block in blocks {
      if block.vote is some(vote) { not block.ballot.is_below(vote.ballot) }
    }
  })
    and (every vote: Vote {
      if is_kept(disks, chosen, vote) and chosen is some(first) {
        vote.ballot.is_below(first.ballot) or vote.plan == first.plan
      }
    })
    and (every one: Vote {
      every other: Vote {
        if is_kept(disks, chosen, one)
            and is_kept(disks, chosen, other)
            and one.ballot == other.ballot {
          one.plan == other.plan
        }
      }
    })
}

spec fn kept_votes(disks: [List<Block>], chosen: Vote?) -> [Vote] {
  claim every vote: Vote { result.has(vote) == is_kept(disks, chosen, vote) }

  on_disks = disks.flat_map(blocks => blocks.filter_map(block => block.vote))
  if chosen is some(vote) { on_disks + [vote] } else { on_disks }
}

spec fn is_sound_handover(handover: Handover, candidates: [Plan]) -> Bool {
  (every one in handover.votes {
    candidates.has(one.plan)
      and every other in handover.votes { one.ballot != other.ballot or one.plan == other.plan }
  })
    and if handover.chosen is some(first) {
      candidates.has(first.plan) and every vote in handover.votes {
        vote.ballot.is_below(first.ballot) or vote.plan == first.plan
      }
    }
}

// The vote that was chosen first, in this run or an earlier one.
pub spec fn Door.chosen(self) -> Vote? {
  if @handover.chosen is some(vote) { vote } else { @decisions.first()?.vote }
}

// Wherever a run is cut off, another can resume it, and it leaves no vote for a plan of its own
// making.
pub proof fn can_always_resume(door: Door, disks: [List<Block>]) {
  require disks == blocks_of(door.disks)
  claim can_resume(disks, door.chosen())
  claim every vote: Vote {
    if is_kept(disks, door.chosen(), vote) { door.candidates.has(vote.plan) }
  }

  prove every vote: Vote {
    if is_kept(disks, none, vote) {
      is_proposed(door.proposals, vote) or door.handover.votes.has(vote)
    }
  }

  if door.handover.chosen is none and door.chosen() is some(first) {
    prove every vote: Vote {
      if is_proposed(door.proposals, vote) and not vote.ballot.is_below(first.ballot) {
        vote.plan == first.plan
      }
    } by {
      later_votes_agree(door.proposals, door.disks, door.handover, first, vote)
    }
  }
}
