// Finds the votes in the blocks that a run left on a door's disks.
import ./blocks { Ballot, Block, Vote, reaches }

// A block that holds a vote, and where it is. The block's own ballot may be above its vote's.
pub data HeldVote { disk: Size, owner: Size, ballot: Ballot, vote: Vote }

pub spec fn holds(disks: [List<Block>], held: HeldVote) -> Bool {
  disks.get(held.disk) is some(blocks)
    and blocks.get(held.owner) == Block { ballot: held.ballot, vote: held.vote }
}

// The list has every vote on these disks once, and no other, by disk and then by owner.
pub spec fn are_votes_on(votes: [HeldVote], disks: [List<Block>]) -> Bool {
  (every held: HeldVote { votes.has(held) == holds(disks, held) }) and are_in_order(votes)
}

spec fn are_in_order(votes: [HeldVote]) -> Bool {
  every at in 1..votes.size {
    (votes[at - 1].disk, votes[at - 1].owner) < (votes[at].disk, votes[at].owner)
  }
}

pub fn held_votes(disks: [List<Block>]) -> List<HeldVote> {
  claim are_votes_on(result, disks)

  var votes = List<HeldVote>()
  for at, blocks in disks {
    invariant are_in_order(votes)

    for owner, block in blocks {
      invariant every held: HeldVote {
        votes.has(held) == (holds(disks, held) and (held.disk, held.owner) < (at, owner))
      }

      vote = block.vote else continue
      votes.push(HeldVote { disk: at, owner, ballot: block.ballot, vote })
    }
  }

  votes
}

// It's one of the votes on the disks, and none of them is later. With no votes, it's none.
pub spec fn is_latest_on(latest: Vote?, disks: [List<Block>]) -> Bool {
  (latest is none or any blocks in disks {
    any block in blocks { block.vote == latest }
  })
    and every blocks in disks {
      every block in blocks {
        if block.vote is some(vote) { reaches(latest, vote.ballot) }
      }
    }
}

pub fn latest_vote(disks: [List<Block>]) -> Vote? {
  claim is_latest_on(result, disks)

  var known = Block.blank()
  for blocks in disks {
    for block in blocks { known.learn(block) }
  }

  known.vote
}
