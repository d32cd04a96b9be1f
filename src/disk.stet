// One door's blocks on one shared disk. A disk only reads and writes, and makes no decisions.
import ./blocks { Ballot, Block, Vote }

// A write names no owner, because a server can only write its own block.
pub type Request = read(owner: Size) | write(Block)

// An operation that failed may or may not have been carried out.
pub type Reply = read(Block) | written(Block) | failed

pub data Reading { reader: Size, owner: Size, block: Block }

pub type Disk {
  pub readonly blocks: List<Block>,
  // The ballots whose proposals were written here before any higher ballot was. These are what an
  // acceptor would have accepted in ordinary Paxos.
  pub readonly accepted: ProofOnly<List<Ballot>> = proof_only([]),
  // What each server has read here since its latest write.
  pub readonly readings: ProofOnly<List<Reading>> = proof_only([]),
}

// Whether this write is its sender's proposal, and no higher ballot is on the disk yet.
pub spec fn accepts(blocks: [Block], sender: Size, block: Block) -> Bool {
  block.ballot.server == sender
    and block.vote is some(vote)
    and vote.ballot == block.ballot
    and every other in blocks { not block.ballot.is_below(other.ballot) }
}

pub fn Disk.new(server_count: Size) -> Disk {
  Disk { blocks: List.filled(server_count, Block.blank()) }
}

// Whether a disk's blocks hold this proposal or a later vote, in its proposer's place.
pub spec fn remembers(blocks: [Block], proposal: Ballot) -> Bool {
  blocks.get(proposal.server)?.vote is some(vote) and not vote.ballot.is_below(proposal)
}

// A disk as a later run finds it.
pub fn Disk.reopen(blocks: [Block]) -> Disk { Disk { blocks } }

pub fn Disk.perform(edit self, sender: Size, request: Request) -> Reply {
  require sender < @blocks.size
  require if request is :read(owner) { owner < @blocks.size }

  // A server can't change another's block.
  claim @blocks.size == old @blocks.size
  claim every owner, block in old @blocks { owner == sender or @blocks[owner] == block }

  // Copying a block doesn't copy its plan's text.
  claim never allocates

  match request {
    :read(owner) => {
      block = @blocks[owner]
      @readings = proof_only(@readings + [Reading { reader: sender, owner, block }])
      :read(block)
    }
    :write(block) => {
      @accepted = proof_only(
        if accepts(@blocks, sender, block) { @accepted + [block.ballot] } else { @accepted },
      )
      @readings = proof_only(@readings.filter(reading => reading.reader != sender))
      @blocks[sender] = block
      :written(block)
    }
  }
}

// A block that holds a vote, and where it is. The block's own ballot may be above its vote's.
pub data HeldVote { disk: Size, owner: Size, ballot: Ballot, vote: Vote }

pub spec fn holds(disks: [Disk], held: HeldVote) -> Bool {
  disks.get(held.disk) is some(disk)
    and disk.blocks.get(held.owner) == Block { ballot: held.ballot, vote: held.vote }
}

// The list has every vote on these disks once, and no other, by disk and then by owner.
pub spec fn are_votes_on(votes: [HeldVote], disks: [Disk]) -> Bool {
  (every held: HeldVote { votes.has(held) == holds(disks, held) }) and are_in_order(votes)
}

spec fn are_in_order(votes: [HeldVote]) -> Bool {
  every at in 1..votes.size {
    (votes[at - 1].disk, votes[at - 1].owner) < (votes[at].disk, votes[at].owner)
  }
}

pub fn held_votes(disks: [Disk]) -> List<HeldVote> {
  claim are_votes_on(result, disks)

  var votes = List<HeldVote>()
  for at, disk in disks {
    invariant are_in_order(votes)

    for owner, block in disk.blocks {
      invariant every held: HeldVote {
        votes.has(held) == (holds(disks, held) and (held.disk, held.owner) < (at, owner))
      }

      vote = block.vote else continue
      votes.push(HeldVote { disk: at, owner, ballot: block.ballot, vote })
    }
  }

  votes
}
