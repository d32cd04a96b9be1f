// One door's blocks on one shared disk. A disk only reads and writes, and makes no decisions.
import ./blocks { Ballot, Block, Vote }

// A write names no owner, because a server can only write its own block.
pub type Request = read(owner: Size) | write(Block)

// An operation that failed may or may not have been carried out.
pub type Reply = read(Block) | written(Block) | failed

pub data Reading { reader: Size, owner: Size, block: Block }

pub type Disk {
  pub readonly blocks: List<Block>,
  // The ballots whose proposals were written here before any higher ballot was. These are what an
  // acceptor would have accepted in ordinary Paxos.
  pub readonly accepted: ProofOnly<List<Ballot>> = proof_only([]),
  // What each server has read here since its latest write.
  pub readonly readings: ProofOnly<List<Reading>> = proof_only([]),
}

pub spec fn blocks_of(disks: [Disk]) -> [List<Block>] { disks.map(disk => disk.blocks) }

// Whether this write is its sender's proposal, and no higher ballot is on the disk yet.
pub spec fn accepts(blocks: [Block], sender: Size, block: Block) -> Bool {
  block.ballot.server == sender
    and block.vote is some(vote)
    and vote.ballot == block.ballot
    and every other in blocks { not block.ballot.is_below(other.ballot) }
}

pub fn Disk.new(server_count: Size) -> Disk {
  Disk { blocks: List.filled(server_count, Block.blank()) }
}

// Whether a disk's blocks hold this proposal or a later vote, in its proposer's place.
pub spec fn remembers(blocks: [Block], proposal: Ballot) -> Bool {
  blocks.get(proposal.server)?.vote is some(vote) and not vote.ballot.is_below(proposal)
}

// A disk as a later run finds it.
pub fn Disk.reopen(blocks: [Block]) -> Disk { Disk { blocks } }

pub fn Disk.perform(edit self, sender: Size, request: Request) -> Reply {
  require sender < @blocks.size
  require if request is :read(owner) { owner < @blocks.size }

  // A server can't change another's block.
  claim @blocks.size == old @blocks.size
  claim every owner, block in old @blocks { owner == sender or @blocks[owner] == block }

  // Copying a block doesn't copy its plan's text.
  claim never allocates

  match request {
    :read(owner) => {
      block = @blocks[owner]
      @readings = proof_only(@readings + [Reading { reader: sender, owner, block }])
      :read(block)
    }
    :write(block) => {
      @accepted = proof_only(
        if accepts(@blocks, sender, block) { @accepted + [block.ballot] } else { @accepted },
      )
      @readings = proof_only(@readings.filter(reading => reading.reader != sender))
      @blocks[sender] = block
      :written(block)
    }
  }
}
