// One door's blocks on one shared disk. A disk only reads and writes, and makes no decisions.
import ./blocks { Ballot, Block }

// A write names no owner, because a server can only write its own block.
pub type Request = read(owner: Size) | write(Block)

// An operation that failed may or may not have been carried out.
pub type Reply = read(Block) | written(Block) | failed

pub type Disk {
  pub readonly blocks: List<Block>,
  // The ballots whose proposals were written here before any higher ballot was. These are what an
  // acceptor would have accepted in ordinary Paxos.
  pub readonly accepted: ProofOnly<List<Ballot>> = proof_only([]),
}

// Whether this write is its sender's proposal, and no higher ballot is on the disk yet.
pub spec fn accepts(blocks: [Block], sender: Size, block: Block) -> Bool {
  block.ballot.server == sender
    and block.vote is some(vote)
    and vote.ballot == block.ballot
    and every other in blocks { not block.ballot.is_below(other.ballot) }
}

pub fn Disk.new(server_count: Size) -> Disk {
  Disk { blocks: List.filled(server_count, Block.blank()) }
}

pub fn Disk.perform(edit self, sender: Size, request: Request) -> Reply {
  match request {
    :read(owner) => :read(@blocks[owner])
    :write(block) => {
      @accepted = proof_only(
        if accepts(@blocks, sender, block) { @accepted + [block.ballot] } else { @accepted },
      )
      @blocks[sender] = block
      :written(block)
    }
  }
}
