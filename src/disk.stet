// One door's blocks on one shared disk. A disk only reads and writes, and makes no decisions.
import ./blocks { Block }

// A write names no owner, because a server can only write its own block.
pub type Request = read(owner: Size) | write(Block)

// An operation that failed may or may not have been carried out.
pub type Reply = read(Block) | written(Block) | failed

pub type Disk { pub readonly blocks: List<Block> }

pub fn Disk.new(server_count: Size) -> Disk {
  Disk { blocks: List.filled(server_count, Block.blank()) }
}

pub fn Disk.perform(edit self, sender: Size, request: Request) -> Reply {
  match request {
    :read(owner) => :read(@blocks[owner])
    :write(block) => {
      @blocks[sender] = block
      :written(block)
    }
  }
}
