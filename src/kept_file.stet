// The bytes of a `--keep` file: a line that says what it is, a SavedNight, and a CRC-32 of both.
import bytes { Bytes }
import crc
import ./blocks { Ballot, Block, Plan, Vote }
import ./kept { Kept }
import ./kept_door { Announcement, KeptDoor }
import ./night { DiskCount }
import ./server { Decision, Sighting }

const heading = "doorplans kept disks\n"
const checksum_size = 4

pub table Unusable | problem: Str {
  empty            | "is empty"
  another_kind     | "isn't a file of kept disks"
  damaged          | "is damaged or cut short"
  hard_linked      | "has another hard link"
}

data SavedNight { disk_count: DiskCount, servers: Set<Text>, doors: List<SavedDoor> }
SavedNight is Bytes { is_saved = true }

// A plan may be long and in a great many blocks, so a vote has only its position in `plans`.
data SavedDoor {
  name: Text,
  plans: List<Text>,
  disks: List<List<SavedBlock>>,
  choice: SavedChoice?,
}

data SavedVote { ballot: Ballot, plan: Size }
data SavedBlock { ballot: Ballot, vote: SavedVote? }

// For each disk that counted, `evidence` has the blocks that were read. The one written was the
// vote.
data SavedChoice { at: Int, vote: SavedVote, evidence: List<List<SavedBlock>?> }

pub fn encode(kept: Kept) -> List<u8> {
  doors = kept.doors.map((name, door) => pack_door(name, door))
  var contents = copy heading.bytes
  bytes.encode_to(
    SavedNight { disk_count: kept.disk_count, servers: kept.servers, doors },
    edit contents,
  )
  contents.put_le32(crc.crc32(0, contents))
  contents
}

pub fn decode(contents: [u8]) -> Kept {
  if contents.is_empty() { fail Unusable.empty }
  if not contents.starts_with(heading) { fail Unusable.another_kind }

  end = contents.size - checksum_size
  if end < heading.size or contents.le32(end) != crc.crc32(0, contents[..end]) {
    fail Unusable.damaged
  }

  saved = bytes.try_decode<SavedNight>(contents[heading.size..end]) else fail Unusable.damaged

  var doors = Map<Text, KeptDoor>()
  for door in saved.doors {
    if doors.has(door.name) { fail Unusable.damaged }
    doors[door.name] = unpack_door(door, saved.servers.size)
  }

  Kept.of(saved.disk_count, saved.servers, doors) else fail Unusable.damaged
}

fn pack_door(name: Str, door: KeptDoor) -> SavedDoor {
  var plans = Set<Plan>()
  disks = door.disks.map(blocks => pack_blocks(blocks, edit plans))
  choice = door.choice.map(first => SavedChoice {
    at: first.at,
    vote: pack_vote(first.decision.vote, edit plans),
    evidence: first.decision.evidence.map(
      seen => seen.map(sighting => pack_blocks(sighting.others, edit plans))
    ),
  })

  SavedDoor { name, plans: plans.map(plan => plan.value), disks, choice }
}

fn pack_blocks(blocks: [Block], edit plans: Set<Plan>) -> List<SavedBlock> {
  blocks.map(block => SavedBlock {
    ballot: block.ballot,
    vote: block.vote.map(vote => pack_vote(vote, edit plans)),
  })
}

fn pack_vote(vote: Vote, edit plans: Set<Plan>) -> SavedVote {
  if plans.position(vote.plan) is some(plan) { return SavedVote { ballot: vote.ballot, plan } }
  plans.add(vote.plan)
  SavedVote { ballot: vote.ballot, plan: plans.size - 1 }
}

// What the numbers in a door's saved blocks can refer to.
data Unpacker { server_count: Size, plans: List<Plan> }

fn unpack_door(door: SavedDoor, server_count: Size) -> KeptDoor {
  unpacker = Unpacker { server_count, plans: door.plans.map(plan => Frozen.of(plan)) }
  KeptDoor {
    disks: door.disks.map(blocks => unpacker.blocks(blocks)),
    choice: door.choice.map(first => unpacker.choice(first)),
  }
}

fn Unpacker.choice(self, saved: SavedChoice) -> Announcement {
  vote = @vote(saved.vote)
  own = Block { ballot: vote.ballot, vote }
  evidence =
    saved.evidence.map(seen => seen.map(others => Sighting { own, others: @blocks(others) }))
  Announcement { at: saved.at, decision: Decision { vote, evidence } }
}

fn Unpacker.blocks(self, saved: [SavedBlock]) -> List<Block> {
  saved.map(block => Block {
    ballot: @ballot(block.ballot),
    vote: block.vote.map(vote => @vote(vote)),
  })
}

fn Unpacker.vote(self, saved: SavedVote) -> Vote {
  Vote { ballot: @ballot(saved.ballot), plan: @plans.get(saved.plan) else fail Unusable.damaged }
}

fn Unpacker.ballot(self, saved: Ballot) -> Ballot {
  if saved.server >= @server_count { fail Unusable.damaged }
  saved
}
