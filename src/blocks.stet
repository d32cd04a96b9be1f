// What the servers keep on the shared disks. Each disk has one block for each server and door.

// A plan ends up in a great many blocks, which all share its text.
pub type Plan = Frozen<Text>

// One attempt to choose a plan. It names its server, so two servers never use the same ballot.
pub data Ballot { round: Size, server: Size }

// Ballots are ordered by round, and the server breaks a tie.
pub fn Ballot.is_below(self, other: Ballot) -> Bool {
  claim result == ((@round, @server) < (other.round, other.server))

  @round < other.round or (@round == other.round and @server < other.server)
}

// A plan, and the ballot in which it was proposed.
pub data Vote { ballot: Ballot, plan: Plan }

// The highest ballot and the latest vote that a server knew of when it wrote the block.
pub data Block { ballot: Ballot, vote: Vote? }

// Real ballots start at round 1, so they're all above a blank block's.
pub fn Block.blank() -> Block { Block { ballot: Ballot { round: 0, server: 0 }, vote: none } }

// There's a vote, and it was cast in this ballot or a later one.
pub spec fn reaches(vote: Vote?, ballot: Ballot) -> Bool {
  vote is some(cast) and not cast.ballot.is_below(ballot)
}

// Neither its ballot nor its vote is older than the other block's.
pub spec fn Block.covers(self, other: Block) -> Bool {
  not @ballot.is_below(other.ballot) and if other.vote is some(vote) { reaches(@vote, vote.ballot) }
}

// No block on these disks has gone back to an older ballot or vote.
pub spec fn have_moved_on(before: [List<Block>], after: [List<Block>]) -> Bool {
  after.size == before.size and every at, blocks in before {
    after[at].size == blocks.size
      and every owner, block in blocks { after[at][owner].covers(block) }
  }
}

// Keeps the higher of the two ballots, and the later of the two votes.
pub fn Block.learn(edit self, other: Block) {
  claim @covers(old self) and @covers(other)
  claim @ballot == old @ballot or @ballot == other.ballot
  claim @vote == old @vote or @vote == other.vote
  claim never allocates

  if @ballot.is_below(other.ballot) { @ballot = other.ballot }

  theirs = other.vote else return
  if @vote is some(ours) and not ours.ballot.is_below(theirs.ballot) { return }
  @vote = theirs
}
