// What the tests of several modules share.
import ./blocks { Ballot, Block, Vote }

// Names for three servers. They aren't in alphabetical order.
pub const trees: List<Text> = ["cedar", "alder", "birch"]

// The tests' own order of ballots, which mustn't use the code's. A missing one is the lowest.
pub fn rank(ballot: Ballot?) -> (Int, Int) { (ballot?.round else -1, ballot?.server else -1) }

// The block that a server writes when it proposes the plan in this round.
pub fn voted(round: Size, server: Size, plan: Str = "fish") -> Block {
  ballot = Ballot { round, server }
  Block { ballot, vote: Vote { ballot, plan: Frozen.of("{plan}") } }
}
