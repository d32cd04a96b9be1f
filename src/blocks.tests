fn ballot(round: Size, server: Size) -> Ballot { Ballot { round, server } }

test "of two different ballots, exactly one is below the other" (a: Ballot, b: Ballot) {
  expect Int(a.is_below(b)) + Int(b.is_below(a)) == Int(a != b)
}

test "the round matters more than the server" {
  expect ballot(1, 9).is_below(ballot(2, 0))
  expect ballot(2, 0).is_below(ballot(2, 1))
  expect Block.blank().ballot.is_below(ballot(1, 0))
}

test "the ballot and the vote are learned separately" {
  fish = Vote { ballot: ballot(1, 0), plan: Frozen.of("fish") }
  peas = Vote { ballot: ballot(2, 1), plan: Frozen.of("peas") }
  var block = Block { ballot: ballot(5, 0), vote: fish }

  block.learn(Block { ballot: ballot(2, 1), vote: peas })
  expect block == Block { ballot: ballot(5, 0), vote: peas }

  block.learn(Block { ballot: ballot(6, 2), vote: fish })
  expect block == Block { ballot: ballot(6, 2), vote: peas }

  block.learn(Block.blank())
  expect block == Block { ballot: ballot(6, 2), vote: peas }
}
