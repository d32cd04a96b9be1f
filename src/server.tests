// These tests play the disks by hand, for server 1 of 3 on three disks.

fn block(round: Size, server: Size, vote: Vote? = none) -> Block {
  Block { ballot: Ballot { round, server }, vote }
}

fn vote(round: Size, server: Size, plan: Str) -> Vote {
  Vote { ballot: Ballot { round, server }, plan: Frozen.of(plan) }
}

const blank = Block.blank()

fn Server.hear(edit self, disk: Size, reply: Reply) -> Decision? {
  @receive(disk, reply)
  @advance(Handover {})
}

fn Server.expect_read(edit self, disk: Size, owner: Size, found: Block) -> ignorable Decision? {
  expect @send(disk) == :read(owner)
  @hear(disk, :read(found))
}

fn Server.expect_write(edit self, disk: Size, own: Block) {
  expect @send(disk) == :write(own)
  expect @hear(disk, :written(own)) is none
}

fn Server.expect_visit(edit self, disk: Size, own: Block) -> ignorable Decision? {
  @expect_write(disk, own)
  expect @expect_read(disk, 0, blank) is none
  @expect_read(disk, 2, blank)
}

// Returns a server that has recalled this block from disks 0 and 1, and has started a ballot.
fn started(recalled: Block = Block.blank()) -> Server {
  var server = Server.new(1, 3, 3, Frozen.of("fish"))
  for disk in 0..2 { server.expect_read(disk, 1, recalled) }
  server.start_ballot()
  server
}

test "a server chooses its draft after two phases on a majority of the disks" {
  var server = started()
  for disk in 0..2 { expect server.expect_visit(disk, block(1, 1)) is none }

  own = block(1, 1, vote(1, 1, "fish"))
  expect server.expect_visit(0, own) is none
  expect server.send(0) is none

  seen = Sighting { own, others: [blank, blank] }
  expect server.expect_visit(1, own)
    == Decision { vote: vote(1, 1, "fish"), evidence: [seen, seen, none] }
  expect server.send(each(0..3)) is none
}

test "no ballot starts until a majority of the disks are recalled" {
  var server = Server.new(1, 3, 4, Frozen.of("fish"))
  for disk in 0..3 {
    server.start_ballot()
    expect server.phase == :idle
    server.expect_read(disk, 1, blank)
    expect server.send(disk) is none
  }

  server.start_ballot()
  expect server.phase == :preparing
}

test "a wiped server keeps its vote, and doesn't repeat its ballot" {
  earlier = vote(4, 1, "peas")
  var server = started(block(4, 1, earlier))
  for disk in 0..2 { server.expect_visit(disk, block(5, 1, earlier)) }
  server.expect_write(0, block(5, 1, vote(5, 1, "peas")))
}

test "a forgotten ballot on a slow disk isn't overwritten by a lower one" {
  var server = started()
  server.expect_read(2, 1, block(7, 1))
  expect server.send(2) is none

  server.start_ballot()
  server.expect_write(2, block(8, 1))
}

test "the latest earlier vote is proposed in place of the draft" {
  var server = started(block(3, 1))
  latest = vote(3, 0, "peas")
  server.expect_write(0, block(4, 1))
  server.expect_read(0, 0, block(3, 0, latest))
  server.expect_read(0, 2, block(3, 2, vote(2, 2, "milk")))
  server.expect_visit(1, block(4, 1, latest))
  server.expect_write(0, block(4, 1, vote(4, 1, "peas")))
}

test "a rival's higher ballot ends the attempt, even in its very last read" {
  var server = started()
  for disk in 0..2 { server.expect_visit(disk, block(1, 1)) }

  own = block(1, 1, vote(1, 1, "fish"))
  server.expect_visit(0, own)
  server.expect_write(1, own)
  server.expect_read(1, 0, blank)
  expect server.expect_read(1, 2, block(1, 2)) is none
  expect server.phase == :idle

  server.start_ballot()
  server.expect_write(0, block(2, 1, own.vote))
}

test "a failed operation is sent again" {
  var server = started()
  expect server.send(0) == :write(block(1, 1))
  expect server.hear(0, :failed) is none
  server.expect_write(0, block(1, 1))
}

test "a late reply from the first phase doesn't count in the second" {
  var server = started()
  server.expect_read(2, 1, blank)
  expect server.send(2) == :write(block(1, 1))
  for disk in 0..2 { server.expect_visit(disk, block(1, 1)) }

  expect server.hear(2, :written(block(1, 1))) is none
  server.expect_write(2, block(1, 1, vote(1, 1, "fish")))
}

test "a late reply from before a wipe isn't taken for the server's own block" {
  var server = Server.new(1, 3, 3, Frozen.of("fish"))
  expect server.hear(0, :read(blank)) is none
  expect server.send(0) == :read(1)
}
