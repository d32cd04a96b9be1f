// An adversary takes a door's steps in any order, while an auditor watches the disks.
import random
import ./blocks { Ballot, Block }
import ./helpers { rank }
import ./server { Phase, Sighting }

type ServerCount = Int where 1 <= it <= 4
type DiskCount = Int where 1 <= it <= 5

// An operation that a disk carried out, with the block that it wrote or read.
data Operation { is_write: Bool, owner: Size, block: Block }

// The auditor's checks come from the spec's words. They call none of the servers' rules, except to
// see what a server would do without the handover.
type Audit {
  door: Door,
  // Those of every run so far, and the first vote that any of those runs chose.
  drafts: List<Plan>,
  chosen: Vote? = none,
  history: Map<(Size, Size), List<Operation>>,
  // Every plan that has been on a disk.
  written: Set<Plan> = Set(),
  has_swapped: Bool = false,
}

fn Audit.new(server_count: Size, disk_count: Size) -> Audit {
  drafts = List.filled_by(server_count, id => Frozen.of("draft {id}"))
  Audit { door: Door.new(drafts, disk_count), drafts, history: Map() }
}

// Ends the run wherever it has got to, and starts another on its disks, with new drafts.
fn Audit.start_next_run(edit self, new_disks: [Int] = []) {
  drafts = List.filled_by(@door.drafts.size, id => Frozen.of("draft {@drafts.size + id}"))
  var before = @door.disks.map(disk => disk.blocks)
  for disk in new_disks { before[disk] = List.filled(drafts.size, Block.blank()) }
  @door = Door.resume(drafts, before, @chosen)
  expect @door.disks.map(disk => disk.blocks) == before

  if not new_disks.is_empty() { @has_swapped = true }
  @drafts += drafts
  @history = Map()
}

fn Audit.perform(edit self, server: Size, disk: Size) {
  :request(request) = copy @door.links[server][disk] else return
  before = @door.disks[disk].blocks
  @door.perform(server, disk)

  for owner, block in @door.disks[disk].blocks {
    expect owner == server or block == before[owner]
    expect rank(block.ballot) >= rank(before[owner].ballot)
    expect rank(block.vote?.ballot) >= rank(before[owner].vote?.ballot)
  }

  owner = if request is :read(other) { other } else { server }
  block = @door.disks[disk].blocks[owner]
  if block.vote is some(vote) { @written.add(vote.plan) }
  @history.get_or_insert((server, disk), [])
    .push(Operation { is_write: request is :write(_), owner, block })
}

fn Audit.deliver(edit self, server: Size, disk: Size) {
  earlier = @door.decisions.size
  expected = if @door.links[server][disk] is :reply(reply) {
    unaided(@door.servers[server], disk, reply)
  } else {
    @door.servers[server]
  }

  @door.deliver(server, disk)
  expect @has_swapped or @door.servers[server] == expected
  decision = @door.decisions.get(earlier) else return

  if @chosen is none { @chosen = decision.vote }
  expect decision.vote.plan == @chosen?.plan
  expect @drafts.has(decision.vote.plan)
  expect decision.vote.ballot.server == server
  expect decision.evidence.count(seen => seen is not none) > @door.disks.size / 2
  for counted, seen in decision.evidence {
    sighting = seen else continue
    expect sighting.own == Block { ballot: decision.vote.ballot, vote: decision.vote }
    expect sighting.others.all(block => rank(block.ballot) < rank(decision.vote.ballot))
    @expect_written_then_read(server, counted, sighting)
  }
}

// The disk's last write for this server was the sighting's, and every other block was read since.
fn Audit.expect_written_then_read(self, server: Size, disk: Size, sighting: Sighting) {
  operations = @history.get((server, disk)) else panic("a disk counted without being used")
  write = operations.find_last_where(operation => operation.is_write)
    else panic("a disk counted without a write")
  expect operations[write].block == sighting.own

  var others = sighting.others
  for owner in reverse 0..@door.drafts.size {
    if owner == server { continue }
    block = others.pop() else panic("a disk counted without a block of {owner}'s")
    expect operations[write..].has(Operation { is_write: false, owner, block })
  }

  expect others.is_empty()
}

fn Audit.finish_operation(edit self, server: Size, disk: Size) {
  @door.send(server, disk)
  @perform(server, disk)
  @deliver(server, disk)
}

// Takes steps at random. One server at a time gets most of them, on some of the disks, so that it
// gets far into a ballot before a rival or a wipe cuts in.
fn Audit.disturb(edit self, edit rng: random.Rng, turns: Size) {
  for _ in 0..turns {
    server = rng.below(@door.drafts.size)
    disks = List.filled_by(@door.disks.size, disk => disk)
    reachable = rng.sample(disks, rng.between(disks.size / 2 + 1, disks.size))
    if rng.chance(0.3) { @door.wipe(server) }

    for _ in 0..rng.below(6 * @door.drafts.size * disks.size) {
      disk = reachable[rng.below(reachable.size)]
      match rng.below(16) {
        0 => @door.send(server, disk)
        1 => @door.lose(rng.below(@door.drafts.size), disk)
        2 => @perform(rng.below(@door.drafts.size), rng.below(disks.size))
        3 => @deliver(rng.below(@door.drafts.size), rng.below(disks.size))
        4..=6 => @door.start_ballot(server)
        else => @finish_operation(server, disk)
      }
    }
  }
}

// Runs one server on these disks, for long enough to be outbid by each block and then finish.
fn Audit.run_alone(edit self, server: Size, disks: [Int], until: Phase? = none) {
  for _ in 0..(@door.drafts.size + 2) * (@door.drafts.size + 2) * (disks.size + 2) {
    @door.start_ballot(server)
    for disk in disks {
      @finish_operation(server, disk)
      if @door.servers[server].phase == until { return }
    }
  }
}

fn Audit.draw_majority(self, edit rng: random.Rng) -> List<Int> {
  rng.sample(List.filled_by(@door.disks.size, disk => disk), @door.disks.size / 2 + 1)
}

// Lets one server after another get as far as a proposal, and then cuts it off. Its write lands on
// some disks, is lost on others, and is left on its way to the rest.
fn Audit.leave_proposals(edit self, edit rng: random.Rng) {
  for turn in 0..rng.between(2, 2 * @door.drafts.size) {
    server = turn % @door.drafts.size
    @door.wipe(server)
    @run_alone(server, @draw_majority(edit rng), until: :proposing)
    expect @door.servers[server].phase == :proposing

    for disk in 0..@door.disks.size {
      @door.send(server, disk)
      match rng.below(4) {
        0 => @perform(server, disk)
        1 => @door.lose(server, disk)
        else => {}
      }
    }
  }
}

test "whatever happened before, each server alone gets the same plan from any majority" (
  seed: Int,
  server_count: ServerCount,
  disk_count: DiskCount,
) {
  var rng = random.new(seed), audit = Audit.new(server_count, disk_count)
  audit.disturb(edit rng, rng.below(30))

  for server in 0..server_count {
    audit.run_alone(server, audit.draw_majority(edit rng))
    expect audit.door.servers[server].phase == :decided
  }
}

type ManyServers = Int where 1 <= it <= 8
type ManyDisks = Int where 1 <= it <= 12

test "in any order of its steps, a lone server decides if and only if a majority responds" (
  seed: Int,
  server_count: ManyServers,
  disk_count: ManyDisks,
) {
  var rng = random.new(seed), audit = Audit.new(server_count, disk_count)
  audit.disturb(edit rng, rng.below(6))

  server = rng.below(server_count)
  responds = List.filled_by(disk_count, _ => rng.chance(0.7))
  earlier = audit.door.decisions.size
  audit.door.wipe(server)
  run_alone(edit audit.door, server, responds, (_, steps) => rng.below(steps.size))

  has_majority = responds.count(is_up => is_up) > disk_count / 2
  expect audit.door.decisions.size == earlier + Int(has_majority)
}

// Numbers of servers and of disks.
const shapes: List<(Size, Size)> = [(2, 1), (2, 3), (3, 3), (4, 4), (3, 5)]

// Random steps alone seldom put two plans on the disks, which is when agreement is at risk.
test "with rival plans on the disks, each server alone still gets the same one" {
  var contested = 0
  for seed in 0..500 {
    (server_count, disk_count) = shapes[seed % shapes.size]
    var rng = random.new(seed), audit = Audit.new(server_count, disk_count)
    audit.leave_proposals(edit rng)
    audit.disturb(edit rng, rng.below(4))
    for server in 0..server_count {
      audit.run_alone(server, audit.draw_majority(edit rng))
      expect audit.door.servers[server].phase == :decided
    }

    if audit.written.size > 1 { contested += 1 }
  }

  expect contested >= 250
}

test "half of the disks are never enough" (
  seed: Int,
  server_count: ServerCount,
  disk_count: DiskCount,
) {
  var rng = random.new(seed), audit = Audit.new(server_count, disk_count)
  audit.disturb(edit rng, rng.below(30))

  earlier = audit.door.decisions
  audit.door.wipe(0)
  audit.run_alone(0, rng.sample(List.filled_by(disk_count, disk => disk), disk_count / 2))
  expect audit.door.decisions == earlier
}

test "a plan outlives its server, and all but one of the disks that it was chosen on" {
  var audit = Audit.new(2, 3)
  audit.run_alone(0, [0, 1])
  audit.door.wipe(0)
  audit.run_alone(1, [1, 2])
  expect audit.door.decisions.map(decision => decision.vote.plan.value) == ["draft 0", "draft 0"]
}

test "a write from before a wipe lands late, and doesn't change the chosen plan" {
  var audit = Audit.new(2, 1)
  while audit.door.servers[0].phase is not :proposing {
    audit.door.start_ballot(0)
    audit.finish_operation(0, 0)
  }

  expect audit.door.send(0, 0)
  audit.door.wipe(0)
  expect not audit.door.send(0, 0)
  audit.run_alone(1, [0])

  audit.finish_operation(0, 0)
  expect audit.door.disks[0].blocks.map(block => block.vote?.plan.value else "")
    == ["draft 0", "draft 1"]

  audit.run_alone(0, [0])
  expect audit.door.decisions.map(decision => decision.vote.plan.value) == ["draft 1", "draft 1"]
}

// Cuts off three runs of each of 500 doors, and then has each server decide alone.
fn expect_one_plan_across_runs(swaps_disks: Bool, gives_each_server_a_run: Bool) {
  var contested = 0, chosen_early = 0
  for seed in 0..500 {
    (server_count, disk_count) = shapes[seed % shapes.size]
    var rng = random.new(seed), audit = Audit.new(server_count, disk_count)
    disks = List.filled_by(disk_count, disk => disk)
    for _ in 0..3 {
      audit.leave_proposals(edit rng)
      audit.disturb(edit rng, rng.below(3))
      new_disks = if swaps_disks { rng.sample(disks, rng.between(0, disk_count)) } else { [] }
      audit.start_next_run(new_disks)
    }

    if audit.chosen is not none { chosen_early += 1 }
    for server in 0..server_count {
      audit.run_alone(server, audit.draw_majority(edit rng))
      expect audit.door.servers[server].phase == :decided
      if gives_each_server_a_run { audit.start_next_run() }
    }

    if audit.written.size > 1 { contested += 1 }
  }

  // The runs have to leave rival plans on the disks, both with and without a choice.
  expect contested >= 200 and 100 <= chosen_early <= 400
}

test "a door that's cut off and resumed with new drafts still gets one plan" {
  expect_one_plan_across_runs(swaps_disks: false, gives_each_server_a_run: true)
}

test "whichever disks are swapped between runs, each server alone gets the same plan" {
  expect_one_plan_across_runs(swaps_disks: true, gives_each_server_a_run: false)
}

test "a write that hung in an earlier run never lands" {
  var audit = Audit.new(1, 1)
  audit.run_alone(0, [0], until: :proposing)
  expect audit.door.send(0, 0)

  audit.start_next_run()
  audit.run_alone(0, [0])
  expect audit.chosen == Vote { ballot: Ballot { round: 2, server: 0 }, plan: Frozen.of("draft 1") }
}

fn Audit.choices(self) -> List<Text> {
  @door.decisions.map(one => "{one.vote.plan} in {one.vote.ballot.round}.{one.vote.ballot.server}")
}

test "a plan outlives a swap that leaves it on none of the disks that respond" {
  var audit = Audit.new(2, 3)
  audit.run_alone(0, [0, 1])
  audit.start_next_run(new_disks: [1])
  audit.run_alone(1, [1, 2])
  expect audit.choices() == ["draft 0 in 1.1"]
}

// The server's ballot reaches all of these disks, and its vote only the first.
fn Audit.leave_one_vote(edit self, server: Size, disks: [Int]) {
  @run_alone(server, disks, until: :proposing)
  @finish_operation(server, disks[0])
}

test "a swap doesn't bring back a vote that lost to the chosen plan" {
  var audit = Audit.new(2, 3)
  audit.leave_one_vote(0, [2, 1])
  audit.run_alone(1, [0, 1])
  audit.start_next_run(new_disks: [1])
  audit.run_alone(0, [1, 2])
  expect audit.choices() == ["draft 1 in 2.0"]
}

test "a vote whose ballot a swap has hidden can't overturn a later choice" {
  (voter, last_ballot) = each((0, "3.1"), (1, "2.1"))
  var audit = Audit.new(2, 3)
  audit.leave_one_vote(voter, [0, 1])
  audit.start_next_run(new_disks: [1])
  audit.run_alone(0, [1, 2])
  audit.run_alone(1, [0, 1])
  expect audit.choices() == ["draft 2 in 2.0", "draft 2 in {last_ballot}"]
}

test "a hidden vote outbids nobody who proposes its plan, or has a higher ballot" {
  var audit = Audit.new(2, 3)
  audit.leave_one_vote(0, [0, 1])
  audit.start_next_run(new_disks: [1])
  audit.run_alone(1, [1, 2])
  expect audit.choices() == ["draft 3 in 1.1"]

  audit = Audit.new(2, 3)
  audit.run_alone(1, [0, 1])
  audit.start_next_run(new_disks: [1])
  audit.run_alone(0, [1, 2])
  expect audit.choices() == ["draft 1 in 1.0"]
}

test "a door notes that a server needed the kept plan, even if it's then outbid or wiped" {
  var audit = Audit.new(2, 3)
  audit.run_alone(0, [0, 1])
  audit.start_next_run(new_disks: [1])
  audit.run_alone(0, [1, 2], until: :preparing)
  expect not audit.door.needed_kept_plan

  audit.run_alone(0, [1, 2], until: :proposing)
  expect audit.door.needed_kept_plan

  // From here on, both servers find the plan on the old disk.
  audit.run_alone(1, [0, 1])
  if each(true, false) { audit.door.wipe(0) }
  audit.run_alone(0, [0, 1])
  expect audit.choices() == ["draft 0 in 1.1", "draft 0 in 2.0"] and audit.door.needed_kept_plan
}

test "a server that's outbid by the handover before it proposes hasn't needed the kept plan" {
  var audit = Audit.new(2, 3)
  audit.leave_one_vote(0, [0, 1])
  audit.run_alone(1, [1, 2])
  audit.start_next_run(new_disks: [1, 2])
  audit.run_alone(0, [1, 2], until: :preparing)
  audit.run_alone(0, [1, 2], until: :idle)
  expect audit.door.servers[0].phase == :idle and not audit.door.needed_kept_plan

  audit.run_alone(0, [1, 2])
  expect audit.choices() == ["draft 1 in 2.0"] and audit.door.needed_kept_plan
}

test "a server needs the kept plan if it finds a vote for another, even if it drafted that plan" {
  var audit = Audit.new(2, 3)
  audit.leave_one_vote(0, [2, 1])
  audit.run_alone(1, [0, 1])
  audit.start_next_run(new_disks: [1])
  audit.door =
    Door.resume(audit.drafts[..2], audit.door.disks.map(disk => disk.blocks), audit.chosen)
  audit.run_alone(1, [1, 2])
  expect audit.choices() == ["draft 1 in 1.1"] and audit.door.needed_kept_plan
}
