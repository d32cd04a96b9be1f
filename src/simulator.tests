import ./night { DoorDrafts, Fault }
import ./votes { HeldVote, held_votes }

type ServerCount = Int where 1 <= it <= 5
type FewDisks = u16 where 1 <= it <= 5

fn night_of(server_count: Size, disk_count: FewDisks, faults: [Fault]) -> Night {
  drafts = List.filled_by(server_count, id => Frozen.of("draft {id}"))
  Night {
    disk_count,
    servers: List.filled_by(server_count, id => "server {id}"),
    doors: [DoorDrafts { name: "north", drafts }],
    faults,
  }
}

fn Outcome.deciders(self) -> List<Size> {
  @announcements.map(announcement => announcement.decision.vote.ballot.server)
}

fn Outcome.plans(self) -> Set<Plan> {
  Set.of(@announcements.map(announcement => announcement.decision.vote.plan))
}

test "with no faults, every rival announces the same plan once" (
  seed: Int,
  max_delay: MaxDelay,
  server_count: ServerCount,
  disk_count: FewDisks,
) {
  outcome = run_door(night_of(server_count, disk_count, []), 0, Settings { seed, max_delay })
  expect outcome.deciders().sorted() == List.filled_by(server_count, id => id)
  expect outcome.plans().size == 1
}

test "a lone server decides in the time that its operations take" {
  faults: List<Fault> = [
    Fault { target: :server(0), at: 0, lasts: none },
    Fault { target: :server(2), at: 0, lasts: none },
    Fault { target: :disk(1), at: 0, lasts: none },
  ]
  outcome = run_door(night_of(3, 3, faults), 0, Settings { max_delay: 1 })
  [announcement] = outcome.announcements else panic("expected one announcement")

  // It recalls its block, and then makes one write and two reads in each phase, at 2 ms each.
  // Its pause before the ballot is shorter than those two phases.
  expect 14 <= announcement.at < 14 + 12
  expect announcement.decision.vote.plan.value == "draft 1"
  expect announcement.decision.evidence.map(seen => seen is not none) == [true, false, true]
}

test "a disk stays down until the last of its overlapping faults ends" (seed: Int) {
  faults: List<Fault> = [
    Fault { target: :disk(0), at: 0, lasts: 5000 },
    Fault { target: :disk(0), at: 10, lasts: 10 },
  ]
  outcome = run_door(night_of(2, 2, faults), 0, Settings { seed })
  expect outcome.announcements.size == 2 and outcome.announcements[0].at > 5000
}

test "a server stays stopped until the last of its overlapping faults ends" (seed: Int) {
  faults: List<Fault> = [
    Fault { target: :server(0), at: 3, lasts: 5000 },
    Fault { target: :server(0), at: 10, lasts: 10 },
  ]
  outcome = run_door(night_of(1, 1, faults), 0, Settings { seed })
  expect outcome.announcements.size == 1 and outcome.announcements[0].at > 5003
}

test "a server that's wiped after it decides finds the same plan again" (seed: Int) {
  wipe = Fault { target: :server(1), at: 100_000, lasts: 0 }
  outcome = run_door(night_of(2, 3, [wipe]), 0, Settings { seed })
  expect outcome.deciders()[2..] == [1]
  expect outcome.plans().size == 1
}

test "the latest and longest fault doesn't overflow the clock" {
  fault = Fault { target: :server(0), at: u32.max_value(), lasts: u32.max_value() }
  outcome = run_door(night_of(1, 1, [fault]), 0, Settings { max_delay: u16.max_value() })
  expect outcome.announcements[1].at > 2 * Int(u32.max_value())
}

// The times are short, so that the faults land while ballots are under way.
data ShortFault { is_disk: Bool, index: u8, at: u8, lasts: u8? }

fn ShortFault.fault(self, server_count: Size, disk_count: FewDisks) -> Fault {
  index = Int(@index)
  target: Target = if @is_disk { :disk(index % disk_count) } else { :server(index % server_count) }
  Fault { target, at: @at, lasts: @lasts.map(lasts => u32(lasts)) }
}

test "under any faults there's one plan at most, and each survivor gets it from a majority" (
  seed: Int,
  server_count: ServerCount,
  disk_count: FewDisks,
  short_faults: List<ShortFault>,
) {
  faults = short_faults.map(short => short.fault(server_count, disk_count))
  lost = Set.of(faults.filter(fault => fault.lasts is none).map(fault => fault.target))
  outcome = run_door(night_of(server_count, disk_count, faults), 0, Settings { seed, max_delay: 4 })
  expect outcome.plans().size <= 1
  expect outcome.running_servers == server_count - lost.count(target => target is :server(_))
  expect outcome.working_disks == disk_count - lost.count(target => target is :disk(_))
  if outcome.working_disks > disk_count / 2 {
    for server in 0..server_count {
      expect lost.has(:server(server)) or outcome.deciders().has(server)
    }
  }
}

test "a run ends with the votes that were last written to each block, even on a failed disk" (
  seed: Int,
  server_count: ServerCount,
  disk_count: FewDisks,
  short_faults: List<ShortFault>,
) {
  faults = short_faults.map(short => short.fault(server_count, disk_count))
  settings = Settings { seed, max_delay: 4, keeps_trace: true }
  outcome = run_door(night_of(server_count, disk_count, faults), 0, settings)
  var written = Map<(Size, Size), Block>()
  for entry in outcome.trace {
    if entry.happening is :wrote(server, disk, block) { written[(disk, server)] = block }
  }

  expect held_votes(outcome.disks) == written.keys().sorted().filter_map(place => {
    block = written[place]
    HeldVote { disk: place.0, owner: place.1, ballot: block.ballot, vote: try block.vote }
  })
}

// This is what a supervisor who loads a door by hand relies on.
test "a server that comes back chooses the latest vote, if most of the disks hold it" {
  var comebacks = 0
  for seed in 0..1000 {
    var rng = random.new(seed)
    stops = List.filled_by(3, id => Fault {
      target: :server(id),
      at: u32(rng.between(20, 50)),
      lasts: none,
    })

    var night = night_of(3, 3, stops)
    settings = Settings { seed, max_delay: 2 }
    left = run_door(night, 0, settings)
    held = held_votes(left.disks)
    latest = held.max_by(one => (one.vote.ballot.round, one.vote.ballot.server)) else continue
    holders = Set.of(held.filter(one => one.vote == latest.vote).map(one => one.disk))
    if not left.announcements.is_empty() or holders.size < 2 { continue }

    night.faults[rng.below(3)].lasts = 1000
    expect run_door(night, 0, settings).plans() == Set.of([latest.vote.plan])
    comebacks += 1
  }

  expect comebacks >= 200
}

fn Fault.covers(self, time: Int) -> Bool {
  @at <= time and (@lasts is not some(lasts) or time < Int(@at) + lasts)
}

test "at every door, each server and disk is down exactly when the night says" (
  seed: Int,
  server_count: ServerCount,
  disk_count: FewDisks,
  short_faults: List<ShortFault>,
) {
  faults = short_faults.map(short => short.fault(server_count, disk_count))
  var night = night_of(server_count, disk_count, faults)
  night.doors = List.filled(3, night.doors[0])
  for door_index in 0..night.doors.size {
    trace = run_door(night, door_index, Settings { seed, max_delay: 4, keeps_trace: true }).trace
    var down = Set<Target>(), next = 0
    for time in 0..=2 * Int(u8.max_value()) {
      while trace.get(next) is some(entry) and entry.at == time {
        if entry.happening is :went_down(target) { down.add(target) }
        if entry.happening is :came_up(target) { down.swap_remove(target) }
        next += 1
      }

      expect down == Set.of(faults.filter(fault => fault.covers(time)).map(fault => fault.target))
    }
  }
}

test "a seed repeats its run, and seeds differ in who wins" {
  night = night_of(3, 3, [])
  var winners = Set<Plan>()
  for seed in 0..40 {
    outcome = run_door(night, 0, Settings { seed })
    expect outcome == run_door(night, 0, Settings { seed })
    winners.add_all(outcome.plans())
  }

  expect winners.size == 3
}

type FewFaults = u16 where it <= 40

test "through random wipes and outages, every server ends up with the same plan" (
  seed: Int,
  server_count: ServerCount,
  disk_count: FewDisks,
  wipes: FewFaults,
  outages: FewFaults,
) {
  outcome = run_door(night_of(server_count, disk_count, []), 0, Settings { seed, wipes, outages })
  expect outcome.plans().size == 1
  expect Set.of(outcome.deciders()).size == server_count
}

test "random wipes make a server decide again, and an outage doesn't revive a failed disk" {
  dead = Fault { target: :disk(0), at: 0, lasts: none }
  outcome = run_door(night_of(1, 3, [dead]), 0, Settings { wipes: 100, outages: 100 })
  expect outcome.announcements.size > 1
  expect outcome.announcements.all(announcement => announcement.decision.evidence[0] is none)
}

test "a trace doesn't change the run" (seed: Int) {
  night = night_of(3, 3, [])
  settings = Settings { seed, wipes: 5, outages: 5 }
  traced = run_door(night, 0, Settings { ..settings, keeps_trace: true })
  expect Outcome { ..traced, trace: [] } == run_door(night, 0, settings)
}

test "a disk does nothing while it's down, and nor does a stopped server" (seed: Int) {
  faults: List<Fault> = [Fault { target: :server(0), at: 60, lasts: 200 }]
  settings = Settings { seed, wipes: 5, outages: 10, keeps_trace: true }
  var down = Set<Target>()
  for entry in run_door(night_of(3, 3, faults), 0, settings).trace {
    match entry.happening {
      :went_down(target) => down.add(target)
      :came_up(target) => down.retain(other => other != target)
      :wrote(_, disk, _) | :read(_, disk, _, _) | :lost(_, disk) => expect not down.has(:disk(disk))
      :entered(server, _, _) => expect not down.has(:server(server))
    }
  }

  expect down.is_empty()
}

// One server on one disk, where every request and reply takes 1 ms.
fn lone_run(seed: Int, faults: [Fault]) -> Outcome {
  run_door(night_of(1, 1, faults), 0, Settings { seed, max_delay: 1, keeps_trace: true })
}

fn Outcome.loss_count(self) -> Size { @trace.count(entry => entry.happening is :lost(_, _)) }

test "a disk that fails doesn't send the reply that it was about to" (seed: Int) {
  decided_at = lone_run(seed, []).announcements[0].at
  for_good = Fault { target: :disk(0), at: u32(decided_at), lasts: none }
  expect lone_run(seed, [for_good]).announcements.is_empty()

  // The reply takes 1 ms more once the disk is back. If it's lost, so does each half of a retry.
  outcome = lone_run(seed, [Fault { ..for_good, lasts: 100 }])
  expect outcome.announcements[0].at == decided_at + 100 + 1 + 2 * outcome.loss_count()
}

test "about half of the operations that hang are lost, and are then sent again" {
  // The server's first request arrives at 1 ms, and its reply at 2 ms.
  outage = Fault { target: :disk(0), at: each(1, 2), lasts: 100 }
  var loss_count = 0
  for seed in 0..200 {
    outcome = lone_run(seed, [outage])
    expect outcome.deciders() == [0]
    loss_count += outcome.loss_count()

    // Only a read that was carried out before it was lost happens twice.
    reads = outcome.trace.count(entry => entry.happening is :read(_, _, _, _))
    expect reads == if outage.at == 2 { 1 + outcome.loss_count() } else { 1 }
  }

  expect 80 <= loss_count <= 120
}

test "a request takes any time from 1 ms to the longest delay" {
  var delays = Set<Int>()
  for seed in 0..50 {
    settings = Settings { seed, max_delay: 4, keeps_trace: true }
    delays.add(run_door(night_of(1, 1, []), 0, settings).trace[0].at)
  }

  expect delays == Set.of([1, 2, 3, 4])
}

test "a wiped server has to read its block back" (seed: Int) {
  outcome = lone_run(seed, [Fault { target: :server(0), at: 100, lasts: 0 }])
  recalls = outcome.trace.filter(entry => entry.happening is :read(0, 0, 0, _))
  expect recalls.map(entry => entry.at) == [1, 101]
}

test "a random outage lasts any time from 1 ms to the longest ballot" {
  var lengths = Set<Int>()
  for seed in 0..50 {
    settings = Settings { seed, max_delay: 1, outages: 1, keeps_trace: true }
    changes = run_door(night_of(1, 1, []), 0, settings).trace
      .filter(entry => entry.happening is :went_down(_) | :came_up(_))
    lengths.add(changes[1].at - changes[0].at)
  }

  expect lengths == Set.of([1, 2, 3, 4])
}

test "random faults reach every server and every disk" {
  settings = Settings { wipes: 30, outages: 30, keeps_trace: true }
  var targets = Set<Target>()
  for entry in run_door(night_of(3, 4, []), 0, settings).trace {
    if entry.happening is :went_down(target) { targets.add(target) }
  }

  expect targets.size == 3 + 4
}

// Agreement is only at risk once two different plans have been proposed, and faults at random times
// seldom bring that about. So the tests below aim theirs.

data Proposal { at: Int, server: Size, plan: Plan }

fn Outcome.proposals(self) -> List<Proposal> {
  @trace.filter_map(entry => {
    :entered(server, :proposing, block) = entry.happening else return none
    Proposal { at: entry.at, server, plan: try block.vote?.plan }
  })
}

// Cuts off each of the first few proposals while its writes are on their way: its server stops, and
// most disks fail, each for a time of its own. A new fault doesn't change what came before it, so
// each run shows where to aim the next.
fn run_with_ambushes(seed: Int, server_count: Size, disk_count: FewDisks) -> Outcome {
  settings = Settings { seed, max_delay: 3, keeps_trace: true }
  var rng = random.new(seed), night = night_of(server_count, disk_count, [])
  for ambushed in 0..server_count {
    proposal = run_door(night, 0, settings).proposals()[ambushed]
    at = u32(proposal.at + 1)
    night.faults.push(Fault { target: :server(proposal.server), at, lasts: 2000 })
    for disk in 0..Int(disk_count) {
      if rng.chance(0.9) {
        night.faults.push(Fault { target: :disk(disk), at, lasts: u32(rng.between(5, 1000)) })
      }
    }
  }

  run_door(night, 0, settings)
}

test "when rival plans are proposed, every server still announces the same one" {
  shapes: List<(Size, FewDisks)> = [(2, 1), (2, 3), (3, 3), (4, 4), (3, 5)]
  var contested = 0, overruled = 0
  for seed in 0..500 {
    (server_count, disk_count) = shapes[seed % shapes.size]
    outcome = run_with_ambushes(seed, server_count, disk_count)
    [chosen] = outcome.plans().keys() else panic("expected one plan, with seed {seed}")
    expect Set.of(outcome.deciders()).size == server_count

    if outcome.proposals().any(proposal => proposal.plan != chosen) { contested += 1 }
    if outcome.trace.any(entry => reads_other_plan(entry.happening, chosen)) { overruled += 1 }
  }

  // The runs have to reach two plans, and in some, a server has to read a vote for the loser.
  expect contested >= 100
  expect overruled >= 30
}

fn reads_other_plan(happening: Happening, plan: Plan) -> Bool {
  happening is :read(_, _, _, block) and block.vote is some(vote) and vote.plan != plan
}

test "a run on kept blank disks is the same as one on new disks" (seed: Int) {
  night = night_of(3, 3, [])
  settings = Settings { seed, wipes: 3, outages: 3, keeps_trace: true }
  blank = KeptDoor { disks: List.filled(3, List.filled(3, Block.blank())), choice: none }
  expect run_door(night, 0, settings, blank) == run_door(night, 0, settings)
}

test "a later run starts at 0 ms, with its server wiped and its disk responding" (seed: Int) {
  first = lone_run(seed, [Fault { target: :disk(0), at: 100, lasts: none }])
  settings = Settings { seed, max_delay: 1, keeps_trace: true }
  second = run_door(night_of(1, 1, []), 0, settings, first.kept())
  expect second.trace[0] == TraceEntry { at: 1, happening: :read(0, 0, 0, first.disks[0][0]) }
  expect second.earlier == first.announcements[0] and second.deciders() == [0]
  expect second.kept().choice == first.announcements[0]
}
