// Plays one door through a night, in simulated time. It only chooses which of the door's steps
// happens next, and all of the protocol is in those steps.
part proofs/simulator

import random
import ./blocks { Block, Plan, have_moved_on }
import ./disk { blocks_of }
import ./door { Door, can_always_resume, has_announced, is_justified, is_never_stuck, stays_intact }
import ./kept_door { Announcement, KeptDoor, is_intact, is_on_offer }
import ./night { Night, Target }
import ./server { Decision, Phase }

// The most milliseconds that a request or a reply spends in the network.
pub type MaxDelay = u16 where it >= 1

// The wipes and outages come at random, on top of the night's own faults.
pub data Settings {
  seed: Int = 1,
  max_delay: MaxDelay = 10,
  wipes: u16 = 0,
  outages: u16 = 0,
  keeps_trace: Bool = false,
}

pub type Happening =
  | went_down(Target)
  | came_up(Target)
  | wrote(server: Size, disk: Size, block: Block)
  | read(server: Size, disk: Size, owner: Size, block: Block)
  | lost(server: Size, disk: Size)
  | entered(server: Size, phase: Phase, block: Block)

pub data TraceEntry { at: Int, happening: Happening }

// What was announced, in order, and what was left once nothing more could happen.
pub data Outcome {
  earlier: Announcement? = none,  // This is the first choice, if an earlier run made it.
  announcements: List<Announcement>,
  running_servers: Size,
  working_disks: Size,
  needed_kept_plan: Bool = false,  // A server proposed the earlier plan in place of another.
  disks: List<List<Block>> = [],   // These include the ones that have failed.
  trace: List<TraceEntry> = [],
}

// The door has a plan if this run or an earlier one chose it.
pub fn Outcome.has_plan(self) -> Bool { @earlier is not none or not @announcements.is_empty() }

pub fn Outcome.choice(self) -> read Announcement? {
  if @earlier is some(first) { first } else { @announcements.first() }
}

pub fn Outcome.confirmations(self) -> [Announcement] {
  if @earlier is none and not @announcements.is_empty() {
    @announcements[1..]
  } else {
    @announcements
  }
}

pub fn Outcome.kept(self) -> KeptDoor { KeptDoor { disks: @disks, choice: @choice() } }

type Event =
  | go_down(Target)
  | come_up(Target)
  | boot(server: Size)
  | wake(server: Size, alarm: Int)
  | request_arrives(server: Size, disk: Size)
  | reply_arrives(server: Size, disk: Size)

// Events that are due at the same time happen in the order that they were scheduled.
data Scheduled { at: Int, order: Int, event: Event }

// The machine that a server runs on. Faults may overlap, so it counts those that are under way.
data Host { faults: Size = 0, has_tried_ballot: Bool = false, alarm: Int? = none }

// While a disk is down, the operations of the servers in `stalled` hang.
data Drive { faults: Size = 0, stalled: List<Size> = [] }

type Simulation {
  door: Door,
  earlier: Announcement?,
  hosts: List<Host>,
  drives: List<Drive>,
  settings: Settings,
  rng: random.Rng,
  now: Int = 0,
  events: Heap<Scheduled> = Heap(),
  scheduled_count: Int = 0,
  announcements: List<Announcement> = [],
  trace: List<TraceEntry> = [],
}
  // It announces exactly the door's decisions, in order.
  claim are_announced(@announcements, @door.decisions)
  // It never starts the door afresh, or takes back a decision or a block.
  claim every method {
    @door.drafts == old @door.drafts
      and @door.candidates == old @door.candidates
      and @door.first_blocks == old @door.first_blocks
      and @earlier == old @earlier
      and (old @door.decisions).is_prefix_of(@door.decisions)
      and have_moved_on(blocks_of(old @door.disks), blocks_of(@door.disks))
  }
  claim @door.handover.chosen == @earlier?.decision.vote
  claim @hosts.size == @door.servers.size and @drives.size == @door.disks.size
  // A stopped server doesn't wake.
  claim every host in @hosts { host.faults == 0 or host.alarm is none }

spec fn are_announced(announcements: [Announcement], decisions: [Decision]) -> Bool {
  announcements.size == decisions.size
    and every at, announcement in announcements { announcement.decision == decisions[at] }
}

// Every announcement has the same plan as any earlier choice, and has blocks to justify it.
pub spec fn Outcome.is_agreed(self, server_count: Int, disk_count: Int) -> Bool {
  every one in @announcements {
    is_justified(one.decision, server_count, disk_count)
      and (if @earlier is some(first) { one.decision.vote.plan == first.decision.vote.plan })
      and every other in @announcements { one.decision.vote.plan == other.decision.vote.plan }
  }
}

// Doors don't affect each other. Each meets the night's faults, and has random numbers of its own.
// A door that wasn't kept starts on blank disks.
pub fn run_door(
  night: Night,
  door_index: Size,
  settings: Settings,
  kept: read KeptDoor? = none,
) -> Outcome {
  require door_index < night.doors.size
  proved require if kept is some(was) {
    was.is_sound(night.doors[door_index].drafts.size, night.disk_count)
  }

  claim result.is_agreed(night.doors[door_index].drafts.size, night.disk_count)
  claim result.earlier == kept?.choice
  claim every one in result.announcements {
    is_on_offer(one.decision.vote.plan, night.doors[door_index].drafts, kept)
  }

  // The next run can start on what this one leaves, which has no older blocks and no other plans.
  claim result.kept().is_sound(night.doors[door_index].drafts.size, night.disk_count)
  claim if kept is some(was) { have_moved_on(was.disks, result.disks) }
  claim every plan: Plan {
    if result.kept().has_vote_for(plan) { is_on_offer(plan, night.doors[door_index].drafts, kept) }
  }

  claim if is_intact(kept) { is_intact(result.kept()) and not result.needed_kept_plan }
  claim any Simulation.run(_) returned outcome { outcome == result }

  // A server or a disk is only down at the end if the night has it stop or fail for good.
  spec servers = range_list(0, night.doors[door_index].drafts.size)
  spec disks = range_list(0, night.disk_count)
  claim result.running_servers == servers.count(server => night.spares(:server(server)))
  claim result.working_disks == disks.count(disk => night.spares(:disk(disk)))

  // If a majority of the disks are left, each server that's left has announced the plan.
  claim if 2 * result.working_disks > night.disk_count {
    every server in servers {
      if night.spares(:server(server)) {
        any announcement in result.announcements {
          announcement.decision.vote.ballot.server == server
        }
      }
    }
  }

  var simulation = Simulation.of_night(night, door_index, settings, kept)
  outcome = simulation.run()
  proof can_always_resume(simulation.door, outcome.disks)
  proof stays_intact(simulation.door, outcome.disks)
  prove simulation.hosts.map(host => host.faults == 0)
    == servers.map(server => night.spares(:server(server)))
  prove simulation.drives.map(drive => drive.faults == 0)
    == disks.map(disk => night.spares(:disk(disk)))
  outcome
}

// Schedules the faults, and then each server's start.
fn Simulation.of_night(
  night: Night,
  door_index: Size,
  settings: Settings,
  kept: read KeptDoor?,
) -> Simulation {
  proved require door_index < night.doors.size
  proved require if kept is some(was) {
    was.is_sound(night.doors[door_index].drafts.size, night.disk_count)
  }

  claim result.earlier == kept?.choice
  claim if kept is some(was) { blocks_of(result.door.disks) == was.disks }
  claim result.door.began_intact() == is_intact(kept)
  claim every plan in result.door.candidates {
    is_on_offer(plan, night.doors[door_index].drafts, kept)
  }

  claim result.door.drafts == night.doors[door_index].drafts
  claim result.door.disks.size == night.disk_count
  claim result.neglects_nothing()
  claim every target: Target { (result.lasting(target) == 0) == night.spares(target) }

  var simulation = Simulation.new(
    night.doors[door_index].drafts,
    night.disk_count,
    kept,
    settings,
    random.stream(settings.seed, door_index),
  )
  for done, fault in night.faults {
    invariant every target: Target {
      simulation.lasting(target)
        == night.faults[..done].count(each => each.target == target and each.lasts is none)
    }

    simulation.schedule_downtime(fault.target, fault.at, fault.lasts)
  }

  simulation.schedule_random_faults()
  for server in 0..simulation.hosts.size {
    invariant every event: Event {
      if simulation.neglects(event) { event is :boot(later) and later >= server }
    }

    simulation.schedule(0, :boot(server))
  }

  simulation
}

fn Simulation.new(
  drafts: [Plan],
  disk_count: Size,
  kept: read KeptDoor?,
  settings: Settings,
  take rng: random.Rng,
) -> Simulation {
  proved require if kept is some(was) { was.is_sound(drafts.size, disk_count) }

  Simulation {
    door: if kept is some(was) {
      Door.resume(drafts, was.disks, was.chosen())
    } else {
      Door.new(drafts, disk_count)
    },
    earlier: kept?.choice,
    hosts: List.filled(drafts.size, Host {}),
    drives: List.filled(disk_count, Drive {}),
    settings,
    rng,
  }
}

fn is_sooner(a: Scheduled, b: Scheduled) -> Bool { (a.at, a.order) < (b.at, b.order) }

fn Simulation.schedule(edit self, at: Int, event: Event) {
  claim every other: Event {
    @pending(other) == (old self).pending(other) + Int(other == event)
  }

  @events.push(Scheduled { at, order: @scheduled_count, event }, is_sooner)
  @scheduled_count += 1
}

fn Simulation.schedule_downtime(edit self, target: Target, at: Int, lasts: Int?) {
  claim every other: Target {
    @lasting(other) == (old self).lasting(other) + Int(other == target and lasts is none)
  }

  @schedule(at, :go_down(target))
  if lasts is some(length) { @schedule(at + length, :come_up(target)) }
}

// They're spread so that about two land in the time that a ballot can take, which lets ballots get
// far enough to be worth interrupting. Each disk comes back, so these alone never stop a decision.
fn Simulation.schedule_random_faults(edit self) {
  claim has_same_lasting_faults(old self, self)

  ballot = longest_ballot(@hosts.size, @settings.max_delay)
  span = ballot * (1 + (Int(@settings.wipes) + @settings.outages) / 2)
  for _ in 0..@settings.wipes {
    at = @rng.below(span)
    server = @rng.below(@hosts.size)
    @schedule_downtime(:server(server), at, 0)
  }

  for _ in 0..@settings.outages {
    at = @rng.below(span)
    disk = @rng.below(@drives.size)
    lasts = @rng.between(1, ballot)
    @schedule_downtime(:disk(disk), at, lasts)
  }
}

fn Simulation.travel(edit self, event: Event) {
  delay = @rng.between(1, @settings.max_delay)
  @schedule(@now + delay, event)
}

// A server that has decided falls silent, and one that can't reach enough disks waits for them, so
// the events run out. That's only tested. proofs/simulator.stet says why they never run out early.
fn Simulation.run(edit self) -> Outcome {
  proved require @neglects_nothing()
  claim are_announced(result.announcements, @door.decisions)
  claim result.needed_kept_plan == @door.needed_kept_plan
  claim result.earlier == @earlier and result.disks == blocks_of(@door.disks)
  claim every server, host in @hosts { host.faults == (old self).lasting(:server(server)) }
  claim every disk, drive in @drives { drive.faults == (old self).lasting(:disk(disk)) }
  claim result.running_servers == @hosts.count(host => host.faults == 0)
  claim result.working_disks == @drives.count(drive => drive.faults == 0)
  claim if 2 * result.working_disks > @drives.size {
    every server, host in @hosts {
      if host.faults == 0 { has_announced(@door.decisions, server) }
    }
  }

  while @events.pop(is_sooner) is some(next) {
    invariant @neglects_nothing() and has_same_lasting_faults(old self, self)

    @now = next.at
    match next.event {
      :go_down(target) => @go_down(target)
      :come_up(target) => @come_up(target)
      :boot(server) => @act(server)
      :wake(server, alarm) => @wake(server, alarm)
      :request_arrives(server, disk) => @request_arrives(server, disk)
      :reply_arrives(server, disk) => @reply_arrives(server, disk)
    }
  }

  proof ends_with_plans(self)
  Outcome {
    earlier: @earlier,
    announcements: @announcements,
    running_servers: @hosts.count(host => host.faults == 0),
    working_disks: @drives.count(drive => drive.faults == 0),
    needed_kept_plan: @door.needed_kept_plan,
    disks: @door.disks.map(disk => disk.blocks),
    trace: @trace,
  }
}

fn Simulation.note(edit self, happening: Happening) {
  if @settings.keeps_trace { @trace.push(TraceEntry { at: @now, happening }) }
}

fn Simulation.note_phase(edit self, server: Size) {
  @note(:entered(server, @door.servers[server].phase, @door.servers[server].block))
}

fn Simulation.fault_count(self, target: Target) -> Int {
  match target {
    :server(server) => @hosts[server].faults
    :disk(disk) => @drives[disk].faults
  }
}

fn Simulation.go_down(edit self, target: Target) {
  claim attends_to(old self, self, [])
  claim every other: Target {
    @lasting(other) == (old self).lasting(other) + Int(other == target)
  }

  if @fault_count(target) == 0 { @note(:went_down(target)) }
  match target {
    :server(server) => {
      @hosts[server] = Host { faults: @hosts[server].faults + 1 }
      @door.wipe(server)
    }
    :disk(disk) => @drives[disk].faults += 1
  }
}

fn Simulation.come_up(edit self, target: Target) {
  claim attends_to(old self, self, [])
  claim every other: Target {
    @lasting(other) == (old self).lasting(other) - Int(other == target)
  }

  if @fault_count(target) == 1 { @note(:came_up(target)) }
  match target {
    :server(server) => {
      @hosts[server].faults -= 1
      @act(server)
    }
    :disk(disk) => {
      @drives[disk].faults -= 1
      if @drives[disk].faults > 0 { return }
      stalled = replace(edit @drives[disk].stalled, [])
      for at, server in stalled {
        invariant every event: Event {
          if @neglects(event) {
            (old self).neglects(event)
              or (event is :request_arrives(waiting, on) | :reply_arrives(waiting, on)
                and on == disk
                and stalled[at..].has(waiting))
          }
        }

        @restart_hung_operation(server, disk)
      }
    }
  }
}

// An operation that hung either carries on, however stale it is by now, or is lost.
fn Simulation.restart_hung_operation(edit self, server: Size, disk: Size) {
  claim attends_to(old self, self, [:request_arrives(server, disk), :reply_arrives(server, disk)])
  claim has_same_lasting_faults(old self, self)

  if @rng.chance(0.5) {
    @door.lose(server, disk)
    @note(:lost(server, disk))
  }

  is_request = @door.links[server][disk] is :request(_)
  @travel(if is_request { :request_arrives(server, disk) } else { :reply_arrives(server, disk) })
}

fn Simulation.request_arrives(edit self, server: Size, disk: Size) {
  // A disk that's down carries out no request.
  claim if old @drives[disk].faults > 0 { identical(@door, old @door) }
  claim attends_to(old self, self, [:request_arrives(server, disk)])
  claim has_same_lasting_faults(old self, self)

  if @drives[disk].faults > 0 { return @drives[disk].stalled.push(server) }
  :request(request) = @door.links[server][disk] else panic("a request was on its way")
  @note(match request {
    :write(block) => :wrote(server, disk, block)
    :read(owner) => :read(server, disk, owner, @door.disks[disk].blocks[owner])
  })

  @door.perform(server, disk)
  @travel(:reply_arrives(server, disk))
}

fn Simulation.reply_arrives(edit self, server: Size, disk: Size) {
  // A disk that's down sends no reply.
  claim if old @drives[disk].faults > 0 { identical(@door, old @door) }
  claim attends_to(old self, self, [:reply_arrives(server, disk)])
  claim has_same_lasting_faults(old self, self)

  if @drives[disk].faults > 0 { return @drives[disk].stalled.push(server) }
  phase = @door.servers[server].phase
  @door.deliver(server, disk)
  if @door.decisions.get(@announcements.size) is some(decision) {
    @announcements.push(Announcement { at: @now, decision })
  }

  prove every event: Event {
    if @neglects(event) and event != :boot(server) {
      (old self).neglects(event) and event != :reply_arrives(server, disk)
    }
  }

  prove if @door.servers[server].phase == phase {
    every other in 0..@drives.size {
      other == disk or @can_send(server, other) == (old self).can_send(server, other)
    }
  }

  // Within a phase, a reply only gives the server more to send to the disk that it came from.
  if @door.servers[server].phase == phase { return @act_on(server, disk, disk + 1) }

  @note_phase(server)
  @act(server)
}

// Lets a running server do all that it can.
fn Simulation.act(edit self, server: Size) {
  claim attends_to(old self, self, [:boot(server)])
  claim has_same_lasting_faults(old self, self)

  @act_on(server, 0, @drives.size)
}

// The same, for a server that can only have something to send to the disks in `first..end`.
fn Simulation.act_on(edit self, server: Size, first: Size, end: Size) {
  claim attends_to(old self, self, [])
  claim if @neglects(:boot(server)) {
    any disk in 0..@drives.size {
      (old self).can_send(server, disk) and not (first <= disk < end)
    }
  }

  claim has_same_lasting_faults(old self, self)

  if @hosts[server].faults > 0 { return }
  if @hosts[server].alarm is none and @door.servers[server].can_start_ballot() {
    @set_alarm(server)
  }

  for disk in first..end {
    invariant every event: Event {
      if @neglects(event) { (old self).neglects(event) }
    }

    invariant @has_alarm_if_ready(server) and every other in 0..@drives.size {
      if @can_send(server, other) {
        (old self).can_send(server, other) and not (first <= other < disk)
      }
    }

    if @door.send(server, disk) { @travel(:request_arrives(server, disk)) }
  }
}

// A server pauses for a random time before each ballot. The first pause is short, and only keeps
// the last server from winning every tie. Later ones leave time for each rival to have a turn, or
// they could outbid each other forever.
fn Simulation.set_alarm(edit self, server: Size) {
  proved require server < @hosts.size and @hosts[server].faults == 0

  turns = if @hosts[server].has_tried_ballot { @hosts.size } else { 1 }
  pause = @rng.below(turns * longest_ballot(@hosts.size, @settings.max_delay))
  @hosts[server].alarm = @now + pause
  @schedule(@now + pause, :wake(server, @now + pause))
}

// Each of a ballot's two phases makes a round trip for every server's block.
fn longest_ballot(server_count: Size, max_delay: MaxDelay) -> Int { 4 * server_count * max_delay }

fn Simulation.wake(edit self, server: Size, alarm: Int) {
  claim attends_to(old self, self, [:wake(server, alarm)])
  claim has_same_lasting_faults(old self, self)

  if @hosts[server].alarm != alarm { return }  // A wipe has cleared this alarm.
  @hosts[server] = Host { has_tried_ballot: true }
  @door.start_ballot(server)
  @note_phase(server)
  @act(server)
}
