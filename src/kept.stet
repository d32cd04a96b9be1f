// One night's disks, as they're carried from one run to the next.
import ./blocks { Ballot, Block, Plan, Vote, have_moved_on }
import ./door { can_resume, is_justified, is_kept }
import ./kept_door { KeptDoor, is_intact, is_on_offer }
import ./night { DiskCount, KeptNames, Night }
import ./server { Decision }
import ./simulator { Outcome, Settings }

// The servers and the doors are in the order that they were first kept.
pub type Kept {
  pub readonly disk_count: DiskCount,
  pub readonly servers: Set<Text>,
  pub readonly doors: Map<Text, KeptDoor>,
}
  claim every _, door in @doors { door.is_sound(@servers.size, @disk_count) }
  claim every method { @carries_on(old self) }
  // No run makes a door need the handover.
  claim every method {
    every name: Text {
      if is_intact((old @doors).get(name)) { is_intact(@doors.get(name)) }
    }
  }

// No door is dropped, no choice is replaced, and no block goes back to an older ballot or vote.
pub spec fn Kept.carries_on(self, before: Kept) -> Bool {
  every name, was in before.doors {
    @doors.get(name) is some(now)
      and (was.choice is none or now.choice == was.choice)
      and have_moved_on(was.disks, now.disks)
  }
}

// If the outcome has a plan, that's the one that's kept for this door.
pub spec fn Kept.has_plan_of(self, name: Text, outcome: Outcome) -> Bool {
  if outcome.choice() is some(first) { @doors.get(name)?.choice == first }
}

pub fn Kept.blank(night: Night) -> Kept {
  claim every name: Text { is_intact(result.doors.get(name)) }

  Kept { disk_count: night.disk_count, servers: Set.of(night.servers), doors: Map() }
}

// Returns none if a door's blocks or its choice can't be what a run left.
pub fn Kept.of(
  disk_count: DiskCount,
  take servers: Set<Text>,
  take doors: Map<Text, KeptDoor>,
) -> Kept? {
  claim (result is not none) == every _, door in doors { door.is_sound(servers.size, disk_count) }

  for _, door in doors {
    if not passes_check(door, servers.size, disk_count) { return none }
  }

  Kept { disk_count, servers, doors }
}

// The named disks are blank, and the door's other blocks and its choice are as they were.
spec fn is_swapped(was: KeptDoor, now: KeptDoor, new_disks: Set<Size>) -> Bool {
  now.choice == was.choice and now.disks.size == was.disks.size and every at, blocks in was.disks {
    if new_disks.has(at) {
      now.disks[at].size == blocks.size and every block in now.disks[at] { block == Block.blank() }
    } else {
      now.disks[at] == blocks
    }
  }
}

// Returns what a run starts on if these disks, counted from 0, are swapped for blank ones.
pub fn with_new_disks(take before: Kept, new_disks: Set<Size>) -> Kept {
  require every disk in new_disks { disk < before.disk_count }

  // Every door has the swap, and nothing else changes.
  claim result.disk_count == before.disk_count and identical(result.servers, before.servers)
  claim result.doors.keys() == before.doors.keys()
  claim every name, was in before.doors {
    result.doors.get(name) is some(now) and is_swapped(was, now, new_disks)
  }

  claim if new_disks.is_empty() {
    every name: Text { result.doors.get(name) == before.doors.get(name) }
  }

  Kept { disk_count, servers, doors } = take before
  var swapped = doors
  for _, edit door in swapped { swap_disks(edit door, new_disks) }
  Kept { disk_count, servers, doors: swapped }
}

fn swap_disks(edit door: KeptDoor, new_disks: Set<Size>) {
  claim is_swapped(old door, door, new_disks)

  for disk in new_disks {
    door.disks[disk] = List.filled(door.disks[disk].size, Block.blank())
  }
}

pub fn Kept.names(self, file: Str) -> KeptNames {
  KeptNames { file, disk_count: @disk_count, servers: @servers, doors: @doors.keys() }
}

// Simulates one of the night's doors on its kept blocks, and keeps what the run leaves.
pub fn Kept.run_door(edit self, night: Night, index: Size, settings: Settings) -> Outcome {
  require index < night.doors.size
  require night.disk_count == @disk_count, night.doors[index].drafts.size == @servers.size

  // The door keeps the run's disks and its first choice, and every announcement has that plan.
  spec tonight = night.doors[index]
  claim @doors.get(tonight.name) == result.kept()
  claim result.earlier == (old @doors).get(tonight.name)?.choice
  claim every one in result.announcements {
    @doors.get(tonight.name)?.chosen()?.plan == one.decision.vote.plan
  }

  claim if is_intact((old @doors).get(tonight.name)) { not result.needed_kept_plan }

  // It only comes to hold a plan if that was drafted for it.
  claim every plan: Plan {
    if result.kept().has_vote_for(plan) {
      is_on_offer(plan, tonight.drafts, (old @doors).get(tonight.name))
    }
  }

  // The other doors stay as they are, and where they are.
  claim every other: Text {
    other == tonight.name or @doors.get(other) == (old @doors).get(other)
  }

  claim (old @doors).keys().is_prefix_of(@doors.keys())

  name = night.doors[index].name
  outcome = simulator.run_door(night, index, settings, @doors.get(name))
  @doors[name] = outcome.kept()
  outcome
}

fn passes_check(door: KeptDoor, server_count: Size, disk_count: Size) -> Bool {
  claim result == door.is_sound(server_count, disk_count)

  if door.choice is some(first) and not has_evidence(first.decision, server_count, disk_count) {
    return false
  }

  door.disks.size == disk_count
    and door.disks.all(blocks => blocks.size == server_count)
    and are_consistent(door.disks, door.chosen())
}

fn has_evidence(decision: Decision, server_count: Size, disk_count: Size) -> Bool {
  claim result == is_justified(decision, server_count, disk_count)

  own = Block { ballot: decision.vote.ballot, vote: decision.vote }
  for seen in decision.evidence {
    sighting = seen else continue
    if sighting.own != own or sighting.others.size != server_count - 1 { return false }
    if sighting.others.any(other => own.ballot.is_below(other.ballot)) { return false }
  }

  decision.evidence.size == disk_count
    and 2 * decision.evidence.count(seen => seen is not none) > disk_count
}

spec fn is_noted(block: Block, plans: Map<Ballot, Plan>) -> Bool {
  if block.vote is some(vote) {
    not block.ballot.is_below(vote.ballot) and plans.get(vote.ballot) == vote.plan
  }
}

fn are_consistent(disks: [List<Block>], chosen: Vote?) -> Bool {
  claim result == can_resume(disks, chosen)

  var plans = Map<Ballot, Plan>()
  if chosen is some(first) { plans[first.ballot] = first.plan }

  for at, blocks in disks {
    invariant if chosen is some(first) { plans.get(first.ballot) == first.plan }
    invariant every done in disks[..at] {
      every seen in done { is_noted(seen, plans) }
    }

    for owner, block in blocks {
      invariant every ballot, plan in plans { is_kept(disks, chosen, Vote { ballot, plan }) }
      invariant if chosen is some(first) { plans.get(first.ballot) == first.plan }
      invariant every done in disks[..at] {
        every seen in done { is_noted(seen, plans) }
      }

      invariant every seen in blocks[..owner] { is_noted(seen, plans) }

      vote = block.vote else continue
      if block.ballot.is_below(vote.ballot) { return false }
      if plans.get_or_insert(vote.ballot, vote.plan) != vote.plan { return false }
    }
  }

  prove every vote: Vote {
    if is_kept(disks, chosen, vote) { plans.get(vote.ballot) == vote.plan }
  }

  for ballot, plan in plans {
    if chosen is some(first) and not ballot.is_below(first.ballot) and plan != first.plan {
      return false
    }
  }

  true
}
