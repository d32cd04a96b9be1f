// Simulates each of a night's doors in turn, and hands its report to `print`.
import io
import ./kept { Kept }
import ./night { DoorDrafts, Night }
import ./report
import ./simulator { Outcome, Settings }

// Returns whether every door got a plan.
pub fn run_blank_doors(night: Night, settings: Settings, print: fn([u8]) fails io.Error) -> Bool {
  claim if succeeds { has_finished(night, result) }
  claim before simulator.run_door(played, index, given, _) {
    played == night and given == settings and index == report.describe.calls.size
  }

  claim before report.describe(shown, door, outcome) {
    shown == night and was_just_simulated(night, door, outcome)
  }

  var is_complete = true
  for index in 0..night.doors.size {
    outcome = simulator.run_door(night, index, settings)
    if not outcome.has_plan() { is_complete = false }
    print_door(night, index, outcome, print)
  }

  is_complete
}

// The same, for doors that carry on from their kept disks.
pub fn run_kept_doors(
  night: Night,
  settings: Settings,
  edit kept: Kept,
  print: fn([u8]) fails io.Error,
) -> Bool {
  claim if succeeds { has_finished(night, result) }
  claim before simulator.run_door(played, index, given, _) {
    played == night and given == settings and index == report.describe.calls.size
  }

  claim before report.describe(shown, door, outcome) {
    shown == night and was_just_simulated(night, door, outcome)
  }

  // The kept disks only move on, and end up with every plan that was described.
  claim kept.carries_on(old kept) and has_described_plans(kept)

  var is_complete = true
  for index in 0..night.doors.size {
    invariant report.describe.calls.size == index
    invariant kept.carries_on(old kept) and has_described_plans(kept)

    outcome = kept.run_door(night, index, settings)
    if not outcome.has_plan() { is_complete = false }
    print_door(night, index, outcome, print)
  }

  is_complete
}

fn print_door(night: Night, index: Size, outcome: Outcome, print: fn([u8]) fails io.Error) {
  proved require index < night.doors.size
  proved require outcome.is_agreed(night.doors[index].drafts.size, night.disk_count)

  door = night.doors[index]
  if index > 0 { print("\n") }
  for entry in outcome.trace { print(report.trace_line(night, door, entry)) }
  print(report.describe(night, door, outcome))
}

// Every door has been described, and `is_complete` says whether they all got a plan.
spec fn has_finished(night: Night, is_complete: Bool) -> Bool {
  report.describe.calls.size == night.doors.size
    and is_complete == every simulator.run_door(_, _, _, _) returned outcome {
      outcome.earlier is not none or outcome.announcements.size > 0
    }
}

// It's the next door to be described, and this is its own outcome.
spec fn was_just_simulated(night: Night, door: DoorDrafts, outcome: Outcome) -> Bool {
  last simulator.run_door(_, index, _, _) returned found
    and index == report.describe.calls.size
    and found == outcome
    and night.doors.get(index) == door
}

pub spec fn has_described_plans(kept: Kept) -> Bool {
  every report.describe(_, door, outcome) returned _ { kept.has_plan_of(door.name, outcome) }
}
