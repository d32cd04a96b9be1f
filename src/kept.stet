// One night's disks, as they're carried from one run to the next.
import ./night { DiskCount, KeptNames, Night }
import ./simulator { KeptDoor, Outcome, Settings, have_moved_on }

// The servers and the doors are in the order that they were first kept.
pub type Kept {
  pub readonly disk_count: DiskCount,
  pub readonly servers: Set<Text>,
  pub readonly doors: Map<Text, KeptDoor>,
}
  claim every _, door in @doors { door.is_sound(@servers.size, @disk_count) }
  // No door is dropped, no choice is replaced, and no block goes back to an older ballot or vote.
  claim every method {
    every name, was in old @doors {
      @doors.get(name) is some(now)
        and (was.choice is none or now.choice == was.choice)
        and have_moved_on(was.disks, now.disks)
    }
  }

pub fn Kept.blank(night: Night) -> Kept {
  Kept { disk_count: night.disk_count, servers: Set.of(night.servers), doors: Map() }
}

pub fn Kept.names(self, file: Str) -> KeptNames {
  KeptNames { file, disk_count: @disk_count, servers: @servers, doors: @doors.keys() }
}

// Simulates one of the night's doors on its kept blocks, and keeps what the run leaves.
pub fn Kept.run_door(edit self, night: Night, index: Size, settings: Settings) -> Outcome {
  require index < night.doors.size
  require night.disk_count == @disk_count, night.doors[index].drafts.size == @servers.size

  name = night.doors[index].name
  outcome = simulator.run_door(night, index, settings, @doors.get(name))
  @doors[name] = outcome.kept()
  outcome
}
