// A run with `--keep`: it reads the file, swaps any disks, simulates the night and saves the file.
import file_details
import io
import ./kept { Kept, with_new_disks }
import ./kept_file { Unusable }
import ./night { Night }
import ./night_run { has_described_plans, run_kept_doors }
import ./report
import ./simulator { Settings }

// What a run has to print, once its disks are saved.
pub data Printout { text: List<u8> = [], is_complete: Bool = false }

fn Printout.add(edit self, piece: [u8]) { @text.extend(piece) }

// The file can't be used for kept disks.
pub data BadFile { message: Text }

// `--new-disk` names a disk that isn't kept.
pub data BadSwap { message: Text }

pub data NotSaved { cause: io.Error }

// Simulates the night on the file's disks and saves them, while other runs wait for their turn.
pub fn run_and_save(path: Path, new_disks: [Int], text: Str, settings: Settings) -> Printout {
  claim if succeeds { last carry_on returned run and run.1 == result }

  var printout: Printout? = none
  io.update(path, contents => {
    (updated, held_back) = carry_on(path, contents, new_disks, text, settings)
    printout = held_back
    updated
  }) catch io.Error(cause) {
    // A run that never got its turn hasn't checked its inputs, and a mistake in those comes first.
    if printout is none { _ = check_inputs(path, read_contents(path), new_disks, text) }
    fail NotSaved { cause }
  }

  printout else panic("the file was saved without a run")
}

// Simulates the night on the disks in `contents`, and returns the bytes that should replace them.
fn carry_on(
  path: Path,
  contents: [u8]?,
  new_disks: [Int],
  text: Str,
  settings: Settings,
) -> (List<u8>, Printout) {
  // Only a missing file is taken for blank disks.
  claim if succeeds and contents is some(saved) {
    Kept.blank never called and any kept_file.decode(given) returned _ { given == saved }
  }

  // The file's disks get just the swap that was asked for.
  claim if succeeds {
    after kept_file.decode(_) returned was {
      any with_new_disks(given, swapped) returned _ {
        given == was and every disk: Size { swapped.has(disk) == new_disks.has(disk + 1) }
      }
    }
  }

  // What `parse` claims of the kept names holds of the disks that the night starts on.
  claim before run_kept_doors(tonight, _, start, _) {
    contents is none or any night.parse(_, given) returned parsed {
      parsed == tonight
        and given is some(names)
        and names.disk_count == start.disk_count
        and names.servers.keys() == start.servers.keys()
        and names.doors == start.doors.keys()
    }
  }

  // The new bytes are made from disks that carry on from those, and have every described plan.
  claim if succeeds {
    last kept_file.encode(now) returned encoded
      and encoded == result.0
      and (every with_new_disks(_, _) returned start { now.carries_on(start) })
      and (every kept_file.decode(_) returned was {
        not new_disks.is_empty() or now.carries_on(was)
      })
      and has_described_plans(now)
  }

  // It simulates the night that it read, and holds back just what a run without a file would print.
  claim before run_kept_doors(tonight, _, _, _) {
    any night.parse(given, _) returned parsed { given == text and parsed == tonight }
  }

  claim if succeeds {
    last run_kept_doors returned is_complete and is_complete == result.1.is_complete
  }

  claim if succeeds {
    after report.describe(_, _, _) returned described {
      any Printout.add(_, data) returned _ { data == described.bytes }
    }
  }

  claim before Printout.add(_, data) {
    data == ['\n']
      or (last report.describe(_, _, _) returned described and data == described.bytes)
      or (last report.trace_line(_, _, _) returned line and data == line.bytes)
  }

  Inputs { was, to_swap, tonight } = check_inputs(path, contents, new_disks, text)
  var kept = with_new_disks(was, to_swap), printout = Printout {}
  is_complete = run_kept_doors(tonight, settings, edit kept, piece => printout.add(piece))
  printout.is_complete = is_complete
  (kept_file.encode(kept), printout)
}

// The kept disks, those of them to swap, counted from 0, and a night that fits them.
data Inputs { was: Kept, to_swap: Set<Size>, tonight: Night }

// Refuses a mistake in the file, then one in the swap, and then one in the night.
fn check_inputs(path: Path, contents: [u8]?, new_disks: [Int], text: Str) -> Inputs {
  // A swap needs a file.
  claim if succeeds and contents is none { new_disks.is_empty() }

  file = path.display()
  saved = contents else return check_first_inputs(file, new_disks, text)
  was = check_file(path, saved)
  to_swap = find_disks(file, was.disk_count, new_disks)
  tonight = night.parse(text, was.names(file))
  Inputs { was, to_swap, tonight }
}

fn check_first_inputs(file: Str, new_disks: [Int], text: Str) -> Inputs {
  if not new_disks.is_empty() {
    fail BadSwap { message: "{file} doesn't exist, so it has no disk to swap" }
  }

  tonight = night.parse(text)
  Inputs { was: Kept.blank(tonight), to_swap: Set(), tonight }
}

// Returns the disks of a file that's fit to be run on and replaced.
fn check_file(path: Path, contents: [u8]) -> Kept {
  kept = decode_file(path, contents)
  if has_another_hard_link(path) { fail bad_file(path, :hard_linked) }
  kept
}

// A save replaces the file, so another link would go on with the old disks and get its own plans.
fn has_another_hard_link(path: Path) -> Bool {
  file_details.metadata(path, follow: true) is some(file) and file.links > 1
}

// Users number the disks from 1.
fn find_disks(file: Str, disk_count: Size, numbers: [Int]) -> Set<Size> {
  claim succeeds == every number in numbers { 1 <= number <= disk_count }
  claim if succeeds {
    every disk: Size { result.has(disk) == numbers.has(disk + 1) }
  }

  var disks = Set<Size>()
  for number in numbers {
    if not (1 <= number <= disk_count) { fail BadSwap { message: "{file} has no disk {number}" } }

    disks.add(number - 1)
  }

  disks
}

// Returns the disks as they were last saved.
pub fn read_kept(path: Path) -> Kept {
  decode_file(path, read_contents(path) else fail io.error(path, :missing))
}

// Returns none if the file doesn't exist.
fn read_contents(path: Path) -> List<u8>? {
  stat = try io.stat(path)

  // Reading a pipe could wait forever.
  if stat.kind is not :file { fail bad_file(path, :another_kind) }
  io.read(path)
}

fn decode_file(path: Path, contents: [u8]) -> Kept {
  kept_file.decode(contents) catch reason { fail bad_file(path, reason) }
}

fn bad_file(path: Path, reason: Unusable) -> BadFile {
  BadFile { message: "{path.display()} {reason.problem}" }
}
