// doorplans [FILE] [--keep FILE [--new-disk N]...]
// doorplans --keep FILE --list
//
// Reads a night from the file or from standard input, simulates each door, and prints its plan.
// With --keep, the doors carry on from the disks that earlier runs left.
import cli
import file_details
import io
import system
import ./kept { Kept, with_new_disks }
import ./kept_file { Unusable }
import ./night { Night }
import ./night_run { has_described_plans, run_blank_doors, run_kept_doors }
import ./report
import ./simulator { MaxDelay, Settings }

// Simulates servers that agree on loading plans through shared disks.
data Options {
  file: cli.File?,           // the night's disks, plans and faults
  seed: Int = 1,             // the same seed repeats a run
  max_delay: MaxDelay = 10,  // the most milliseconds that a request or a reply takes
  wipes: u16 = 0,            // wipe a random server's memory N times at each door
  outages: u16 = 0,          // fail a random disk for a while N times at each door
  trace: Bool,               // also print every disk operation, fault and ballot
  keep: cli.File?,           // start on the disks that are kept in FILE, and save them there
  new_disk: List<Int>,       // with --keep, first swap disk N for a blank one at every door
  list: Bool,                // only print the plan of each door that's kept
}
  where not list or keep is not none, "--list needs --keep",
    not list or file is none, "--list reads no night",
    new_disk.is_empty() or keep is not none, "--new-disk needs --keep",
    new_disk.is_empty() or not list, "--new-disk can't be used with --list"

Options is cli.Cli { file as "FILE", keep as "--keep FILE" }

fn Options.settings(self) -> Settings {
  Settings {
    seed: @seed,
    max_delay: @max_delay,
    wipes: @wipes,
    outages: @outages,
    keeps_trace: @trace,
  }
}

fn read_input(file: cli.File?) -> Text {
  bytes = io.reader_or_stdin(file?.path()).read_all()
  bytes.into_text() else fail night.Invalid { message: "the input isn't UTF-8" }
}

fn read_night(file: cli.File?) -> Night {
  // So what `parse` claims of the names holds of every night that's simulated.
  claim if succeeds {
    any night.parse(_, _) returned parsed { parsed == result }
  }

  night.parse(read_input(file))
}

// Prints the message on standard error, with any control characters escaped, and returns the code.
fn report_error(exit_code: u8, message: Str) -> u8 {
  io.report(exit_code, "doorplans: {system.unquoted_line(message)}")
}

// Returns the exit code for a run that has nothing left to do but print.
fn print_all(
  has_saved: Bool = false,
  fill: fn(fn([u8]) fails io.Error) -> Bool fails io.Error,
) -> u8 {
  var is_complete = false
  io.with_stdout(print => is_complete = fill(print)) catch e {
    problem = "the output is incomplete: {e.text()}"
    if has_saved {
      return report_error(4, "the disks were saved, but {problem}")
    }

    return report_error(3, problem)
  }

  if is_complete { 0 } else { 1 }
}

fn run_on_blank_disks(options: Options) -> u8 {
  // The exit code says whether every door got a plan, unless the output was lost.
  claim if result <= 1 { run_blank_doors returned _ }
  claim every run_blank_doors(_, _, _) returned is_complete {
    result == 3 or result == if is_complete { 0 } else { 1 }
  }

  // It refuses no night that it has read, and only reports lost output if printing failed.
  claim after read_night(_) returned _ { run_blank_doors called }
  claim if result == 3 { io.with_stdout failed _ }

  // It simulates the night that it read.
  claim before run_blank_doors(tonight, _, _) {
    any read_night(_) returned given { given == tonight }
  }

  // It prints each door's description, and between them only blank lines and traces.
  claim if result != 3 {
    after report.describe(_, _, _) returned text {
      any Stdout.write(data) returned _ { data == text.bytes }
    }
  }

  claim before Stdout.write(data) {
    data == ['\n']
      or (last report.describe(_, _, _) returned text and data == text.bytes)
      or (last report.trace_line(_, _, _) returned line and data == line.bytes)
  }

  tonight = read_night(options.file) catch e {
    return match e {
      io.Error(error) => report_error(2, "{error}")
      night.Invalid(invalid) => report_error(2, invalid.message)
    }
  }

  print_all(print => run_blank_doors(tonight, options.settings(), print))
}

// Returns none if the file doesn't exist.
fn read_kept_file(path: Path) -> List<u8>? {
  stat = try io.stat(path)
  if stat.kind is not :file { fail Unusable.another_kind }  // Reading a pipe could wait forever.
  io.read(path)
}

// A save replaces the file, so another link would go on with the old disks and get its own plans.
fn has_another_hard_link(path: Path) -> Bool {
  file_details.metadata(path, follow: true) is some(file) and file.links > 1
}

// Users number the disks from 1.
fn find_disks(file: Str, disk_count: Size, numbers: [Int]) -> Set<Size> {
  claim succeeds == every number in numbers { 1 <= number <= disk_count }
  claim if succeeds {
    every disk: Size { result.has(disk) == numbers.has(disk + 1) }
  }

  var disks = Set<Size>()
  for number in numbers {
    if not (1 <= number <= disk_count) {
      fail night.Invalid { message: "{file} has no disk {number}" }
    }

    disks.add(number - 1)
  }

  disks
}

// Returns the disks that the night starts on, after any swap, and the night.
fn read_both(path: Path, contents: [u8]?, new_disks: [Int], text: Str) -> (Kept, Night) {
  // So what `parse` claims of the kept names holds of the disks that the night starts on.
  claim if succeeds and contents is not none {
    any night.parse(_, given) returned parsed {
      parsed == result.1
        and given is some(names)
        and names.disk_count == result.0.disk_count
        and names.servers.keys() == result.0.servers.keys()
        and names.doors == result.0.doors.keys()
    }
  }

  // A swap needs a file.
  claim if succeeds and contents is none { new_disks.is_empty() }

  saved = contents else {
    if not new_disks.is_empty() {
      fail night.Invalid { message: "{path.display()} doesn't exist, so it has no disk to swap" }
    }

    first = night.parse(text)
    return (Kept.blank(first), first)
  }

  was = kept_file.decode(saved)
  if has_another_hard_link(path) { fail Unusable.hard_linked }

  swapped = find_disks(path.display(), was.disk_count, new_disks)
  start = with_new_disks(was, swapped)
  tonight = night.parse(text, start.names(path.display()))
  (start, tonight)
}

// What a run has to print, once its disks are saved.
data Printout { text: List<u8> = [], is_complete: Bool = false }

fn Printout.add(edit self, piece: [u8]) { @text.extend(piece) }

// Simulates the night on the disks in `contents`, and returns the bytes that should replace them.
fn carry_on(
  path: Path,
  contents: [u8]?,
  new_disks: [Int],
  text: Str,
  settings: Settings,
) -> (List<u8>, Printout) {
  // Only a missing file is taken for blank disks.
  claim if succeeds and contents is some(saved) {
    Kept.blank never called and any kept_file.decode(given) returned _ { given == saved }
  }

  // The file's disks get just the swap that was asked for.
  claim if succeeds {
    after kept_file.decode(_) returned was {
      any with_new_disks(given, swapped) returned _ {
        given == was and every disk: Size { swapped.has(disk) == new_disks.has(disk + 1) }
      }
    }
  }

  // The new bytes are made from disks that carry on from those, and have every described plan.
  claim if succeeds {
    last kept_file.encode(now) returned encoded
      and encoded == result.0
      and (every with_new_disks(_, _) returned start { now.carries_on(start) })
      and (every kept_file.decode(_) returned was {
        not new_disks.is_empty() or now.carries_on(was)
      })
      and has_described_plans(now)
  }

  // It simulates the night that it read, and holds back just what a run without a file would print.
  claim before run_kept_doors(tonight, _, _, _) {
    any night.parse(given, _) returned parsed { given == text and parsed == tonight }
  }

  claim if succeeds {
    last run_kept_doors returned is_complete and is_complete == result.1.is_complete
  }

  claim if succeeds {
    after report.describe(_, _, _) returned described {
      any Printout.add(_, data) returned _ { data == described.bytes }
    }
  }

  claim before Printout.add(_, data) {
    data == ['\n']
      or (last report.describe(_, _, _) returned described and data == described.bytes)
      or (last report.trace_line(_, _, _) returned line and data == line.bytes)
  }

  (start, tonight) = read_both(path, contents, new_disks, text)
  var kept = start, printout = Printout {}
  is_complete = run_kept_doors(tonight, settings, edit kept, piece => printout.add(piece))
  printout.is_complete = is_complete
  (kept_file.encode(kept), printout)
}

data NotSaved { cause: io.Error }

// Simulates the night on the file's disks and saves them, while other runs wait for their turn.
fn run_and_save(path: Path, new_disks: [Int], text: Str, settings: Settings) -> Printout {
  claim if succeeds { last carry_on returned run and run.1 == result }

  var printout: Printout? = none
  io.update(path, contents => {
    (updated, held_back) = carry_on(path, contents, new_disks, text, settings)
    printout = held_back
    updated
  }) catch io.Error(cause) {
    // If the run never got its turn, the file or the night may be at fault, and that comes first.
    if printout is none { _ = read_both(path, read_kept_file(path), new_disks, text) }
    fail NotSaved { cause }
  }

  printout else panic("the file was saved without a run")
}

fn run_on_kept_disks(path: Path, options: Options) -> u8 {
  // Nothing is printed until the file is saved, and then it's what the saved run held back.
  claim before Stdout.write(data) {
    io.update returned _ and last run_and_save returned printout and data == printout.text
  }

  // The exit code says whether every door has a plan, unless something failed.
  claim if result <= 1 {
    last run_and_save returned printout and result == if printout.is_complete { 0 } else { 1 }
  }

  claim if result == 2 { Stdout.write never called }

  // The exit code also says whether the save succeeded, and if so, whether the output was lost.
  claim if io.update returned _ { result is 0 | 1 | 4 } else { result is 2 | 3 }
  claim (result == 4) == (io.with_stdout failed _)

  // The input is read first, so that a slow one doesn't hold up other runs.
  printout = run_and_save(
    path,
    options.new_disk,
    read_input(options.file),
    options.settings(),
  ) catch e {
    return match e {
      io.Error(error) => report_error(2, "{error}")
      night.Invalid(invalid) => report_error(2, invalid.message)
      Unusable(file) => report_error(2, "{path.display()} {file.problem}")
      NotSaved(failure) => report_error(3, "the disks couldn't be saved: {failure.cause}")
    }
  }

  print_all(has_saved: true, print => {
    print(printout.text)
    printout.is_complete
  })
}

fn read_kept(path: Path) -> Kept {
  kept_file.decode(read_kept_file(path) else fail io.error(path, :missing))
}

// A save replaces the whole file at once, so this doesn't have to wait for a turn.
fn list_doors(path: Path) -> u8 {
  claim never uses files except [files.read]
  claim if result <= 1 {
    last read_kept returned kept
      and (result == 0) == every _, door in kept.doors { door.choice is not none }
  }

  kept = read_kept(path) catch e {
    return match e {
      io.Error(error) => report_error(2, "{error}")
      Unusable(file) => report_error(2, "{path.display()} {file.problem}")
    }
  }

  servers = kept.servers.keys()
  print_all(print => {
    for name, door in kept.doors { print(report.summary(servers, name, door)) }
    kept.doors.all((_, door) => door.choice is not none)
  })
}

fn main() -> u8 {
  // It simulates with the options that it was given.
  claim before simulator.run_door(_, _, settings, _) {
    any cli.read<Options>(_, _, _, _, _) returned options {
      settings.seed == options.seed
        and settings.max_delay == options.max_delay
        and settings.wipes == options.wipes
        and settings.outages == options.outages
        and settings.keeps_trace == options.trace
    }
  }

  claim before carry_on(_, _, new_disks, _, _) {
    any cli.read<Options>(_, _, _, _, _) returned options { new_disks == options.new_disk }
  }

  claim never uses Console except [cli.read, cli.report, Stdout.write]
  claim never uses files except [files.read, io.update]

  // One of three functions does the work, so its claims hold of the whole output and exit code.
  claim if result <= 1 {
    run_blank_doors returned _ or run_kept_doors returned _ or list_doors called
  }

  claim before run_on_blank_disks(given) { given.keep is none }
  claim (every run_on_blank_disks(_) returned code { result == code })
    and (every run_on_kept_disks(_, _) returned code { result == code })
    and every list_doors(_) returned code { result == code }
  claim if cli.read<Options> returned _ {
    run_on_blank_disks.calls.size + run_on_kept_disks.calls.size + list_doors.calls.size == 1
  }

  claim never uses Stdout except [
    cli.read,
    cli.report,
    run_on_blank_disks,
    run_on_kept_disks,
    list_doors,
  ]

  options = cli.read<Options>("doorplans", reject_repeats: true) catch e { return cli.report(e) }
  keep = options.keep else return run_on_blank_disks(options)
  if options.list { list_doors(keep.path()) } else { run_on_kept_disks(keep.path(), options) }
}
