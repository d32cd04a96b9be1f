// doorplans [FILE] [--keep FILE [--new-disk N]...]
// doorplans --keep FILE --list
//
// Reads a night from the file or from standard input, simulates each door, and prints its plan.
// With --keep, the doors carry on from the disks that earlier runs left.
import cli
import io
import system
import ./kept_run { BadFile, BadSwap, NotSaved, read_kept, run_and_save }
import ./night { Night }
import ./night_run { run_blank_doors, run_kept_doors }
import ./report
import ./simulator { MaxDelay, Settings }

// Simulates servers that agree on loading plans through shared disks.
data Options {
  file: cli.File?,           // the night's disks, plans and faults
  seed: Int = 1,             // the same seed repeats a run
  max_delay: MaxDelay = 10,  // the most milliseconds that a request or a reply takes
  wipes: u16 = 0,            // wipe a random server's memory N times at each door
  outages: u16 = 0,          // fail a random disk for a while N times at each door
  trace: Bool,               // also print every disk operation, fault and ballot
  keep: cli.File?,           // start on the disks that are kept in FILE, and save them there
  new_disk: List<Int>,       // with --keep, first swap disk N for a blank one at every door
  list: Bool,                // only print the plan of each door that's kept
}
  where not list or keep is not none, "--list needs --keep",
    not list or file is none, "--list reads no night",
    new_disk.is_empty() or keep is not none, "--new-disk needs --keep",
    new_disk.is_empty() or not list, "--new-disk can't be used with --list"

Options is cli.Cli { file as "FILE", keep as "--keep FILE" }

fn Options.settings(self) -> Settings {
  Settings {
    seed: @seed,
    max_delay: @max_delay,
    wipes: @wipes,
    outages: @outages,
    keeps_trace: @trace,
  }
}

fn read_input(file: cli.File?) -> Text {
  bytes = io.reader_or_stdin(file?.path()).read_all()
  bytes.into_text() else fail night.Invalid { message: "the input isn't UTF-8" }
}

fn read_night(file: cli.File?) -> Night {
  // So what `parse` claims of the names holds of every night that's simulated.
  claim if succeeds {
    any night.parse(_, _) returned parsed { parsed == result }
  }

  night.parse(read_input(file))
}

// Prints the message on standard error, with any control characters escaped, and returns the code.
fn report_error(exit_code: u8, message: Str) -> u8 {
  io.report(exit_code, "doorplans: {system.unquoted_line(message)}")
}

// Returns the exit code for a run that has nothing left to do but print.
fn print_all(
  has_saved: Bool = false,
  fill: fn(fn([u8]) fails io.Error) -> Bool fails io.Error,
) -> u8 {
  var is_complete = false
  io.with_stdout(print => is_complete = fill(print)) catch e {
    problem = "the output is incomplete: {e.text()}"
    if has_saved {
      return report_error(4, "the disks were saved, but {problem}")
    }

    return report_error(3, problem)
  }

  if is_complete { 0 } else { 1 }
}

fn run_on_blank_disks(options: Options) -> u8 {
  // The exit code says whether every door got a plan, unless the output was lost.
  claim if succeeds and result <= 1 { run_blank_doors returned _ }
  claim every run_blank_doors(_, _, _) returned is_complete {
    succeeds and (result == 3 or result == if is_complete { 0 } else { 1 })
  }

  // It refuses no night that it has read, and only reports lost output if printing failed.
  claim after read_night(_) returned _ { run_blank_doors called }
  claim fails == (read_night failed _)
  claim if succeeds and result == 3 { io.with_stdout failed _ }

  // It simulates the night that it read.
  claim before run_blank_doors(tonight, _, _) {
    any read_night(_) returned given { given == tonight }
  }

  // It prints each door's description, and between them only blank lines and traces.
  claim if fails or result != 3 {
    after report.describe(_, _, _) returned text {
      any Stdout.write(data) returned _ { data == text.bytes }
    }
  }

  claim before Stdout.write(data) {
    data == ['\n']
      or (last report.describe(_, _, _) returned text and data == text.bytes)
      or (last report.trace_line(_, _, _) returned line and data == line.bytes)
  }

  tonight = read_night(options.file)
  print_all(print => run_blank_doors(tonight, options.settings(), print))
}

fn run_on_kept_disks(path: Path, options: Options) -> u8 {
  // Nothing is printed until the file is saved, and then it's what the saved run held back.
  claim before Stdout.write(data) {
    io.update returned _ and last run_and_save returned printout and data == printout.text
  }

  // The exit code says whether every door has a plan, unless something failed.
  claim if succeeds and result <= 1 {
    last run_and_save returned printout and result == if printout.is_complete { 0 } else { 1 }
  }

  // It fails exactly when its save hasn't succeeded, and gives 4 exactly when output was lost.
  claim if io.update returned _ { succeeds and result is 0 | 1 | 4 } else { fails }
  claim if fails { Stdout.write never called }
  claim (succeeds and result == 4) == (io.with_stdout failed _)

  // The input is read first, so that a slow one doesn't hold up other runs.
  text = read_input(options.file)
  printout = run_and_save(path, options.new_disk, text, options.settings())
  print_all(has_saved: true, print => {
    print(printout.text)
    printout.is_complete
  })
}

// A save replaces the whole file at once, so this doesn't have to wait for a turn.
fn list_doors(path: Path) -> u8 {
  claim never uses files except [files.read]
  claim if succeeds and result <= 1 {
    last read_kept returned kept
      and (result == 0) == every _, door in kept.doors { door.choice is not none }
  }

  kept = read_kept(path)
  servers = kept.servers.keys()
  print_all(print => {
    for name, door in kept.doors { print(report.summary(servers, name, door)) }
    kept.doors.all((_, door) => door.choice is not none)
  })
}

// Returns the exit code.
fn run(options: Options) -> u8 {
  keep = options.keep else return run_on_blank_disks(options)
  if options.list { list_doors(keep.path()) } else { run_on_kept_disks(keep.path(), options) }
}

fn main() -> u8 {
  // It simulates with the options that it was given.
  claim before simulator.run_door(_, _, settings, _) {
    any cli.read<Options>(_, _, _, _, _) returned options {
      settings.seed == options.seed
        and settings.max_delay == options.max_delay
        and settings.wipes == options.wipes
        and settings.outages == options.outages
        and settings.keeps_trace == options.trace
    }
  }

  claim before kept_run.carry_on(_, _, new_disks, _, _) {
    any cli.read<Options>(_, _, _, _, _) returned options { new_disks == options.new_disk }
  }

  claim never uses Console except [cli.read, cli.report, Stdout.write]
  claim never uses files except [files.read, io.update]

  // One of three functions does the work, so its claims hold of the whole output and exit code.
  claim if result <= 1 {
    run_blank_doors returned _ or run_kept_doors returned _ or list_doors called
  }

  claim if cli.read<Options> returned _ {
    run_on_blank_disks.calls.size + run_on_kept_disks.calls.size + list_doors.calls.size == 1
  }

  claim before run_on_blank_disks(given) { given.keep is none }
  claim (every run_on_blank_disks(_) returned code { result == code })
    and (every run_on_kept_disks(_, _) returned code { result == code })
    and every list_doors(_) returned code { result == code }

  // If that function fails, it's a refusal, unless there were disks to save.
  claim if run_on_blank_disks failed _ or list_doors failed _ { result == 2 }
  claim if run_on_kept_disks failed _ { result is 2 | 3 }

  claim never uses Stdout except [
    cli.read,
    cli.report,
    run_on_blank_disks,
    run_on_kept_disks,
    list_doors,
  ]

  options = cli.read<Options>("doorplans", reject_repeats: true) catch e { return cli.report(e) }
  run(options) catch e {
    match e {
      io.Error(error) => report_error(2, "{error}")
      night.Invalid(invalid) => report_error(2, invalid.message)
      BadFile(file) => report_error(2, file.message)
      BadSwap(swap) => report_error(2, swap.message)
      NotSaved(failure) => report_error(3, "the disks couldn't be saved: {failure.cause}")
    }
  }
}
