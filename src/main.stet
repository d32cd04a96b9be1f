// doorplans [FILE]
//
// Reads a night from the file or from standard input, simulates each door, and prints its plan.
import cli
import io
import system
import ./night { Night }
import ./report
import ./simulator { MaxDelay, Settings }

// Simulates servers that agree on loading plans through shared disks.
data Options {
  file: cli.File?,           // the night's disks, plans and faults
  seed: Int = 1,             // the same seed repeats a run
  max_delay: MaxDelay = 10,  // the most milliseconds that a request or a reply takes
  wipes: u16 = 0,            // wipe a random server's memory N times at each door
  outages: u16 = 0,          // fail a random disk for a while N times at each door
  trace: Bool,               // also print every disk operation, fault and ballot
}

Options is cli.Cli { file as "FILE" }

// Returns whether every door got a plan.
fn run_doors(night: Night, settings: Settings, print: fn([u8]) fails io.Error) -> Bool {
  claim if succeeds {
    result
      == every simulator.run_door(_, _, _, _) returned outcome { outcome.announcements.size > 0 }
  }

  // Each door is simulated once, in order, and is described with its own outcome.
  claim if succeeds { report.describe.calls.size == night.doors.size }
  claim before simulator.run_door(played, index, given, _) {
    played == night and given == settings and index == report.describe.calls.size
  }

  claim before report.describe(shown, door, outcome) {
    shown == night
      and last simulator.run_door(_, index, _, _) returned found
      and index == report.describe.calls.size
      and found == outcome
      and night.doors.get(index) == door
  }

  var is_complete = true
  for index, door in night.doors {
    outcome = simulator.run_door(night, index, settings)
    if outcome.announcements.is_empty() { is_complete = false }
    if index > 0 { print("\n") }
    for entry in outcome.trace { print(report.trace_line(night, door, entry)) }
    print(report.describe(night, door, outcome))
  }

  is_complete
}

fn read_night(file: cli.File?) -> Night {
  // So what `parse` claims of the names holds of every night that's simulated.
  claim if succeeds {
    any night.parse(_, _) returned parsed { parsed == result }
  }

  bytes = io.reader_or_stdin(file?.path()).read_all()
  night.parse(bytes.utf8() else fail night.Invalid { message: "the input isn't UTF-8" })
}

// Prints the message on standard error, with any control characters escaped, and returns the code.
fn report_error(exit_code: u8, message: Str) -> u8 {
  io.report(exit_code, "doorplans: {system.unquoted_line(message)}")
}

fn main() -> u8 {
  // The exit code says whether every door got a plan, unless the output was lost.
  claim if result <= 1 { run_doors returned _ }
  claim every run_doors(_, _, _) returned is_complete {
    result == 3 or result == if is_complete { 0 } else { 1 }
  }

  // It refuses no night that it has read, and only reports lost output if printing failed.
  claim after read_night(_) returned _ { run_doors called }
  claim if result == 3 { io.with_stdout failed _ }

  // It simulates the night that it read, with the options that it was given.
  claim before run_doors(tonight, settings, _) {
    (any read_night(_) returned given { given == tonight })
      and any cli.read<Options>(_, _, _, _, _) returned options {
        settings.seed == options.seed
          and settings.max_delay == options.max_delay
          and settings.wipes == options.wipes
          and settings.outages == options.outages
          and settings.keeps_trace == options.trace
      }
  }

  // It prints each door's description, and between them only blank lines and traces.
  claim if result != 3 {
    after report.describe(_, _, _) returned text {
      any Stdout.write(data) returned _ { data == text.bytes }
    }
  }

  claim never uses Console except [cli.read, cli.report, Stdout.write]
  claim before Stdout.write(data) {
    data == ['\n']
      or (last report.describe(_, _, _) returned text and data == text.bytes)
      or (last report.trace_line(_, _, _) returned line and data == line.bytes)
  }

  options = cli.read<Options>("doorplans") catch e { return cli.report(e) }
  tonight = read_night(options.file) catch e {
    return match e {
      io.Error(error) => report_error(2, "{error}")
      night.Invalid(invalid) => report_error(2, invalid.message)
    }
  }

  settings = Settings {
    seed: options.seed,
    max_delay: options.max_delay,
    wipes: options.wipes,
    outages: options.outages,
    keeps_trace: options.trace,
  }

  var is_complete = false
  io.with_stdout(print => is_complete = run_doors(tonight, settings, print)) catch e {
    return report_error(3, "the output is incomplete: {e.text()}")
  }

  if is_complete { 0 } else { 1 }
}
