// Reads the description of a night: its disks, each server's drafts, and what goes wrong.
import unicode
import ./blocks { Plan }

pub type DiskCount = u16 where it >= 1

// A time since the night began, or a length of time.
pub type Millis = u32

pub type Target = server(Size) | disk(Size)

// A server or a disk is down from `at`, for good unless `lasts` says how long. A server always
// comes back with its memory wiped, so a wipe is a fault that lasts no time.
pub data Fault { target: Target, at: Millis, lasts: Millis? }

// It has one draft for each server.
pub data DoorDrafts { name: Text, drafts: List<Plan> }

pub data Night {
  disk_count: DiskCount,
  servers: List<Text>,
  doors: List<DoorDrafts>,
  faults: List<Fault>,
}

// No fault takes this server or disk down for good.
pub spec fn Night.spares(self, target: Target) -> Bool {
  every fault in @faults { fault.target != target or fault.lasts is not none }
}

// What's left of a name without its case, its invisible characters or the way that its accents were
// typed. Two different names look alike if this is the same for both. `unicode.name_key` isn't used
// because it also drops spaces at the ends, such as a no-break space.
pub fn appearance(name: Str) -> Text {
  // These go first, since one between two accents would keep `nfd` from putting them in order.
  var visible = ""
  for char in name.chars {
    if not unicode.is_default_ignorable(char) { visible.push_char(char) }
  }

  unicode.nfd(unicode.fold_full(unicode.nfd(visible)))
}

// Whether a draft shows nothing, or only what was meant as a comment.
fn is_blank(draft: Str) -> Bool {
  draft.cut(' ').0 == "#"
    or draft.chars.all(char => char.is_space() or unicode.is_default_ignorable(char))
}

pub data Invalid { message: Text }

// What a night has to agree with, to carry on from the disks that are kept in this file.
pub data KeptNames { file: Text, disk_count: DiskCount, servers: Set<Text>, doors: List<Text> }

// One line of the input.
data Line { number: Int, words: List<Str> }

// The names so far, as they were typed, by their appearance.
type Spellings = Map<Text, Text>

// What the `plan` lines have said so far.
data PlanLines {
  servers: Set<Text> = Set(),
  drafts_by_door: Map<Text, Map<Text, Plan>> = Map(),
  door_spellings: Spellings,
  server_spellings: Spellings,
}

// A night whose servers aren't numbered yet. Its faults are read last, so that they can name a
// server or a disk that's declared below them.
data Outline {
  disk_count: DiskCount,
  servers: Set<Text>,
  drafts_by_door: Map<Text, Map<Text, Plan>>,
  fault_lines: List<Line>,
}

pub fn parse(text: Str, kept: read KeptNames? = none) -> Night {
  // No two doors look alike, and nor do two servers.
  claim if succeeds {
    every at, door in result.doors {
      every earlier in 0..at {
        appearance(result.doors[earlier].name) != appearance(door.name)
      }
    }
  }

  claim if succeeds {
    every at, server in result.servers {
      every earlier in 0..at { appearance(result.servers[earlier]) != appearance(server) }
    }
  }

  // No draft is blank.
  claim if succeeds {
    every door in result.doors {
      every draft in door.drafts { not is_blank(draft.value) }
    }
  }

  // It has the kept disks and servers, in their order, and no new door looks like a kept one.
  claim if succeeds and kept is some(names) {
    result.disk_count == names.disk_count
      and result.servers == names.servers.keys()
      and every door in result.doors {
        names.doors.has(door.name)
          or every name in names.doors { appearance(name) != appearance(door.name) }
      }
  }

  names = kept else {
    first = read_outline(text, [], [])
    return first.night(first.servers)
  }

  later = read_outline(text, names.doors, names.servers.keys())
  names.admit(later.disk_count, later.servers)
  later.night(names.servers)
}

// Refuses the first line that has a mistake, such as a name that only looks like a known one.
fn read_outline(text: Str, known_doors: [Text], known_servers: [Text]) -> Outline {
  var disk_count: DiskCount? = none, fault_lines = List<Line>()
  var plans = PlanLines {
    door_spellings: spellings_of(known_doors),
    server_spellings: spellings_of(known_servers),
  }

  for line in read_lines(text) {
    invariant every door, _ in plans.drafts_by_door {
      plans.door_spellings.get(appearance(door)) == door
    }

    invariant every server in plans.servers {
      plans.server_spellings.get(appearance(server)) == server
    }

    invariant are_spelled(known_doors, plans.door_spellings)
    invariant every _, by_server in plans.drafts_by_door {
      every _, plan in by_server { not is_blank(plan.value) }
    }

    match line.words {
      ["disks", count] => {
        if disk_count is not none { fail line.invalid("the disks were already given") }
        disk_count = line.disk_count(count)
      }
      ["plan", door, server, _, ..] => plans.add(line, door, server, line.words[3..].join(" "))
      ["wipe" | "stop" | "fail", ..] => fault_lines.push(line)
      ["disks", ..] => fail line.invalid("expected `disks COUNT`")
      ["plan", ..] => fail line.invalid("expected `plan DOOR SERVER TEXT`")
      else => fail line.invalid("expected `disks`, `plan`, `wipe`, `stop` or `fail`")
    }
  }

  if plans.servers.is_empty() { fail Invalid { message: "there's no `plan` line" } }
  Outline {
    disk_count: disk_count else fail Invalid { message: "there's no `disks` line" },
    servers: plans.servers,
    drafts_by_door: plans.drafts_by_door,
    fault_lines,
  }
}

// Without `inline`, a night of 300,000 servers takes about 5% longer.
inline fn PlanLines.add(edit self, line: Line, door: Str, server: Str, take draft: Text) {
  if not @drafts_by_door.has(door) { line.add_spelling(door, edit @door_spellings) }
  if @servers.add(server) { line.add_spelling(server, edit @server_spellings) }

  edit drafts = @drafts_by_door.get_or_insert(door, Map())
  if drafts.has(server) { fail line.invalid("{server} already has a plan for {door}") }
  if is_blank(draft) { fail line.invalid("the plan is blank") }
  drafts[server] = Frozen.of(draft)
}

// `order` has the outline's servers, in the order of their blocks on the disks.
fn Outline.night(self, order: Set<Text>) -> Night {
  proved require every _, by_server in @drafts_by_door {
    every _, plan in by_server { not is_blank(plan.value) }
  }

  var doors = List<DoorDrafts>()
  for at in 0..@drafts_by_door.size {
    invariant doors.size == at
    invariant every done, door in doors { door.name == @drafts_by_door.key_at(done) }
    invariant every door in doors {
      every draft in door.drafts { not is_blank(draft.value) }
    }

    doors.push(door_drafts(@drafts_by_door.key_at(at), @drafts_by_door.value_at(at), order))
  }

  faults = @fault_lines.map(line => line.fault(order, @disk_count))
  Night { disk_count: @disk_count, servers: order.keys(), doors, faults }
}

fn spellings_of(names: [Text]) -> Spellings {
  claim are_spelled(names, result)

  var spellings = Spellings()
  for name in names { spellings[appearance(name)] = name }
  spellings
}

// Whatever looks like one of these names has to be spelled as one of them.
spec fn are_spelled(names: [Text], spellings: Spellings) -> Bool {
  every name in names {
    spellings.get(appearance(name)) is some(spelling) and names.has(spelling)
  }
}

fn KeptNames.admit(self, disk_count: DiskCount, servers: Set<Text>) {
  claim succeeds
    == (disk_count == @disk_count and servers.has_all(@servers) and @servers.has_all(servers))

  if disk_count != @disk_count {
    noun = if @disk_count == 1 { "disk" } else { "disks" }
    fail Invalid { message: "{@file} has {@disk_count} {noun}, not {disk_count}" }
  }

  for server in servers {
    if not @servers.has(server) { fail Invalid { message: "{@file} has no server {server}" } }
  }

  for server in @servers {
    if not servers.has(server) {
      fail Invalid { message: "{@file} has the server {server}, but no `plan` line names it" }
    }
  }
}

fn read_lines(text: Str) -> List<Line> {
  var lines = List<Line>()
  for index, untrimmed in text.lines() {
    content = untrimmed.trim()
    line = Line { number: index + 1, words: content.words().list() }

    // An editor may show one as a line break, even in a comment, and the next line would be lost.
    if content.chars.any(char => char != '\t' and char.is_unsafe_to_print()) {
      fail line.invalid("it has a control character")
    }

    if not content.is_empty() and not content.starts_with("#") { lines.push(line) }
  }

  lines
}

// Any server may be the only one left, so each needs a draft for every door.
fn door_drafts(name: Str, by_server: Map<Text, Plan>, servers: Set<Text>) -> DoorDrafts {
  claim if succeeds { result.name == name }
  claim if succeeds {
    every draft in result.drafts {
      any _, plan in by_server { plan == draft }
    }
  }

  var drafts = List<Plan>()
  for server in servers {
    drafts.push(by_server.get(server)
      else fail Invalid { message: "{server} has no plan for {name}" })
  }

  DoorDrafts { name, drafts }
}

fn Line.invalid(self, problem: Str) -> Invalid { Invalid { message: "line {@number}: {problem}" } }

fn Line.add_spelling(self, name: Str, edit spellings: Spellings) {
  earlier = spellings.get_or_insert(appearance(name), name)
  if earlier != name { fail @invalid("{name} looks like {earlier}") }
}

fn Line.fault(self, servers: Set<Text>, disk_count: DiskCount) -> Fault {
  match @words {
    ["wipe", server, "at", at] => Fault {
      target: @server(server, servers),
      at: @millis(at),
      lasts: 0,
    }
    ["wipe", ..] => fail @invalid("expected `wipe SERVER at MS`")
    ["stop", server, ..] => @downtime(@server(server, servers))
    ["fail", disk, ..] => @downtime(@disk(disk, disk_count))
    else => fail @invalid("expected `stop SERVER at MS` or `fail DISK at MS`")
  }
}

fn Line.downtime(self, target: Target) -> Fault {
  match @words {
    [_, _, "at", at] => Fault { target, at: @millis(at), lasts: none }
    [_, _, "at", at, "for", lasts] => Fault { target, at: @millis(at), lasts: @millis(lasts) }
    else => fail @invalid("expected the line to end with `at MS` or `at MS for MS`")
  }
}

fn Line.server(self, name: Str, servers: Set<Text>) -> Target {
  id = servers.position(name) else fail @invalid("no `plan` line names the server {name}")
  :server(id)
}

// Users number the disks from 1.
fn Line.disk(self, word: Str, disk_count: DiskCount) -> Target {
  if word.to_int() is some(number) and 1 <= number <= disk_count { return :disk(number - 1) }
  fail @invalid("expected a disk from 1 to {disk_count}, not {word}")
}

fn Line.disk_count(self, word: Str) -> DiskCount {
  if word.to_int() is some(number) and DiskCount.of(number) is some(count) { return count }
  fail @invalid("expected from 1 to {u16.max_value()} disks, not {word}")
}

fn Line.millis(self, word: Str) -> Millis {
  if word.to_int() is some(number) and u32.of(number) is some(millis) { return millis }
  fail @invalid("expected from 0 to {u32.max_value()} milliseconds, not {word}")
}
