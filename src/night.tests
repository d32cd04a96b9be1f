import random

fn plans(texts: [Text]) -> List<Plan> { texts.map(text => Frozen.of(text)) }

test "a night with every kind of line, in any order" {
  text = """
    # A comment
    wipe birch at 40

    plan north alder fish,  then\tpeas
    plan south birch milk
    plan south alder cheese
      plan north birch pallet #4
    stop alder at 0
    stop birch at 5 for 10
    fail 3 at 7
    fail 1 at 4294967295 for 4294967295
    disks 3
    """
  expect parse(text) == Night {
    disk_count: 3,
    servers: ["alder", "birch"],
    doors: [
      DoorDrafts { name: "north", drafts: plans(["fish, then peas", "pallet #4"]) },
      DoorDrafts { name: "south", drafts: plans(["cheese", "milk"]) },
    ],
    faults: [
      Fault { target: :server(1), at: 40, lasts: 0 },
      Fault { target: :server(0), at: 0, lasts: none },
      Fault { target: :server(1), at: 5, lasts: 10 },
      Fault { target: :disk(2), at: 7, lasts: none },
      Fault { target: :disk(0), at: u32.max_value(), lasts: u32.max_value() },
    ],
  }
}

type FewOf = Int where 1 <= it <= 4

test "each draft stays with its door and its server, in any order of the lines" (
  seed: Int,
  door_count: FewOf,
  server_count: FewOf,
) {
  var rng = random.new(seed), lines: List<Text> = ["disks 1"]
  for door in 0..door_count {
    for server in 0..server_count {
      lines.push("plan d{door} s{server} by s{server} for d{door}")
    }
  }

  rng.shuffle(edit lines)
  night = parse(lines.join("\n"))
  expect night.doors.size == door_count and night.servers.size == server_count
  for door in night.doors {
    expect door.drafts == plans(night.servers.map(server => "by {server} for {door.name}"))
  }
}

fn problem(text: Str) -> Text {
  _ = parse(text) catch invalid { return invalid.message }
  "accepted"
}

test problem {
  ""                                => "there's no `plan` line"
  "plan d a fish"                   => "there's no `disks` line"
  "disks 0"                         => "line 1: expected from 1 to 65535 disks, not 0"
  "disks 65536"                     => "line 1: expected from 1 to 65535 disks, not 65536"
  "disks 1\nplan d a x\nplan e b y" => "b has no plan for d"
}

fn problem_with(line: Str) -> Text {
  problem("disks 3\nplan north alder fish\n\n{line}").trim_prefix("line 4: ")
}

test problem_with {
  "disks 3"                    => "the disks were already given"
  "disks"                      => "expected `disks COUNT`"
  "plan north alder peas"      => "alder already has a plan for north"
  "plan south alder"           => "expected `plan DOOR SERVER TEXT`"
  "plan south alder \u{1b}[2J" => "it has a control character"
  "plan North Alder peas"      => "North looks like north"
  "plan Alder alder peas"      => "accepted"
  "plan south alder #"         => "the plan is blank"
  "plan south alder #\tto do"  => "the plan is blank"
  "plan south alder #\nmelt"   => "the plan is blank"
  "plan south alder ## to do"  => "accepted"
  "plan south alder a # b"     => "accepted"
  "plan north alder # to do"   => "alder already has a plan for north"
  "plan south Alder # to do"   => "Alder looks like alder"
  "plan south alder \u{200e}"  => "it has a control character"
  "wipe Alder at 1"            => "no `plan` line names the server Alder"
  "stop al\u{200b}der at 1"    => "no `plan` line names the server al\u{200b}der"
  "melt 1"                     => "expected `disks`, `plan`, `wipe`, `stop` or `fail`"
  "wipe alder at 1 for 2"      => "expected `wipe SERVER at MS`"
  "wipe birch at 1"            => "no `plan` line names the server birch"
  "stop"                       => "expected `stop SERVER at MS` or `fail DISK at MS`"
  "stop alder"                 => "expected the line to end with `at MS` or `at MS for MS`"
  "fail 0 at 1"                => "expected a disk from 1 to 3, not 0"
  "fail 4 at 1"                => "expected a disk from 1 to 3, not 4"
  "fail 1 at -1"               => "expected from 0 to 4294967295 milliseconds, not -1"
  "fail 1 at 1 for 4294967296" => "expected from 0 to 4294967295 milliseconds, not 4294967296"
}

test "a line after a bare carriage return doesn't vanish into a plan or a comment" {
  before = each("plan south alder milk", "# A comment")
  expect problem_with("{before}\rstop alder at 0") == "it has a control character"
}

// All of Unicode's control characters and line breaks, but for the tab and the line feed.
fn control_chars() -> List<Char> {
  codes = List.filled_by(0xa0, code => code).filter(code => code < 0x20 or code >= 0x7f)
  (codes + [0x2028, 0x2029])
    .filter_map(code => Char.of(u32(code)))
    .filter(char => char is not '\t' | '\n')
}

test "a control character is refused wherever it is inside any kind of line" {
  line = each(
    "# A comment",
    "disks 3",
    "plan south alder milk, then eggs",
    "wipe alder at 1",
    "stop alder at 1 for 2",
    "fail 1 at 1",
  )
  for char in control_chars() {
    for at in 1..line.size {
      expect problem_with("{line[..at]}{char}{line[at..]}") == "it has a control character"
    }
  }
}

test "a byte-order mark, CR LF and space around a line change nothing" {
  expect parse("\u{feff}# A\tcomment\r\n\tdisks 1 \r\n\u{c}\r\nplan north alder fish\r")
    == parse("disks 1\nplan north alder fish")
}

test "a name that looks alike is reported ahead of a missing draft" {
  expect problem("disks 1\nplan north alder fish\nplan south birch milk\nplan South alder eggs")
    == "line 4: South looks like south"
}

// Each row has the ways to type one letter. They're written by hand, so that the test below doesn't
// depend on the code's idea of what looks alike.
const letters: List<List<Text>> = [
  ["e", "E"],
  ["\u{e9}", "\u{c9}", "e\u{301}", "E\u{301}", "e\u{200d}\u{301}"],
  ["\u{1ec7}", "\u{1ec6}", "\u{ea}\u{323}", "e\u{323}\u{302}", "E\u{302}\u{34f}\u{323}"],
  ["\u{435}", "\u{415}"],    // This is Cyrillic, and doesn't count as looking like e.
  ["\u{ff45}", "\u{ff25}"],  // Nor does a full-width e.
  ["k", "K", "\u{212a}"],
  ["ss", "SS", "\u{df}", "\u{1e9e}"],
  ["\u{3c3}", "\u{3c2}", "\u{3a3}"],
  ["\u{1fb4}", "\u{3b1}\u{345}\u{301}", "\u{386}\u{399}"],
  ["\u{d55c}", "\u{1112}\u{1161}\u{11ab}"],
  ["\u{a0}"],
]

const invisibles: List<Text> = ["\u{ad}", "\u{200b}", "\u{3164}", "\u{feff}", "\u{e0041}"]

// A name as it was typed, and the rows of `letters` that a reader sees in it.
data Typed { text: Text, seen: List<Int> }

fn type_name(edit rng: random.Rng, seen: [Int]) -> Typed {
  var text = ""
  for letter in seen {
    if rng.chance(0.1) { text.add(invisibles[rng.below(invisibles.size)]) }
    text.add(letters[letter][rng.below(letters[letter].size)])
  }

  if seen.is_empty() or rng.chance(0.1) { text.add(invisibles[rng.below(invisibles.size)]) }
  Typed { text, seen }
}

// Up to three different names, each of which is typed anew from one of the words.
fn type_names(edit rng: random.Rng, words: [List<Int>]) -> List<Typed> {
  var names = List<Typed>()
  for _ in 0..rng.between(1, 3) {
    word = words[rng.below(words.size)]
    names.push_unique(type_name(edit rng, word))
  }

  names
}

// What should be said of the first line whose door or server looks like one on an earlier line.
fn first_likeness(lines: [[Typed; 2]]) -> Text? {
  for at, line in lines {
    for column, name in line {
      for earlier in lines[..at] {
        other = earlier[column]
        if name.seen == other.seen and name.text != other.text {
          return "line {at + 1}: {name.text} looks like {other.text}"
        }
      }
    }
  }

  none
}

test "a night is refused exactly when two doors or two servers look alike, at the first such line" {
  var refusals = 0
  for seed in 0..2000 {
    var rng = random.new(seed), lines = List<[Typed; 2]>()
    words = List.filled_by(5, _ => List.filled_by(rng.below(3), _ => rng.below(letters.size)))
    servers = type_names(edit rng, words)
    for door in type_names(edit rng, words) {
      for server in servers { lines.push([door, server]) }
    }

    rng.shuffle(edit lines)
    plans = lines.map(line => "plan {line[0].text} {line[1].text} fish\n").join("")
    expected = first_likeness(lines)
    expect problem("{plans}disks 1") == (expected else "accepted")
    if expected is not none { refusals += 1 }
  }

  // Both answers have to be common.
  expect 500 <= refusals <= 1500
}

fn kept_names() -> KeptNames {
  KeptNames { file: "kept", disk_count: 3, servers: Set.of(["birch", "alder"]), doors: ["north"] }
}

test "a later night's servers keep their first order, with their drafts and faults" {
  text = "disks 3\nplan south alder milk\nplan south birch eggs\nstop alder at 4"
  expect parse(text, kept_names()) == Night {
    disk_count: 3,
    servers: ["birch", "alder"],
    doors: [DoorDrafts { name: "south", drafts: plans(["eggs", "milk"]) }],
    faults: [Fault { target: :server(1), at: 4, lasts: none }],
  }
}

// Each server has a draft for the door.
fn later_problem(disk_count: Int, door: Str, servers: Str) -> Text {
  lines = servers.words().map(server => "plan {door} {server} fish\n").join("")
  _ = parse("disks {disk_count}\n{lines}", kept_names()) catch invalid { return invalid.message }
  "accepted"
}

test later_problem {
  3, "north", "alder birch"       => "accepted"
  3, "Alder", "alder birch"       => "accepted"
  5, "north", "alder birch"       => "kept has 3 disks, not 5"
  2, "north", "alder"             => "kept has 3 disks, not 2"
  3, "north", "alder"             => "kept has the server birch, but no `plan` line names it"
  3, "north", "alder birch cedar" => "kept has no server cedar"
  3, "north", "alder cedar"       => "kept has no server cedar"
  3, "North", "alder birch"       => "line 2: North looks like north"
  3, "north", "alder Birch"       => "line 3: Birch looks like birch"
  3, "nor\u{200b}th", "alder"     => "line 2: nor\u{200b}th looks like north"
}

test "one kept disk is named in the singular" {
  expect parse("disks 2\nplan north alder fish", KeptNames {
    ..kept_names(),
    disk_count: 1,
  }) fails Invalid { message: "kept has 1 disk, not 2" }
}

// Unicode's white space, but for the control characters and line breaks.
const spaces = " \t\u{a0}\u{1680}\u{2000}\u{2001}\u{2002}\u{2003}\u{2004}\u{2005}\u{2006}\u{2007}"
  + "\u{2008}\u{2009}\u{200a}\u{202f}\u{205f}\u{3000}"

test "a draft is accepted exactly when there's something in it to see" (seed: Int) {
  var rng = random.new(seed), pieces = List<Text>()
  unseen = spaces.char_list().map(char => "{char}") + invisibles
  for _ in 0..rng.between(1, 6) { pieces.push(unseen[rng.below(unseen.size)]) }

  has_word = pieces.any(piece => piece != " " and piece != "\t")
  expect problem_with("plan south alder {pieces.join("")}")
    == if has_word { "the plan is blank" } else { "expected `plan DOOR SERVER TEXT`" }

  pieces.insert(rng.between(0, pieces.size), each("x", "-", "#4", "\u{301}", "\u{1f41f}"))
  expect problem_with("plan south alder {pieces.join("")}") == "accepted"
}
