import random
import ./simulator { Settings }

fn after_run(take kept: Kept, text: Str, seed: Int) -> Kept {
  tonight = night.parse(text, kept.names("kept"))
  for index in 0..tonight.doors.size {
    _ = kept.run_door(tonight, index, Settings { seed, max_delay: 1 })
  }

  kept
}

fn first_run(text: Str, seed: Int = 5) -> Kept {
  after_run(Kept.blank(night.parse(text)), text, seed)
}

const two_doors = """
  disks 3
  plan south birch eggs
  plan south alder milk
  plan north alder fish
  plan north birch peas
  stop birch at 0
  fail 2 at 18
  fail 3 at 18
  """

test "what any runs leave reads back the same, and in the same order" (seed: Int) {
  var rng = random.new(seed), kept = Kept.blank(night.parse(two_doors))
  for run in 0..6 {
    door = rng.below(3)
    text = """
      disks 3
      plan d{door} alder fish {run}
      plan d{door} birch côte {run}
      stop alder at {rng.below(25)}
      stop birch at {rng.below(25)}
      fail {rng.between(1, 3)} at {rng.below(20)}
      """
    kept = after_run(kept, text, rng.below(1000))
    again = decode(encode(kept))
    expect again == kept and again.names("").doors == kept.doors.keys()
    expect again.servers.keys() == ["birch", "alder"]
  }
}

test "a file that's cut short, lengthened or has any bit changed is refused" {
  contents = encode(first_run(two_doors))
  expect decode([]) fails :empty
  expect decode(two_doors) fails :another_kind
  expect decode(contents + [0]) fails :damaged
  for at in 0..contents.size {
    expect decode(contents[..at]) fails Unusable
    for bit in 0..8 {
      var changed = copy contents
      changed[at] ^= u8(1 << bit)
      expect decode(changed) fails Unusable
    }
  }
}

fn with_checksum(saved: SavedNight) -> List<u8> {
  contents = concat([heading, bytes.encode(saved)])
  concat([contents, crc.crc32(0, contents).le_bytes()])
}

test "a file with a true checksum is still refused if its parts don't fit together" {
  kept = first_run("disks 1\nplan north alder fish")
  var saved = SavedNight {
    disk_count: 1,
    servers: kept.servers,
    doors: [pack_door("north", kept.doors["north"])],
  }

  expect decode(with_checksum(saved)) == kept

  match each(0..5) {
    0 => saved.disk_count = 2
    1 => saved.doors.push(saved.doors[0])
    2 => saved.doors[0].plans.clear()
    3 => saved.doors[0].disks[0][0].ballot.server = 1
    else => saved.doors[0].disks[0][0].ballot.round = 0
  }

  expect decode(with_checksum(saved)) fails :damaged
}

test "a plan's text is saved once, however many blocks hold it" {
  contents = encode(first_run("disks 9\nplan north alder fish\nplan north birch fish"))
  expect contents.utf8_lossy().count("fish") == 1
}

test "a hundred runs leave a file about as large as two do" {
  var kept = first_run(two_doors), sizes = List<Int>()
  for run in 0..100 {
    kept = after_run(kept, "disks 3\nplan north alder a{run}\nplan north birch b{run}", run)
    sizes.push(encode(kept).size)
  }

  expect 10 * sizes[99] < 11 * sizes[0]
}
