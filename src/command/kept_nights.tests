// The nights, options and checks that the tests of a kept file share.
import server/scenarios

pub const rivals = "disks 3\nplan north alder fish\nplan north birch peas\n"

pub const first_night = """
  disks 3
  plan north alder fish
  plan north birch peas
  plan south alder milk
  plan south birch eggs
  stop birch at 0
  fail 2 at 12
  fail 3 at 12

  """

pub const second_night = """
  disks 3
  plan north birch corn
  plan north alder beans
  plan south birch cream
  plan south alder butter
  plan east birch rice
  plan east alder oats
  stop alder at 0
  fail 1 at 0

  """

pub const third_night = """
  disks 3
  plan west alder ham
  plan west birch jam
  plan south alder tea
  plan south birch soup
  stop alder at 0
  stop birch at 0

  """

pub const five_disks = """
  disks 5
  plan north alder fish
  plan north birch peas
  plan south alder milk
  plan south birch eggs
  stop birch at 0
  stop alder at 12

  """

pub const south_again = """
  disks 5
  plan south alder butter
  plan south birch cream
  stop alder at 0
  fail 1 at 0
  fail 5 at 0

  """

// These all use one file. The first leaves the delays and the seed at their defaults.
pub const plain_keep = "--keep night.disks"
pub const list = "--keep night.disks --list"

// At these timings, `first_night` and `five_disks` leave south with a plan and north with a vote.
pub const keep_1ms_seed_5 = "--keep night.disks --max-delay 1 --seed 5"
pub const keep_1ms_seed_20 = "--keep night.disks --max-delay 1 --seed 20"

pub const kept_plan_line =
  "  A server had this plan from the kept file, and would otherwise have proposed another.\n"

// Making or removing the file counts as a change.
pub fn is_changed_by(file: Str, action: fn()) -> Bool {
  before = scenarios.read_file_bytes(file)
  action()
  scenarios.read_file_bytes(file) != before
}

pub fn expect_unchanged(file: Str, action: fn()) { expect not is_changed_by(file, action) }
