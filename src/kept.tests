import random
import ./blocks { Ballot }

const trees: List<Text> = ["cedar", "alder", "birch"]

// Some of three doors, with drafts that name their run. Each server stops, often too soon.
fn cut_short_night(edit rng: random.Rng, run: Int) -> Text {
  var lines: List<Text> = ["disks 3"]
  for door in rng.sample(["north", "south", "east"], rng.between(1, 3)) {
    for server in trees {
      lines.push("plan {door} {server} {door} by {server} in {run}")
    }
  }

  for server in trees { lines.push("stop {server} at {rng.between(15, 40)}") }
  for _ in 0..4 {
    lines.push("fail {rng.between(1, 3)} at {rng.below(30)} for {rng.below(20)}")
  }

  rng.shuffle(edit lines)
  lines.join("\n")
}

fn rank(ballot: Ballot?) -> (Int, Int) { (ballot?.round else -1, ballot?.server else -1) }

fn expect_no_block_went_back(was: KeptDoor, now: KeptDoor) {
  for disk, blocks in was.disks {
    for owner, block in blocks {
      expect rank(now.disks[disk][owner].ballot) >= rank(block.ballot)
      expect rank(now.disks[disk][owner].vote?.ballot) >= rank(block.vote?.ballot)
    }
  }
}

test "over many runs, a door has one plan, which was drafted for it, and no block goes back" {
  var inherited = 0, confirmed = 0
  for seed in 0..300 {
    var rng = random.new(seed), plans = Map<Text, Text>(), drafted = Set<(Text, Text)>()
    var kept = Kept.blank(night.parse(cut_short_night(edit rng, 0)))
    for run in 0..8 {
      tonight = night.parse(cut_short_night(edit rng, run), kept.names("kept"))
      for index, door in tonight.doors {
        for draft in door.drafts { drafted.add((door.name, draft.value)) }
        before = copy kept.doors
        outcome = kept.run_door(tonight, index, Settings { seed: rng.below(1000), max_delay: 2 })
        expect outcome.has_plan() == (plans.has(door.name) or outcome.announcements.size > 0)

        for announcement in outcome.announcements {
          plan = announcement.decision.vote.plan.value
          if plans.has(door.name) {
            confirmed += 1
          } else if not plan.ends_with("{run}") {
            inherited += 1
          }

          expect plans.get_or_insert(door.name, plan) == plan and drafted.has((door.name, plan))
        }

        expect kept.doors[door.name].chosen()?.plan.value == plans.get(door.name)
        expect kept.doors.keys().first_items(before.size) == before.keys()
        for name, was in before {
          expect name == door.name or kept.doors[name] == was
          expect_no_block_went_back(was, kept.doors[name])
        }
      }
    }
  }

  // The runs have to choose votes that earlier ones left, and to confirm earlier choices.
  expect inherited >= 100 and confirmed >= 100
}
