import random
import ./helpers { rank, trees, voted }
import ./kept_door { Announcement }
import ./server { Sighting }

// Some of three doors, with drafts that name their run. Each server stops, often too soon.
fn night_for_run(edit rng: random.Rng, run: Int) -> Text {
  var lines: List<Text> = ["disks 3"]
  for door in rng.sample(["north", "south", "east"], rng.between(1, 3)) {
    for server in trees {
      lines.push("plan {door} {server} {door} by {server} in {run}")
    }
  }

  for server in trees { lines.push("stop {server} at {rng.between(15, 40)}") }
  for _ in 0..4 {
    lines.push("fail {rng.between(1, 3)} at {rng.below(30)} for {rng.below(20)}")
  }

  rng.shuffle(edit lines)
  lines.join("\n")
}

fn expect_no_block_went_back(was: KeptDoor, now: KeptDoor) {
  for disk, blocks in was.disks {
    for owner, block in blocks {
      expect rank(now.disks[disk][owner].ballot) >= rank(block.ballot)
      expect rank(now.disks[disk][owner].vote?.ballot) >= rank(block.vote?.ballot)
    }
  }
}

// So without a swap, any majority of the disks tells a server as much as the handover does.
fn expect_majorities(door: KeptDoor) {
  for vote in door.disks.flat_map(blocks => blocks.filter_map(block => block.vote)) {
    own = door.disks.map(blocks => blocks[vote.ballot.server])
    expect own.count(block => rank(block.ballot) >= rank(vote.ballot)) >= 2
  }

  chosen = door.chosen()?.ballot else return
  expect door.disks.count(blocks => rank(blocks[chosen.server].vote?.ballot) >= rank(chosen)) >= 2
}

test "over many runs, a door has one plan, which was drafted for it, and no block goes back" {
  var inherited = 0, confirmed = 0
  for seed in 0..300 {
    var rng = random.new(seed), plans = Map<Text, Text>(), drafted = Set<(Text, Text)>()
    var kept = Kept.blank(night.parse(night_for_run(edit rng, 0)))
    for run in 0..8 {
      tonight = night.parse(night_for_run(edit rng, run), kept.names("kept"))
      for index, door in tonight.doors {
        for draft in door.drafts { drafted.add((door.name, draft.value)) }
        before = copy kept.doors
        settings = Settings { seed: rng.below(1000), max_delay: 2 }
        outcome = kept.run_door(tonight, index, settings)
        expect_majorities(kept.doors[door.name])
        expect not outcome.needed_kept_plan

        // The blocks alone lead the servers to the plan, without the kept choice.
        untold = before.get(door.name).map(was => KeptDoor { disks: was.disks, choice: none })
        expect simulator.run_door(tonight, index, settings, untold).announcements
          == outcome.announcements
        expect outcome.has_plan() == (plans.has(door.name) or outcome.announcements.size > 0)

        for announcement in outcome.announcements {
          plan = announcement.decision.vote.plan.value
          if plans.has(door.name) {
            confirmed += 1
          } else if not plan.ends_with("{run}") {
            inherited += 1
          }

          expect plans.get_or_insert(door.name, plan) == plan and drafted.has((door.name, plan))
        }

        expect kept.doors[door.name].chosen()?.plan.value == plans.get(door.name)
        expect Kept.of(3, kept.servers, kept.doors) == kept
        expect kept.doors.keys().first_items(before.size) == before.keys()
        for name, was in before {
          expect name == door.name or kept.doors[name] == was
          expect_no_block_went_back(was, kept.doors[name])
        }
      }
    }
  }

  // The runs have to choose votes that earlier ones left, and to confirm earlier choices.
  expect inherited >= 100 and confirmed >= 100
}

test "over many runs and swaps, a door has one plan, and only the named disks are blanked" {
  var confirmed_from_few = 0
  for seed in 0..1000 {
    var rng = random.new(seed), plans = Map<Text, Text>()
    var kept = Kept.blank(night.parse(night_for_run(edit rng, 0)))
    for run in 0..8 {
      disks: List<Size> = [0, 1, 2]
      new_disks = Set.of(rng.sample(disks, rng.between(0, 3)))
      before = copy kept.doors
      kept = with_new_disks(kept, new_disks)
      expect kept.doors.keys() == before.keys()
      for name, was in before {
        expect kept.doors[name].choice == was.choice
        expect kept.doors[name].disks == disks.map(disk => {
          if new_disks.has(disk) { List.filled(3, Block.blank()) } else { was.disks[disk] }
        })
      }

      tonight = night.parse(night_for_run(edit rng, run), kept.names("kept"))
      for index, door in tonight.doors {
        outcome = kept.run_door(tonight, index, Settings { seed: rng.below(1000), max_delay: 2 })
        for announcement in outcome.announcements {
          if plans.has(door.name) and new_disks.size >= 2 { confirmed_from_few += 1 }
          plan = announcement.decision.vote.plan.value
          expect plans.get_or_insert(door.name, plan) == plan and plan.starts_with(door.name)
        }
      }

      expect Kept.of(3, kept.servers, kept.doors) == kept
    }
  }

  // The runs have to confirm plans that most of the disks have lost.
  expect confirmed_from_few >= 100
}

// The first of two servers chose fish on two of three disks, and the second has begun a ballot.
fn chosen_door() -> KeptDoor {
  own = voted(1, 0, "fish")
  rival = Block { ballot: Ballot { round: 1, server: 1 }, vote: none }
  seen = Sighting { own, others: [Block.blank()] }
  decision = Decision { vote: own.vote else panic("no vote"), evidence: [seen, seen, none] }
  KeptDoor {
    disks: [[own, rival], [own, rival], [Block.blank(), Block.blank()]],
    choice: Announcement { at: 9, decision },
  }
}

fn is_accepted(door: KeptDoor) -> Bool {
  Kept.of(3, Set.of(["alder", "birch"]), Map.of_pairs([("north", door)])) is not none
}

fn accepts_block(disk: Size, owner: Size, block: Block) -> Bool {
  var door = chosen_door()
  door.disks[disk][owner] = block
  is_accepted(door)
}

test accepts_block {
  2, 1, voted(1, 1, "fish")                         => true
  2, 1, voted(1, 1, "peas")                         => false  // A later vote is for another plan.
  2, 0, voted(1, 0, "peas")                         => false  // One ballot has two plans.
  2, 1, voted(2, 1, "fish")                         => true  // A swap took its ballot's other copy.
  2, 1, Block { ..voted(1, 1, "fish"), ballot: Ballot { round: 1, server: 0 } } => false
  1, 0, Block { ..voted(1, 0, "fish"), vote: none } => true  // A swap took a copy of the choice.
}

test "a door is refused if it lacks a disk, a block or evidence for its choice" {
  var door = chosen_door()
  expect is_accepted(door)

  edit evidence = (door.choice else panic("no choice")).decision.evidence
  own = voted(1, 0, "fish")
  match each(0..7) {
    0 => evidence[1] = none
    1 => evidence.push(none)
    2 => evidence[1] = Sighting { own, others: [] }
    3 => evidence[1] = Sighting { own, others: [voted(1, 1, "fish")] }
    4 => evidence[1] = Sighting { own: Block.blank(), others: [Block.blank()] }
    5 => door.disks.truncate(2)
    else => door.disks[2].truncate(1)
  }

  expect not is_accepted(door)
}
