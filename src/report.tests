import ./helpers { voted }
import ./night { DiskCount }
import ./server { Sighting }

fn north() -> DoorDrafts {
  DoorDrafts { name: "north", drafts: [Frozen.of("fish"), Frozen.of("peas"), Frozen.of("milk")] }
}

fn sample() -> Night {
  Night { disk_count: 3, servers: ["alder", "birch", "cedar"], doors: [north()], faults: [] }
}

fn announcement(at: Int, own: Block, others_by_disk: [List<Block>?]) -> Announcement {
  evidence = others_by_disk.map(seen => seen.map(others => Sighting { own, others }))
  Announcement { at, decision: Decision { vote: own.vote else panic("no vote"), evidence } }
}

test "each block is shown with its disk and its owner" {
  blank = Block.blank()
  outbid = Block { ballot: Ballot { round: 1, server: 2 }, vote: none }
  announcements: List<Announcement> = [
    announcement(90, voted(2, 1), [some([voted(1, 0), blank]), none, some([blank, outbid])]),
    announcement(250, voted(3, 2), [none, some([blank, voted(2, 1)]), some([blank, voted(2, 1)])]),
  ]
  outcome = Outcome { announcements, running_servers: 0, working_disks: 0 }
  expect describe(sample(), north(), outcome) == """
    Door north: fish
      Chosen by birch at 90 ms, in ballot 2.birch.
      On each disk that counted, birch wrote its block and then read the others:
        disk  step   block of  ballot   vote
        1     wrote  birch     2.birch  "fish" in 2.birch
              read   alder     1.alder  "fish" in 1.alder
              read   cedar     -        -
        3     wrote  birch     2.birch  "fish" in 2.birch
              read   alder     -        -
              read   cedar     1.cedar  -
      Confirmed by cedar at 250 ms, in ballot 3.cedar.

    """
}

test "an earlier run's choice comes first, and each announcement of this run confirms it" {
  blank = some(List.filled(2, Block.blank()))
  outcome = Outcome {
    earlier: announcement(90, voted(2, 1), [blank, none, blank]),
    announcements: [announcement(7, voted(3, 2), [none, blank, blank])],
    running_servers: 0,
    working_disks: 0,
  }

  chosen = """
    Door north: fish
      Chosen by birch at 90 ms of an earlier run, in ballot 2.birch.
      On each disk that counted, birch wrote its block and then read the others:
        disk  step   block of  ballot   vote
        1     wrote  birch     2.birch  "fish" in 2.birch
              read   alder     -        -
              read   cedar     -        -
        3     wrote  birch     2.birch  "fish" in 2.birch
              read   alder     -        -
              read   cedar     -        -

    """
  expect describe(sample(), north(), Outcome { ..outcome, announcements: [] }) == chosen
  expect describe(sample(), north(), outcome)
    == chosen + "  Confirmed by cedar at 7 ms, in ballot 3.cedar.\n"
}

fn without_plan(running_servers: Size, working_disks: Size) -> Text {
  describe(sample(), north(), Outcome { announcements: [], running_servers, working_disks })
}

test without_plan {
  0, 3 => "Door north has no plan: every server has stopped.\n"
  2, 1 => "Door north has no plan: it needs 2 of the 3 disks to respond, and has 1.\n"
}

test "the latest vote isn't the commonest, the last server's or the one in the highest block" {
  blank = Block.blank()
  milk = voted(9, 2, "milk")
  outbid = Block { ..milk, ballot: Ballot { round: 11, server: 1 } }
  disks: List<List<Block>> = [
    [blank, blank, milk],
    [voted(10, 0, "fish"), outbid, blank],
    [blank, blank, milk],
  ]
  outcome = Outcome { announcements: [], running_servers: 0, working_disks: 3, disks }
  expect describe(sample(), north(), outcome) == """
    Door north has no plan: every server has stopped.
      The latest vote on the disks is "fish" in 10.alder. No server chose it.
      These blocks hold a vote:
        disk  block of  ballot    vote
        1     cedar     9.cedar   "milk" in 9.cedar
        2     alder     10.alder  "fish" in 10.alder
        2     birch     11.birch  "milk" in 9.cedar
        3     cedar     9.cedar   "milk" in 9.cedar

    """
}

test "the disks that a door needs are the fewest that are more than half" {
  (disk_count, needed) = each((2, 2), (3, 2), (4, 3), (5, 3), (65534, 32768), (65535, 32768))
  night = Night { ..sample(), disk_count: DiskCount(disk_count) }
  outcome = Outcome { announcements: [], running_servers: 1, working_disks: needed - 1 }
  expect obstacle(night, outcome).starts_with("it needs {needed} of the ")
}

fn told(happening: Happening) -> Text { happening_text(sample(), happening) }

test told {
  :went_down(:server(1))          => "birch stops, and loses its memory"
  :came_up(:server(1))            => "birch starts again"
  :went_down(:disk(0))            => "disk 1 stops responding"
  :came_up(:disk(0))              => "disk 1 responds again"
  :lost(2, 0)                     => "cedar's operation on disk 1 fails"
  :read(2, 1, 0, Block.blank())   => "cedar reads alder's block on disk 2: blank"
  :entered(0, :idle, voted(2, 1)) => "alder is outbid by ballot 2.birch"
}

test "a kept door's latest vote is the one in the highest ballot, wherever it is" {
  outbid = Block { ..voted(9, 2), ballot: Ballot { round: 11, server: 1 } }
  var disks: List<List<Block>> = List.filled(3, [Block.blank(), outbid, voted(9, 2)])
  disks[each(0..3)][0] = voted(10, 0)
  expect summary(sample().servers, "north", KeptDoor { disks, choice: none })
    == "Door north has no plan. The latest vote on the disks is \"fish\" in 10.alder.\n"
}
