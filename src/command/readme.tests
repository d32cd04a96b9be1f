// The examples in README.md give what it says that they do.
import server/scenarios { CommandResult, run_command }
import ../main { with_tool }
import ./kept_nights { keep_1ms_seed_5, list, plain_keep }

const two_servers: [u8] = embed "../../examples/two-servers.txt"
const example: [u8] = embed "../../examples/lone-server.txt"
const cut_short: [u8] = embed "../../examples/cut-short.txt"
const carried_on: [u8] = embed "../../examples/carried-on.txt"

test "the README's first night gives the output that it shows" with scenarios {
  stdout = """
    Door north: peas
      Chosen by birch at 138 ms, in ballot 1.birch.
      On each disk that counted, birch wrote its block and then read the others:
        disk  step   block of  ballot   vote
        1     wrote  birch     1.birch  "peas" in 1.birch
              read   alder     1.alder  -
        3     wrote  birch     1.birch  "peas" in 1.birch
              read   alder     1.alder  -
      Confirmed by alder at 198 ms, in ballot 2.alder.

    """
  with_tool(() => {
    scenarios.write_file("two-servers.txt", two_servers)
    expect run_command("two-servers.txt") == CommandResult { stdout }
  })
}

test "in the README's example, birch chooses the plan that cedar left on the disks" with scenarios {
  with_tool(() => {
    scenarios.write_file("example", example)
    expect run_command("example --seed 8").stdout
      .starts_with("Door north: ice cream only\n  Chosen by birch at 270 ms, in ballot 2.birch.\n")
  })
}

test "in the README's night that's carried on, birch finds both of alder's votes" with scenarios {
  with_tool(() => {
    _ = run_command(keep_1ms_seed_5, input: cut_short)
    expect run_command(list).stdout
      == "Door north has no plan. The latest vote on the disks is \"fish\" in 1.alder.\nDoor south: milk\n"

    lines = run_command(keep_1ms_seed_5, input: carried_on).stdout.lines()
    expect lines.filter(line => line.starts_with("Door ") or line.contains(" ms")) == [
      "Door north: fish",
      "  Chosen by birch at 14 ms, in ballot 1.birch.",
      "Door south: milk",
      "  Chosen by alder at 11 ms of an earlier run, in ballot 1.alder.",
      "  Confirmed by birch at 11 ms, in ballot 1.birch.",
    ]
  })
}

test "in the README's swap, birch finds both of alder's votes on the one old disk" with scenarios {
  with_tool(() => {
    _ = run_command(keep_1ms_seed_5, input: cut_short)
    expect run_command("{plain_keep} --new-disk 2 --new-disk 3", input: carried_on).exit_code == 0
    expect run_command(list).stdout == "Door north: fish\nDoor south: milk\n"
  })
}
