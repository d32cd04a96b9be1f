// What the command refuses, and which mistake it reports first.
import file_details
import io
import random
import server/scenarios { CommandResult, run_command }
import ../main { two_doors, with_tool }
import ./kept_nights {
  expect_unchanged, first_night, five_disks, keep_1ms_seed_20, keep_1ms_seed_5, list, plain_keep,
  rivals, south_again,
}

fn refused(message: Str) -> CommandResult {
  CommandResult { exit_code: 2, stderr: "doorplans: {message}\n" }
}

// The options

test "a repeated option is refused by name, even with the same value" with scenarios {
  option = each("--seed", "--max-delay", "--wipes", "--outages", "--keep")
  again = each(" 2", "=2", " 3")
  with_tool(() => {
    expect run_command("{option} 2 night {option}{again}")
      == refused("{option} was given twice (see --help)")
  })
}

test "a second --keep is refused, and neither file is saved" with scenarios {
  with_tool(() => {
    _ = run_command("--keep mon", input: rivals)
    expect_unchanged("mon", () => {
      expect run_command("--keep mon --keep tue --seed 3", input: rivals)
        == refused("--keep was given twice (see --help)")
    })

    expect scenarios.read_file_bytes("tue") is none
  })
}

test "--list is refused without a kept file, or with a night's file" with scenarios {
  with_tool(() => {
    expect run_command(list) == refused("\"night.disks\": no such file or folder")
    expect scenarios.read_file_bytes("night.disks") is none

    _ = run_command("night {plain_keep}")
    expect run_command("--list") == refused("--list needs --keep (see --help)")
    expect run_command("night {list}") == refused("--list reads no night (see --help)")
  })
}

test "--new-disk is refused without a kept file" with scenarios {
  with_tool(() => {
    expect run_command("night --new-disk 2") == refused("--new-disk needs --keep (see --help)")
    for file in ["night.disks", "nowhere/disks"] {
      expect run_command("night --keep {file} --new-disk 2")
        == refused("{file} doesn't exist, so it has no disk to swap")
      expect scenarios.read_file_bytes(file) is none
    }
  })
}

test "a refused swap leaves the file as it was" with scenarios {
  (options, input, message) = each(
    ("--new-disk 1 --new-disk 6", south_again, "night.disks has no disk 6"),
    ("--new-disk 0 --new-disk 6", south_again, "night.disks has no disk 0"),
    ("--new-disk -1", south_again, "night.disks has no disk -1"),
    ("--new-disk 65537", "disks", "night.disks has no disk 65537"),
    ("--new-disk 5", "disks", "line 1: expected `disks COUNT`"),
    ("--new-disk 5", two_doors, "night.disks has 5 disks, not 3"),
    ("--list --new-disk 3", "", "--new-disk can't be used with --list (see --help)"),
  )
  with_tool(() => {
    _ = run_command(keep_1ms_seed_20, input: five_disks)
    expect_unchanged("night.disks", () => {
      expect run_command("{plain_keep} {options}", input: input) == refused(message)
    })
  })
}

// The night

test "bad input gives exit code 2" with scenarios {
  with_tool(() => {
    expect run_command("x") == refused("\"x\": no such file or folder")
    expect run_command("", input: "\ndisks") == refused("line 2: expected `disks COUNT`")
    expect run_command("night --max-delay 0").exit_code == 2

    latin1: List<u8> = [0xe9]
    scenarios.write_file("latin1", latin1)
    expect run_command("latin1") == refused("the input isn't UTF-8")
  })
}

test "a night whose names look alike is refused" with scenarios {
  (plans, message) = each(
    ("plan north alder fish\nplan North alder peas", "line 3: North looks like north"),
    (
      "plan caf\u{e9} alder fish\nplan cafe\u{301} alder peas",
      "line 3: cafe\u{301} looks like caf\u{e9}",
    ),
    (
      "plan north alder fish\n# again\nplan nor\u{200b}th alder peas",
      "line 4: nor\u{200b}th looks like north",
    ),
    ("plan north alder fish\nplan south Alder peas", "line 3: Alder looks like alder"),
  )
  with_tool(() => {
    expect run_command("", input: "disks 3\n{plans}\n") == refused(message)
  })
}

test "a blank draft is refused, and isn't saved" with scenarios {
  input = each(
    "disks 3\nplan north alder fish\nplan north birch \u{a0} \u{200b}\u{3000}\n",
    "disks 3\n# south is new\nplan south alder # to do\n",
  )
  with_tool(() => {
    expect run_command("", input: input) == refused("line 3: the plan is blank")

    _ = run_command(plain_keep, input: rivals)
    expect_unchanged("night.disks", () => {
      expect run_command(plain_keep, input: input) == refused("line 3: the plan is blank")
    })
  })
}

test "a night that doesn't match the file is refused, and leaves it as it was" with scenarios {
  (input, message) = each(
    ("disks 5\nplan dock alder fish\nplan dock birch peas\n", "night.disks has 3 disks, not 5"),
    ("disks 3\nplan North alder fish\nplan North birch peas\n", "line 2: North looks like north"),
    ("disks 3\nplan dock cedar fish\n", "night.disks has no server cedar"),
    (
      "disks 3\nplan north alder fish\n",
      "night.disks has the server birch, but no `plan` line names it",
    ),
    ("disks", "line 1: expected `disks COUNT`"),
  )
  with_tool(() => {
    _ = run_command(keep_1ms_seed_5, input: first_night)
    expect_unchanged("night.disks", () => {
      expect run_command(plain_keep, input: input) == refused(message)
    })
  })
}

test "a refused first run makes no file" with scenarios {
  with_tool(() => {
    expect run_command(plain_keep, input: "disks 3") == refused("there's no `plan` line")
    expect scenarios.read_file_bytes("night.disks") is none
  })
}

test "a mistake in the night is reported ahead of a file that can't be made" with scenarios {
  with_tool(() => {
    expect run_command("night --keep nowhere/disks").exit_code == 3
    expect run_command("--keep nowhere/disks", input: "") == refused("there's no `plan` line")
    expect run_command("--keep nowhere/night.disks", input: rivals + "fail 4 at 0\n")
      == refused("line 4: expected a disk from 1 to 3, not 4")
  })
}

// The kept file

test "a file that's empty, cut short or of another kind is refused, and left as it was"
    with scenarios {
  (contents, problem) = each(
    ("", "is empty"),
    ("doorplans kept disks\n", "is damaged or cut short"),
    (two_doors, "isn't a file of kept disks"),
  )
  with_tool(() => {
    scenarios.write_file("night.disks", contents)
    expect run_command("night {plain_keep}") == refused("night.disks {problem}")
    expect run_command(list) == refused("night.disks {problem}")
    expect scenarios.read_file("night.disks") == contents
  })
}

test "a file with another hard link is refused by both names, and can still be listed"
    with scenarios {
  south = "disks 3\nplan south alder milk\nplan south birch eggs"
  with_tool(() => {
    _ = run_command("--keep k", input: rivals)
    expect_unchanged("k", () => {
      file_details.make_hard_link("k", "h")
      for file in ["k", "h"] {
        expect run_command("--keep {file}", input: south) == refused("{file} has another hard link")
        expect run_command("--keep {file} --list") == CommandResult { stdout: "Door north: fish\n" }
      }
    })
  })
}

test "however a file is linked and unlinked, all of its names show the same disks" (seed: Int)
    with scenarios {
  var rng = random.new(seed), hard_links = List<Text>(), symbolic_links = List<Text>()
  with_tool(() => {
    _ = run_command("--keep k", input: rivals)
    for step in 0..8 {
      link = "link{step}"
      match rng.below(4) {
        0 => {
          file_details.make_hard_link("k", "./{link}")
          hard_links.push(link)
        }
        1 => {
          target = symbolic_links.last() else "k"
          file_details.make_symlink_below(io.Folder.open_to_edit("."), link, target)
          symbolic_links.push(link)
        }
        else => if hard_links.pop() is some(gone) { io.remove("./{gone}") }
      }

      names = hard_links + symbolic_links + ["k"]
      input = "disks 3\nplan door{step} alder milk\nplan door{step} birch eggs"
      result = run_command("--keep {names[rng.below(names.size)]}", input: input)
      for name in names {
        expect run_command("--keep {name} --list") == run_command("--keep k --list")
      }

      expect result.exit_code == if hard_links.is_empty() { 0 } else { 2 }
    }
  })
}

test "a hard link is reported after damage, and before a swap's or the night's mistake"
    with scenarios {
  with_tool(() => {
    scenarios.write_file("cut", "doorplans kept disks\n")
    file_details.make_hard_link("cut", "cut-too")
    expect run_command("night --keep cut") == refused("cut is damaged or cut short")

    _ = run_command("night --keep k")
    file_details.make_hard_link("k", "h")
    file_details.make_symlink("k", "s")
    for file in ["k", "s"] {
      expect run_command("--keep {file} --new-disk 9", input: "disks")
        == refused("{file} has another hard link")
    }
  })
}

test "a hard link is reported ahead of a file that can't be replaced" with scenarios {
  with_tool(() => {
    io.make_folders("store")
    _ = run_command("night --keep store/k")
    file_details.chmod("store", 0o555)
    expect run_command("night --keep store/k").exit_code == 3

    file_details.make_hard_link("store/k", "h")
    expect run_command("night --keep store/k") == refused("store/k has another hard link")
  })
}
