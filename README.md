# Agreement Through Shared Disks

A cold storage supervisor needs one loading plan for each door, even when only one of the warehouse's servers is still running. The servers can't message each other, so they agree through shared disks, by a method called Disk Paxos. Each server has its own block on each disk. It writes there, and then reads everyone else's.

`doorplans` simulates a night of this, while it delays disk operations, fails disks and wipes servers' memories. It prints the chosen plans and the blocks that justify them.

## A first night

This night is in examples/two-servers.txt. It has three disks, and two servers called alder and birch, which have each drafted a plan for the north door. Disk 2 fails at the start.

    disks 3
    plan north alder fish
    plan north birch peas
    fail 2 at 0

Build the program, and run it on that night:

    stet build -o tmp/doorplans
    tmp/doorplans examples/two-servers.txt

It prints:

    Door north: peas
      Chosen by birch at 138 ms, in ballot 1.birch.
      On each disk that counted, birch wrote its block and then read the others:
        disk  step   block of  ballot   vote
        1     wrote  birch     1.birch  "peas" in 1.birch
              read   alder     1.alder  -
        3     wrote  birch     1.birch  "peas" in 1.birch
              read   alder     1.alder  -
      Confirmed by alder at 198 ms, in ballot 2.alder.

The north door gets peas. A *ballot* is one server's attempt to choose a plan, and is named by a round and that server. A *vote* is a plan that was proposed in a ballot. The plan is settled because on a majority of the disks, birch wrote its vote and then found no higher ballot. Alder later found that vote, and confirmed peas in place of its own draft.

## Describing a night

The night comes from the file that you name, or else from standard input. Times are in milliseconds, and a line that starts with `#` is a comment.

| Line | What it means |
|-|-|
| `disks 3` | There are three disks, numbered from 1. |
| `plan north alder fish, then peas` | This is server alder's draft for the north door. Every server needs one for every door. |
| `wipe alder at 40` | It loses its memory and starts again at once. |
| `stop alder at 40` | It stops for good. With `for 100` at the end, it starts again 100 ms later, wiped. |
| `fail 2 at 40` | Disk 2 stops responding for good, or with `for 100`, for that long. |

A blank draft is refused, as in `line 2: the plan is blank`. That's one whose first word is exactly `#`, or that has only Unicode white space and invisible characters. A `#` doesn't start a comment inside a line, so `#4 pallet first` and `fish # then peas` are plans, whole. A blank plan or vote that's already in a kept file stays as it is.

A night is refused if two doors, or two servers, have names that look alike, as in `line 3: North looks like north`. Names look alike if they differ, but are the same once you ignore case, invisible characters (Unicode's default ignorable ones), and whether an accented letter is one character or two. Accents still count, so `cote` and `côte` are two doors. A `wipe` or `stop` line has to spell its server exactly.

## Options and exit codes

Here is a longer night, with a seed that chooses its delays:

    tmp/doorplans examples/lone-server.txt --seed 8

In that run, cedar stops after writing its vote for the north door. Birch is left alone with two disks, finds the vote, and chooses cedar's plan, ice cream only, in place of its own. This command adds random faults, and shows every step:

    tmp/doorplans examples/lone-server.txt --wipes 5 --outages 5 --trace

| Option | What it does |
|-|-|
| `--seed N` | Chooses the delays and random faults. The same seed repeats a run. It's 1 by default. |
| `--max-delay N` | Each request and each reply takes from 1 to N ms. It's 10 by default. |
| `--wipes N` | Wipes a random server's memory N times at each door. |
| `--outages N` | Fails a random disk for a while N times at each door. |
| `--trace` | Prints every disk operation, fault and ballot too. |
| `--keep FILE` | Starts on the disks that are kept in FILE, and saves them there. |
| `--new-disk N` | With `--keep`, first swaps disk N for a blank one. |
| `--list` | With `--keep`, only prints a line for each kept door. |

You can repeat `--new-disk` to swap several disks, and repeating `--trace` or `--list` changes nothing. Any other option that's given twice is refused, even with the same value.

| Exit code | What it means |
|-|-|
| 0 | Every door has a plan. |
| 1 | A door has no plan. |
| 2 | The input was refused, and nothing was printed on standard output or saved. |
| 3 | The disks couldn't be saved. With `--list` or without `--keep`, the output was lost. |
| 4 | The disks were saved, but the output is incomplete. |
| 141 | Its reader went away, as when it's piped to `head`. |

**4 isn't the only code that can follow a save,** so take care before you retry a swap. [Limits](#limits) lists the others.

## A door with no plan

The output says why the door has no plan, and then lists any votes that were on its disks when its run ended, even on disks that have failed:

    Door north has no plan: every server has stopped.
      The latest vote on the disks is "fish" in 1.alder. No server chose it.
      These blocks hold a vote:
        disk  block of  ballot   vote
        1     alder     1.alder  "fish" in 1.alder
        2     alder     1.alder  "fish" in 1.alder
        3     alder     1.alder  "fish" in 1.alder

The latest vote is the one cast in the highest ballot. It isn't a chosen plan, and the exit code is still 1. A server that came back could choose it, but a later ballot could miss it if few disks hold it.

## Carrying a night on

Without `--keep`, every run starts on blank disks, and another seed may give a door another plan. With it, the disks outlive the run. **Each night needs its own FILE,** since a door keeps its plan for as long as its FILE is used, whatever the new drafts say.

Here two disks fail before the north door has a plan:

    $ tmp/doorplans examples/cut-short.txt --keep tmp/monday.disks --max-delay 1 --seed 5
    ...
    $ tmp/doorplans --keep tmp/monday.disks --list
    Door north has no plan. The latest vote on the disks is "fish" in 1.alder.
    Door south: milk

In the next run the disks are back, and only birch is running. It has drafted corn and cream, but finds alder's votes:

    $ tmp/doorplans examples/carried-on.txt --keep tmp/monday.disks --max-delay 1 --seed 5
    Door north: fish
      Chosen by birch at 14 ms, in ballot 1.birch.
      ...

    Door south: milk
      Chosen by alder at 11 ms of an earlier run, in ballot 1.alder.
      ...
      Confirmed by birch at 11 ms, in ballot 1.birch.

A later run starts at 0 ms, with every server wiped and every disk responding. Operations that hung in an earlier run never happen.

- A door that already has a plan prints its first choice again, and then this run's confirmations. It has its plan even if nobody confirms it.
- A new door starts blank. A kept door that the night leaves out stays as it is, isn't printed, and doesn't affect the exit code.
- The night must have the kept number of disks and exactly the kept servers, which keep their first run's order. A name that looks like a kept one is refused.
- `--list` reads no night and changes nothing. It lists the doors in the order that they were first kept, and exits with 0 if they all have a plan, and else with 1.
- A FILE that's empty, cut short, damaged or of another kind is refused. A refusal exits with 2, and leaves FILE as it was.
- A run is refused if FILE has another hard link, even if you name it by a symbolic link, since a save would leave the other name with the old disks. `--list` still reads it.
- Nothing is printed until FILE is saved, so the output, with any trace, waits in memory. Runs that share a FILE take turns.
- A run that's killed leaves FILE as it was, or fully saved. Saving makes hidden files in FILE's folder, and a kill may leave them for the next save to remove.

## Swapping a dead disk

`--new-disk N` swaps disk N for a blank one before the run starts. If the two disks that failed above were replaced by spares, the second run would be:

    $ tmp/doorplans examples/carried-on.txt --keep tmp/monday.disks --new-disk 2 --new-disk 3

- The swap is for every door in FILE, even those that the night leaves out. Naming a disk twice is the same as naming it once.
- The new disk takes the old one's number, and responds from 0 ms until the night's faults say otherwise. The swap prints nothing, even with `--trace`.
- It's saved together with its run, or not at all. Later runs don't need the option, and giving it again would blank the disk again.
- A door with no plan no longer shows the old disk's votes. An earlier choice is still printed with the blocks that its server saw then.
- It's refused without `--keep`, with `--list`, if FILE doesn't exist, or if N isn't one of its disks.

**A door keeps its plan, even if you swap every disk.** Disk Paxos alone can't promise that, since a majority that includes a blank disk may have no trace of the plan. So along with their drafts, the servers get a *handover* from FILE: the door's first choice, and the votes that are still on its disks. A server that would propose another plan than the chosen one proposes the chosen one. A server that has missed a vote for another plan, in its own ballot or a higher one, is outbid by it and tries again. Neither happens unless a disk has been swapped.

Real servers have no handover. So if a server proposes the kept plan, where its votes or its draft would have made it propose another, the door's report ends with this line:

      A server had this plan from the kept file, and would otherwise have proposed another.

It's printed once, after any confirmations, even if that server is then outbid, wiped or stopped. It's only about that run: it isn't saved, and doesn't change the trace, `--list` or the exit code.

## Limits

### In a night

- Names are one word, so `plan door 1 alder fish` names a door `door` and a server `1`, whose draft is `alder fish`. Nothing warns you of that.
- Some names that look alike aren't caught. They may differ by similar letters of different alphabets, such as a Latin and a Cyrillic `o`, by full-width letters or by a no-break space.
- No placeholder is caught but a blank draft. Only spaces and tabs end a word, so a draft that starts with `#` and a no-break space is accepted.
- The number of disks, `--max-delay`, `--wipes` and `--outages` can each be up to 65,535. A fault's time and length can be up to 4,294,967,295 ms, which is about 49 days. Larger ones are refused.

### With a kept file

- **A copy of FILE, or a hard link that's made during a run, isn't caught,** and the two files can then give a door different plans.
- After a swap, a vote that nobody chose can be lost with its disks, or passed over while a failed disk still holds it. The door may then get another plan.
- There's no warning for a server that's only outbid by the handover.
- Exit code 4 says that a run was saved. A run with `--keep` has also saved if it ends with 0, 1 or 141. It may have saved if it's ended by a signal (such as 130, 137 or 143), crashes (101) or runs out of memory (102). And if the storage fails while the save is being made durable, the run exits with 3 although FILE has been replaced, and a power cut could still bring the old one back.

### Time and memory

There's no limit on the servers. Time and memory grow in step with the doors and the disks, but with the square of the running servers, since each reads every other's block. Wipes multiply both. These figures are rough, and depend on the machine:

| Doors | Servers | Disks | Options | Time | Memory |
|-|-|-|-|-|-|
| 10,000 | 5 | 5 | | 0.6 s | 14 MB |
| 10,000 | 5 | 5 | `--keep FILE` | 0.6 s | 75 MB |
| 1 | 5 | 20,000 | | 1 s | 90 MB |
| 1 | 400 | 5 | | 0.6 s | 100 MB |
| 1 | 1,600 | 5 | | 15 s | 1.6 GB |
| 1 | 5 | 1,000 | | 0.02 s | 5 MB |
| 1 | 5 | 1,000 | `--wipes 5000` | 6 s | 580 MB |

A run with `--keep` reads and writes all of FILE, even the doors that it leaves out. For those 10,000 doors, FILE is about 7 MB. It holds only the blocks and each door's first choice, so a hundredth run costs about as much as the second.

## What's proved, and what's tested

For a supervisor, this is what's proved:

- **A door never gets two different plans,** whatever is delayed, fails or is wiped. A later run on the same disks keeps that plan, even if you swap them.
- **A door's plan is one that a server drafted for that door,** in this run or an earlier one.
- **One running server is enough.** If a server never stops for good, and more than half of the disks never fail for good, a run can't end with a door that has no plan, unless it crashes.
- **Every plan has blocks that justify it.** On more than half of the disks, its server wrote its vote, then read everyone else's block, and found no higher ballot.

It's only tested that a run ends without crashing, that your text is read as the night that you meant, that faults come on time, that the output is worded correctly, and that the disks survive their trip through FILE. After a swap, the first promise also relies on the handover, which real servers don't have.

The rest of this section gives the details. The proofs are of the code that runs, for any number of servers and disks. They're about the network described in src/door.stet and NOTES.md, where a disk keeps its blocks during a run and a server's operations on it never overtake each other.

### Proved

These hold in any order of delays, lost operations and wipes (`Door`, in src/door.stet):

- A door never gets two different plans, and its plan is one of the servers' drafts, or was in a vote that an earlier run left.
- A server chooses a plan only when, on more than half of all the disks, it has written its vote and then read every other block, and none had a higher ballot. The decision holds the blocks that it really wrote and read.
- A block only changes to what its own server asked to write there, and no block goes back to an older ballot or vote.
- A door notes that a server needed the kept plan exactly when one has proposed a plan that isn't its latest vote's, or its draft if it had no vote. A wipe or a later ballot doesn't undo that.

One running server is enough (`run_alone`, in src/proofs/progress.stet):

- Whatever happened before, a server that's left alone with a majority of the disks knows the plan after finitely many steps, in any order. That's from the time when no rival acts, it isn't wiped again, and none of its operations is lost any more. None of its steps crashes, unless a door reaches 2^56 rounds. The proof doesn't say how long it takes.

These hold of every simulated run that ends (`run_door` and `Simulation`, in src/simulator.stet):

- The choices that it announces are exactly the ones that the door's servers made, in order, with that door's drafts and the night's number of disks.
- If a majority of the disks never fail for good, each server that never stops for good has announced the plan. So a door only has no plan if every server stops, or half of the disks or more fail.
- The blocks that it hands to the report are exactly those on the door's disks when it ends, failed disks included.
- A request or a reply that arrives while its disk is down changes no block and tells no server anything.

These hold from one run to the next (`Kept`, in src/kept.stet, and src/proofs/resume.stet):

- A door's first choice is never replaced, and every later confirmation is for that plan, whichever disks are swapped.
- No kept block goes back to an older ballot or vote, except by a swap.
- A swap blanks the disks that it names at every door, and changes no other block and no choice.
- A run only adds a plan to a door's blocks or choice if it was drafted for that door in that run. Doors that it leaves out stay as they are.
- Disks that are read from a file are checked, and these rules hold on any that pass. The disks that a run or a swap leaves always pass.

These hold for a door whose disks were never swapped (src/proofs/unswapped.stet):

- It never needs the handover. In every run, each server does just what it would do without one, so the disks alone keep the door's plan, and its report never has the warning.
- That holds on any disks where a majority have reached each vote's ballot, and a majority hold the choice or a later vote. A new door starts that way, even after other doors' disks were swapped, and stays that way through every run without a swap. Since a swap may spoil those majorities, they aren't checked when FILE is read.

**What's proved of `--keep` and `--new-disk`, here and below, is about the disks in memory.** Three steps are only tested: that a run starts from what's in FILE, that it goes on with the blank disks after a swap, and that FILE ends up holding the disks that the run left.

These hold of the command (src/main.stet, night.stet, night_run.stet, kept_run.stet and report.stet):

- No accepted night has two doors, or two servers, whose names look alike, and no new door looks like a kept one. Which names count as alike is only tested.
- No accepted night has a blank draft. Which drafts count as blank is only tested.
- A night that's accepted for kept disks has their number of disks, and their servers in the same order.
- `--new-disk` picks just the disks that you named, and the run only goes ahead if they're all among the kept ones.
- It simulates each door of the night that it read, with the options that it was given, and prints that door's own outcome. Apart from `--help` and `--list`, all else on standard output is blank lines and the trace. With `--keep`, the output is collected before it's printed, and that it comes through unchanged is only tested.
- With `--keep`, it prints no output until its save has succeeded, and the disks that it prepares for saving hold every plan that it reports.
- Each "Confirmed by" line is for the plan in its door's heading. The table's rows are made from exactly the first choice's blocks, each with its own disk and owner.
- A plan's report ends with a warning exactly when its run noted that a server needed the kept plan.
- For a door with no plan, the table is made with one row for each vote on its disks, by disk and then in the servers' order. The vote that's called the latest is one of them, and none is later. With no votes, the door has only its heading.
- An exit code of 0 means that every door has a plan, and 1 means that one doesn't. That goes for `--list` too. Without `--keep`, a night that's been simulated always gets one of the two, unless printing fails, the pipe is closed or the run crashes.
- A run with `--keep` whose save has succeeded exits with 4 if printing fails, and otherwise with 0 or 1, unless the pipe is closed or the run crashes or is killed. One whose save hasn't succeeded gets none of those three.

### Only tested

- A simulated run ends, and without a crash. Rivals could outbid each other forever, and only their random pauses prevent it.
- Beyond the rules above, a night is read correctly from its text. It's only refused for a real mistake, and the right line is blamed.
- The simulator's timing is right: faults come when they should, a stop wipes a server and silences it, delays take as long as they should, and half of the hung operations are lost.
- The rows are turned into text in order, with the right names of servers and ballots. The other lines, the trace and the lines of `--list` are worded correctly. Two tests check the printed choices, blocks and leftover votes against the trace.
- A server that comes back chooses the latest vote, if a majority of the disks hold it.
- A repeated option is refused, apart from the three named above, and so is a FILE that has another hard link.
- Exit codes 2, 3 and 141 come when they should.
- The kept file goes through the three steps named above, its damage is caught, which is by a CRC-32, and it doesn't grow with each run's history. Kills, power cuts, failing disks and two runs at once are simulated at each file operation, with and without a swap, and test/keep.sh starts 40 real runs together.
- Time and memory grow as they should. That's tested by test/growth.sh, and by slow/memory.sh, which is run by hand.

Faults at random times seldom lead to two different proposals, which is when agreement is at risk. So one test of the simulator and one of the door aim their faults at proposals, and count how often they get there. They fail if fewer than a fifth of the simulator's runs have two plans proposed, or fewer than half of the door's have two plans written to the disks.

### Checked at run time

Indexes and counters that aren't proved safe are checked as the program runs. One such check is that a server or a disk never comes back more often than it went down.

## The code

| In src/ | What it does |
|-|-|
| blocks.stet, disk.stet | They define ballots, votes and blocks, and a disk that reads and writes them. |
| server.stet | It has the rules that each server follows. |
| door.stet | It joins one door's servers and disks by a network. |
| simulator.stet | It decides what happens when. |
| night.stet | It reads a night from its text. |
| night_run.stet | It simulates and reports each of a night's doors in turn. |
| report.stet, votes.stet | They write the output, and find the votes that a run left. |
| kept_door.stet, kept.stet | They say what's kept between runs, of one door and of a whole night. |
| kept_file.stet | It turns the kept disks into bytes and back. |
| kept_run.stet | It checks, carries out and saves a run with `--keep`. |
| main.stet | It reads the options, prints, and chooses the exit code. |

A module's own tests are beside it. Those of the whole command are in src/main.tests and, by subject, in src/command/. The scripts in test/ try the built program.

Each file in src/proofs/ begins with its argument: door.stet for agreement, progress.stet for the lone server, resume.stet for later runs, unswapped.stet for why only a swap calls for the handover, and simulator.stet for why a run doesn't end early. proofs/found/ holds proofs that `stet prove` has saved, and saved/ records the kept file's layout, so that a later build can't stop reading it by mistake.
