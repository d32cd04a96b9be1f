# Notes

## Open questions
None.

## Rules that must always hold
1. A door never gets two different chosen plans, whatever is delayed, fails or is wiped, in one run or across the runs that share a `--keep` file, whichever disks are swapped.
2. A chosen plan is one that a server drafted for that door, in that run or in an earlier one that shares its file.
3. One running server is enough to get a plan, as long as a majority of the disks respond.
4. A disk counts only after the server has written its own block there and then read all the others.
5. A plan is chosen only when a majority of all the disks count, and the blocks that are printed with it are the ones that the server wrote and read there.
6. A server writes only its own block, and never replaces it with an older ballot or vote, even after a wipe or in a later run.
7. No accepted night has two doors, or two servers, whose names look alike, or a name that looks like a kept one.
8. The votes shown for a door with no plan are exactly those on its disks when its run ends, and none is later than the one called latest.
9. Every plan that a run with `--keep` prints is already in the file.
10. A swap blanks the disks that it names at every kept door, and changes no other block and no choice.
11. A swap is saved together with its run or not at all.
12. No accepted night has a blank draft.
13. A door whose disks were never swapped never needs the handover.

## Other rules
- A server's operations on one disk never overtake each other, since an old block could then replace a vote. So a server has one operation at a time under way for each door on each disk, and a wiped server waits until its earlier operation has ended. An operation that's reported as failed may have happened, but can't happen later.
- A failed disk keeps its blocks. It stops responding, for a while or for good, but never comes back blank or damaged. Only `--new-disk` blanks one, and only between runs.
- A swap is accepted even if it puts a door's plan at risk, by leaving a majority of the disks with no trace of it. The *handover* then keeps rule 1.
- Along with their drafts, a kept door's servers get a handover, which a wipe doesn't lose: the door's first choice, and the votes that are on its disks after any swap. It only matters when a swap would otherwise make a server propose a rival plan, in that run or a later one:
  - If the door has a plan, the server proposes that plan, whatever it found on the disks. If its latest vote, or else its draft, has another text, the door's report ends with a warning.
  - If a vote in the handover is for another plan, in the server's ballot or a higher one, the server is outbid by it and tries again. That may be its own forgotten vote, as in `alder is outbid by ballot 1.alder`. It hasn't proposed anything, so that gives no warning.
- A vote that no server chose can be lost with the disks that held it, and the door may then get another plan.
- Plans come from the user's drafts, which a wipe doesn't lose.
- There's no limit on the servers. README.md gives the cost.
- `--wipes` and `--outages` come at random times, and don't aim at proposals.
- Each door is simulated separately, with its own blocks and delays. The night's faults hit every door at the same times, and random faults differ by door.
- A wiped server reads its own block back from a majority of the disks before it starts a ballot. Unlike in the Disk Paxos paper, it also reads it from any other disk before it first writes there. That's what keeps rule 6.
- A block holds the latest vote that its server knew of, which may be another server's.
- Every running server finds the plan by a ballot of its own, and does so again after a wipe. The first to finish is printed with its blocks, and the later ones as "Confirmed by".
- Ballots of the same round are ordered by where their servers first appear in the `plan` lines, with the last one highest. With `--keep`, that's in the file's first run.
- An operation on a disk that's down hangs. If the disk comes back, the operation either carries on or fails and is sent again, with equal chances.
- A random outage lasts from 1 ms to the time that the slowest ballot takes, which is 4 × the number of servers × `--max-delay`.
- A server or a disk with overlapping faults is down until the last of them ends. Faults that start or end in the same millisecond do so in the order of their lines, so a server or a disk can be up for an instant between two.
- A run ends when nothing more can happen. "Has no plan" means that no server announced one, in this run or a kept one, even if most disks hold the same vote. The reason given is how the night ended, and if every server has stopped, failed disks aren't mentioned.
- A door with no plan lists every block that holds a vote, by disk and then in the servers' order, even on a failed disk. The latest vote is the one cast in the highest ballot, however few blocks hold it. A vote that never reached a disk isn't shown, and with no vote on any disk, the door has just its one line.
- Door and server names are single words. Runs of spaces and tabs in a plan become one space.
- Only spaces and tabs end a word. So a draft that begins with `#` and a no-break space isn't blank.
- Case is ignored by Unicode's full default folding, so `Straße` looks like `STRASSE`, but Turkish `ı` doesn't look like `I`.
- A no-break space is visible, so a name with one at its end is another name.
- Of several mistakes, a name that looks like an earlier or a kept one is reported in its line's turn, like any other mistake in a `plan` line. If a line's door and server both do, the door is named. A blank draft is reported in its line's turn too, unless that line has another mistake.
- A line ends with LF or CR LF. Inside a line, even a comment, any control character but a tab is refused, and so is a Unicode line separator or direction mark.
- The number of disks, `--max-delay`, `--wipes` and `--outages` are 16-bit numbers, up to 65,535. A fault's time and length are 32-bit, up to about 49 days. Larger ones are refused.
- A door's random numbers go by its place in this night, and not by its place in the kept file.
- A kept file is judged before the night's lines. The night's disks and then its servers are compared with the file's after its `disks` and `plan` lines have been read, and before a missing draft or a mistake in a fault's line is reported. A new server is named ahead of a missing one.
- Another hard link is the last of a kept file's problems to be reported.
- The numbers of `--new-disk` are judged after the kept file and before the night's lines. The first that isn't one of the file's disks is named, even if it's 0 or negative.
- A kept file that can't be read, or that's a folder, a pipe or a device, is refused with 2. One that can't be made or replaced gives 3, unless the run would have been refused anyway.
- A run reads all of its night before it waits for its turn at the file, waits as long as it takes, and gives up its turn before it prints. `--list` doesn't wait, and shows what was last saved.
- `--list` ignores `--seed`, `--max-delay`, `--wipes`, `--outages` and `--trace`.
