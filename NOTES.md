# Notes

## Rules that must always hold
1. A door never gets two different chosen plans, whatever is delayed, fails or is wiped, in one run or across the runs that share a `--keep` file, whichever disks are swapped. Until one of its disks is swapped, it never needs the handover for that.
2. A chosen plan is one that a server drafted for that door, in that run or in an earlier one that shares its file.
3. One running server is enough to get a plan, as long as a majority of the disks respond.
4. A plan is chosen only when a majority of all the disks count, and a disk counts only after the server has written its own block there and then read all the others. Those are the blocks that are printed with the plan.
5. A server writes only its own block, and never replaces it with an older ballot or vote, even after a wipe or in a later run.
6. No accepted night has a blank draft, two doors or two servers whose names look alike, or a name that looks like a kept one.
7. The votes shown for a door with no plan are exactly those on its disks when its run ends, and none is later than the one called latest.
8. Every plan that a run with `--keep` prints is already in the file.
9. A swap blanks the disks that it names at every kept door, and changes no other block and no choice. It's saved together with its run or not at all.

## Other rules

### Servers and disks
- A server has one operation at a time under way for each door on each disk, and a wiped server waits until its earlier one has ended, since an old block could otherwise replace a vote. An operation that's reported as failed may have happened, but can't happen later.
- A failed disk stops responding, but never comes back blank or damaged. An operation on it hangs. If the disk comes back, the operation either carries on or fails and is sent again, with equal chances.
- A wiped server still has its drafts. It reads its own block back from a majority of the disks before it starts a ballot. Unlike in the Disk Paxos paper, it also reads it from any other disk before it first writes there. That's what keeps rule 5.
- A block holds the latest vote that its server knew of, which may be another server's.
- Every running server finds the plan by a ballot of its own, and does so again after a wipe. The first to finish is printed with its blocks, and the later ones as "Confirmed by".
- Ballots of the same round are ordered by where their servers first appear in the `plan` lines, with the last one highest. With `--keep`, that's in the file's first run.
- The handover is made after any swap, and a wipe doesn't lose it. It can matter in the swap's run or in any later one, and can outbid a server with its own forgotten vote, as in `alder is outbid by ballot 1.alder`.

### The simulation
- Each door is simulated separately, with its own blocks, delays and random faults. Its random numbers go by its place in this night, and not by its place in the kept file. The night's own faults hit every door at the same times.
- A random outage lasts from 1 ms to the time that the slowest ballot takes, which is 4 × the number of servers × `--max-delay`.
- A server or a disk with overlapping faults is down until the last of them ends. Faults that start or end in the same millisecond do so in the order of their lines, so a server or a disk can be up for an instant between two.
- A run ends when nothing more can happen. "Has no plan" means that no server announced one, in this run or a kept one, even if most disks hold the same vote. The reason given is how the night ended, and if every server has stopped, failed disks aren't mentioned.

### Reading a night
- A line ends with LF or CR LF. Inside a line, even a comment, any control character but a tab is refused, and so is a Unicode line separator or direction mark.
- A run of spaces and tabs in a plan becomes one space.
- Case is ignored by Unicode's full default folding, so `Straße` looks like `STRASSE`, but Turkish `ı` doesn't look like `I`.

### The kept file
- A kept file that can't be read, or that's a folder, a pipe or a device, is refused with 2.
- A run reads all of its night before it waits for its turn at the file, waits as long as it takes, and gives up its turn before it prints.
- `--list` doesn't wait, and shows what was last saved. It ignores `--seed`, `--max-delay`, `--wipes`, `--outages` and `--trace`.

### Which mistake is reported
A run reports one mistake. Of these, it's the first that applies:
1. The kept file is unusable. Another hard link is the last of its problems.
2. A number of `--new-disk` isn't one of the file's disks. The first such is named, even if it's 0 or negative.
3. A line has a control character.
4. A line that isn't a fault's has a mistake, and the first such line is blamed. In a `plan` line, a door that looks like an earlier or a kept one comes before a server that does, and a blank draft comes last.
5. The night doesn't match the kept file: first its number of disks, then a new server, and then a missing one.
6. A server has no draft for a door.
7. A fault's line has a mistake.
8. The kept file can't be made or replaced. This gives 3, where the others give 2.
