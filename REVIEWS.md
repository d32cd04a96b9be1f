# Reviews

## 2027-01-07, at c201ab6

**No bug found.**

### What was tried
- 10,000 random chains of runs on one `--keep` file (about 50,000 runs), with 1 to 4 servers, 1 to 5 disks, stops, wipes, outages, swaps, doors left out and servers reordered. A separate checker rebuilt the disks from each trace, and compared the plans, tables, confirmations, leftover votes, `--list` and exit codes. No door got a second plan, no block went back, and every survivor with a majority decided.
- The kept file: cut at every length, a bit changed in every byte, doubled, given as the night, used as the output, named by a dangling or looping link, and replaced or removed during a run. Each of 150 swapping runs that were sent a signal left it as it was or fully saved, and printed nothing unsaved.
- Text and options: a byte-order mark, CR LF, keywords as names, quotes, wide characters and direction marks, the output piped back in, closed streams, and numbers at and past their limits.
- Size: 100,000 doors, 65,535 disks with 50,000 swapped, 400 servers, one survivor of 20,000, a 5 MB plan, 300,000 faults, and the most wipes and outages. None took more than 3 seconds.

### For the owner to decide
None of these is counted as a bug, but each could hurt a user. In the first two, the night has `disks 3`, `plan north alder fish` and `plan north birch peas`, and the runs have `--keep k --max-delay 1`.

1. **After a swap, a plan can be chosen on disks that show no trace of it.** This is the open question in NOTES.md. Run with `stop birch at 0` and `fail 3 at 0`, so that fish is chosen on disks 1 and 2. Then run with `--new-disk 2`, `stop alder at 0` and `fail 1 at 0`. Birch reads only blank blocks and still confirms fish, which it had from the kept file. The output doesn't say so. Real servers with only their disks would have chosen peas, so the run makes such a swap look safer than it is.
2. **A swap can let a vote be passed over while a disk still holds it.** Add `stop alder at 8` to that first run, so that fish is on disks 1 and 2 but isn't announced. The same second run then chooses peas, though fish is still on the failed disk 1. Without `--new-disk 2` it chooses fish. README.md and NOTES.md only warn of a vote that's lost along with its disks.
3. **Two hard links to a kept file part at the next save, without warning.** After `ln k h`, a run with `--keep k` gave the new door south milk, and a run with `--keep h` gave it eggs. A symbolic link is fine. Neither README.md nor NOTES.md mentions this.
4. **Names that look alike in ways that aren't caught give one door two plans on the page,** as README.md warns. `dock` with a Latin and with a Cyrillic `o` prints `Door dock: fish` and `Door dоck: peas`, and exits with 0. So does `north` with and without a no-break space at its end.
5. **A swap can be saved by a run that seems to have failed.** With `--new-disk 1 > /dev/full`, the run exits with 3, as it does when nothing was saved, and only the message differs. A script that retries on 3 blanks the disk again, along with the votes that the first try put there.

### What's called proved
In a scratch copy, each of these slips in src/main.stet left all 204 claims proved. README.md now says that both jobs are only tested.
- `read_both` returns the disks from before the swap, so `--new-disk` does nothing. Two of the swap tests fail.
- `run_and_save` ignores what's in the kept file, so a night starts on blank disks.

## 2027-01-07, at 38afc94

**No bug found.** This review looked where the one above didn't.

### What was tried
- Older builds: 9,000 kept runs without a swap gave the same trace, output, exit code and file, byte for byte, as the build from before `--new-disk` (fba50b3). The 1,500 first runs also matched a run without `--keep`, in this build and in the one from before that option (8ba2c62).
- The timing of faults: 40,000 nights with overlapping faults, ties, and times and lengths of 0 and of the most allowed. A separate checker compared each trace with the night's lines. Faults came when they should, no stopped server or failed disk acted, and each reason for having no plan was right.
- Unicode: every character inside a plan, and 16,754 pairs of names that differ by case or by how an accent is typed, checked against Python's tables. No accepted plan was changed, except that a tab became a space.
- Sharing: 3,000 runs, 24 at a time, that swapped, added doors or listed, on four kept files with similar names in one folder. Of those, 47 were killed. Every printed plan was in its file at the end, and no hidden file was left.
- Paths and options: names of 255 bytes, with a line break or not in UTF-8, `..` after a link, a night from a pipe, the night's file as FILE, the file's permissions, and repeated or misspelled options.
- Size: up to 1,600 servers that start or are wiped one after another, which took at most 36 seconds, and many wipes with many servers or disks. A hundredth run, with a swap in each, took as long as the second.

### For the owner to decide
None of these is counted as a bug, but each could hurt a user. The five above are still open.

1. **Door names of two words can merge two doors, without warning.** With `disks 3`, `plan door 1 alder fish` and `plan door 2 alder peas`, it prints only `Door door: alder fish`, as chosen by a server called `2`, and exits with 0. Only NOTES.md says that a name is one word.
2. **If `--keep` is given twice, the first is ignored without warning.** Take `disks 3`, `plan north alder fish` and `plan north birch peas`. After `--keep mon` has chosen fish, `--keep mon --keep tue --seed 3` prints peas and exits with 0. Likewise, `--keep mon --keep tue --new-disk 1` leaves the dead disk in mon.
3. **A placeholder can be chosen as a door's plan.** `plan north alder # to do` prints `Door north: # to do`, since only a whole line can be a comment. A draft that's just a no-break or zero-width space prints as an empty plan. With `--keep`, the door would have that plan for good.
4. **Wipes multiply the memory, and README.md's costs leave them out.** One door with five servers and 1,000 disks takes under a second and about 13 MB. With `--wipes 5000` it takes 6 seconds and 580 MB, and with `--wipes 65535` it takes 94 seconds and 7.6 GB, for 1 MB of output.
