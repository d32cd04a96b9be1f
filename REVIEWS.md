# Reviews

## 2027-01-07, at c201ab6

**No bug found.**

### What was tried
- 10,000 random chains of runs on one `--keep` file (about 50,000 runs), with 1 to 4 servers, 1 to 5 disks, stops, wipes, outages, swaps, doors left out and servers reordered. A separate checker rebuilt the disks from each trace, and compared the plans, tables, confirmations, leftover votes, `--list` and exit codes. No door got a second plan, no block went back, and every survivor with a majority decided.
- The kept file: cut at every length, a bit changed in every byte, doubled, given as the night, used as the output, named by a dangling or looping link, and replaced or removed during a run. Each of 150 swapping runs that were sent a signal left it as it was or fully saved, and printed nothing unsaved.
- Text and options: a byte-order mark, CR LF, keywords as names, quotes, wide characters and direction marks, the output piped back in, closed streams, and numbers at and past their limits.
- Size: 100,000 doors, 65,535 disks with 50,000 swapped, 400 servers, one survivor of 20,000, a 5 MB plan, 300,000 faults, and the most wipes and outages. None took more than 3 seconds.

### For the owner to decide
None of these is counted as a bug, but each could hurt a user. In the first two, the night has `disks 3`, `plan north alder fish` and `plan north birch peas`, and the runs have `--keep k --max-delay 1`.

1. **After a swap, a plan can be chosen on disks that show no trace of it.** This is the open question in NOTES.md. Run with `stop birch at 0` and `fail 3 at 0`, so that fish is chosen on disks 1 and 2. Then run with `--new-disk 2`, `stop alder at 0` and `fail 1 at 0`. Birch reads only blank blocks and still confirms fish, which it had from the kept file. The output doesn't say so. Real servers with only their disks would have chosen peas, so the run makes such a swap look safer than it is.
2. **A swap can let a vote be passed over while a disk still holds it.** Add `stop alder at 8` to that first run, so that fish is on disks 1 and 2 but isn't announced. The same second run then chooses peas, though fish is still on the failed disk 1. Without `--new-disk 2` it chooses fish. README.md and NOTES.md only warn of a vote that's lost along with its disks.
3. **Two hard links to a kept file part at the next save, without warning.** After `ln k h`, a run with `--keep k` gave the new door south milk, and a run with `--keep h` gave it eggs. A symbolic link is fine. Neither README.md nor NOTES.md mentions this.
4. **Names that look alike in ways that aren't caught give one door two plans on the page,** as README.md warns. `dock` with a Latin and with a Cyrillic `o` prints `Door dock: fish` and `Door dоck: peas`, and exits with 0. So does `north` with and without a no-break space at its end.
5. **A swap can be saved by a run that seems to have failed.** With `--new-disk 1 > /dev/full`, the run exits with 3, as it does when nothing was saved, and only the message differs. A script that retries on 3 blanks the disk again, along with the votes that the first try put there.

### What's called proved
In a scratch copy, each of these slips in src/main.stet left all 204 claims proved. README.md now says that both jobs are only tested.
- `read_both` returns the disks from before the swap, so `--new-disk` does nothing. Two of the swap tests fail.
- `run_and_save` ignores what's in the kept file, so a night starts on blank disks.
