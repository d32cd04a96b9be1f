# Agreement Through Shared Disks

Warehouse servers that can't message each other agree on one loading plan for each door, using Disk Paxos. Each server writes its ballot to its own block on the shared disks, and then reads everyone else's. `doorplans` simulates a night of this, while it delays disk operations, fails disks and wipes servers' memories. It prints the chosen plans and the blocks that justify them.

## Running it

    stet build -o tmp/doorplans
    tmp/doorplans examples/lone-server.txt --seed 8

In that run, cedar stops after writing its vote for the north door. Birch is left alone with two disks, finds the vote, and chooses cedar's plan in place of its own. The output begins:

    Door north: ice cream only
      Chosen by birch at 270 ms, in ballot 2.birch.
      On each disk that counted, birch wrote its block and then read the others:
        disk  step   block of  ballot   vote
        1     wrote  birch     2.birch  "ice cream only" in 2.birch
              read   alder     1.alder  -
              read   cedar     1.cedar  "ice cream only" in 1.cedar
        3     wrote  birch     2.birch  "ice cream only" in 2.birch
              read   alder     1.alder  -
              read   cedar     1.cedar  "ice cream only" in 1.cedar

A ballot is a round and a server. The plan is settled because on a majority of the disks, birch wrote its vote and then found no higher ballot. To add random faults and see every step:

    tmp/doorplans examples/lone-server.txt --wipes 5 --outages 5 --trace

| Option | What it does |
|-|-|
| `--seed N` | Chooses the delays and random faults. The same seed repeats a run. It's 1 by default. |
| `--max-delay N` | Each request and each reply takes from 1 to N ms. It's 10 by default. |
| `--wipes N` | Wipes a random server's memory N times at each door. |
| `--outages N` | Fails a random disk for a while N times at each door. |
| `--trace` | Prints every disk operation, fault and ballot too. |

It exits with 0 if every door got a plan, 1 if one didn't, 2 for bad input, and 3 if the output was lost.

## Describing a night

The night comes from the file, or from standard input. Times are in milliseconds, and a line that starts with `#` is a comment.

| Line | What it means |
|-|-|
| `disks 3` | There are three disks, numbered from 1. |
| `plan north alder fish, then peas` | Server alder's draft for the north door. Every server needs one for every door. |
| `wipe alder at 40` | It loses its memory and starts again at once. |
| `stop alder at 40` | It stops for good. With `for 100` at the end, it starts again 100 ms later, wiped. |
| `fail 2 at 40` | Disk 2 stops responding for good, or with `for 100`, for that long. |

## What's proved, and what's tested

These are proved of the code that the simulator runs, for any number of servers and disks, and any order of delays, lost operations and wipes. The claims are on `Door`, in src/door.stet. They're about the network described there and in NOTES.md, where a disk keeps its blocks and a server's operations on it never overtake each other.

- A door never gets two different plans, and its plan is one of the servers' drafts.
- A server chooses a plan only when, on more than half of all the disks, it has written its vote and then read every other block, and none had a higher ballot. The decision holds the blocks that it really wrote and read.
- A server changes only its own block, and no block goes back to an older ballot or vote.

These are only tested:

- A plan does get chosen. After a random history, a lone server decides on any majority of the disks. Rivals get there by pausing for random times.
- Reading the night, the simulator's timing and faults, and printing the decisions.

Indexes and counters that aren't proved safe are checked at run time.

## The code

src/server.stet has the rules that each server follows, and src/door.stet joins servers and disks by a network. src/simulator.stet decides what happens when. src/proofs/door.stet begins with the argument for agreement.

A night of 10,000 doors, with five servers and five disks, takes about 2 seconds. The time grows with the square of the servers and of the disks: one door takes about a second with 400 servers, and 13 seconds with 20,000 disks.
