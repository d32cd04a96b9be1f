# Notes

## Open questions
- **Can a delayed write land after a later operation by the same server on the same disk?** The spec doesn't say. Disk Paxos isn't safe if it can, since an old block could then replace a vote. So a server has one operation at a time under way for each door on each disk, and a wiped server waits until its earlier operation has ended. An operation that's reported as failed may have happened, but can't happen later.
- **Does a failed disk keep its blocks?** It does here. It stops responding, for a while or for good, but never comes back blank or damaged. A blank replacement could let a door get a second plan.
- **Where do plans come from?** Each server has its own draft for each door, which the user gives. A wipe doesn't lose the draft.

## Rules that must always hold
1. A door never gets two different chosen plans, whatever is delayed, fails or is wiped.
2. A chosen plan is one that a server drafted for that door.
3. One running server is enough to get a plan, as long as a majority of the disks respond.
4. A disk counts only after the server has written its own block there and then read all the others.
5. A plan is chosen only when a majority of all the disks count, and the blocks that are printed with it are the ones that the server wrote and read there.
6. A server writes only its own block, and never replaces it with an older ballot or vote, even after a wipe.
