// What's kept of one door from run to run. kept.stet has a whole night's doors.
import ./blocks { Block, Plan, Vote }
import ./door { are_intact, can_resume, has_vote_for, is_justified }
import ./server { Decision }

// A server's decision, and when in its run it was made.
pub data Announcement { at: Int, decision: Decision }

// All that one run of a door leaves for the next: its disks, and the first choice of any run.
pub data KeptDoor { disks: List<List<Block>>, choice: Announcement? }

pub fn KeptDoor.chosen(self) -> Vote? { @choice?.decision.vote }

pub spec fn KeptDoor.is_sound(self, server_count: Int, disk_count: Int) -> Bool {
  @disks.size == disk_count
    and (every blocks in @disks { blocks.size == server_count })
    and can_resume(@disks, @chosen())
    and if @choice is some(first) { is_justified(first.decision, server_count, disk_count) }
}

// A door starts out intact, and only a swap can change that. Until then, it needs no handover.
pub spec fn is_intact(kept: KeptDoor?) -> Bool {
  if kept is some(was) { are_intact(was.disks, was.chosen()) }
}

// The plan is in the door's choice, or in a vote on its disks.
pub spec fn KeptDoor.has_vote_for(self, plan: Plan) -> Bool {
  has_vote_for(@disks, @chosen(), plan)
}

// A run takes its plans from the door's drafts, and from what earlier runs of that door left.
pub spec fn is_on_offer(plan: Plan, drafts: [Plan], kept: KeptDoor?) -> Bool {
  drafts.has(plan) or (kept is some(was) and was.has_vote_for(plan))
}
