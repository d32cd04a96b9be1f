// Why one running server is enough to get a plan.
part of door

// A server ends a phase as soon as a majority of the disks count, and announces what it decides.
spec fn is_caught_up(server: Server, decisions: [Decision]) -> Bool {
  match server.phase {
    :idle => true
    :preparing | :proposing => not has_counted_majority(server)
    :decided => has_announced(decisions, server.id)
  }
}

// A server is never stuck. If it can't start a ballot, and has nothing left to do on a majority of
// the disks, then it has announced a plan.
pub proof fn is_never_stuck(door: Door, server: Size, responds: [Bool]) {
  require server < door.servers.size, responds.size == door.disks.size
  require 2 * responds.count(is_up => is_up) > responds.size
  require every disk, is_up in responds {
    if is_up { door.is_quiet(server, disk) }
  }

  require not door.servers[server].can_start_ballot()
  claim door.servers[server].phase is :decided and has_announced(door.decisions, server)

  own = door.servers[server]
  if own.phase is :idle {
    count_at_most(responds, own.visits, is_up => is_up, visit => visit.is_recalled)
  }

  if is_active(own) {
    count_at_most(responds, own.visits, is_up => is_up, visit => visit.counts(own.server_count))
  }
}
