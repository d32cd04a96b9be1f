// The rules that one server follows for one door: Disk Paxos, by Gafni and Lamport.
//
// A ballot has two phases. In each, the server visits every disk: it writes its own block there,
// and then reads all the others. The phase ends once it has finished with a majority of the disks.
// The first phase looks for an earlier vote, and the second proposes a plan. Reading a higher
// ballot ends the attempt.
//
// A server knows nothing of time or of the network. Its host asks it what to send, gives it the
// replies, and decides when it starts a ballot.
import ./blocks { Ballot, Block, Plan, Vote }
import ./disk { Reply, Request }

pub type Phase = idle | preparing | proposing | decided

// What a server wrote on one disk, and the other servers' blocks that it read there afterward, in
// the order of their owners.
pub data Sighting { own: Block, others: List<Block> }

// How far a server has got with one disk.
pub data Visit {
  // Whether it has read its own block back since its last wipe. It doesn't write there until it
  // has, since it might replace a ballot or a vote that it has forgotten.
  is_recalled: Bool = false,
  // Whether it wants the next reply. If not, that reply is from an earlier phase or life.
  is_waiting: Bool = false,
  sighting: Sighting? = none,
}

// A chosen plan, and what its server saw on each disk that counted.
pub data Decision { vote: Vote, evidence: List<Sighting?> }

// What a door's servers are told of earlier runs: the first choice, and the votes left on the
// disks. Any majority of the disks would tell them enough, until one is swapped for a blank one.
pub data Handover { chosen: Vote? = none, votes: List<Vote> = [] }

pub type Server {
  pub readonly id: Size,
  pub readonly server_count: Size,
  pub readonly draft: Plan,
  pub readonly block: Block,
  pub readonly phase: Phase,
  pub readonly visits: List<Visit>,
  // Whether it has proposed the handover's plan in place of another.
  pub readonly needed_kept_plan: Bool = false,
  // These are kept up to date, so that a reply from one disk doesn't cost a look at all the others.
  recalled_disks: Size = 0,
  counted_disks: Size = 0,
}
  claim @recalled_disks == @visits.count(visit => visit.is_recalled)
  claim @counted_disks == @visits.count(visit => visit.counts(@server_count))
  // It has learned from each block that it has read in this phase.
  claim every visit in @visits {
    if visit.sighting is some(sighting) {
      every other in sighting.others { @block.covers(other) }
    }
  }

pub fn is_majority(count: Size, disk_count: Size) -> Bool { count * 2 > disk_count }

// A server that has just started, or has had its memory wiped.
pub fn Server.new(id: Size, server_count: Size, disk_count: Size, draft: Plan) -> Server {
  require id < server_count

  visits = List.filled(disk_count, Visit {})
  Server { id, server_count, draft, block: Block.blank(), phase: :idle, visits }
}

pub fn Server.is_in_ballot(self) -> Bool { @phase is :preparing | :proposing }

// Every ballot in which a server has proposed is on a majority of the disks. So once it has
// recalled its block from a majority, its next ballot can't repeat one of those.
pub fn Server.can_start_ballot(self) -> Bool {
  @phase is :idle and is_majority(@recalled_disks, @visits.size)
}

// Starts a ballot that's above every one that the server has seen, if it can.
pub fn Server.start_ballot(edit self) {
  if not @can_start_ballot() { return }
  round = Size.of(@block.ballot.round + 1) else rounds_ran_out()
  @block.ballot = Ballot { round, server: @id }
  @begin(:preparing)
}

pub fn rounds_ran_out() -> never { panic("a door has had 2^56 rounds") }

// Whether it still needs something from this disk.
pub spec fn Server.has_request(self, disk: Int) -> Bool {
  visit = @visits[disk]
  match @phase {
    :idle => not visit.is_recalled
    :preparing | :proposing => not visit.is_recalled or not visit.counts(@server_count)
    :decided => false
  }
}

// Returns the operation to send to a disk next, if there is one. The host only asks when no
// earlier operation is under way there, even one from before a wipe.
pub fn Server.send(edit self, disk: Size) -> Request? {
  require disk < @visits.size

  request = try @next_request(@visits[disk])
  @visits[disk].is_waiting = true
  request
}

// Handles the end of an operation. A failed one is simply sent again.
pub fn Server.receive(edit self, disk: Size, reply: Reply) {
  require disk < @visits.size

  if not @visits[disk].is_waiting or @phase is :decided { return }

  edit visit = @visits[disk]
  was_recalled = visit.is_recalled
  did_count = visit.counts(@server_count)
  visit.record(reply)
  @recalled_disks += Int(visit.is_recalled) - Int(was_recalled)
  @counted_disks += Int(visit.counts(@server_count)) - Int(did_count)

  if reply is :read(block) {
    if @block.ballot.is_below(block.ballot) { @phase = :idle }
    @block.learn(block)
  }
}

// Ends the phase if a majority of the disks count. The host calls this after each reply.
pub fn Server.advance(edit self, handover: Handover) -> Decision? {
  require @phase is not :proposing or @block.vote is not none

  if not @is_in_ballot() or not @has_majority() { return none }
  if @phase is :preparing {
    @propose(handover)
    return none
  }

  @decide()
}

fn Server.next_request(self, visit: Visit) -> Request? {
  if @phase is :decided { return none }
  if not visit.is_recalled { return :read(@id) }
  if @phase is :idle { return none }

  sighting = visit.sighting else return :write(@block)
  if visit.counts(@server_count) { return none }
  :read(other_server(@id, sighting.others.size))
}

// The server at this position, in a list of all the servers except `id`.
pub fn other_server(id: Size, position: Size) -> Int {
  if position < id { position } else { position + 1 }
}

fn Visit.record(edit self, reply: Reply) {
  @is_waiting = false
  match reply {
    :written(own) => @sighting = Sighting { own, others: [] }
    // The only read that comes before a write is of the server's own block.
    :read(block) => if edit @sighting is some(sighting) {
      sighting.others.push(block)
    } else {
      @is_recalled = true
    }
    :failed => {}
  }
}

// A disk counts once the server has written its own block there, and then read all the others.
pub fn Visit.counts(self, server_count: Size) -> Bool {
  @sighting is some(sighting) and sighting.others.size == server_count - 1
}

fn Server.has_majority(self) -> Bool { is_majority(@counted_disks, @visits.size) }

// Nothing that was written or read in an earlier phase counts in this one.
fn Server.begin(edit self, phase: Phase) {
  @phase = phase
  @visits = @visits.map(visit => Visit { is_recalled: visit.is_recalled })
  @counted_disks = 0
}

// The latest vote may already have been chosen, so the server's draft is only used if there's none.
fn Server.own_plan(self) -> Plan { @block.vote?.plan else @draft }

// Unless a disk has been swapped, the first phase has already found any chosen plan, and has put
// the ballot above all of the handover's votes.
fn Server.propose(edit self, handover: Handover) {
  plan = handover.chosen?.plan else @own_plan()

  // A later ballot could find such a vote, and prefer it even if this plan had been chosen.
  rival = handover.votes.first_where(
    vote => not vote.ballot.is_below(@block.ballot) and vote.plan != plan
  )
  if rival is some(missed) {
    @block.ballot = missed.ballot
    @phase = :idle
    return
  }

  if plan != @own_plan() { @needed_kept_plan = true }
  @begin(:proposing)
  @block.vote = Vote { ballot: @block.ballot, plan }
}

fn Server.decide(edit self) -> Decision {
  require @block.vote is not none

  vote = @block.vote else panic("a server that's proposing has a vote")
  evidence = @visits.map(visit => if visit.counts(@server_count) { visit.sighting } else { none })
  @phase = :decided
  Decision { vote, evidence }
}
