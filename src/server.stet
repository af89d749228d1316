// The rules that each main server follows.
//
// A server takes one message or does one duty at a time, and sends at most one message for it. Its
// disk is saved before that message leaves.
import ./protocol { Ballot, Batch, Decree, Membership, Message, Note, Proposal, Side }

// How long a server waits for an answer before it asks again.
const retry_ticks = 8

// How many slots one message carries to a peer that's behind.
const catch_up_slots = 64

// What survives a crash.
pub data Disk {
  log: List<Decree> = [],  // only what's committed
  // These two are about the open slot, which is the one after the log.
  promised: Ballot = 0,
  proposal: Proposal? = none,  // this server's latest
  peer_saved: Size = 0,        // the peer's log is at least this long
}

// What a crash wipes out.
data Memory {
  wait: Size = 0,  // ticks until the next try at the open slot
  offer: Batch? = none,
}

pub type Server { pub readonly side: Side, pub readonly disk: Disk, memory: Memory }

// What a server does on each tick of its clock.
pub type Duty = keep_time | drive | update_peer

pub fn Server.new(side: Side) -> Server { Server { side, disk: Disk {}, memory: Memory {} } }

pub fn Server.restart(edit self) { @memory = Memory {} }

pub fn Disk.membership(self) -> Membership { protocol.membership_at(@log, @log.size) }

pub fn Disk.entry_count(self) -> Size { protocol.entries_before(@log, @log.size) }

pub fn Server.perform(edit self, duty: Duty) -> Message? {
  match duty {
    :keep_time => {
      if @memory.wait > 0 { @memory.wait -= 1 }
      none
    }
    :drive => @drive()
    :update_peer => @to_peer(@news())
  }
}

pub fn Server.hear_desk(edit self, batch: Batch) -> Message {
  @memory.offer = batch
  :receipt(@side, @disk.entry_count())
}

pub fn Server.hear_peer(edit self, saved: Size, note: Note) -> Message? {
  @disk.peer_saved = max(@disk.peer_saved, saved)
  match note {
    :accept(slot, proposal) => @to_peer(try @vote(slot, proposal))
    :outcome(slot, decrees) => {
      @learn(slot, decrees)
      none
    }
    else => none
  }
}

fn Server.to_peer(self, note: Note) -> Message { :to_peer(@side.other(), @disk.log.size, note) }

// The heartbeat, which also carries the next slots that the peer lacks.
fn Server.news(self) -> Note {
  start = @disk.peer_saved
  if start >= @disk.log.size { return :status }
  :outcome(start, @disk.log[start..min(start + catch_up_slots, @disk.log.size)])
}

// Works on the open slot, if there's anything to decide.
fn Server.drive(edit self) -> Message? {
  if @memory.wait > 0 { return none }
  if @disk.proposal is none {
    @disk.proposal = Proposal { ballot: 0, decree: try @next_entries() }
  }

  @memory.wait = retry_ticks
  @to_peer(:accept(@disk.log.size, try @disk.proposal))
}

// Returns a decree for the offered entries that aren't in the log yet, if this server may propose
// it.
fn Server.next_entries(self) -> Decree? {
  membership = @disk.membership()
  if membership.leader() != @side { return none }

  // No member may fall more than a slot behind.
  if @disk.peer_saved < @disk.log.size { return none }

  offer = try @memory.offer
  after = @disk.entry_count()
  logged = after - offer.after
  if not (0 <= logged < offer.entries.size) { return none }
  Decree { batch: Batch { after, entries: offer.entries[logged..] }, membership }
}

// The peer has voted for its proposal already, so this vote commits it.
fn Server.vote(edit self, slot: Size, proposal: Proposal) -> Note? {
  if slot != @disk.log.size { return none }
  if proposal.ballot < @disk.promised { return :outbid(slot, @disk.promised) }
  @commit([proposal.decree])
  :outcome(slot, [proposal.decree])
}

fn Server.learn(edit self, slot: Size, decrees: [Decree]) {
  known = @disk.log.size - slot
  if 0 <= known < decrees.size { @commit(decrees[known..]) }
}

// Adds to the log, which opens a new slot.
fn Server.commit(edit self, decrees: [Decree]) {
  @disk.log.extend(decrees)
  @disk.promised = 0
  @disk.proposal = none
  @memory.wait = 0
}
