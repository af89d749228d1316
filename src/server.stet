// The rules that each main server follows.
//
// A server takes one input at a time, and sends at most one message for it. Its
// disk is saved before that message leaves.
import ./moves
import ./proofs/storage_bound
import ./protocol { Ballot, Batch, Decree, Generation, Membership, Message, Note, Proposal, Side }

// A peer that has been silent for this long is unresponsive.
pub const patience_ticks = 20

// How long a server waits for an answer before it asks again.
const retry_ticks = 8

// How long a lone server waits between batches while its peer is catching up.
const rejoin_pause_ticks = 16

// How many slots one message carries to a peer that's behind.
const catch_up_slots = 64

// What survives a crash.
pub data Disk {
  log: List<Decree> = [],  // only what's committed
  // These two are about the open slot, which is the one after the log.
  promised: Ballot = 0,
  proposal: Proposal? = none,  // this server's latest
  peer_saved: Size = 0,        // the peer's log is at least this long
  device_asked: Size = 0,      // this server has asked the device only about slots below this one
  generation: Generation = 0,
  peer_generation: Generation = 0,
  // On a new machine, the slot that was open at its swap. It's let in by this slot or a later one,
  // since the earlier slots speak of the old machine. This is none once it holds the slot that lets
  // it in.
  copying_since: Size? = none,
}

// What a crash wipes out.
data Memory {
  wait: Size = 0,                // ticks until the next try at the open slot
  silence: Size = 0,             // ticks since starting or hearing the peer, up to `patience_ticks`
  has_heard_peer: Bool = false,  // since this server started
  offer: Batch? = none,
  device_forgotten: Size = 0,
}

pub type Server { pub readonly side: Side, pub readonly disk: Disk, memory: Memory }

// What a server does on each tick of its clock.
pub type Duty = keep_time | drive | update_peer | release_device

pub type Input = duty(Duty) | message(Message) | restart

pub fn Server.new(side: Side) -> Server { Server { side, disk: Disk {}, memory: Memory {} } }

pub fn Disk.membership(self) -> Membership { protocol.membership_at(@log, @log.size) }

pub fn Disk.entry_count(self) -> Size { protocol.entries_before(@log, @log.size) }

pub fn Disk.promised_in(self, slot: Size) -> Ballot {
  if slot == @log.size { @promised } else { 0 }
}

// Says whether this is a new machine, from its swap until it holds the slot that first lets it in.
// The machine knows that itself, and casts no vote meanwhile. Compare `Cluster.is_joining`.
pub fn Disk.is_copying(self) -> Bool { @copying_since is not none }

// Says whether the server has saved that it's the only member. A new machine may have copied as far
// as a slot that says so, but that was said of the old one.
pub fn Server.is_sole_member(self) -> Bool {
  not @disk.is_copying() and @disk.membership() == :alone(@side)
}

// Gives up on the peer's machine and all that it said, and returns the blank one that replaces it.
pub fn Server.replace_peer(edit self) -> Server {
  @disk.peer_generation += 1
  @disk.peer_saved = 0
  disk = Disk {
    generation: @disk.peer_generation,
    peer_generation: @disk.generation,
    copying_since: @disk.log.size,
  }

  Server { side: @side.other(), disk, memory: Memory {} }
}

// The slots below this one have been saved by every remaining server.
fn Server.released(self) -> Size {
  if @disk.membership() == :alone(@side) { return @disk.log.size }
  min(@disk.log.size, @disk.peer_saved)
}

pub spec fn Server.offer(self) -> Batch? { @memory.offer }

pub spec fn Server.silence(self) -> Int { @memory.silence }

// The server remembers nothing but what's on its disk.
pub spec fn Server.is_fresh(self) -> Bool { @memory == Memory {} }

pub fn Server.hears_peer(self) -> Bool { @memory.silence < patience_ticks }

// Says whether a member that has had its turn, and has no entries to log, would start nothing even
// if it heard no more from its peer for this many ticks.
pub fn Server.stays_idle(self, ticks: Int) -> Bool {
  @disk.membership() is :alone(_)
    or (@disk.proposal is none and @memory.silence + ticks < patience_ticks)
}

pub fn Server.react(edit self, input: Input) -> Message? {
  claim @side == old @side
  claim moves.is_server_move(@side, old @disk, @disk, input, old @offer())
  claim @offer() is none
    or @offer() == old @offer()
    or (input is :message(:submit(_, batch)) and @offer() == batch)
  claim if result is some(message) { moves.server_may_send(@side, @disk, message) }
  claim if input is :restart { @is_fresh() and @disk == old @disk and result is none }

  // A new machine only copies what has been decided, and says how much it has.
  claim if (old @disk).copying_since is not none {
    (@disk == Disk { ..old @disk, peer_saved: @disk.peer_saved }
        or moves.learns(old @disk, @disk, moves.note_in(input)))
      and match input {
        :duty(:update_peer) => result is some(:to_peer(_, _, _, :status | :outcome(_, _)))
        :message(:submit(_, _)) => result is some(:receipt(_, _))
        else => result is none
      }
  }

  // It's copying until just when it gets a slot that lets it in.
  claim if (old @disk).copying_since is some(first) {
    (@disk.copying_since is none) == any slot in max(first, old @disk.log.size)..@disk.log.size {
      @disk.log[slot].membership.has(@side)
    }
  }

  // What a replaced machine said changes nothing.
  claim if input is :message(:to_peer(_, generation, _, _))
      and generation != @disk.peer_generation {
    identical(self, old self) and result is none
  }

  // The device is sent nothing but leave to forget, until 20 ticks pass with no word from the peer.
  claim if result is some(:to_device(_, _, note)) { note is :status or @memory.silence >= 20 }
  claim @memory.silence == match input {
    :message(:to_peer(_, generation, _, _)) if generation == @disk.peer_generation => 0
    :restart => 0
    :duty(:keep_time) => max(old @memory.silence, min(old @memory.silence + 1, 20))
    else => old @memory.silence
  }

  // Until it has first lost its peer, it sends the device nothing at all.
  claim if old @disk.device_asked == 0 and @memory.silence < 20 {
    @disk.device_asked == 0 and result is not some(:to_device(_, _, _))
  }

  claim if input is :duty(:update_peer) { result is some(:to_peer(to, _, _, _)) and to != @side }

  // It never asks the device to hold a second batch.
  claim if storage_bound.knows_peer_is_level(old @disk)
      and (if input is :message(heard) { storage_bound.spares_device(heard) }) {
    storage_bound.knows_peer_is_level(@disk)
      and (if result is some(message) { storage_bound.spares_device(message) })
  }

  match input {
    :duty(duty) => @perform(duty)
    :message(:submit(_, batch)) => @hear_desk(batch)
    :message(:to_peer(_, generation, saved, note)) => {
      if generation == @disk.peer_generation { @hear_peer(saved, @heeded(note)) } else { none }
    }
    :message(:from_device(_, forgotten, note)) => @hear_device(forgotten, @heeded(note))
    :message(:to_device(_, _, _) | :receipt(_, _)) => panic("that message isn't for a server")
    :restart => {
      @memory = Memory {}
      none
    }
  }
}

fn Server.perform(edit self, duty: Duty) -> Message? {
  match duty {
    :keep_time => {
      if @memory.wait > 0 { @memory.wait -= 1 }
      if @hears_peer() { @memory.silence += 1 }
      none
    }
    :drive | :release_device if @disk.is_copying() => none
    :drive => @drive()
    :update_peer => @to_peer(@news())
    :release_device => @release_device()
  }
}

// A new machine only copies the log. Anything else was meant for the old machine, whose promises
// and votes it doesn't have.
fn Server.heeded(self, note: Note) -> Note {
  if @disk.is_copying() and note is not :outcome(_, _) { :status } else { note }
}

fn Server.hear_desk(edit self, batch: Batch) -> Message {
  @memory.offer = batch
  :receipt(@side, @disk.entry_count())
}

fn Server.hear_peer(edit self, saved: Size, note: Note) -> Message? {
  @memory.silence = 0
  @memory.has_heard_peer = true
  @disk.peer_saved = max(@disk.peer_saved, saved)
  match note {
    :prepare(slot, ballot) => @to_peer(try @promise(slot, ballot))
    :accept(slot, proposal) => @to_peer(try @vote(slot, proposal))
    else => @hear_answer(note)
  }
}

fn Server.hear_device(edit self, forgotten: Size, note: Note) -> Message? {
  @memory.device_forgotten = max(@memory.device_forgotten, forgotten)
  @hear_answer(note)
}

fn Server.hear_answer(edit self, note: Note) -> Message? {
  match note {
    :promise(slot, ballot, earlier) => return @use_promise(slot, ballot, earlier)
    :outbid(slot, ballot) => if slot == @disk.log.size and ballot > @disk.promised {
      @give_way(ballot)
    }
    :outcome(slot, decrees) => @learn(slot, decrees)
    :status | :prepare(_, _) | :accept(_, _) => {}
  }

  none
}

fn Server.to_peer(self, note: Note) -> Message {
  :to_peer(@side.other(), @disk.generation, @disk.log.size, note)
}

// Asks for the promise or the vote that completes a quorum. The device is only a stand-in.
fn Server.ask(edit self, note: Note) -> Message {
  @memory.wait = retry_ticks
  if @hears_peer() { return @to_peer(note) }
  @disk.device_asked = @disk.log.size + 1
  :to_device(@side, @released(), note)
}

// Whoever has woken the device keeps telling it what it may forget, until it has.
fn Server.release_device(self) -> Message? {
  if min(@released(), @disk.device_asked) <= @memory.device_forgotten { return none }
  :to_device(@side, @released(), :status)
}

// The heartbeat, which also carries the next slots that the peer lacks.
fn Server.news(self) -> Note {
  start = @disk.peer_saved
  if start >= @disk.log.size or not @hears_peer() { return :status }
  :outcome(start, @disk.log[start..min(start + catch_up_slots, @disk.log.size)])
}

// Works on the open slot, if there's anything to decide.
fn Server.drive(edit self) -> Message? {
  // The device forgets only what every member has saved, so this server must have been removed.
  if @memory.device_forgotten > @disk.log.size { return none }
  match @disk.membership() {
    :both(_) => @seek_quorum()
    :alone(member) => {
      if member == @side { @decide_alone() }
      none
    }
  }
}

fn Server.decide_alone(edit self) {
  if @memory.has_heard_peer and @hears_peer() and @disk.peer_saved == @disk.log.size {
    @commit([@change_to(:both(@side))])
  } else if @memory.wait == 0 and @next_batch() is some(batch) {
    @commit([Decree { batch, membership: :alone(@side) }])

    // A peer that's catching up would never reach the end of a log that grew without a pause.
    if @hears_peer() { @memory.wait = rejoin_pause_ticks }
  }
}

fn Server.change_to(self, membership: Membership) -> Decree {
  Decree { batch: Batch { after: @disk.entry_count() }, membership }
}

fn Server.seek_quorum(edit self) -> Message? {
  if @memory.wait > 0 { return none }
  slot = @disk.log.size
  if @disk.proposal is some(proposal) {
    if proposal.ballot == @disk.promised { return @ask(:accept(slot, proposal)) }
  } else {
    decree = try @wanted()

    // A removal waits for the device's promise, so that none is left pending if the device is down.
    if @disk.promised == 0 and @disk.membership() == :both(@side) and @hears_peer() {
      return @propose(decree)
    }
  }

  if not @side.owns(@disk.promised) { @disk.promised = @side.ballot_after(@disk.promised) }
  @ask(:prepare(slot, @disk.promised))
}

// Returns what this server would put in an empty slot, while both servers are members.
fn Server.wanted(self) -> Decree? {
  if not @hears_peer() { return @change_to(:alone(@side)) }

  // No member may fall more than a slot behind, which is why two slots are enough for the device.
  if @disk.membership() != :both(@side) or @disk.peer_saved < @disk.log.size { return none }
  Decree { batch: try @next_batch(), membership: :both(@side) }
}

// Returns the offered entries that come next in the log.
fn Server.next_batch(self) -> Batch? {
  offer = try @memory.offer
  after = @disk.entry_count()
  logged = after - offer.after
  if not (0 <= logged < offer.entries.size) { return none }
  Batch { after, entries: offer.entries[logged..] }
}

// With its own promise and one other, a server may propose. If either voter has voted before, that
// may have been decided, so the latest such decree has to be proposed again.
fn Server.use_promise(edit self, slot: Size, ballot: Ballot, earlier: Proposal?) -> Message? {
  if slot != @disk.log.size or ballot != @disk.promised or not @side.owns(ballot) { return none }
  if @disk.membership() is :alone(_) { return none }
  match later(@disk.proposal, earlier) {
    some(latest) => if latest.ballot < ballot { @propose(latest.decree) } else { none }
    none => @propose(try @wanted())
  }
}

fn later(first: Proposal?, second: Proposal?) -> Proposal? {
  (some(one), some(other)) = (first, second) else return first else second
  if one.ballot >= other.ballot { one } else { other }
}

fn Server.propose(edit self, decree: Decree) -> Message {
  proposal = Proposal { ballot: @disk.promised, decree }
  @disk.proposal = proposal
  @ask(:accept(@disk.log.size, proposal))
}

fn Server.promise(edit self, slot: Size, ballot: Ballot) -> Note? {
  if slot != @disk.log.size { return none }
  if ballot < @disk.promised { return :outbid(slot, @disk.promised) }
  if ballot > @disk.promised { @give_way(ballot) }
  :promise(slot, ballot, @disk.proposal)
}

// Leaves time for the peer's ballot to finish. The follower waits longer, so that a duel ends.
fn Server.give_way(edit self, ballot: Ballot) {
  @disk.promised = ballot
  @memory.wait = if @disk.membership().leader() == @side { retry_ticks } else { 4 * retry_ticks }
}

// The peer has voted for its proposal already, so this vote commits it.
fn Server.vote(edit self, slot: Size, proposal: Proposal) -> Note? {
  if slot != @disk.log.size { return none }
  if proposal.ballot < @disk.promised { return :outbid(slot, @disk.promised) }
  @commit([proposal.decree])
  :outcome(slot, [proposal.decree])
}

fn Server.learn(edit self, slot: Size, decrees: [Decree]) {
  known = @disk.log.size - slot
  if 0 <= known < decrees.size { @commit(decrees[known..]) }
}

// Adds to the log, which opens a new slot.
fn Server.commit(edit self, decrees: [Decree]) {
  if @is_let_in_by(decrees) { @disk.copying_since = none }
  @disk.log.extend(decrees)
  @disk.promised = 0
  @disk.proposal = none
  @memory.wait = 0
}

// Says whether one of these decrees, which come next in the log, lets a new machine in.
fn Server.is_let_in_by(self, decrees: [Decree]) -> Bool {
  first_slot = @disk.copying_since else return false
  last = decrees.find_last_where(decree => decree.membership.has(@side)) else return false
  @disk.log.size + last >= first_slot
}
