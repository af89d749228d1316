// All the nodes, and the messages between them. The caller decides what happens next, so a message
// can arrive late, out of order, many times or never, and each clock can run at any speed.
import ./desk { Desk }
import ./device { Device }
import ./moves
import ./proofs/storage_bound
import ./protocol { Ballot, Decree, Generation, Membership, Message, Note, Side }
import ./safety { History, World }
import ./server { Duty, Input, Server }

pub type Cluster {
  pub readonly a: Server,
  pub readonly b: Server,
  pub readonly device: Device,
  pub readonly device_generation: Generation = 0,
  pub readonly desk: Desk,
  // The messages in flight, by the order in which they were sent.
  pub readonly wire: Map<Size, Message> = Map(),
  pub readonly sent_count: Size = 0,
  // Every decree that a quorum has voted for. This is an onlooker's record, which no node reads.
  pub readonly committed: List<Decree> = [],
  history: ProofOnly<History> = proof_only(History { bids: [], wins: [] }),
}
  // What the proof carries from one step to the next.
  claim @a.side == :a and @b.side == :b and @world().is_sound()
  claim @world().was_written(@a.offer()) and @world().was_written(@b.offer())
  claim @desk.confirmed <= moves.entry_count(@committed, @committed.size)
  claim every _, message in @wire { @world().bears_out(message) }
  claim storage_bound.knows_peer_is_level(@a.disk) and storage_bound.knows_peer_is_level(@b.disk)
  claim every _, message in @wire { storage_bound.spares_device(message) }
  claim storage_bound.entries_in(@device.cells[1]) == 0
  claim every id, _ in @wire { id < @sent_count }

  // The servers and the device never disagree about a slot.
  claim @a.disk.log.is_prefix_of(@committed) and @b.disk.log.is_prefix_of(@committed)
  claim every index, cell in @device.cells {
    if cell is :voted(decree) { @committed.get(@device.forgotten + index) == decree }
  }

  // What's committed is never changed, and some machine always holds it.
  claim every method { (old @committed).is_prefix_of(@committed) }
  claim every slot in 0..@committed.size {
    slot < max(@a.disk.log.size, @b.disk.log.size) or moves.device_vote(@device, slot) is not none
  }

  // The device keeps a vote until it forgets the slot, and by then every member has saved that
  // slot.
  claim every method { keeps_votes(old @device, @device) }
  claim not @membership().has(:a) or @device.forgotten <= @a.disk.log.size
  claim not @membership().has(:b) or @device.forgotten <= @b.disk.log.size

  claim every method {
    earns_its_place(old self, self, :a) and earns_its_place(old self, self, :b)
  }

  // The device never holds more than four entries.
  claim storage_bound.entries_held(@device) <= 4

spec fn keeps_votes(before: Device, after: Device) -> Bool {
  every slot in after.forgotten..before.forgotten + 2 {
    if moves.device_vote(before, slot) is some(decree) { moves.device_vote(after, slot) == decree }
  }
}

// A server rejoins or takes the lead only if it holds all that was committed until then. While it's
// out, only the other server adds to the log.
spec fn earns_its_place(before: Cluster, after: Cluster, side: Side) -> Bool {
  was = moves.voters(before.committed, before.committed.size)
  now = moves.voters(after.committed, after.committed.size)
  is_promoted =
    (now.has(side) and not was.has(side)) or (now.leader() == side and was.leader() != side)
  (not is_promoted or before.committed.is_prefix_of(after.world().disk(side).log))
    and (was.has(side)
      or after.committed == before.committed
      or after.world().disk(side.other()).log == after.committed)
}

spec fn Cluster.world(self) -> World {
  World {
    a: @a.disk,
    b: @b.disk,
    device: @device,
    committed: @committed,
    written: @desk.entries,
    history: @history,
  }
}

pub spec fn Cluster.silence(self, side: Side) -> Int {
  if side is :a { @a.silence() } else { @b.silence() }
}

pub spec fn Cluster.generation(self, side: Side) -> Int {
  if side is :a { @a.disk.generation } else { @b.disk.generation }
}

pub spec fn Cluster.has_machines_of(self, before: Cluster) -> Bool {
  @generation(:a) == before.generation(:a)
    and @generation(:b) == before.generation(:b)
    and @device_generation == before.device_generation
}

// The device has never been asked anything, and neither server is about to ask it.
pub spec fn Cluster.leaves_device_alone(self) -> Bool {
  @a.disk.device_asked == 0
    and @b.disk.device_asked == 0
    and @silence(:a) < 20
    and @silence(:b) < 20
    and (@device == Device.new()
      or (@device_generation > 0 and storage_bound.votes_held(@device) == 0))
    and every _, message in @wire { message is not :to_device(_, _, _) }
}

// This message is on its way to the server, from the machine that's now its peer.
pub spec fn Cluster.is_word_for(self, side: Side, id: Int) -> Bool {
  0 <= id < @sent_count
    and @wire.get(id) is some(:to_peer(to, generation, _, _))
    and to == side
    and generation == @generation(side.other())
}

pub spec fn Cluster.keeps_wire_of(self, before: Cluster) -> Bool {
  @has_machines_of(before)
    and @sent_count >= before.sent_count
    and every id, message in before.wire { @wire.get(id) == message }
}

// The log has the desk's entries in the order that they were written, with none skipped or
// repeated, and it has each one that the desk was told it has.
pub proof fn logs_each_entry_once(cluster: Cluster) {
  claim safety.entries_in(cluster.committed).is_prefix_of(cluster.desk.entries)
  claim cluster.desk.confirmed <= safety.entries_in(cluster.committed).size

  safety.log_follows_desk(cluster.world(), cluster.committed.size)
}

pub fn Cluster.new() -> Cluster {
  Cluster { a: Server.new(:a), b: Server.new(:b), device: Device.new(), desk: Desk.new() }
}

pub fn Cluster.server(self, side: Side) -> read Server {
  if side is :a { @a } else { @b }
}

pub fn Cluster.membership(self) -> Membership {
  protocol.membership_at(@committed, @committed.size)
}

// Says whether a server has been let in, but hasn't learned that. Only an onlooker can tell, and
// only the report asks. Unlike `Disk.is_copying`, it applies to an old machine that returns too,
// and it doesn't apply to a new one that's still out.
pub fn Cluster.is_joining(self, side: Side) -> Bool {
  // It's a member, and doesn't yet hold every slot that let it in.
  claim result
    == (@membership().has(side) and any slot in @server(side).disk.log.size..@committed.size {
      @committed[slot].membership.has(side) and not moves.voters(@committed, slot).has(side)
    })

  // No member is more than a slot behind, so its own log then ends with it still out.
  @membership().has(side) and not @server(side).disk.membership().has(side)
}

pub fn Cluster.write(edit self, entry: Str) {
  claim @desk.entries == old @desk.entries + [entry]

  spec before = @world()
  @desk.write(entry)

  // The desk's list only grows at its end, so every batch that was cut from it still matches it.
  proof safety.writing(before, entry)

  // So do the batches in flight.
  prove every _, sent in @wire { @world().bears_out(sent) }
}

pub fn Cluster.offer_entries(edit self, to: Side) {
  if @desk.offer() is some(batch) { @send(:submit(to, batch)) }
}

pub fn Cluster.restart(edit self, side: Side) {
  claim @server(side).is_fresh() and @server(side).disk == (old self).server(side).disk

  @step_server(side, :restart)
}

// Destroys a removed server's disk, and puts a blank machine in its place.
pub fn Cluster.replace(edit self, side: Side) {
  proved require @server(side.other()).is_sole_member()

  // The other server keeps the whole committed log, and the new machine has none of it.
  claim @committed == old @committed and @server(side.other()).disk.log == @committed
  claim @server(side).disk.log.is_empty() and @server(side).is_fresh()
  claim not @membership().has(side) and @server(side).disk.copying_since == @committed.size
  claim @generation(side) == old @generation(side) + 1
  claim @generation(side.other()) == old @generation(side.other())

  spec before = @world()
  if side is :a { @a = @b.replace_peer() } else { @b = @a.replace_peer() }

  spec after = @world()
  proof safety.swapping(before, side, after.disk(side), after.disk(side.other()))
  prove identical(after, before.after_swap(side, after.disk(side), after.disk(side.other())))
  prove every _, sent in @wire { after.bears_out(sent) } by {
    safety.message_stays_true(before, after, sent)
  }
}

// Every member's log has each decree that the device holds a vote for.
pub spec fn Cluster.has_saved_votes(self) -> Bool {
  @has_saved_vote(@device.forgotten) and @has_saved_vote(@device.forgotten + 1)
}

spec fn Cluster.has_saved_vote(self, slot: Int) -> Bool {
  some(decree) = moves.device_vote(@device, slot) else return true
  (not @membership().has(:a) or @a.disk.log.get(slot) == decree)
    and (not @membership().has(:b) or @b.disk.log.get(slot) == decree)
}

pub fn Cluster.can_spare_device(self) -> Bool {
  claim result == @has_saved_votes()

  // No member is more than a slot behind, so that's the only slot that one can lack.
  @device.vote(@saved_by_members()) is none
}

// Destroys the device, and puts one with no votes in its place.
//
// A blank one would help a removed server to decide an old slot again, and would break the old
// one's promises. So it's told where the servers stand, which covers what they asked of that one.
pub fn Cluster.replace_device(edit self) {
  proved require @has_saved_votes()

  // Nothing else changes, and nothing is sent.
  claim identical(self, Cluster {
    ..old self,
    device: @device,
    device_generation: @device_generation,
  })

  claim @device_generation == old @device_generation + 1 and storage_bound.votes_held(@device) == 0

  // The new device has room for the open slot, and would vote there for the servers' latest ballot.
  claim 0 <= @committed.size - @device.forgotten < 2
  claim moves.device_is_open(@device, @committed.size, max(@a.disk.promised, @b.disk.promised))

  spec before = @world()
  slot = @saved_by_members()
  @device = Device.starting_at(slot, @highest_promise(slot), @highest_promise(slot + 1))
  @device_generation += 1

  spec after = @world()
  proof safety.swapping_device(before, @device)
  prove every _, sent in @wire { after.bears_out(sent) } by {
    safety.message_stays_true(before, after, sent)
  }
}

// Returns how many slots every member has saved.
fn Cluster.saved_by_members(self) -> Size {
  match @membership() {
    :both(_) => min(@a.disk.log.size, @b.disk.log.size)
    :alone(side) => @server(side).disk.log.size
  }
}

// Returns the highest ballot that a server which is still working on this slot has promised.
fn Cluster.highest_promise(self, slot: Size) -> Ballot {
  max(@a.disk.promised_in(slot), @b.disk.promised_in(slot))
}

pub fn Cluster.perform(edit self, side: Side, duty: Duty) { @step_server(side, :duty(duty)) }

// Hands a message to its recipient. It stays on the wire until it's discarded.
pub fn Cluster.deliver(edit self, id: Size) {
  require @wire.has(id)

  message = copy @wire[id]
  match message {
    :to_peer(to, _, _, _) | :from_device(to, _, _) | :submit(to, _) => {
      @step_server(to, :message(message))
    }
    :to_device(from, released, note) => @step_device(from, released, note)
    :receipt(_, entry_count) => @desk.confirm(entry_count)
  }
}

pub fn Cluster.discard(edit self, id: Size) { _ = @wire.swap_remove(id) }

fn Cluster.step_server(edit self, side: Side, input: Input) {
  proved require @world().may_give(side, input)
  proved require if input is :message(message) { storage_bound.spares_device(message) }
  claim if input is :restart {
    @server(side).is_fresh() and @server(side).disk == (old self).server(side).disk
  }

  // Nothing that a new machine does commits a slot.
  claim if (old self).server(side).disk.copying_since is not none { @committed == old @committed }

  // What the simulation needs to know to follow the heartbeats.
  claim @keeps_wire_of(old self) and @device == old @device
  claim @silence(side.other()) == old @silence(side.other())
  claim @silence(side) == match input {
    :message(:to_peer(_, generation, _, _)) if generation == @generation(side.other()) => 0
    :restart => 0
    :duty(:keep_time) => max(old @silence(side), min(old @silence(side) + 1, 20))
    else => old @silence(side)
  }

  claim if old @leaves_device_alone() and @silence(side) < 20 { @leaves_device_alone() }
  claim if input is :duty(:update_peer) { @is_word_for(side.other(), old @sent_count) }

  spec before = @world()
  edit server = if side is :a { @a } else { @b }
  spec offer = server.offer()
  output = server.react(input)
  spec disk = server.disk
  if server.disk.log.get(@committed.size) is some(decree) { @committed.push(decree) }

  spec after = before.after_server(side, disk, moves.note_in(input))
  @history = proof_only(after.history)
  proof safety.server_move(before, side, input, offer, disk)
  prove identical(@world(), after)
  prove every _, sent in @wire { after.bears_out(sent) } by {
    safety.message_stays_true(before, after, sent)
  }

  if output is some(message) {
    proof safety.server_tells_truth(after, side, message)
    @send(message)
  }
}

fn Cluster.step_device(edit self, from: Side, released: Size, note: Note) {
  proved require @world().bears_out(:to_device(from, released, note))
  proved require storage_bound.clears_the_way(released, note)

  spec before = @world()
  answer = @device.receive(released, note)
  if @device.vote(@committed.size) is some(decree) { @committed.push(decree) }

  spec after = before.after_device(from, @device, note)
  @history = proof_only(after.history)
  proof safety.device_move(before, from, released, note, @device)
  prove identical(@world(), after)
  prove every _, sent in @wire { after.bears_out(sent) } by {
    safety.message_stays_true(before, after, sent)
  }

  proof safety.device_tells_truth(after, answer)
  @send(:from_device(from, @device.forgotten, answer))
}

fn Cluster.send(edit self, take message: Message) {
  proved require @world().bears_out(message) and storage_bound.spares_device(message)

  @wire[@sent_count] = message
  @sent_count += 1
}
