// An onlooker's record of a run: what happened when, and how much the device was used.
import ./cluster { Cluster }
import ./device { Device }
import ./proofs/storage_bound
import ./protocol { Membership, Message, Side }
import ./script { Step }

pub type Event =
  | scripted(Step)  // any step but `log`, `wait` and `settle`
  | lost_peer(Side)
  | device_voted(slot: Size)
  | device_forgot(slot: Size)
  | new_membership(slot: Size, membership: Membership)
  | stopped(Side)
  | started_again(Side)
  | replaced(Side)
  | device_replaced
  | stalled

// What the device holds, besides a few numbers for each of its two slots.
pub data Storage { votes: Size = 0, entries: Size = 0, text_bytes: Size = 0 }

pub spec fn Storage.measures(self, device: Device) -> Bool {
  @votes == storage_bound.votes_held(device)
    and @entries == storage_bound.entries_held(device)
    and @text_bytes == storage_bound.bytes_held(device)
}

pub spec fn Storage.covers(self, other: Storage) -> Bool {
  @votes >= other.votes and @entries >= other.entries and @text_bytes >= other.text_bytes
}

pub spec fn Storage.has_room_for(self, device: Device) -> Bool {
  @votes >= storage_bound.votes_held(device)
    and @entries >= storage_bound.entries_held(device)
    and @text_bytes >= storage_bound.bytes_held(device)
}

pub type Journal {
  pub readonly events: List<(Size, Event)> = [],  // each with its tick
  pub readonly device_messages: Size = 0,
  pub readonly device_entries: Size = 0,  // in those messages, counting repeats
  pub readonly storage: Storage = Storage {},
  pub readonly peak: Storage = Storage {},  // the most of each, at any moment
  // How things stood at the last look.
  slots_seen: Size = 0,
  voted_slots: List<Size> = [],
  heard_peer: [Bool; 2] = [true, true],
}

pub fn Journal.new() -> Journal { Journal {} }

pub fn Journal.note(edit self, now: Size, take event: Event) { @events.push((now, event)) }

pub fn Journal.count_delivery(edit self, message: Message) {
  :to_device(_, _, note) = message else return
  @device_messages += 1
  if note is :accept(_, proposal) { @device_entries += proposal.decree.batch.entries.size }
}

pub fn Journal.watch_servers(edit self, now: Size, cluster: Cluster) {
  for side in Side.all {
    hears_peer = cluster.server(side).hears_peer()
    if @heard_peer[Int(side)] and not hears_peer { @note(now, :lost_peer(side)) }
    @heard_peer[Int(side)] = hears_peer
  }

  @watch_log(now, cluster)
}

pub fn Journal.watch_log(edit self, now: Size, cluster: Cluster) {
  for slot in @slots_seen..cluster.committed.size {
    membership = cluster.committed[slot].membership
    if membership != protocol.membership_at(cluster.committed, slot) {
      @note(now, :new_membership(slot, membership))
    }
  }

  @slots_seen = cluster.committed.size
}

// The old device's votes go with it, so it's not said to forget them. The counts and peaks stay.
pub fn Journal.note_new_device(edit self, now: Size) {
  @note(now, :device_replaced)
  @voted_slots.clear()
  @storage = Storage {}
}

// Adds to the timeline the votes that the device has forgotten or cast since the last look.
pub fn Journal.watch_votes(edit self, now: Size, device: Device) {
  for slot in copy @voted_slots {
    if device.vote(slot) is none { @note(now, :device_forgot(slot)) }
  }

  var voted_slots = List<Size>()
  for index, cell in device.cells {
    if cell is not :voted(_) { continue }
    slot = Size(device.forgotten + index)
    if not @voted_slots.has(slot) { @note(now, :device_voted(slot)) }
    voted_slots.push(slot)
  }

  @voted_slots = voted_slots
}

// To miss no peak, this has to be called after every message that the device gets.
pub fn Journal.measure_storage(edit self, device: Device) {
  claim @storage.measures(device)
  claim @peak.votes == max(old @peak.votes, @storage.votes)
  claim @peak.entries == max(old @peak.entries, @storage.entries)
  claim @peak.text_bytes == max(old @peak.text_bytes, @storage.text_bytes)

  @storage = Storage {}
  for cell in device.cells {
    :voted(decree) = cell else continue
    @storage.votes += 1
    @storage.entries += decree.batch.entries.size
    @storage.text_bytes += decree.batch.entries.sum(entry => entry.size)
  }

  @peak = Storage {
    votes: max(@peak.votes, @storage.votes),
    entries: max(@peak.entries, @storage.entries),
    text_bytes: max(@peak.text_bytes, @storage.text_bytes),
  }
}
