// The moves that Cheap Paxos allows a node, without the timers that choose among them. The nodes'
// code is proved to make only these.
import ./device { Device }
import ./protocol { Batch, Decree, Membership, Message, Note, Proposal, Side }
import ./server { Disk, Input }

// The membership that decides a slot.
pub spec fn voters(log: [Decree], slot: Int) -> Membership {
  if 0 < slot <= log.size { log[slot - 1].membership } else { :both(:a) }
}

// How many entries the log says that it has before this slot.
pub spec fn entry_count(log: [Decree], slot: Int) -> Int {
  if 0 < slot <= log.size {
    log[slot - 1].batch.after + log[slot - 1].batch.entries.size
  } else {
    0
  }
}

// The log has these decrees, from this slot on.
pub spec fn is_excerpt(log: [Decree], slot: Int, decrees: [Decree]) -> Bool {
  0 <= slot and slot + decrees.size <= log.size and decrees == log[slot..slot + decrees.size]
}

pub spec fn note_in(input: Input) -> Note {
  if input is :message(:to_peer(_, _, _, note) | :from_device(_, _, note)) { note } else { :status }
}

pub spec fn is_server_move(
  side: Side,
  before: Disk,
  after: Disk,
  input: Input,
  offer: Batch?,
) -> Bool {
  is_told = input is :message(:to_peer(_, generation, saved, _))
    and generation == before.peer_generation
    and after.peer_saved == saved
  (after.peer_saved == before.peer_saved or is_told)
    and is_same_machine(before, after)
    and (holds_on(before, after)
      or proposes(side, before, after, note_in(input), offer)
      or votes(before, after, note_in(input))
      or learns(before, after, note_in(input))
      or decides_alone(side, before, after, offer))
}

// No move changes which machines the servers are. A new one stays new until its log is longer than
// the one that it was put in to copy.
pub spec fn is_same_machine(before: Disk, after: Disk) -> Bool {
  has_joined =
    before.copying_since is some(first) and after.copying_since is none and after.log.size > first
  after.generation == before.generation
    and after.peer_generation == before.peer_generation
    and (after.copying_since == before.copying_since or has_joined)
}

// A server that has saved that it's the only member gets a blank peer.
pub spec fn replaces_peer(side: Side, before: Disk, after: Disk, blank: Disk) -> Bool {
  before.copying_since is none
    and voters(before.log, before.log.size) == :alone(side)
    and after == Disk { ..before, peer_saved: 0, peer_generation: after.peer_generation }
    and after.peer_generation == before.peer_generation + 1
    and blank.log.is_empty()
    and opens_slot(blank)
    and blank.peer_saved == 0
    and blank.generation == after.peer_generation
    and blank.peer_generation == before.generation
    and blank.copying_since is some(first)
    and first == before.log.size
}

// A promise can only go up.
pub spec fn holds_on(before: Disk, after: Disk) -> Bool {
  after.log == before.log
    and after.promised >= before.promised
    and after.proposal == before.proposal
}

// Each ballot is used once, by its owner, while both servers are members.
pub spec fn proposes(side: Side, before: Disk, after: Disk, note: Note, offer: Batch?) -> Bool {
  some(new) = after.proposal else return false
  membership = voters(before.log, before.log.size)
  if after.log != before.log or membership is :alone(_) { return false }
  if before.copying_since is not none { return false }
  if new.ballot != before.promised or after.promised != before.promised { return false }
  if before.proposal is some(own) and own.ballot >= new.ballot { return false }
  if new.ballot == 0 {
    return membership == :both(side) and is_free_choice(side, after, offer, new.decree)
  }

  :promise(slot, ballot, earlier) = note else return false
  if slot != before.log.size or ballot != new.ballot or not side.owns(ballot) { return false }
  if before.proposal is none and earlier is none {
    return is_free_choice(side, after, offer, new.decree)
  }

  repeats_later(new.decree, before.proposal, earlier)
    or repeats_later(new.decree, earlier, before.proposal)
}

spec fn repeats_later(decree: Decree, later: Proposal?, other: Proposal?) -> Bool {
  some(repeated) = later else return false
  repeated.decree == decree and if other is some(passed) { passed.ballot <= repeated.ballot }
}

// A new decree carries on where the log ends. It names the peer as a member only if the peer has
// said that it holds the whole log.
spec fn is_free_choice(side: Side, disk: Disk, offer: Batch?, decree: Decree) -> Bool {
  may_keep_peer = decree.membership == :both(side) and disk.peer_saved >= disk.log.size
  (decree.membership == :alone(side) or may_keep_peer)
    and decree.batch.after == entry_count(disk.log, disk.log.size)
    and (decree.batch.entries.is_empty() or (offer is some(whole) and is_tail(decree.batch, whole)))
}

spec fn is_tail(tail: Batch, whole: Batch) -> Bool {
  skipped = tail.after - whole.after
  0 <= skipped <= whole.entries.size and tail.entries == whole.entries[skipped..]
}

spec fn opens_slot(after: Disk) -> Bool { after.promised == 0 and after.proposal is none }

pub spec fn votes(before: Disk, after: Disk, note: Note) -> Bool {
  :accept(slot, proposal) = note else return false
  before.copying_since is none
    and slot == before.log.size
    and proposal.ballot >= before.promised
    and after.log == before.log + [proposal.decree]
    and opens_slot(after)
}

pub spec fn learns(before: Disk, after: Disk, note: Note) -> Bool {
  :outcome(slot, decrees) = note else return false
  slot <= before.log.size < slot + decrees.size
    and after.log == before.log + decrees[before.log.size - slot..]
    and opens_slot(after)
}

pub spec fn decides_alone(side: Side, before: Disk, after: Disk, offer: Batch?) -> Bool {
  some(decree) = after.log.last() else return false
  before.copying_since is none
    and voters(before.log, before.log.size) == :alone(side)
    and after.log == before.log + [decree]
    and is_free_choice(side, before, offer, decree)
    and opens_slot(after)
}

// A server says only what's on its disk.
pub spec fn server_may_send(side: Side, disk: Disk, message: Message) -> Bool {
  match message {
    :to_peer(to, generation, saved, note) => {
      to != side
        and generation == disk.generation
        and saved == disk.log.size
        and is_on_disk(disk, note)
    }
    :to_device(from, released, note) => {
      is_alone = voters(disk.log, disk.log.size) == :alone(side)
      from == side
        and disk.copying_since is none
        and released <= disk.log.size
        and (is_alone or released <= disk.peer_saved)
        and is_on_disk(disk, note)
    }
    :receipt(_, count) => count == entry_count(disk.log, disk.log.size)
    :from_device(_, _, _) | :submit(_, _) => false
  }
}

spec fn is_on_disk(disk: Disk, note: Note) -> Bool {
  match note {
    :promise(slot, ballot, earlier) => {
      disk.copying_since is none
        and slot == disk.log.size
        and ballot == disk.promised
        and earlier == disk.proposal
    }
    :prepare(slot, ballot) => {
      disk.copying_since is none and slot == disk.log.size and ballot == disk.promised
    }
    :accept(slot, proposal) => slot == disk.log.size and disk.proposal == proposal
    :outcome(slot, decrees) => is_excerpt(disk.log, slot, decrees)
    :status | :outbid(_, _) => true
  }
}

// The device could still vote for this ballot, now or once it has room.
pub spec fn device_is_open(device: Device, slot: Int, ballot: Int) -> Bool {
  index = slot - device.forgotten
  if index < 0 { return false }
  index >= 2 or (device.cells[index] is :open(promised) and promised <= ballot)
}

pub spec fn device_promise(device: Device, slot: Int) -> Int {
  index = slot - device.forgotten
  if 0 <= index < 2 and device.cells[index] is :open(promised) { promised } else { 0 }
}

pub spec fn device_vote(device: Device, slot: Int) -> Decree? {
  index = slot - device.forgotten
  if 0 <= index < 2 and device.cells[index] is :voted(decree) { decree } else { none }
}

// The device forgets only what's released, takes back no promise, and promises and votes only as
// it's asked to.
pub spec fn is_device_move(before: Device, after: Device, released: Size, note: Note) -> Bool {
  after.forgotten == max(before.forgotten, released)
    and is_cell_move(before, after, after.forgotten, note)
    and is_cell_move(before, after, after.forgotten + 1, note)
}

spec fn is_cell_move(before: Device, after: Device, slot: Int, note: Note) -> Bool {
  index = slot - after.forgotten
  if not (0 <= index < 2) { return false }
  match after.cells[index] {
    :open(promised) => {
      is_asked = note is :prepare(asked, ballot) and asked == slot and ballot == promised
      device_is_open(before, slot, promised)
        and (is_asked or promised == device_promise(before, slot))
    }
    :voted(decree) => {
      is_asked = note is :accept(asked, proposal)
        and asked == slot
        and proposal.decree == decree
        and device_is_open(before, slot, proposal.ballot)
      is_asked or device_vote(before, slot) == decree
    }
  }
}

pub spec fn device_may_send(device: Device, note: Note) -> Bool {
  match note {
    :promise(slot, ballot, earlier) => {
      index = slot - device.forgotten
      earlier is none and 0 <= index < 2 and device.cells[index] == :open(ballot)
    }
    :outcome(slot, decrees) => decrees.size == 1 and device_vote(device, slot) == decrees[0]
    :status | :outbid(_, _) => true
    :prepare(_, _) | :accept(_, _) => false
  }
}
