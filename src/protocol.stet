// What the nodes agree on, and what they say to each other.
//
// The log is a row of slots. Each slot is decided by a run of Paxos of its own, among the members
// that the slot before it names.
import ./moves

// One of the two main servers.
pub table Side | label: Str {
  a            | "A"
  b            | "B"
}

pub fn Side.other(self) -> Side {
  claim result != self

  if self is :a { :b } else { :a }
}

// Tells apart the machines that have been one server or the device, by how many came before each.
pub type Generation = Size

// With both servers in, a quorum is any two of them and the device. A server that's alone is a
// quorum by itself.
pub type Membership = both(leader: Side) | alone(Side)

pub fn Membership.leader(self) -> Side {
  claim self == :both(result) or self == :alone(result)

  match self {
    :both(side) | :alone(side) => side
  }
}

pub fn Membership.has(self, side: Side) -> Bool {
  claim result == (self is :both(_) or self == :alone(side))

  self != :alone(side.other())
}

pub const max_batch_entries = 4

pub type Entries = List<Text> where it.size <= max_batch_entries

// A run of maintenance entries, and how many entries come before it in the log.
pub data Batch { after: Size, entries: Entries = [] }

// What a slot holds: its entries, if any, and the membership that decides the next slot.
pub data Decree { batch: Batch, membership: Membership }

// Returns the membership that decides a slot, given the slots before it.
pub fn membership_at(log: [Decree], slot: Size) -> Membership {
  claim result == moves.voters(log, slot)

  if slot == 0 { :both(:a) } else { log[slot - 1].membership }
}

// Returns how many entries there are in the slots before this one.
pub fn entries_before(log: [Decree], slot: Size) -> Size {
  if slot == 0 { 0 } else { log[slot - 1].batch.after + log[slot - 1].batch.entries.size }
}

// Ballots start again in each slot. Ballot 0 is the leader's, and needs no promise, since no ballot
// comes before it. After that, A has the odd ballots and B the even ones.
pub type Ballot = Size

pub fn Side.owns(self, ballot: Ballot) -> Bool { ballot > 0 and (ballot % 2 == 1) == (self is :a) }

pub fn Side.ballot_after(self, ballot: Ballot) -> Ballot {
  if @owns(ballot + 1) { ballot + 1 } else { ballot + 2 }
}

// A server votes for its own proposal, and saves it, before it sends it. So one more vote makes a
// quorum, and whoever casts that vote knows that the slot is decided.
pub data Proposal { ballot: Ballot, decree: Decree }

// What one voter says to another.
pub type Note =
  | status  // nothing but the count in the message's header
  | prepare(slot: Size, ballot: Ballot)
  | promise(slot: Size, ballot: Ballot, earlier: Proposal?)
  | accept(slot: Size, proposal: Proposal)
  | outbid(slot: Size, promised: Ballot)
  | outcome(slot: Size, decrees: List<Decree>)  // the decrees from this slot on

pub type Message =
  // `generation` is the sender's, and `saved` is the size of its log.
  | to_peer(to: Side, generation: Generation, saved: Size, note: Note)
  // Every remaining server has saved the slots below `released`.
  | to_device(from: Side, released: Size, note: Note)
  // The device has forgotten the slots below `forgotten`.
  | from_device(to: Side, forgotten: Size, note: Note)
  // The desk offers entries, and is told how many the server's log has.
  | submit(to: Side, batch: Batch)
  | receipt(from: Side, entry_count: Size)

// What a script can crash, cut off or replace.
pub type Machine = server(Side) | device

// What can send or get a message.
pub type Node = machine(Machine) | desk

// Returns the sender and the recipient.
pub fn Message.ends(self) -> (Node, Node) {
  claim (result.0 == :machine(:device)) == (self is :from_device(_, _, _))
  claim (result.1 == :machine(:device)) == (self is :to_device(_, _, _))
  claim if self is :to_peer(to, _, _, _) | :from_device(to, _, _) | :submit(to, _) {
    result.1 == :machine(:server(to))
  }

  claim if self is :to_device(from, _, _) | :receipt(from, _) {
    result.0 == :machine(:server(from))
  }

  claim if self is :to_peer(_, _, _, _) {
    result.0 is :machine(:server(_)) and result.0 != result.1
  }

  match self {
    :to_peer(to, _, _, _) => (:machine(:server(to.other())), :machine(:server(to)))
    :to_device(from, _, _) => (:machine(:server(from)), :machine(:device))
    :from_device(to, _, _) => (:machine(:device), :machine(:server(to)))
    :submit(to, _) => (:desk, :machine(:server(to)))
    :receipt(from, _) => (:machine(:server(from)), :desk)
  }
}
