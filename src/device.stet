// The auxiliary voter. It never speaks first, has no clock, and saves its state before it answers.
import ./moves
import ./proofs/storage_bound
import ./protocol { Ballot, Decree, Note }

// One slot for the entries that a failure left unfinished, and one for the smaller membership.
pub const capacity = 2

pub type Cell = open(promised: Ballot) | voted(Decree)

const blank: Cell = :open(0)

pub type Device {
  // Every slot below this one is forgotten, and the device will never vote in it again.
  pub readonly forgotten: Size = 0,
  // The slots that come next.
  pub readonly cells: [Cell; capacity] = [blank, blank],
}

pub fn Device.new() -> Device { Device {} }

// A device with no votes, which takes no part in the slots below this one. In the next two, it
// refuses any ballot below these.
pub fn Device.starting_at(slot: Size, first: Ballot, second: Ballot) -> Device {
  Device { forgotten: slot, cells: [:open(first), :open(second)] }
}

// Answers a server, which says that every remaining server has saved the slots below `released`.
pub fn Device.receive(edit self, released: Size, note: Note) -> Note {
  claim moves.is_device_move(old self, self, released, note)
  claim moves.device_may_send(self, result)
  claim if storage_bound.entries_in((old @cells)[1]) == 0
      and storage_bound.clears_the_way(released, note) {
    storage_bound.entries_in(@cells[1]) == 0
  }

  @forget_below(released)
  (:prepare(slot, _) | :accept(slot, _)) = note else return :status
  if not (0 <= slot - @forgotten < capacity) { return :status }

  edit cell = @cells[slot - @forgotten]
  match (cell, note) {
    (:voted(decree), _) => :outcome(slot, [decree])
    (:open(promised), :prepare(_, ballot)) if ballot >= promised => {
      cell = :open(ballot)
      :promise(slot, ballot, none)
    }
    (:open(promised), :accept(_, proposal)) if proposal.ballot >= promised => {
      cell = :voted(proposal.decree)
      :outcome(slot, [proposal.decree])
    }
    (:open(promised), _) => :outbid(slot, promised)
  }
}

fn Device.forget_below(edit self, slot: Size) {
  if slot <= @forgotten { return }
  @cells = [if slot == @forgotten + 1 { copy @cells[1] } else { blank }, blank]
  @forgotten = slot
}

// Returns the decree that the device voted for in this slot, if it still holds it.
pub fn Device.vote(self, slot: Size) -> Decree? {
  if @cells.get(slot - @forgotten) is some(:voted(decree)) { decree } else { none }
}
