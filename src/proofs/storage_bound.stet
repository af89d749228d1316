// Why the device holds only one batch of entries, though it has room for two votes. None of this is
// in the built program.
//
// A server asks for a vote on entries only when both servers have saved every earlier slot, so the
// same message lets the device forget those. Entries therefore always land in its first cell.
import ../device { Cell, Device }
import ../protocol { Message, Note }
import ../server { Disk }

pub spec fn entries_in(cell: Cell) -> Int {
  if cell is :voted(decree) { decree.batch.entries.size } else { 0 }
}

pub spec fn entries_held(device: Device) -> Int {
  entries_in(device.cells[0]) + entries_in(device.cells[1])
}

pub spec fn votes_held(device: Device) -> Int {
  (if device.cells[0] is :voted(_) { 1 } else { 0 })
    + (if device.cells[1] is :voted(_) { 1 } else { 0 })
}

pub spec fn bytes_in(cell: Cell) -> Int {
  if cell is :voted(decree) { decree.batch.entries.sum(entry => entry.size) } else { 0 }
}

pub spec fn bytes_held(device: Device) -> Int {
  bytes_in(device.cells[0]) + bytes_in(device.cells[1])
}

// A request to vote for entries releases every slot before theirs.
pub spec fn clears_the_way(released: Size, note: Note) -> Bool {
  if note is :accept(slot, proposal) {
    proposal.decree.batch.entries.is_empty() or released >= slot
  }
}

// A server that has proposed entries knows that its peer has every slot before them.
pub spec fn knows_peer_is_level(disk: Disk) -> Bool {
  if disk.proposal is some(proposal) {
    proposal.decree.batch.entries.is_empty() or disk.peer_saved >= disk.log.size
  }
}

// A server may also take over a proposal from a promise. Only its peer passes one on, and the same
// message says that the peer has every slot before it.
pub spec fn spares_device(message: Message) -> Bool {
  match message {
    :to_device(_, released, note) => clears_the_way(released, note)
    :to_peer(_, _, saved, :promise(slot, _, _)) => saved >= slot
    :from_device(_, _, :promise(_, _, earlier)) => earlier is none
    else => true
  }
}
