part of safety

pub proof fn message_stays_true(world: World, next: World, message: Message) {
  require world.is_sound(), next.is_sound(), world.leads_to(next), world.bears_out(message)
  claim next.bears_out(message)
}

pub proof fn server_tells_truth(world: World, side: Side, message: Message) {
  require world.is_sound(), moves.server_may_send(side, world.disk(side), message)
  claim world.bears_out(message)

  count_grows(world, world.saved(side), world.committed.size)
}

pub proof fn device_tells_truth(world: World, note: Note) {
  require world.is_sound(), moves.device_may_send(world.device, note)
  claim world.device_said(note)
}

pub proof fn server_move(world: World, side: Side, input: Input, offer: Batch?, disk: Disk) {
  require world.is_sound(), world.may_give(side, input), world.was_written(offer)
  require moves.is_server_move(side, world.disk(side), disk, input, offer)
  claim world.leads_to(world.after_server(side, disk, moves.note_in(input)))
  claim world.after_server(side, disk, moves.note_in(input)).is_sound()

  before = world.disk(side)
  note = moves.note_in(input)
  if moves.holds_on(before, disk) {
    holding_on(world, side, disk, note)
  } else if moves.proposes(side, before, disk, note, offer) {
    proposing(world, side, disk, note, offer)
  } else if moves.votes(before, disk, note) {
    voting(world, side, disk, note)
  } else if moves.learns(before, disk, note) {
    learning(world, side, disk, note)
  } else {
    deciding_alone(world, side, disk, note, offer)
  }
}

proof fn holding_on(world: World, side: Side, disk: Disk, note: Note) {
  require world.is_sound(), disk.peer_saved <= world.saved(side.other())
  require moves.is_same_machine(world.disk(side), disk)
  require moves.holds_on(world.disk(side), disk)
  claim world.leads_to(world.after_server(side, disk, note))
  claim world.after_server(side, disk, note).is_sound()
}

proof fn proposing(world: World, side: Side, disk: Disk, note: Note, offer: Batch?) {
  require world.is_sound(), disk.peer_saved <= world.saved(side.other())
  require moves.is_same_machine(world.disk(side), disk)
  require moves.proposes(side, world.disk(side), disk, note, offer), world.was_written(offer)
  require world.server_said(side.other(), note) or world.device_said(note)
  claim world.leads_to(world.after_server(side, disk, note))
  claim world.after_server(side, disk, note).is_sound()
}

proof fn voting(world: World, side: Side, disk: Disk, note: Note) {
  require world.is_sound(), disk.peer_saved <= world.saved(side.other())
  require moves.is_same_machine(world.disk(side), disk)
  require moves.votes(world.disk(side), disk, note), world.server_said(side.other(), note)
  claim world.leads_to(world.after_server(side, disk, note))
  claim world.after_server(side, disk, note).is_sound()
}

proof fn learning(world: World, side: Side, disk: Disk, note: Note) {
  require world.is_sound(), disk.peer_saved <= world.saved(side.other())
  require moves.is_same_machine(world.disk(side), disk)
  require moves.learns(world.disk(side), disk, note)
  require world.server_said(side.other(), note) or world.device_said(note)
  claim world.leads_to(world.after_server(side, disk, note))
  claim world.after_server(side, disk, note).is_sound()
}

proof fn deciding_alone(world: World, side: Side, disk: Disk, note: Note, offer: Batch?) {
  require world.is_sound(), disk.peer_saved <= world.saved(side.other())
  require moves.is_same_machine(world.disk(side), disk)
  require moves.decides_alone(side, world.disk(side), disk, offer), world.was_written(offer)
  claim world.leads_to(world.after_server(side, disk, note))
  claim world.after_server(side, disk, note).is_sound()
}

pub proof fn swapping(world: World, side: Side, blank: Disk, other: Disk) {
  require world.is_sound()
  require moves.replaces_peer(side.other(), world.disk(side.other()), other, blank)
  claim other.log == world.committed
  claim world.leads_to(world.after_swap(side, blank, other))
  claim world.after_swap(side, blank, other).is_sound()
}

pub proof fn swapping_device(world: World, device: Device) {
  require world.is_sound(), world.may_swap_in(device)
  claim world.leads_to(World { ..world, device })
  claim World { ..world, device }.is_sound()
}

pub proof fn device_move(world: World, from: Side, released: Size, note: Note, device: Device) {
  require world.is_sound(), world.bears_out(:to_device(from, released, note))
  require moves.is_device_move(world.device, device, released, note)
  claim world.leads_to(world.after_device(from, device, note))
  claim world.after_device(from, device, note).is_sound()
}

pub proof fn writing(world: World, entry: Text) {
  require world.is_sound()
  claim world.leads_to(World { ..world, written: world.written + [entry] })
  claim World { ..world, written: world.written + [entry] }.is_sound()
}

proof fn count_grows(world: World, low: Int, high: Int) {
  require world.is_sound(), 0 <= low <= high <= world.committed.size
  claim entry_count(world.committed, low) <= entry_count(world.committed, high)

  if low < high { count_grows(world, low, high - 1) }
}

pub proof fn log_follows_desk(world: World, slot: Int) {
  require world.is_sound(), 0 <= slot <= world.committed.size
  claim entry_count(world.committed, slot) <= world.written.size
  claim entries_in(world.committed[..slot]) == world.written[..entry_count(world.committed, slot)]

  if slot > 0 { log_follows_desk(world, slot - 1) }
}
