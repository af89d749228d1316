// The orders to replace a machine: how far each has got, whose turn it is, and when an order stops
// its server, starts it again or makes the swap.
part of simulation

pub type Stage = waiting | copying | done | failed

pub type Orders {
  // Both lists have the oldest first.
  pub readonly given: List<Machine> = [],    // all that weren't ignored
  pub readonly waiting: List<Machine> = [],  // those that haven't had their swap
  failed: Set<Size> = Set(),                 // positions in `given`
}

pub fn Orders.new() -> Orders { Orders {} }

// Takes an order, unless the machine has one that's unfinished. But if that one's new machine has
// crashed while it's copying, that order fails, and this one is taken.
pub fn Orders.give(edit self, machine: Machine, is_crashed: Bool, cluster: Cluster) {
  stage = @latest_stage(machine, cluster)
  if stage is :copying and is_crashed {
    @failed.add(@given.find_last_where(each => each == machine) else panic("no order brought it"))
  } else if stage is not :done {
    return
  }

  @given.push(machine)
  @waiting.push(machine)
}

pub fn Orders.mark_swapped(edit self, machine: Machine) {
  // The other orders keep their places.
  claim @is_ahead(:a, :b) == (old @is_ahead(:a, :b) and machine is not :server(_))
  claim @is_ahead(:b, :a) == (old @is_ahead(:b, :a) and machine is not :server(_))

  @waiting.retain(each => each != machine)
}

// Says whether both servers have an order waiting, and the first one's is the older.
pub fn Orders.is_ahead(self, first: Side, second: Side) -> Bool {
  @waiting.find(:server(first)) is some(one)
    and @waiting.find(:server(second)) is some(other)
    and one < other
}

pub fn Orders.are_done(self, cluster: Cluster) -> Bool {
  @waiting.is_empty() and Side.all.all(side => @latest_stage(:server(side), cluster) is :done)
}

// Returns the stage of the order at this position in `given`.
pub fn Orders.stage(self, index: Size, cluster: Cluster) -> Stage {
  if @failed.has(index) { return :failed }
  machine = @given[index]
  if @given[index + 1..].has(machine) { :done } else { @latest_stage(machine, cluster) }
}

fn Orders.latest_stage(self, machine: Machine, cluster: Cluster) -> Stage {
  if @waiting.has(machine) { return :waiting }
  if machine is :server(side) and cluster.server(side).disk.is_new() { :copying } else { :done }
}

fn Simulation.advance_orders(edit self) {
  claim if (old @orders).waiting.is_empty() { identical(self, old self) }
  claim @keeps_crashes_of(old self)
  claim if old @is_quiet() { @is_quiet() and @keeps_heartbeats_of(old self) }
  claim @respects_age_since(old self)

  if @orders.waiting.is_empty() { return }

  // The timeline shows a change of membership before what an order does about it.
  @journal.watch_log(@now, @cluster)
  for machine in copy @orders.waiting {
    // A stop needs a running device, so a later swap gives an older order nothing that it lacked.
    invariant @stopped is none or @stopped == old @stopped or not @down.has(:device)

    match machine {
      :server(side) => @advance_order(if @must_give_way(side) { side.other() } else { side })
      :device => @advance_device_order()
    }
  }
}

// Says whether an older order could stop its server too. That one has had its turn, but the device
// may have been swapped since.
fn Simulation.must_give_way(self, side: Side) -> Bool {
  @should_stop(side) and @should_stop(side.other()) and @orders.is_ahead(side.other(), side)
}

// No server has been stopped while an older order could have stopped the other one.
spec fn Simulation.respects_age_since(self, before: Simulation) -> Bool {
  if @stopped is some(side) and @stopped != before.stopped {
    not (@orders.is_ahead(side.other(), side) and @could_spare(side.other()))
  }
}

// The log could spare this server, if no order had stopped the other.
spec fn Simulation.could_spare(self, side: Side) -> Bool {
  @cluster.membership() is :both(_)
    and not (@down.has(:server(:a)) or @down.has(:server(:b)) or @down.has(:device))
    and not @cuts.has((:server(side.other()), :device))
    and @cluster.server(side.other()).disk.log == @cluster.committed
}

fn Simulation.advance_device_order(edit self) {
  claim @keeps_crashes_of(old self)
  claim if old @is_quiet() { @is_quiet() and @keeps_heartbeats_of(old self) }

  // The order swaps the device just when no member lacks what it voted for. The new one runs.
  claim if old @cluster.has_saved_votes() {
    @cluster.device_generation == old @cluster.device_generation + 1
      and @is_up(:device)
      and not @orders.waiting.has(:device)
  } else {
    identical(self, old self)
  }

  if not @cluster.can_spare_device() { return }

  @cluster.replace_device()
  @journal.note_new_device(@now)
  @power_on(:device)
  @orders.mark_swapped(:device)
}

fn Simulation.advance_order(edit self, side: Side) {
  claim @keeps_crashes_of(old self)

  // An order stops only its own server, and only while the other holds the whole committed log.
  claim if @stopped is some(each) and each != old @stopped {
    each == side and @cluster.server(side.other()).disk.log == @cluster.committed
  }

  // It leaves a member stopped only while the other server is a running member.
  claim if @stopped == side and @cluster.membership().has(side) {
    @cluster.membership() is :both(_) and not @down.has(:server(side.other()))
  }

  // Voted out or not, it's never left stopped while the other runs and can't reach the device.
  claim if @stopped == side and @is_up(:server(side.other())) {
    not @down.has(:device) and not @cuts.has((:server(side.other()), :device))
  }

  // It destroys a disk only while the other server is running, and then the new machine runs too.
  claim @cluster.generation(side.other()) == old @cluster.generation(side.other())
  claim if @cluster.generation(side) != old @cluster.generation(side) {
    @is_up(:server(:a)) and @is_up(:server(:b))
  }

  if @can_swap(side) {
    @swap(side)
  } else if @should_stop(side) {
    @stopped = side
    @journal.note(@now, :stopped(side))
  } else if @should_start_again(side) {
    @stopped = none
    @cluster.restart(side)
    @journal.note(@now, :started_again(side))
  }
}

fn Simulation.should_stop(self, side: Side) -> Bool {
  @is_running_member(side)
    and @has_quorum_without(side)
    and @cluster.server(side.other()).disk.log.size == @cluster.committed.size
}

fn Simulation.should_start_again(self, side: Side) -> Bool {
  if @stopped != side { return false }
  if @cluster.membership().has(side) { return not @has_quorum_without(side) }

  // It has been voted out, and the other server can now learn that only from this one.
  @is_up(:server(side.other())) and not @can_swap(side) and not @reaches_device(side.other())
}

fn Simulation.is_running_member(self, side: Side) -> Bool {
  @is_up(:server(side)) and @cluster.membership().has(side)
}

// Says whether the other server and the device could vote this one out.
fn Simulation.has_quorum_without(self, side: Side) -> Bool {
  @is_running_member(side.other()) and @reaches_device(side.other())
}

fn Simulation.reaches_device(self, side: Side) -> Bool {
  @is_up(:device) and not @cuts.has((:server(side), :device))
}

fn Simulation.can_swap(self, side: Side) -> Bool {
  @is_up(:server(side.other())) and @cluster.server(side.other()).is_sole_member()
}

fn Simulation.swap(edit self, side: Side) {
  proved require @can_swap(side)

  @cluster.replace(side)
  @power_on(:server(side))
  @orders.mark_swapped(:server(side))
  @journal.note(@now, :replaced(side))
}
