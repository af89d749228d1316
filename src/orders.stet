// The orders to replace a machine: how far each has got, whose turn it is, and when an order stops
// its server, starts it again or makes the swap.
part of simulation

pub type Stage =
  | waiting  // it hasn't had its swap
  | copying  // its new server doesn't yet hold the slot that lets it in
  | done     // its new server got that slot, or its new device is in
  | failed   // its new server crashed while copying, and another order was taken

// `number` counts the orders that were taken before this one.
pub data Order { number: Size, machine: Machine, stage: Stage }

// Each order that wasn't ignored is in one of these lists. A tick looks only at the first.
pub type Orders {
  unfinished: List<Order> = [],  // waiting or copying, the oldest first
  finished: List<Order> = [],    // done or failed
}
  // The unfinished orders are in order of age, and no machine has two.
  claim every order in @unfinished { order.number < @finished.size + @unfinished.size }
  claim every i in 0..@unfinished.size {
    every j in 0..i {
      @unfinished[j].number < @unfinished[i].number
        and @unfinished[j].machine != @unfinished[i].machine
    }
  }

fn Orders.new() -> Orders { Orders {} }

// Returns every order, the oldest first.
pub fn Orders.all(self) -> List<Order> {
  (@finished + @unfinished).sorted_by(order => order.number)
}

pub fn Orders.are_finished(self) -> Bool { @unfinished.is_empty() }

// Takes an order, unless the machine has one that's unfinished. But if that one's new machine has
// crashed while it's copying, that order fails, and this one is taken.
fn Orders.give(edit self, machine: Machine, is_crashed: Bool) {
  if is_crashed and @has(machine, :copying) { @set_stage(machine, :failed) }
  if @unfinished.any(order => order.machine == machine) { return }

  @unfinished.push(Order { number: @finished.size + @unfinished.size, machine, stage: :waiting })
}

// Says whether the machine has an unfinished order at this stage.
fn Orders.has(self, machine: Machine, stage: Stage) -> Bool {
  @unfinished.any(order => order.machine == machine and order.stage == stage)
}

fn Orders.has_waiting(self) -> Bool { @unfinished.any(order => order.stage is :waiting) }

// Moves the machine's unfinished order on.
fn Orders.set_stage(edit self, machine: Machine, stage: Stage) {
  proved require stage is not :waiting

  // The other orders keep their places.
  claim @is_ahead(:a, :b) == (old @is_ahead(:a, :b) and machine is not :server(_))
  claim @is_ahead(:b, :a) == (old @is_ahead(:b, :a) and machine is not :server(_))

  index = @unfinished.find_where(order => order.machine == machine) else panic("it has no order")
  @unfinished[index].stage = stage
  if stage is :done | :failed { @finished.push(@unfinished.remove(index)) }
}

// Marks an order as done if its new server now holds the slot that lets it in.
fn Orders.finish_copies(edit self, cluster: Cluster) {
  claim every order in @unfinished { (old @unfinished).has(order) }

  while @unfinished.first_where(order => order.has_copied(cluster)) is some(order) {
    invariant every left in @unfinished { (old @unfinished).has(left) }

    @set_stage(order.machine, :done)
  }
}

fn Order.has_copied(self, cluster: Cluster) -> Bool {
  @stage is :copying and @machine is :server(side) and not cluster.server(side).disk.is_copying()
}

// Whose turn it is.

// Gives each waiting order a turn.
fn Simulation.advance_orders(edit self) {
  claim if not (old @orders).has_waiting() { identical(self, old self) }
  claim @keeps_crashes_of(old self)
  claim if old @has_let_device_sleep() {
    @has_let_device_sleep() and @keeps_heartbeats_of(old self)
  }

  claim @respects_age_since(old self)

  if not @orders.has_waiting() { return }

  // The timeline shows a change of membership before what an order does about it.
  @journal.watch_log(@now, @cluster)
  var first_number: Size = 0
  while @next_turn(first_number) is some(order) {
    // A stop needs a running device, so a later swap gives an older order nothing that it lacked.
    invariant @stopped is none or @stopped == old @stopped or not @down.has(:device)

    match order.machine {
      :server(side) => @advance_server_order(side)
      :device => @advance_device_order()
    }

    first_number = order.number + 1
  }
}

// Returns the order that goes next, when those before this number have had a turn.
//
// The waiting orders go by age. If the next could stop its server, but so could an older one, the
// turns go back to that one. That happens when the device has been swapped since its turn.
fn Simulation.next_turn(self, first_number: Size) -> Order? {
  next = try @orders.unfinished.first_where(order => {
    order.stage is :waiting and order.number >= first_number
  })

  older = @orders.unfinished.first_where(order => {
    order.number < next.number and @would_stop_its_server(order)
  })

  if older is not none and @would_stop_its_server(next) { older } else { next }
}

fn Simulation.would_stop_its_server(self, order: Order) -> Bool {
  order.stage is :waiting and order.machine is :server(side) and @should_stop(side)
}

// No server has been stopped while an older order could have stopped the other one.
spec fn Simulation.respects_age_since(self, before: Simulation) -> Bool {
  if @stopped is some(side) and @stopped != before.stopped {
    not (@orders.is_ahead(side.other(), side) and @could_spare(side.other()))
  }
}

// Both servers have an order waiting, and the first one's is the older.
spec fn Orders.is_ahead(self, first: Side, second: Side) -> Bool {
  @place_of(first) is some(one) and @place_of(second) is some(other) and one < other
}

spec fn Orders.place_of(self, side: Side) -> Int? {
  @unfinished.find_where(order => order.machine == :server(side) and order.stage is :waiting)
}

// The log could spare this server, if no order had stopped the other.
spec fn Simulation.could_spare(self, side: Side) -> Bool {
  @cluster.membership() is :both(_)
    and not (@down.has(:server(:a)) or @down.has(:server(:b)) or @down.has(:device))
    and not @cuts.has((:server(side.other()), :device))
    and @cluster.server(side.other()).disk.log == @cluster.committed
}

// A server's order.

fn Simulation.advance_server_order(edit self, side: Side) {
  claim @keeps_crashes_of(old self)

  // An order stops only its own server, and only while the other holds the whole committed log.
  claim if @stopped is some(each) and each != old @stopped {
    each == side and @cluster.server(side.other()).disk.log == @cluster.committed
  }

  // It leaves a member stopped only while the other server is a running member.
  claim if @stopped == side and @cluster.membership().has(side) {
    @cluster.membership() is :both(_) and not @down.has(:server(side.other()))
  }

  // Voted out or not, it's never left stopped while the other runs and can't reach the device.
  claim if @stopped == side and @is_up(:server(side.other())) {
    not @down.has(:device) and not @cuts.has((:server(side.other()), :device))
  }

  // It destroys a disk only while the other server is running, and then the new machine runs too.
  claim @cluster.generation(side.other()) == old @cluster.generation(side.other())
  claim if @cluster.generation(side) != old @cluster.generation(side) {
    @is_up(:server(:a)) and @is_up(:server(:b))
  }

  if @can_swap(side) {
    @swap(side)
  } else if @should_stop(side) {
    @stopped = side
    @journal.note(@now, :stopped(side))
  } else if @should_start_again(side) {
    @stopped = none
    @cluster.restart(side)
    @journal.note(@now, :started_again(side))
  }
}

// A running member is stopped once the other server has the whole log and could vote it out.
fn Simulation.should_stop(self, side: Side) -> Bool {
  @is_running_member(side)
    and @has_quorum_without(side)
    and @cluster.server(side.other()).disk.log.size == @cluster.committed.size
}

fn Simulation.should_start_again(self, side: Side) -> Bool {
  if @stopped != side { return false }
  if @cluster.membership().has(side) { return not @has_quorum_without(side) }

  // It has been voted out, and the other server can now learn that only from this one.
  @is_up(:server(side.other())) and not @can_swap(side) and not @reaches_device(side.other())
}

fn Simulation.is_running_member(self, side: Side) -> Bool {
  @is_up(:server(side)) and @cluster.membership().has(side)
}

// Says whether the other server and the device could vote this one out.
fn Simulation.has_quorum_without(self, side: Side) -> Bool {
  @is_running_member(side.other()) and @reaches_device(side.other())
}

fn Simulation.reaches_device(self, side: Side) -> Bool {
  @is_up(:device) and not @cuts.has((:server(side), :device))
}

// A disk is destroyed only once the other server is running, and has saved that it's alone.
fn Simulation.can_swap(self, side: Side) -> Bool {
  @is_up(:server(side.other())) and @cluster.server(side.other()).is_sole_member()
}

fn Simulation.swap(edit self, side: Side) {
  proved require @can_swap(side)

  @cluster.replace(side)
  @power_on(:server(side))
  @orders.set_stage(:server(side), :copying)
  @journal.note(@now, :replaced(side))
}

// The device's order.

fn Simulation.advance_device_order(edit self) {
  claim @keeps_crashes_of(old self)
  claim if old @has_let_device_sleep() {
    @has_let_device_sleep() and @keeps_heartbeats_of(old self)
  }

  // The order swaps the device just when no member lacks what it voted for. The new one runs.
  claim if old @cluster.has_saved_votes() {
    @cluster.device_generation == old @cluster.device_generation + 1
      and @is_up(:device)
      and not @orders.has(:device, :waiting)
  } else {
    identical(self, old self)
  }

  if not @cluster.can_spare_device() { return }

  @cluster.replace_device()
  @journal.note_new_device(@now)
  @power_on(:device)
  @orders.set_stage(:device, :done)
}
