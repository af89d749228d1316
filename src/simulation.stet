// Runs a cluster in ticks, over a network that can fail, with machines that can crash. Its parts
// have the rules of orders and of `settle`.
import ./cluster { Cluster }
import ./journal { Journal }
import ./network { Network }
import ./protocol { Machine, Message, Side }
import ./script { Step }
import ./server { Disk, Duty }

part orders, settle, proofs/sleeping_device

pub type Simulation {
  pub readonly cluster: Cluster,
  pub readonly now: Size = 0,
  pub readonly journal: Journal,
  pub readonly orders: Orders,
  network: Network,
  down: Set<Machine> = Set(),  // what the script has crashed
  stopped: Side? = none,  // the server that an order has stopped, and may start again
  cuts: Set<(Machine, Machine)> = Set(),  // each in both directions
}
  // The journal's storage figures are the device's own, and its peak never falls.
  claim @journal.storage.measures(@cluster.device) and @journal.peak.covers(@journal.storage)
  claim every method { @journal.peak.covers(old @journal.peak) }
  claim @journal.peak.votes <= 2 and @journal.peak.entries <= 4

fn Simulation.new(seed: u64) -> Simulation {
  Simulation {
    cluster: Cluster.new(),
    journal: Journal.new(),
    orders: Orders.new(),
    network: Network.new(seed),
  }
}

// The step leaves both servers up and their link whole, with no loss, no delay of 20 or more and no
// order to replace one.
pub spec fn is_harmless(step: Step) -> Bool {
  match step {
    :crash(machine) | :replace(machine) => machine is not :server(_)
    :cut(one, other) => one is not :server(_) or other is not :server(_)
    :loss(percent) => percent == 0
    :delay(ticks) => ticks < 20
    :log(_) | :restart(_) | :heal(_, _) | :duplicates(_) | :wait(_) | :settle => true
  }
}

// Takes each step, and then lets the cluster settle.
pub fn Simulation.play(seed: u64, steps: [Step]) -> Simulation {
  // If every step is harmless, the device is never woken.
  claim if every step in steps { is_harmless(step) } {
    result.journal.device_messages == 0 and result.cluster.leaves_device_alone()
  }

  var simulation = Simulation.new(seed)
  for index, step in steps {
    invariant if every done in steps[..index] { is_harmless(done) } {
      simulation.will_let_device_sleep(simulation.now)
    }

    simulation.apply(step)
  }

  simulation.apply(:settle)
  simulation
}

fn Simulation.apply(edit self, step: Step) {
  // A restarted server keeps its disk, and nothing else.
  claim if step is :restart(:server(side)) {
    @cluster.server(side).is_fresh()
      and @cluster.server(side).disk == (old @cluster).server(side).disk
  }

  // Each failure starts with its own step, and lasts until the step that ends it. A crash also ends
  // when the machine is replaced.
  claim every machine: Machine {
    @down.has(machine)
      == (step == :crash(machine)
        or (step != :restart(machine) and (old self).stays_down(machine, @cluster)))
  }

  claim every one: Machine {
    every other: Machine {
      is_cut = step == :cut(one, other) or step == :cut(other, one)
      is_healed = step == :heal(one, other) or step == :heal(other, one)
      @cuts.has((one, other)) == (is_cut or ((old @cuts).has((one, other)) and not is_healed))
    }
  }

  claim @network.loss == if step is :loss(percent) { percent } else { old @network.loss }
  claim @network.duplicates
    == if step is :duplicates(percent) { percent } else { old @network.duplicates }
  claim @network.max_delay == if step is :delay(ticks) { ticks } else { old @network.max_delay }

  // Nothing reaches a stopped machine, or crosses a cut link.
  claim before Cluster.deliver(cluster, id) {
    (from, to) = cluster.wire[id].ends()
    if to is :machine(recipient) {
      not (old self).stays_down(recipient, cluster)
        and not (from is :machine(sender) and (old @cuts).has((sender, recipient)))
    }
  }

  // The peak covers what the device held after each message, even if the next made it forget that.
  claim every Cluster.deliver(cluster, _) returned _ { @journal.peak.has_room_for(cluster.device) }

  claim if old @will_let_device_sleep(old @now) and is_harmless(step) {
    @will_let_device_sleep(@now)
  }

  if step is not (:log(_) | :wait(_) | :settle) { @journal.note(@now, :scripted(step)) }
  match step {
    :log(entry) => @cluster.write(entry)
    :crash(machine) => {
      @down.add(machine)
      if @is_stopped_by_order(machine) { @stopped = none }
    }
    :restart(machine) => {
      @power_on(machine)
      if machine is :server(side) { @cluster.restart(side) }
    }
    :replace(machine) => @orders.give(machine, @down.has(machine))
    :cut(one, other) => @cuts.extend([(one, other), (other, one)])
    :heal(one, other) => @cuts.retain(link => link != (one, other) and link != (other, one))
    :loss(percent) => @network.loss = percent
    :duplicates(percent) => @network.duplicates = percent
    :delay(ticks) => @network.max_delay = ticks
    :wait(ticks) => for _ in 0..ticks {
      invariant @keeps_crashes_of(old self)

      @tick()
    }
    :settle => @settle()
  }
}

pub fn Simulation.is_up(self, machine: Machine) -> Bool {
  not @down.has(machine) and not @is_stopped_by_order(machine)
}

fn Simulation.is_stopped_by_order(self, machine: Machine) -> Bool {
  machine is :server(side) and @stopped == side
}

// The script has crashed this machine, and in that later cluster it hasn't been replaced.
spec fn Simulation.stays_down(self, machine: Machine, later: Cluster) -> Bool {
  @down.has(machine) and match machine {
    :server(side) => later.generation(side) == @cluster.generation(side)
    :device => later.device_generation == @cluster.device_generation
  }
}

// Only a swap has changed what the script had crashed.
spec fn Simulation.keeps_crashes_of(self, before: Simulation) -> Bool {
  @cluster.generation(:a) >= before.cluster.generation(:a)
    and @cluster.generation(:b) >= before.cluster.generation(:b)
    and @cluster.device_generation >= before.cluster.device_generation
    and every machine: Machine { @down.has(machine) == before.stays_down(machine, @cluster) }
}

fn Simulation.power_on(edit self, machine: Machine) {
  _ = @down.swap_remove(machine)
  if @is_stopped_by_order(machine) { @stopped = none }
}

fn Simulation.can_arrive(self, message: Message) -> Bool {
  // The desk never stops, and its links can't be cut.
  match message.ends() {
    (_, :desk) => true
    (:desk, :machine(to)) => @is_up(to)
    (:machine(from), :machine(to)) => @is_up(to) and not @cuts.has((from, to))
  }
}

fn Simulation.tick(edit self) {
  claim if old @will_let_device_sleep(old @now) { @will_let_device_sleep(@now) }
  claim @keeps_crashes_of(old self)

  @now += 1
  first_id = @cluster.sent_count

  // The orders answer the script's last step before a message can overtake it, and they see what a
  // server has learned before it can act on that.
  @advance_orders()
  @take_arrivals()
  @orders.finish_copies(@cluster)
  @advance_orders()
  spec heard = self
  @give_turn(:a)
  @give_turn(:b)

  // Each server has sent a new heartbeat, and the older ones are still on the wire.
  prove if old @will_let_device_sleep(old @now) {
    @has_sent_word(:a, first_id) and @has_sent_word(:b, first_id)
  }

  prove every side: Side {
    every id: Int {
      if heard.cluster.is_word_for(side, id) { @cluster.is_word_for(side, id) }
    }
  }

  @journal.watch_servers(@now, @cluster)
  @dispatch(first_id)

  // The new heartbeats will be in time even for a server that has only just heard one.
  prove if old @will_let_device_sleep(old @now) {
    @will_hear(:a, @now + 19) and @will_hear(:b, @now + 19)
  }
}

fn Simulation.take_arrivals(edit self) {
  // Nothing reaches a machine that an order has stopped.
  claim before Cluster.deliver(cluster, id) {
    if cluster.wire[id].ends().1 is :machine(:server(side)) { old @stopped != side }
  }

  claim @cluster.sent_count >= old @cluster.sent_count and @cluster.has_machines_of(old @cluster)
  claim if old @will_let_device_sleep(old @now - 1) {
    @will_let_device_sleep(@now - 1) and @has_tick_to_spare(:a) and @has_tick_to_spare(:b)
  }

  while @network.next_arrival(@now) is some(arrival) {
    invariant if old @will_let_device_sleep(old @now - 1) { @will_let_device_sleep(@now - 1) }
    invariant @cluster.has_machines_of(old @cluster)

    if @can_arrive(@cluster.wire[arrival.id]) { @deliver(arrival.id) }
    if arrival.is_last { @cluster.discard(arrival.id) }

    // Taken one at a time, these spare the prover a long search.
    prove if old @will_let_device_sleep(old @now - 1) { @has_let_device_sleep() }
    prove if old @will_let_device_sleep(old @now - 1) { @is_in_touch(:a, @now - 1) }
    prove if old @will_let_device_sleep(old @now - 1) { @is_in_touch(:b, @now - 1) }
  }
}

fn Simulation.give_turn(edit self, side: Side) {
  claim identical(self, Simulation { ..old self, cluster: @cluster })
  claim @cluster.keeps_wire_of(old @cluster)
  claim @cluster.silence(side.other()) == old @cluster.silence(side.other())
  claim if old @has_tick_to_spare(side) {
    @cluster.leaves_device_alone()
      and @cluster.silence(side) == old @cluster.silence(side) + 1
      and @has_sent_word(side, old @cluster.sent_count)
  }

  @cluster.offer_entries(side)
  if not @is_up(:server(side)) { return }
  for index, duty in Duty.all {
    invariant @cluster.keeps_wire_of(old @cluster)
    invariant @cluster.silence(side.other()) == old @cluster.silence(side.other())
    invariant if old @has_tick_to_spare(side) {
      @cluster.leaves_device_alone()
        and @cluster.silence(side) == old @cluster.silence(side) + min(index, 1)
        and (index <= Int(Duty.update_peer) or @has_sent_word(side, old @cluster.sent_count))
    }

    @cluster.perform(side, duty)
  }
}

// Hands the network the messages that were sent in this tick.
fn Simulation.dispatch(edit self, first_id: Size) {
  claim if old @network.loss == 0 {
    identical(@cluster, old @cluster) and every id in first_id..@cluster.sent_count {
      any arrival in @network.pending() {
        arrival.id == id and arrival.tick <= @now + @network.max_delay
      }
    }
  }

  claim every arrival in old @network.pending() { @network.pending().has(arrival) }
  claim @cluster.has_machines_of(old @cluster)

  for id in first_id..@cluster.sent_count {
    if not @network.carry(id, @now) { @cluster.discard(id) }
  }
}

fn Simulation.deliver(edit self, id: Size) {
  claim every Cluster.deliver(cluster, _) returned _ { @journal.peak.has_room_for(cluster.device) }
  claim @cluster.keeps_wire_of(old @cluster)
  claim if old @has_let_device_sleep() { @has_let_device_sleep() }
  claim every side: Side {
    @cluster.silence(side)
      == if (old @cluster).is_word_for(side, id) { 0 } else { old @cluster.silence(side) }
  }

  is_for_device = @cluster.wire[id] is :to_device(_, _, _)
  @journal.count_delivery(@cluster.wire[id])
  @cluster.deliver(id)
  if is_for_device {
    @journal.watch_votes(@now, @cluster.device)
    @journal.measure_storage(@cluster.device)
  }
}
