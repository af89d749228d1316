// When `settle` stops: once the cluster is at rest, or once it has got no further for too long.
part of simulation

// `settle` gives up after this many ticks with no progress, plus this many times the delay.
const base_idle_ticks = 1000
const idle_delays = 20

// Runs until the cluster is at rest, or until no entry has got any further for a long time. That
// time suits the present delay, so it starts only when what was sent under a longer one has
// arrived.
fn Simulation.settle(edit self) {
  claim if old @will_let_device_sleep(old @now) { @will_let_device_sleep(@now) }
  claim @keeps_crashes_of(old self)

  slow_until = @network.last_slow_arrival() else @now
  var idle_ticks = 0
  while not @is_at_rest() and idle_ticks < @max_idle_ticks() {
    invariant @keeps_crashes_of(old self)

    before = @progress()
    @tick()
    idle_ticks = if @progress() > before or @now <= slow_until { 0 } else { idle_ticks + 1 }
  }

  if not @is_at_rest() { @journal.note(@now, :stalled) }
}

fn Simulation.max_idle_ticks(self) -> Int {
  base_idle_ticks + idle_delays * Int(@network.max_delay)
}

fn Simulation.progress(self) -> Int {
  @cluster.desk.confirmed + progress_on(@cluster.a.disk) + progress_on(@cluster.b.disk)
}

// Membership changes don't count, since on a bad enough network they never stop. A new machine's
// copy does, since it may have a long way to go between two entries.
fn progress_on(disk: Disk) -> Int {
  disk.entry_count() + if disk.is_copying() { disk.log.size } else { 0 }
}

// Says whether every entry is logged, every order is done or has failed, the members are just the
// servers that the leader can reach, they hold the whole log, the device holds no vote, and nothing
// is under way that would change that.
fn Simulation.is_at_rest(self) -> Bool {
  membership = @cluster.membership()
  leader = membership.leader()
  can_reach_peer = @is_up(:server(leader.other())) and not @cuts.has((:server(:a), :server(:b)))
  @cluster.desk.offer() is none
    and @orders.are_finished()
    and @is_up(:server(leader))
    and membership.has(leader.other()) == can_reach_peer
    and Side.all.all(side => not membership.has(side) or @is_member_at_rest(side))
    and @cluster.device.cells.all(cell => cell is :open(_))
    and not @cluster.wire.any((_, message) => @is_news(message) and @can_arrive(message))
}

fn Simulation.is_member_at_rest(self, side: Side) -> Bool {
  // It has to last until the next heartbeat. If the network is too slow to be sure of that, it's
  // enough that it has just heard one.
  ticks = min(Int(@network.max_delay), server.patience_ticks - 2)
  member = @cluster.server(side)
  member.disk.log.size == @cluster.committed.size and member.stays_idle(ticks)
}

// Says whether a message could still change something, though the members are at rest.
fn Simulation.is_news(self, message: Message) -> Bool {
  match message {
    // The device would vote in a slot that has been decided without it.
    :to_device(_, _, :accept(slot, _)) => slot >= @cluster.device.forgotten
    // A removed server would learn a slot.
    :from_device(to, _, :outcome(slot, _)) => slot == @cluster.server(to).disk.log.size
    // A lone server would let its peer back in, though the peer has stopped since it sent this.
    :to_peer(to, _, saved, _) =>
      @cluster.membership() == :alone(to) and saved == @cluster.committed.size
    else => false
  }
}
