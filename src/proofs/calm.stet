// Why a run of harmless steps never wakes the device: each server sends a heartbeat in every tick,
// so one is always due at its peer before that peer's patience runs out.
part of simulation

// Nothing that can keep the servers apart has happened.
spec fn Simulation.is_fair(self) -> Bool {
  (every order in @orders.unfinished { order.machine is not :server(_) })
    and @stopped is none
    and not @down.has(:server(:a))
    and not @down.has(:server(:b))
    and not @cuts.has((:server(:a), :server(:b)))
    and not @cuts.has((:server(:b), :server(:a)))
    and @network.loss == 0
    and @network.max_delay <= 19
}

spec fn Simulation.is_quiet(self) -> Bool {
  @is_fair() and @cluster.leaves_device_alone() and @journal.device_messages == 0
}

// Neither server has changed, and the same messages are on their way.
spec fn Simulation.keeps_heartbeats_of(self, before: Simulation) -> Bool {
  identical(@network, before.network)
    and identical(@cluster.a, before.cluster.a)
    and identical(@cluster.b, before.cluster.b)
    and identical(@cluster.wire, before.cluster.wire)
    and @cluster.sent_count == before.cluster.sent_count
}

// A message from its peer will reach this server by that tick.
spec fn Simulation.will_hear(self, side: Side, deadline: Int) -> Bool {
  any arrival in @network.pending() {
    arrival.tick <= deadline and @cluster.is_word_for(side, arrival.id)
  }
}

// The server will hear again in time, given that it has counted its silence up to this tick.
spec fn Simulation.is_in_touch(self, side: Side, tick: Int) -> Bool {
  silence = @cluster.silence(side)
  silence == 0 or @will_hear(side, tick + 20 - silence)
}

spec fn Simulation.is_calm(self, tick: Int) -> Bool {
  @is_quiet() and @is_in_touch(:a, tick) and @is_in_touch(:b, tick)
}

// The server can count one more tick without losing its peer.
spec fn Simulation.is_ready(self, side: Side) -> Bool {
  @is_quiet() and @cluster.silence(side) < 19
}

spec fn Simulation.has_sent_word(self, side: Side, first_id: Int) -> Bool {
  any id in first_id..@cluster.sent_count { @cluster.is_word_for(side.other(), id) }
}
