// Why a run of harmless steps never wakes the device: each server sends a heartbeat in every tick,
// so one is always due at its peer before that peer's patience runs out.
part of simulation

// Nothing is in force that can keep the servers apart. Every harmless step leaves that so.
spec fn Simulation.is_unharmed(self) -> Bool {
  (every order in @orders.unfinished { order.machine is not :server(_) })
    and @stopped is none
    and not @down.has(:server(:a))
    and not @down.has(:server(:b))
    and not @cuts.has((:server(:a), :server(:b)))
    and not @cuts.has((:server(:b), :server(:a)))
    and @network.loss == 0
    and @network.max_delay <= 19
}

// The run is unharmed, and the device has had no message, nor is one on its way.
spec fn Simulation.has_let_device_sleep(self) -> Bool {
  @is_unharmed() and @cluster.leaves_device_alone() and @journal.device_messages == 0
}

// Neither server has changed, and the same messages are on their way.
spec fn Simulation.keeps_heartbeats_of(self, before: Simulation) -> Bool {
  identical(@network, before.network)
    and identical(@cluster.a, before.cluster.a)
    and identical(@cluster.b, before.cluster.b)
    and identical(@cluster.wire, before.cluster.wire)
    and @cluster.sent_count == before.cluster.sent_count
}

// A message from its peer will reach this server by that tick.
spec fn Simulation.will_hear(self, side: Side, deadline: Int) -> Bool {
  any arrival in @network.pending() {
    arrival.tick <= deadline and @cluster.is_word_for(side, arrival.id)
  }
}

// The server will hear again in time, given that it has counted its silence up to this tick.
spec fn Simulation.is_in_touch(self, side: Side, tick: Int) -> Bool {
  silence = @cluster.silence(side)
  silence == 0 or @will_hear(side, tick + 20 - silence)
}

// The device has slept so far, and each server will hear its peer before it would wake the device.
// This is what the proof carries from one tick to the next.
spec fn Simulation.will_let_device_sleep(self, tick: Int) -> Bool {
  @has_let_device_sleep() and @is_in_touch(:a, tick) and @is_in_touch(:b, tick)
}

// The device has slept so far, and the server can count one more tick without losing its peer.
spec fn Simulation.has_tick_to_spare(self, side: Side) -> Bool {
  @has_let_device_sleep() and @cluster.silence(side) < 19
}

// The server has sent its peer a message with this id or a later one.
spec fn Simulation.has_sent_word(self, side: Side, first_id: Int) -> Bool {
  any id in first_id..@cluster.sent_count { @cluster.is_word_for(side.other(), id) }
}
