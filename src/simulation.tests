import ./journal { Storage }

const a: Node = :server(:a)
const b: Node = :server(:b)

fn Simulation.logged(self) -> List<Text> {
  @cluster.committed.flat_map(decree => decree.batch.entries)
}

test "the log keeps going whichever machine crashes, and whenever" (seed: u64) {
  (node, ticks) = (each(a, b, Node.device), each(0..12))
  simulation = Simulation.play(seed, [:log("pump"), :wait(u32(ticks)), :crash(node), :log("valve")])
  expect simulation.logged() == ["pump", "valve"] and simulation.is_at_rest()
}

test "the log keeps going whichever link is cut" (seed: u64) {
  (one, other) = each((a, b), (a, Node.device), (Node.device, b))
  simulation = Simulation.play(seed, [:log("pump"), :wait(4), :cut(one, other), :log("valve")])
  expect simulation.logged() == ["pump", "valve"] and simulation.is_at_rest()
}

test "a healed link lets the removed server back in" (seed: u64) {
  simulation = Simulation.play(seed, [:cut(a, b), :settle, :log("pump"), :settle, :heal(b, a)])
  expect simulation.cluster.committed.size == 3 and simulation.cluster.membership() is :both(_)
}

test "the servers can fail in turn, if the first has rejoined" (seed: u64) {
  simulation = Simulation.play(seed, [
    :crash(a),
    :log("pump"),
    :settle,
    :restart(a),
    :settle,
    :crash(b),
    :log("valve"),
  ])

  expect simulation.logged() == ["pump", "valve"] and simulation.cluster.membership() == :alone(:a)
}

test "settling gives up when there's no quorum" {
  simulation = Simulation.play(1, [:crash(b), :crash(:device), :log("pump")])
  expect simulation.logged().is_empty() and simulation.now == 1060
}

test "entries get through a bad network" (seed: u64) {
  weather: Step = each(Step.loss(50), :duplicates(100), :delay(60))
  simulation = Simulation.play(seed, [
    weather,
    :log("pump"),
    :wait(30),
    :crash(:device),
    :log("valve"),
    :wait(100),
    :restart(:device),
  ])
  expect simulation.logged() == ["pump", "valve"]
}

test "the device gets no message at all while nothing fails" (seed: u64, count: u8) {
  simulation = Simulation.play(seed, List.filled(count, Step.log("pump")) + [:wait(200)])
  expect simulation.logged().size == count and simulation.journal.device_messages == 0
}

test "the device's peak is one batch and one removal, however much is logged" (seed: u64) {
  simulation = Simulation.play(seed, [Step.crash(b)] + List.filled(100, Step.log("pump")))
  expect simulation.logged().size == 100
  expect simulation.journal.peak == Storage { votes: 2, entries: 4, text_bytes: 16 }
  expect simulation.journal.storage == Storage {}
}
