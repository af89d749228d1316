// Sends 1,000 messages at tick 0, and returns what has arrived by tick 100.
fn arrivals(take network: Network) -> List<Arrival> {
  var used = network, arrived = List<Arrival>()
  for id in 0..1000 { _ = used.carry(id, 0) }
  expect used.next_arrival(0) is none
  while used.next_arrival(100) is some(arrival) { arrived.push(arrival) }
  arrived
}

test "by default every message arrives once, within three ticks, and not in order" {
  arrived = arrivals(Network.new(1))
  expect arrived.map(arrival => arrival.id).sorted() == List.filled_by(1000, id => Size(id))
  expect arrived.map(arrival => arrival.tick).is_sorted()
  expect arrived[0].tick == 1 and arrived[999].tick == 3
  expect not arrived.map(arrival => arrival.id).is_sorted()
}

test "messages are lost at the given rate" {
  expect 650 < arrivals(Network { ..Network.new(1), loss: 30 }).size < 750
  expect arrivals(Network { ..Network.new(1), loss: 100 }).is_empty()
}

test "of a message's two copies, the later is marked as the last" {
  var seen = Set<Size>()
  arrived = arrivals(Network { ..Network.new(1), duplicates: 100 })
  expect arrived.size == 2000
  for arrival in arrived {
    expect arrival.is_last == seen.has(arrival.id)
    seen.add(arrival.id)
  }
}
