// The rules of orders, a step or a tick at a time. order_reports.tests has whole reports under the
// same headings, and simulation.tests has the helpers that aren't here.
import random
import ./helpers { entries }
import ./journal { Event, Storage }

// What the orders have done, in order.
fn Simulation.order_events(self) -> List<Event> {
  @journal.events.filter_map(((_, event)) => {
    if event is :stopped(_) | :started_again(_) | :replaced(_) | :device_replaced {
      event
    } else {
      none
    }
  })
}

// The device votes B out at tick 23, and A would hear of it at tick 24.
const voted_out: List<Step> = [:delay(1), :replace(b), :wait(23)]

// The same, but the device's answer is dropped.
const voted_out_unheard: List<Step> =
  voted_out + [:cut(a, :device), :crash(a), :wait(1), :restart(a), :heal(a, :device)]

// B's order is copying, and can get no further until the link is healed.
const stuck_copying: List<Step> = [:crash(b), :settle, :cut(a, b), :replace(b), :wait(1)]

// The device has voted for an entry that B lacks, and A would hear of it in the next tick.
const voted_for_entry: List<Step> = [:delay(1), :crash(b), :log("pump"), :wait(27)]

// A server's order, from waiting to done.

test "an order goes ahead only as time passes, and takes no slot" {
  var simulation = after(1, [:log("pump"), :settle, :crash(b), :settle, :replace(b), :wait(0)])
  expect simulation.stages() == [(b, :waiting)] and simulation.cluster.b.disk.log.size == 1

  simulation.apply(:wait(1))
  expect simulation.stages() == [(b, :copying)] and simulation.cluster.b.disk.log.is_empty()
  expect simulation.is_up(b) and simulation.cluster.committed.size == 2
}

test "another order for a server is ignored until its first is done" {
  var simulation = after(1, [:crash(b), :settle, :cut(a, b), :replace(b), :replace(b), :wait(1)])
  simulation.apply_all([:replace(b), :heal(a, b), :settle])
  expect simulation.stages() == [(b, :done)] and simulation.cluster.b.disk.generation == 1

  simulation.apply(:replace(b))
  expect simulation.stages() == [(b, :done), (b, :waiting)]
}

test "after the swap, crash and restart act on the new machine, and cancel nothing" (seed: u64) {
  swapped: List<Step> = [:log("pump"), :settle, :crash(b), :settle, :replace(b), :wait(1)]
  var simulation = Simulation.play(seed, swapped + [:crash(b)])
  expect simulation.stages() == [(b, :copying)] and not simulation.is_up(b)

  simulation.apply_all([:restart(b), :settle])
  expect simulation.stages() == [(b, :done)] and simulation.cluster.b.disk.generation == 1
}

test "an order is done when the new machine holds its slot, even if it's out again by then" {
  var simulation = after(1, [:delay(1), :crash(b), :settle, :replace(b)])
  while simulation.cluster.membership() is :alone(_) { simulation.tick() }
  expect simulation.stages() == [(b, :copying)]

  simulation.apply_all([:crash(b), :wait(100), :restart(b)])
  while simulation.cluster.b.disk.log.size < 2 { simulation.tick() }
  expect simulation.stages() == [(b, :done)] and simulation.cluster.membership() == :alone(:a)
}

test "a half-copied log that says its server is alone doesn't get the other's disk destroyed" {
  history = [Step.crash(a)] + List.filled(300, Step.log("pump")) + [:settle, :restart(a), :settle]
  var simulation = after(1, history + [:crash(b), :settle, :replace(b)])
  while simulation.cluster.b.disk.log.size != 64 { simulation.tick() }
  expect simulation.cluster.b.disk.membership() == :alone(:b)

  simulation.apply_all([:crash(a), :replace(a), :settle])
  expect simulation.stages() == [(b, :copying), (a, :waiting)]
  expect simulation.cluster.a.disk.entry_count() == 300
}

test "either server is replaced while entries keep being committed" (seed: u64) {
  side = each(Side.all)
  var simulation =
    after(seed, List.filled(1000, Step.log("pump")) + [:wait(400), :replace(:server(side))])
  while simulation.stages() != [(:server(side), :done)] { simulation.tick() }
  expect simulation.logged().size < 1000
}

test "a vote that only the old machine had to clear is cleared all the same" {
  stranded: List<Step> = [:log("pump"), :crash(b), :wait(31), :cut(a, :device), :restart(b)]
  var simulation = Simulation.play(1, stranded)
  expect simulation.journal.storage.entries == 1

  simulation.apply_all([:replace(a), :settle])
  expect simulation.stages() == [(a, :done)] and simulation.journal.storage == Storage {}
}

test "orders that meet a flickering failure all finish, and then nothing changes" (seed: u64) {
  var rng = random.new(seed), simulation = Simulation.new(seed)
  swaps_device = each(false, true)
  for _ in 0..15 {
    for _ in 0..rng.between(1, 3) { simulation.apply(:replace(:server(Side.all[rng.below(2)]))) }
    simulation.apply(simulation.flicker(edit rng))
    if swaps_device { simulation.apply(:replace(:device)) }
    simulation.apply(:settle)
    expect simulation.stages().all(((_, stage)) => stage is :done)
    simulation.expect_no_change()
  }

  expect simulation.logged() == simulation.cluster.desk.entries
  expect not simulation.journal.events.any(((_, event)) => event is :stalled)
}

// Stopping a server.

test "a member is stopped just when the log can spare it, whichever machines and links have failed" {
  side = each(Side.all)
  (own, other): (Machine, Machine) = (:server(side), :server(side.other()))
  needed: List<Step> = [:crash(own), :crash(other), :crash(:device), :cut(other, :device)]
  not_needed: List<Step> = [:cut(a, b), :cut(own, :device)]
  failures = (needed + not_needed).filter(_ => each(false, true))
  simulation = after(1, failures + [:replace(:server(side)), :wait(1)])
  is_stopped = not failures.any(failure => needed.has(failure))
  expect simulation.order_events() == if is_stopped { [Event.stopped(side)] } else { [] }
  expect simulation.is_up(own) == not (is_stopped or failures.has(:crash(own)))
}

test "a member isn't stopped while the other lacks a committed slot" {
  // B has voted for the entry, and A doesn't hear of it.
  var simulation = after(1, [:delay(1), :log("pump"), :wait(3), :cut(a, b), :replace(b), :wait(10)])
  expect simulation.logged() == ["pump"] and simulation.order_events().is_empty()

  simulation.apply_all([:heal(a, b), :wait(5)])
  expect simulation.order_events() == [:stopped(:b)]
}

test "a restart starts a server that an order has stopped, and the order stops it again" {
  var simulation = after(1, [:replace(b), :wait(5), :restart(b)])
  expect simulation.is_up(b)
  simulation.apply(:settle)
  expect simulation.order_events() == [:stopped(:b), :stopped(:b), :replaced(:b)]
}

test "a machine that an order has stopped hears nothing and does nothing" (seed: u64) {
  var simulation = after(seed, [:wait(10), :replace(b), :log("pump")])
  before = copy simulation.cluster.b
  simulation.apply(:wait(20))
  expect simulation.cluster.b == before
}

// Starting it again.

test "an order starts its server again when the quorum is lost, unless the script has crashed it" {
  (failure, repair) = each(
    (Step.crash(a), Step.restart(a)),
    (Step.crash(:device), Step.restart(:device)),
    (Step.cut(:device, a), Step.heal(a, :device)),
  )

  is_crashed = each(false, true)
  var simulation = after(1, [:replace(b), :wait(5)])
  if is_crashed { simulation.apply(:crash(b)) }
  simulation.apply_all([failure, :log("pump"), :settle])
  expect simulation.order_events().has(:started_again(:b)) == not is_crashed
  expect simulation.is_up(b) == not is_crashed
  expect simulation.logged().is_empty() == is_crashed

  simulation.apply_all([repair, :settle])
  expect simulation.stages() == [(b, :done)] and simulation.logged() == ["pump"]
}

test "a server that's started again remembers only its disk" {
  var simulation = after(1, [:crash(:device), :cut(a, b), :wait(30), :restart(:device)])
  expect not simulation.cluster.b.hears_peer()
  simulation.apply_all([:replace(b), :wait(1), :crash(:device), :wait(1)])
  expect simulation.order_events() == [:stopped(:b), :started_again(:b)]
  expect simulation.cluster.b.hears_peer()
}

test "an order starts its server again if that server's last request votes the other out" {
  // B's request to remove A leaves at tick 22.
  asked: List<Step> = [:delay(1), :cut(a, b), :cut(a, :device), :wait(22), :heal(a, :device)]
  var simulation = Simulation.play(1, asked + [:replace(b), :log("pump")])
  expect simulation.order_events() == [:stopped(:b), :started_again(:b)]
  expect simulation.cluster.membership() == :alone(:b) and simulation.logged() == ["pump"]

  simulation.apply_all([:heal(a, b), :settle])
  expect simulation.stages() == [(b, :done)]
}

test "the other's crash starts a server again up to the tick that votes it out, and not after" {
  ticks = u32(each(1..24))
  var simulation = after(1, [:delay(1), :replace(b), :wait(ticks)])
  is_member = simulation.cluster.membership().has(:b)
  expect is_member == (ticks < 23)
  simulation.apply_all([:crash(a), :wait(100)])
  expect simulation.is_up(b) == is_member and simulation.stages() == [(b, :waiting)]
}

test "a server that votes for its own removal is swapped before it can be let back in" {
  // A has the device's promise, and proposes the removal at tick 22.
  simulation = Simulation.play(1, [:delay(1), :replace(b), :wait(22), :crash(:device)])
  expect simulation.order_events() == [:stopped(:b), :started_again(:b), :replaced(:b)]
  expect simulation.stages() == [(b, :done)]
}

test "the log keeps going if the device or a link to it fails during a replacement" (seed: u64) {
  side = each(Side.all)
  failure: Step = each(Step.crash(:device), :cut(:server(side.other()), :device))
  for ticks in 0..50 {
    start: List<Step> = [:log("pump"), :replace(:server(side)), :wait(u32(ticks))]
    var simulation = after(seed, start + [failure, :log("valve"), :wait(150)])
    expect simulation.logged() == ["pump", "valve"]
  }
}

test "a server that's voted out is started again if the other can't learn that from the device" {
  failure: Step = each(Step.crash(:device), :cut(a, :device), :cut(:device, a))
  start = each(voted_out, voted_out_unheard)
  simulation = Simulation.play(1, start + [failure, :log("pump")])
  expect simulation.order_events() == [:stopped(:b), :started_again(:b), :replaced(:b)]
  expect simulation.logged() == ["pump"] and simulation.stages() == [(b, :done)]
}

test "a server that's voted out stays stopped while the other can reach the device" {
  failure: Step = each(Step.cut(b, :device), :cut(a, b), :restart(:device), :loss(100))
  simulation = after(1, voted_out_unheard + [failure, :wait(100)])
  expect not simulation.order_events().has(:started_again(:b))
}

test "a server that's voted out isn't started again if the script has crashed it" {
  var simulation = Simulation.play(1, voted_out + [:crash(b), :cut(a, :device), :log("pump")])
  expect simulation.logged().is_empty() and not simulation.is_up(b)

  simulation.apply_all([:heal(a, :device), :settle])
  expect simulation.logged() == ["pump"] and simulation.stages() == [(b, :done)]
}

test "a server that's voted out is started again only once the other is running" {
  var simulation = Simulation.play(1, voted_out + [:crash(a), :crash(:device), :log("pump")])
  expect simulation.order_events() == [:stopped(:b)]

  simulation.apply_all([:restart(a), :settle])
  expect simulation.order_events() == [:stopped(:b), :started_again(:b), :replaced(:b)]
  expect simulation.logged() == ["pump"]
}

// A new server that crashes while copying.

test "a repeated order is taken only while the script has left the new machine crashed" {
  choices: List<Step> = [:crash(b), :restart(b), :crash(a), :crash(:device), :wait(50)]
  steps: List<Step> = [each(choices), each(choices), each(choices)]
  simulation = after(1, stuck_copying + steps + [:replace(b), :replace(b)])
  if steps.filter(step => step == :crash(b) or step == :restart(b)).last() == :crash(b) {
    expect simulation.stages() == [(b, :failed), (b, :waiting)]
  } else {
    expect simulation.stages() == [(b, :copying)]
  }
}

test "a new machine that crashes once it holds its slot has failed no order" {
  simulation = Simulation.play(1, [:replace(b), :settle, :crash(b), :replace(b)])
  expect simulation.stages() == [(b, :done), (b, :done)]
}

test "an order stays failed though its machine gets in, and the next one stops that machine" {
  var simulation = after(1, [:delay(1), :crash(b), :settle, :replace(b)])
  while simulation.cluster.membership() is :alone(_) { simulation.tick() }
  simulation.apply_all([
    :crash(:device),
    :crash(b),
    :replace(b),
    :restart(b),
    :log("pump"),
    :settle,
  ])

  expect simulation.logged() == ["pump"] and simulation.cluster.b.disk.entry_count() == 1
  expect simulation.stages() == [(b, :failed), (b, :waiting)]

  simulation.apply_all([:restart(:device), :settle])
  expect simulation.order_events() == [:replaced(:b), :stopped(:b), :replaced(:b)]
  expect simulation.stages() == [(b, :failed), (b, :done)] and simulation.is_at_rest()
}

test "a crashed server can be replaced at any moment, however many spares fail" (seed: u64) {
  var rng = random.new(seed), simulation = Simulation.new(seed)
  machine = each(a, b)
  for round in 0..10 {
    for _ in 0..rng.between(1, 6) {
      for _ in 0..rng.below(100) { simulation.apply(:log("pump {round}")) }
      simulation.apply(:wait(u32(rng.below(50))))
      simulation.apply_all([:crash(machine), :wait(u32(rng.below(30))), :replace(machine)])

      if rng.below(4) == 0 { simulation.apply(:restart(machine)) }
    }

    simulation.apply(:settle)
    expect simulation.cluster.membership() is :both(_) and simulation.is_at_rest()
    for server in [simulation.cluster.a, simulation.cluster.b] {
      expect entries(server.disk.log) == simulation.cluster.desk.entries
    }
  }
}

// The device's order.

test "the device is swapped in the next tick, whichever machines and links have failed" {
  possible: List<Step> = [
    :crash(a),
    :crash(b),
    :crash(:device),
    :cut(a, b),
    :cut(a, :device),
    :cut(b, :device),
  ]
  failures = possible.filter(_ => each(false, true))
  var plain = after(1, [Step.log("pump"), :settle] + failures)
  var simulation = after(1, [Step.log("pump"), :settle] + failures + [:replace(:device), :wait(0)])
  expect simulation.stages() == [(:device, :waiting)]

  plain.tick()
  simulation.tick()
  expect simulation.stages() == [(:device, :done)] and simulation.is_up(:device)

  // It takes no slot, sends no message and mends nothing else.
  expect simulation.cluster.committed == plain.cluster.committed
  expect simulation.cluster.sent_count == plain.cluster.sent_count
  expect simulation.cuts == plain.cuts
  expect simulation.is_up(a) == plain.is_up(a) and simulation.is_up(b) == plain.is_up(b)
}

test "a running device is swapped in the tick that its last vote is saved" {
  simulation = Simulation.play(1, voted_for_entry + [:replace(:device)])
  expect simulation.journal.events.last_items(3)
    == [(31, :device_voted(1)), (31, :new_membership(1, :alone(:a))), (32, :device_replaced)]
  expect simulation.journal.storage == Storage {} and simulation.journal.peak.votes == 2
}

test "a stopped device isn't destroyed with a vote that a member lacks" {
  stranded = voted_for_entry + [:crash(:device), :replace(:device), :settle, :replace(:device)]
  var simulation = Simulation.play(1, stranded)
  expect simulation.stages() == [(:device, :waiting)] and not simulation.is_up(:device)
  expect simulation.journal.storage.entries == 1

  simulation.apply_all([:restart(each(b, Machine.device)), :log("valve"), :settle])

  expect simulation.stages() == [(:device, :done)] and simulation.logged() == ["pump", "valve"]
  expect simulation.journal.storage == Storage {}
}

test "an entry that only a dead leader and the device voted for outlives the order" {
  steps = voted_for_entry + [:crash(a), :replace(:device), :settle, :restart(b)]
  simulation = Simulation.play(1, steps)
  expect simulation.cluster.b.disk.log[0].batch.entries == ["pump"]
  expect simulation.stages() == [(:device, :done)] and simulation.cluster.membership() == :alone(:b)
}

test "a vote that can't be cleared goes with the device, and is never said to be forgotten" {
  var simulation = Simulation.play(1, voted_for_entry + [:cut(a, :device), :restart(b)])
  expect simulation.journal.storage.entries == 1

  simulation.apply_all([:replace(:device), :settle])
  expect simulation.journal.storage == Storage {} and simulation.is_at_rest()

  simulation.apply_all([:crash(a), :settle])
  expect simulation.cluster.membership() == :alone(:b)
  expect not simulation.journal.events.any(((_, event)) => event == :device_forgot(0))
}

test "what was sent to or from the old device still arrives" {
  // B asks at tick 20, the device answers at tick 21, and with that answer B proposes.
  ticks = u32(each(20, 21))
  simulation = after(1, [:delay(1), :crash(a), :wait(ticks), :replace(:device), :wait(22 - ticks)])
  expect simulation.stages() == [(:device, :done)]
    and simulation.cluster.b.disk.proposal is not none
}

test "after the swap, crash and restart act on the new device" {
  var simulation = Simulation.play(1, [:replace(:device), :wait(1), :crash(:device), :crash(b)])
  expect simulation.cluster.committed.is_empty() and not simulation.is_up(:device)

  simulation.apply_all([:restart(:device), :settle])
  expect simulation.cluster.membership() == :alone(:a) and simulation.cluster.device_generation == 1
}

test "a new device doesn't let a removed server lead, though the only member is down" (seed: u64) {
  (gone, member) = each((a, b), (b, a))
  removed: List<Step> = [:crash(gone), :settle, :log("pump"), :settle, :crash(member)]
  swapped: List<Step> = [:replace(:device), :settle, :restart(gone), :log("valve")]
  simulation = Simulation.play(seed, removed + swapped)
  expect simulation.stages() == [(:device, :done)] and simulation.logged() == ["pump"]
  expect simulation.cluster.a.disk.log.is_empty() or simulation.cluster.b.disk.log.is_empty()
}

test "a server is voted out whenever the device is replaced, before or after it fails" (seed: u64) {
  side = each(Side.all)
  crash: Step = :crash(:server(side))
  (first, second) = each((crash, Step.replace(:device)), (Step.replace(:device), crash))
  for ticks in 0..50 {
    steps: List<Step> = [:log("pump"), :wait(5), first, :wait(u32(ticks)), second, :log("valve")]
    simulation = Simulation.play(seed, steps)
    expect simulation.logged() == ["pump", "valve"] and simulation.is_at_rest()
    expect simulation.cluster.membership() == :alone(side.other())
  }
}

test "a server's order finishes whenever the device dies and is replaced" (seed: u64) {
  machine = each(a, b)
  for ticks in 0..50 {
    start: List<Step> = [:log("pump"), :replace(machine), :wait(u32(ticks))]
    simulation = Simulation.play(seed, start + [:crash(:device), :replace(:device), :log("valve")])
    expect simulation.stages() == [(machine, :done), (:device, :done)]
    expect simulation.logged() == ["pump", "valve"] and simulation.is_at_rest()
  }
}

// The older order goes first.

test "the servers are replaced in the order given, whatever happens to the device" (seed: u64) {
  var rng = random.new(seed), steps = List<Step>()
  for _ in 0..60 {
    choices: List<Step> = [
      :replace(a),
      :replace(b),
      :replace(:device),
      :crash(:device),
      :wait(u32(rng.below(80))),
    ]

    steps.push(choices[rng.below(choices.size)])
  }

  simulation = Simulation.play(seed, steps + [:restart(:device)])
  swapped: List<Machine> = simulation.order_events().filter_map(event => {
    if event is :replaced(side) { :server(side) } else { none }
  })

  given = simulation.orders.all().map(order => order.machine)
  expect swapped == given.filter(machine => machine is :server(_))
}

test "the older order goes first, so a server may be started again before the device is swapped" {
  stopped: List<Step> = [:replace(b), :wait(5)]
  expect after(1, stopped + [:replace(:device), :wait(1)]).order_events()
    == [:stopped(:b), :device_replaced]
  expect after(1, stopped + [:crash(:device), :replace(:device), :wait(1)]).order_events()
    == [:stopped(:b), :started_again(:b), :device_replaced, :stopped(:b)]
}

test "when a new device lets both servers be stopped, the older order takes the next turn" {
  side = each(Side.all)
  older: List<Step> = [:crash(:device), :replace(:server(side)), :replace(:device)]
  var (alone, both) = (after(1, older), after(1, older + [:replace(:server(side.other()))]))
  alone.advance_orders()
  both.advance_orders()
  expect alone.order_events() == [:device_replaced]
  expect both.order_events() == [:device_replaced, :stopped(side)]
}

test "the order after a failed one takes its place by age" {
  orders: List<Step> = [:replace(:device), :replace(a), :crash(b), :replace(b), :heal(a, b)]
  simulation = Simulation.play(1, [Step.replace(b), :settle] + stuck_copying + orders)
  expect simulation.stages() == [(b, :done), (b, :failed), (:device, :done), (a, :done), (b, :done)]
}
