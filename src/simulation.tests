import random
import ./device { Device }
import ./helpers { entries, storm_steps }
import ./journal { Storage }
import ./network { Delay, Percent }
import ./protocol { Decree }
import ./report

const a: Machine = :server(:a)
const b: Machine = :server(:b)

fn Simulation.apply_all(edit self, steps: [Step]) {
  for step in steps { @apply(step) }
}

// Like `play`, but stops at the last step, without settling.
fn after(seed: u64, steps: [Step]) -> Simulation {
  var simulation = Simulation.new(seed)
  simulation.apply_all(steps)
  simulation
}

fn Simulation.logged(self) -> List<Text> { entries(@cluster.committed) }

test "the log keeps going whichever machine crashes, and whenever" (seed: u64) {
  (machine, ticks) = (each(a, b, Machine.device), each(0..12))
  simulation =
    Simulation.play(seed, [:log("pump"), :wait(u32(ticks)), :crash(machine), :log("valve")])
  expect simulation.logged() == ["pump", "valve"] and simulation.is_at_rest()
}

test "the log keeps going whichever link is cut" (seed: u64) {
  (one, other) = each((a, b), (a, Machine.device), (Machine.device, b))
  simulation = Simulation.play(seed, [:log("pump"), :wait(4), :cut(one, other), :log("valve")])
  expect simulation.logged() == ["pump", "valve"] and simulation.is_at_rest()
}

test "a healed link lets the removed server back in" (seed: u64) {
  simulation = Simulation.play(seed, [:cut(a, b), :settle, :log("pump"), :settle, :heal(b, a)])
  expect simulation.cluster.committed.size == 3 and simulation.cluster.membership() is :both(_)
}

test "the servers can fail in turn, if the first has rejoined" (seed: u64) {
  simulation = Simulation.play(seed, [
    :crash(a),
    :log("pump"),
    :settle,
    :restart(a),
    :settle,
    :crash(b),
    :log("valve"),
  ])

  expect simulation.logged() == ["pump", "valve"] and simulation.cluster.membership() == :alone(:a)
}

test "settling sees a crash through, even with nothing to log" (seed: u64) {
  side = each(Side.all)
  simulation = Simulation.play(seed, [:crash(:server(side))])
  expect simulation.cluster.membership() == :alone(side.other())
  expect simulation.journal.peak.votes == 1 and simulation.journal.storage == Storage {}
}

test "a server that has come back and settled can take over, however short its outage" {
  outage: List<Step> = [:crash(b), :wait(u32(each(15..35))), :restart(b), :settle]
  expect Simulation.play(1, outage + [:crash(a), :log("pump")]).logged() == ["pump"]
}

test "a server that has been left alone and settled needs nobody, however brief its peer's visit" {
  visit: List<Step> = [:crash(b), :settle, :restart(b), :wait(u32(each(0..10))), :crash(b), :settle]
  expect Simulation.play(1, visit + [:crash(:device), :log("pump")]).logged() == ["pump"]
}

test "a lone server that restarts doesn't let a dead peer back in" {
  // The device votes B out. B learns that first, tells A how long its log is, and dies.
  voted: List<Step> = [:delay(1), :cut(a, b), :cut(b, :device), :wait(23), :cut(a, :device)]
  told: List<Step> = [:heal(b, :device), :wait(20), :heal(a, b), :wait(1), :cut(a, b), :crash(b)]
  var simulation = Simulation.play(1, voted + told + [:wait(30), :heal(a, :device)])
  expect simulation.cluster.membership() == :alone(:a)
  expect simulation.cluster.a.disk.peer_saved == simulation.cluster.committed.size

  simulation.apply_all([:crash(:device), :restart(a), :log("pump"), :settle])
  expect simulation.logged() == ["pump"] and simulation.cluster.membership() == :alone(:a)
}

// The log, how much of it each server holds, and what the device stores and has stored.
fn Simulation.standing(self) -> (List<Decree>, List<Int>, Storage, Storage) {
  held: List<Int> = Side.all.map(side => @cluster.server(side).disk.log.size)
  (@cluster.committed, held, @journal.storage, @journal.peak)
}

fn Simulation.expect_no_change(edit self) {
  settled = @standing()
  @apply(:wait(80))
  expect @standing() == settled
}

// Lets one failure come and go a few times, at about the pace at which the servers react to it. It
// may be left on, so this returns the step that mends it.
fn Simulation.flicker(edit self, edit rng: random.Rng) -> Step {
  outages: List<(Step, Step)> = [
    (:crash(a), :restart(a)),
    (:crash(b), :restart(b)),
    (:cut(a, b), :heal(a, b)),
  ]

  (failure, repair) = outages[rng.below(outages.size)]
  @apply(:delay(Delay(rng.between(1, 19))))
  @apply(:duplicates(Percent(rng.below(100))))
  for turn in 0..rng.between(1, 4) {
    if rng.below(3) == 0 { @apply(:log("pump")) }
    @apply(:wait(u32(rng.below(50))))
    @apply(if turn % 2 == 0 { failure } else { repair })
  }

  repair
}

test "once the cluster has settled, waiting longer changes nothing" (seed: u64) {
  var rng = random.new(seed), simulation = Simulation.new(seed)
  for _ in 0..30 {
    repair = simulation.flicker(edit rng)
    simulation.apply(:settle)
    simulation.expect_no_change()

    simulation.apply(repair)
    simulation.apply(:settle)
  }

  expect not simulation.journal.events.any(((_, event)) => event is :stalled)
}

test "settling waits for a heartbeat that may come too late" {
  for seed in 0..100 {
    steps: List<Step> = [:delay(10), :crash(b), :wait(19), :restart(b)]
    var simulation = Simulation.play(u64(seed), steps)
    simulation.expect_no_change()
  }
}

test "settling waits for a request that the device gets after the servers have decided" {
  // A asks the device for a vote at tick 26, and that one message is slow.
  slow_request: List<Step> = [:delay(1), :crash(b), :log("pump"), :wait(25), :delay(19), :wait(1)]
  for seed in 0..100 {
    var simulation = Simulation.play(u64(seed), slow_request + [:delay(3), :restart(b)])
    simulation.expect_no_change()
  }
}

test "settling gives up when there's no quorum" {
  simulation = Simulation.play(1, [:crash(b), :crash(:device), :log("pump")])
  expect simulation.logged().is_empty() and simulation.now == 1060
}

test "settling waits longer on a slower network, and says when it gives up" {
  simulation = Simulation.play(1, [:delay(50), :loss(100), :log("pump")])
  expect simulation.journal.events.last() == (2000, :stalled)
}

test "settling allows its usual time after the last message sent under a longer delay" (seed: u64) {
  var rng = random.new(seed), simulation = Simulation.new(seed)
  var sent_under = List<Delay>()  // by the message's id
  delays: List<Delay> = [1, 3, 4, 50, 300, 1500]
  for _ in 0..rng.between(1, 4) {
    delay = delays[rng.below(delays.size)]
    simulation.apply(:delay(delay))
    simulation.apply(:duplicates(Percent(50 * rng.below(3))))
    simulation.apply(:loss(Percent(50 * rng.below(3))))
    simulation.apply(:wait(u32(rng.below(100))))
    sent_under.grow_to(simulation.cluster.sent_count, delay)
  }

  // With both servers down, nothing more is logged, and the cluster is never at rest.
  last_delay = delays[rng.below(delays.size - 1)]
  simulation.apply_all([:delay(last_delay), :crash(a), :crash(b)])
  var twin = copy simulation
  for id, delay in sent_under {
    while delay > last_delay and twin.cluster.wire.has(id) { twin.tick() }
  }

  simulation.apply(:settle)
  expect simulation.journal.events.last() == (twin.now + 1000 + 20 * Int(last_delay), :stalled)
}

test "everything finishes once the delay is lowered, however long it was" (seed: u64) {
  var rng = random.new(seed)
  slow: List<Step> = [:delay(Delay(rng.between(4, 3000))), :wait(u32(rng.below(1000))), :delay(3)]
  simulation = Simulation.play(seed, slow + [:replace(each(a, b)), :log("pump")])
  expect simulation.logged() == ["pump"] and simulation.is_at_rest()
}

test "settling doesn't wait for slow messages if there's nothing left to do" {
  simulation = Simulation.play(1, [:delay(10_000), :wait(5), :delay(3), :log("pump")])
  expect simulation.logged() == ["pump"] and simulation.now < 50
}

test "settling doesn't give up while entries are getting further" {
  simulation = Simulation.play(1, List.filled(2000, Step.log("pump")))
  expect simulation.now > 1060 and simulation.logged().size == 2000
  expect simulation.journal.events.is_empty()
}

test "one restart brings back a machine that was crashed twice" {
  machine = each(a, b, Machine.device)
  once =
    Simulation.play(1, [:crash(machine), :log("pump"), :wait(10), :wait(30), :restart(machine)])
  twice = Simulation.play(1, [
    :crash(machine),
    :log("pump"),
    :wait(10),
    :crash(machine),
    :wait(30),
    :restart(machine),
  ])
  expect twice.is_up(machine) and twice.now == once.now
  expect twice.cluster.committed == once.cluster.committed
}

test "entries get through a bad network" (seed: u64) {
  weather: Step = each(Step.loss(50), :duplicates(100), :delay(60))
  simulation = Simulation.play(seed, [
    weather,
    :log("pump"),
    :wait(30),
    :crash(:device),
    :log("valve"),
    :wait(100),
    :restart(:device),
  ])
  expect simulation.logged() == ["pump", "valve"]
}

test "the device gets no message at all while nothing fails" (seed: u64, count: u8) {
  simulation = Simulation.play(seed, List.filled(count, Step.log("pump")) + [:wait(200)])
  expect simulation.logged().size == count and simulation.journal.device_messages == 0
}

// Everything that a script can do while both servers still hear each other in good time.
type Nuisance =
  | log
  | wait(u8)
  | settle
  | duplicates(Percent)
  | delay(ShortDelay)
  | crash_device
  | restart_device
  | cut_device(Side)
  | heal_device(Side)
  | power_cycle(Side)

type ShortDelay = u32 where 1 <= it <= 19

fn Nuisance.step(self) -> Step {
  match self {
    :log => :log("pump")
    :wait(ticks) => :wait(ticks)
    :settle => :settle
    :duplicates(percent) => :duplicates(percent)
    :delay(ticks) => :delay(ticks)
    :crash_device => :crash(:device)
    :restart_device => :restart(:device)
    :cut_device(side) => :cut(:server(side), :device)
    :heal_device(side) => :heal(:device, :server(side))
    :power_cycle(side) => :restart(:server(side))
  }
}

// Also looks at the wire, since a message to a stopped device is never counted as received.
fn Simulation.run_without_device(edit self, ticks: Int) {
  for _ in 0..ticks {
    @tick()
    expect not @cluster.wire.any((_, message) => message is :to_device(_, _, _))
  }
}

test "no nuisance wakes the device or holds the log up" (seed: u64, nuisances: List<Nuisance>) {
  var simulation = Simulation.new(seed)
  for nuisance in nuisances {
    match nuisance.step() {
      :wait(ticks) => simulation.run_without_device(ticks)
      step => simulation.apply(step)
    }
  }

  simulation.run_without_device(50)
  simulation.settle()
  expect simulation.logged().size == nuisances.count(nuisance => nuisance is :log)
  expect simulation.journal.device_messages == 0 and simulation.cluster.device == Device.new()
  expect simulation.cluster.committed.all(decree => decree.membership == :both(:a))
}

test "a device that's away, or a bad link to it, wakes nothing when it's mended" (seed: u64) {
  (failure, repair): (Step, Step) = each(
    (Step.crash(:device), Step.restart(:device)),
    (Step.cut(a, :device), Step.heal(a, :device)),
    (Step.cut(b, :device), Step.heal(b, :device)),
    (Step.duplicates(100), Step.duplicates(0)),
  )

  var simulation = Simulation.new(seed)
  for step in [Step.log("pump"), failure, :log("valve"), repair, :log("crane")] {
    simulation.apply(step)
    simulation.run_without_device(60)
  }

  expect simulation.logged() == ["pump", "valve", "crane"]
}

test "a long enough delay makes a running server unresponsive" {
  expect Simulation.play(1, [:delay(1000), :wait(500)]).journal.device_messages > 0
}

test "the device goes back to sleep once a failure is over" (drawn: u64) {
  seed = each(drawn, 2309)  // That one leaves the device asked about the open slot.
  var simulation = Simulation.play(seed, storm_steps(seed, 5) + [:wait(200)])
  for _ in 0..9 { simulation.apply(:log("pump")) }

  // If the device was asked about the open slot, it's still told to forget that, once it's decided.
  for _ in 0..50 {
    simulation.tick()
    expect simulation.cluster.wire.all((_, message) => {
      if message is :to_device(_, _, note) { note is :status } else { true }
    })
  }

  for _ in 0..9 { simulation.apply(:log("valve")) }
  simulation.run_without_device(100)
  expect simulation.is_at_rest()
}

test "the device's peak is one batch and one removal, however much is logged" (seed: u64) {
  simulation = Simulation.play(seed, [Step.crash(b)] + List.filled(100, Step.log("pump")))
  expect simulation.logged().size == 100
  expect simulation.journal.peak == Storage { votes: 2, entries: 4, text_bytes: 16 }
  expect simulation.journal.storage == Storage {}
}

// The tests above show that the log survives each failure. These show that the failure happens.

test "the log moves just when a quorum can talk, whichever machines and links have failed" {
  (is_a_up, is_b_up, is_device_up) = (each(true, false), each(true, false), each(true, false))
  (a_to_b, a_to_device, b_to_device) = (each(true, false), each(true, false), each(true, false))
  is_reversed = each(true, false)
  var steps = List<Step>()
  for (machine, is_up) in [(a, is_a_up), (b, is_b_up), (Machine.device, is_device_up)] {
    if not is_up { steps.push(:crash(machine)) }
  }

  links = [(a, b, a_to_b), (a, Machine.device, a_to_device), (b, Machine.device, b_to_device)]
  for (one, other, is_whole) in links {
    if not is_whole {
      steps.push(if is_reversed { :cut(other, one) } else { :cut(one, other) })
    }
  }

  servers_talk = is_a_up and is_b_up and a_to_b
  device_is_reached = is_device_up and ((is_a_up and a_to_device) or (is_b_up and b_to_device))
  simulation = Simulation.play(1, steps + [:log("pump")])
  expect (simulation.logged() == ["pump"]) == (servers_talk or device_is_reached)
  expect (simulation.journal.device_messages > 0) == (device_is_reached and not servers_talk)
}

test "a link is cut in both directions, and drops what was on its way" (seed: u64) {
  cut: Step = each(Step.cut(a, b), :cut(b, a))
  simulation = after(seed, [:wait(10), cut, :wait(19)])
  expect not simulation.cluster.a.hears_peer() and not simulation.cluster.b.hears_peer()
}

test "the device's answer is dropped if its link is cut meanwhile" {
  // B asks at tick 20, and the device answers at tick 21. With that answer, B would propose.
  asked: List<Step> = [:delay(1), :crash(a), :wait(21)]
  expect after(1, asked + [:wait(1)]).cluster.b.disk.proposal is not none
  cut: Step = each(Step.cut(b, :device), :cut(:device, b))
  expect after(1, asked + [cut, :wait(100)]).cluster.b.disk.proposal is none
}

test "healing a link mends that link alone" {
  all_cut: List<Step> = [:cut(a, b), :cut(a, :device), :cut(b, :device), :log("pump"), :settle]
  survivor = each(Side.all)
  simulation = Simulation.play(1, all_cut + [:heal(:device, :server(survivor))])
  expect simulation.logged() == ["pump"] and simulation.cluster.membership() == :alone(survivor)
}

test "a stopped machine hears nothing and does nothing" (seed: u64) {
  machine = each(a, b, Machine.device)
  var simulation = after(seed, [:cut(a, b), :log("pump"), :wait(22), :heal(a, b), :crash(machine)])
  before = copy simulation.cluster
  simulation.apply_all([:log("valve"), :wait(5), :cut(a, b), :wait(100)])
  match machine {
    :server(side) => expect simulation.cluster.server(side) == before.server(side)
    :device => expect simulation.cluster.device == before.device
  }
}

// Returns how many ticks each of the first 1,000 messages spent on the wire, or 0 if it was lost.
fn times_on_wire(weather: [Step]) -> List<Int> {
  var simulation = after(1, weather), times = List.filled(1000, 0)
  for _ in 0..700 {
    simulation.tick()
    for id, _ in simulation.cluster.wire {
      if id < times.size { times[id] += 1 }
    }
  }

  expect simulation.cluster.sent_count >= times.size
  times
}

test "loss drops its share of the messages, until it's lifted" {
  times = times_on_wire([:delay(1), :loss(30)])
  expect 250 < times.count(ticks => ticks == 0) < 350 and times.max() == 1
  expect times_on_wire([:loss(100)]).max() == 0
  expect times_on_wire([:loss(100), :loss(0)]).min() == 1
}

test "loss reaches the desk's messages too" {
  start: List<Step> = [:crash(b), :settle]
  expect Simulation.play(1, start + [:log("pump")]).logged() == ["pump"]
  expect Simulation.play(1, start + [:loss(100), :log("pump")]).logged().is_empty()
}

test "duplicates repeats its share of the messages, until it's lifted" {
  // With a delay of 1, only a message that has a second copy stays for a second tick.
  times = times_on_wire([:delay(1), :duplicates(30)])
  expect 250 < times.count(ticks => ticks == 2) < 350 and times.min() == 1
  expect times_on_wire([:delay(1), :duplicates(100), :duplicates(0)]).max() == 1
}

test "both copies of a repeated message are delivered" {
  // B's first request to the device leaves at tick 20, and its next no sooner than tick 22.
  steps: List<Step> = [:delay(1), :crash(a), :wait(22)]
  expect after(1, steps).journal.device_messages == 1
  expect after(1, [Step.duplicates(100)] + steps).journal.device_messages == 2
}

test "a message takes any time from one tick up to the delay" {
  limit = each(1, 2, 4, 19, 60)
  times = times_on_wire([:delay(u32(limit))])
  expect Set.of(times) == Set.of(List.filled_by(limit, index => index + 1))
}

test "a restart keeps a server's disk and wipes its memory, whether or not it had stopped" {
  (side, had_stopped) = (each(Side.all), each(true, false))

  // By then it has saved an entry, lost its peer, and been offered an entry that it can't commit.
  var simulation = after(1, [:log("pump"), :settle, :crash(:device), :cut(a, b), :log("valve")])
  simulation.apply(:wait(50))
  before = copy simulation.cluster.server(side)
  expect before.disk.entry_count() == 1 and not before.hears_peer()

  if had_stopped { simulation.apply(:crash(:server(side))) }
  simulation.apply(:restart(:server(side)))
  expect simulation.cluster.server(side).disk == before.disk
  simulation.apply(:wait(19))
  expect simulation.cluster.server(side).hears_peer()
  simulation.apply(:wait(1))
  expect not simulation.cluster.server(side).hears_peer()
}

// Returns the role that the report gives a server.
fn Simulation.role(self, side: Side) -> Text {
  text = report.brief(self)
  line =
    text.lines().first_where(each => each.starts_with("  {side.label}: ")) else panic("no role")
  line.split(',').list()[1].trim()
}

test "a follower can take over from a dead leader, and a joining server can't" (seed: u64) {
  var rng = random.new(seed)
  side = each(Side.all)
  (own, other): (Machine, Machine) = (:server(side), :server(side.other()))
  comeback: Step = each(Step.restart(own), :replace(own))
  var simulation = after(seed, [:crash(own), :log("pump"), :settle, comeback])
  for _ in 0..25 {
    if rng.below(5) == 0 { simulation.apply(:log("valve")) }
    simulation.tick()
    if simulation.cluster.membership() != :both(side.other()) { continue }

    var bereft = copy simulation
    bereft.apply_all([:cut(a, b), :crash(other), :crash(own)])
    expect bereft.role(side) == simulation.role(side)

    bereft.apply_all([:restart(own), :log("crane"), :wait(100)])
    expect simulation.role(side)
      == if bereft.logged().has("crane") { "follower" } else { "joining" }
  }
}

test "a follower that lacks only a later slot is still a follower" {
  comeback: Step = each(Step.restart(b), :replace(b))
  var simulation = after(1, [:crash(b), :settle, comeback, :settle, :crash(b), :log("pump")])
  while simulation.logged().is_empty() { simulation.tick() }
  expect report.brief(simulation).contains("  B: down, follower, holds 2 of 3 slots\n")
}

// These are about replacing a server.

fn Simulation.stages(self) -> List<(Machine, Stage)> {
  @orders.all().map(order => (order.machine, order.stage))
}

test "an order goes ahead only as time passes, and takes no slot" {
  var simulation = after(1, [:log("pump"), :settle, :crash(b), :settle, :replace(b), :wait(0)])
  expect simulation.stages() == [(b, :waiting)] and simulation.cluster.b.disk.log.size == 1

  simulation.apply(:wait(1))
  expect simulation.stages() == [(b, :copying)] and simulation.cluster.b.disk.log.is_empty()
  expect simulation.is_up(b) and simulation.cluster.committed.size == 2
}

test "another order for a server is ignored until its first is done" {
  var simulation = after(1, [:crash(b), :settle, :cut(a, b), :replace(b), :replace(b), :wait(1)])
  simulation.apply_all([:replace(b), :heal(a, b), :settle])
  expect simulation.stages() == [(b, :done)] and simulation.cluster.b.disk.generation == 1

  simulation.apply(:replace(b))
  expect simulation.stages() == [(b, :done), (b, :waiting)]
}

test "after the swap, crash and restart act on the new machine, and cancel nothing" (seed: u64) {
  swapped: List<Step> = [:log("pump"), :settle, :crash(b), :settle, :replace(b), :wait(1)]
  var simulation = Simulation.play(seed, swapped + [:crash(b)])
  expect simulation.stages() == [(b, :copying)] and not simulation.is_up(b)

  simulation.apply_all([:restart(b), :settle])
  expect simulation.stages() == [(b, :done)] and simulation.cluster.b.disk.generation == 1
}

test "an order is done when the new machine holds its slot, even if it's out again by then" {
  var simulation = after(1, [:delay(1), :crash(b), :settle, :replace(b)])
  while simulation.cluster.membership() is :alone(_) { simulation.tick() }
  expect simulation.stages() == [(b, :copying)]

  simulation.apply_all([:crash(b), :wait(100), :restart(b)])
  while simulation.cluster.b.disk.log.size < 2 { simulation.tick() }
  expect simulation.stages() == [(b, :done)] and simulation.cluster.membership() == :alone(:a)
}

test "a half-copied log that says its server is alone doesn't get the other's disk destroyed" {
  history = [Step.crash(a)] + List.filled(300, Step.log("pump")) + [:settle, :restart(a), :settle]
  var simulation = after(1, history + [:crash(b), :settle, :replace(b)])
  while simulation.cluster.b.disk.log.size != 64 { simulation.tick() }
  expect simulation.cluster.b.disk.membership() == :alone(:b)

  simulation.apply_all([:crash(a), :replace(a), :settle])
  expect simulation.stages() == [(b, :copying), (a, :waiting)]
  expect simulation.cluster.a.disk.entry_count() == 300
}

// What the orders have done, in order.
fn Simulation.order_events(self) -> List<journal.Event> {
  @journal.events.filter_map(((_, event)) => {
    if event is :stopped(_) | :started_again(_) | :replaced(_) | :device_replaced {
      event
    } else {
      none
    }
  })
}

test "a member is stopped just when the log can spare it, whichever machines and links have failed" {
  side = each(Side.all)
  (own, other): (Machine, Machine) = (:server(side), :server(side.other()))
  needed: List<Step> = [:crash(own), :crash(other), :crash(:device), :cut(other, :device)]
  not_needed: List<Step> = [:cut(a, b), :cut(own, :device)]
  failures = (needed + not_needed).filter(_ => each(false, true))
  simulation = after(1, failures + [:replace(:server(side)), :wait(1)])
  is_stopped = not failures.any(failure => needed.has(failure))
  expect simulation.order_events() == if is_stopped { [journal.Event.stopped(side)] } else { [] }
  expect simulation.is_up(own) == not (is_stopped or failures.has(:crash(own)))
}

test "a member isn't stopped while the other lacks a committed slot" {
  // B has voted for the entry, and A doesn't hear of it.
  var simulation = after(1, [:delay(1), :log("pump"), :wait(3), :cut(a, b), :replace(b), :wait(10)])
  expect simulation.logged() == ["pump"] and simulation.order_events().is_empty()

  simulation.apply_all([:heal(a, b), :wait(5)])
  expect simulation.order_events() == [:stopped(:b)]
}

test "an order starts its server again when the quorum is lost, unless the script has crashed it" {
  (failure, repair) = each(
    (Step.crash(a), Step.restart(a)),
    (Step.crash(:device), Step.restart(:device)),
    (Step.cut(:device, a), Step.heal(a, :device)),
  )

  is_crashed = each(false, true)
  var simulation = after(1, [:replace(b), :wait(5)])
  if is_crashed { simulation.apply(:crash(b)) }
  simulation.apply_all([failure, :log("pump"), :settle])
  expect simulation.order_events().has(:started_again(:b)) == not is_crashed
  expect simulation.is_up(b) == not is_crashed
  expect simulation.logged().is_empty() == is_crashed

  simulation.apply_all([repair, :settle])
  expect simulation.stages() == [(b, :done)] and simulation.logged() == ["pump"]
}

test "a server that's started again remembers only its disk" {
  var simulation = after(1, [:crash(:device), :cut(a, b), :wait(30), :restart(:device)])
  expect not simulation.cluster.b.hears_peer()
  simulation.apply_all([:replace(b), :wait(1), :crash(:device), :wait(1)])
  expect simulation.order_events() == [:stopped(:b), :started_again(:b)]
  expect simulation.cluster.b.hears_peer()
}

test "an order starts its server again if that server's last request votes the other out" {
  // B's request to remove A leaves at tick 22.
  asked: List<Step> = [:delay(1), :cut(a, b), :cut(a, :device), :wait(22), :heal(a, :device)]
  var simulation = Simulation.play(1, asked + [:replace(b), :log("pump")])
  expect simulation.order_events() == [:stopped(:b), :started_again(:b)]
  expect simulation.cluster.membership() == :alone(:b) and simulation.logged() == ["pump"]

  simulation.apply_all([:heal(a, b), :settle])
  expect simulation.stages() == [(b, :done)]
}

test "the other's crash starts a server again up to the tick that votes it out, and not after" {
  ticks = u32(each(1..24))
  var simulation = after(1, [:delay(1), :replace(b), :wait(ticks)])
  is_member = simulation.cluster.membership().has(:b)
  expect is_member == (ticks < 23)
  simulation.apply_all([:crash(a), :wait(100)])
  expect simulation.is_up(b) == is_member and simulation.stages() == [(b, :waiting)]
}

test "a server that votes for its own removal is swapped before it can be let back in" {
  // A has the device's promise, and proposes the removal at tick 22.
  simulation = Simulation.play(1, [:delay(1), :replace(b), :wait(22), :crash(:device)])
  expect simulation.order_events() == [:stopped(:b), :started_again(:b), :replaced(:b)]
  expect simulation.stages() == [(b, :done)]
}

test "a restart starts a server that an order has stopped, and the order stops it again" {
  var simulation = after(1, [:replace(b), :wait(5), :restart(b)])
  expect simulation.is_up(b)
  simulation.apply(:settle)
  expect simulation.order_events() == [:stopped(:b), :stopped(:b), :replaced(:b)]
}

test "a machine that an order has stopped hears nothing and does nothing" (seed: u64) {
  var simulation = after(seed, [:wait(10), :replace(b), :log("pump")])
  before = copy simulation.cluster.b
  simulation.apply(:wait(20))
  expect simulation.cluster.b == before
}

test "either server is replaced while entries keep being committed" (seed: u64) {
  side = each(Side.all)
  var simulation =
    after(seed, List.filled(1000, Step.log("pump")) + [:wait(400), :replace(:server(side))])
  while simulation.stages() != [(:server(side), :done)] { simulation.tick() }
  expect simulation.logged().size < 1000
}

test "settling doesn't give up on a copy that's getting further, though it has no entries" {
  var simulation = after(1, [:delay(1)])
  for _ in 0..6000 {
    simulation.apply_all([:crash(b), :settle, :restart(b), :settle])
  }

  start = simulation.now
  simulation.apply_all([:delay(15), :replace(b), :settle])
  expect simulation.stages() == [(b, :done)] and simulation.now > start + 1300
}

test "a swap doesn't put off giving up" {
  var simulation = after(1, [:log("pump"), :settle, :crash(b), :settle, :cut(a, b), :replace(b)])
  start = simulation.now
  simulation.apply(:settle)
  expect simulation.journal.events.last() == (start + 1060, :stalled)
}

test "the log keeps going if the device or a link to it fails during a replacement" (seed: u64) {
  side = each(Side.all)
  failure: Step = each(Step.crash(:device), :cut(:server(side.other()), :device))
  for ticks in 0..50 {
    start: List<Step> = [:log("pump"), :replace(:server(side)), :wait(u32(ticks))]
    var simulation = after(seed, start + [failure, :log("valve"), :wait(150)])
    expect simulation.logged() == ["pump", "valve"]
  }
}

// The device votes B out at tick 23, and A would hear of it at tick 24.
const voted_out: List<Step> = [:delay(1), :replace(b), :wait(23)]

// The same, but the device's answer is dropped.
const voted_out_unheard: List<Step> =
  voted_out + [:cut(a, :device), :crash(a), :wait(1), :restart(a), :heal(a, :device)]

test "a server that's voted out is started again if the other can't learn that from the device" {
  failure: Step = each(Step.crash(:device), :cut(a, :device), :cut(:device, a))
  start = each(voted_out, voted_out_unheard)
  simulation = Simulation.play(1, start + [failure, :log("pump")])
  expect simulation.order_events() == [:stopped(:b), :started_again(:b), :replaced(:b)]
  expect simulation.logged() == ["pump"] and simulation.stages() == [(b, :done)]
}

test "a server that's voted out stays stopped while the other can reach the device" {
  failure: Step = each(Step.cut(b, :device), :cut(a, b), :restart(:device), :loss(100))
  simulation = after(1, voted_out_unheard + [failure, :wait(100)])
  expect not simulation.order_events().has(:started_again(:b))
}

test "a server that's voted out isn't started again if the script has crashed it" {
  var simulation = Simulation.play(1, voted_out + [:crash(b), :cut(a, :device), :log("pump")])
  expect simulation.logged().is_empty() and not simulation.is_up(b)

  simulation.apply_all([:heal(a, :device), :settle])
  expect simulation.logged() == ["pump"] and simulation.stages() == [(b, :done)]
}

test "a server that's voted out is started again only once the other is running" {
  var simulation = Simulation.play(1, voted_out + [:crash(a), :crash(:device), :log("pump")])
  expect simulation.order_events() == [:stopped(:b)]

  simulation.apply_all([:restart(a), :settle])
  expect simulation.order_events() == [:stopped(:b), :started_again(:b), :replaced(:b)]
  expect simulation.logged() == ["pump"]
}

test "a vote that only the old machine had to clear is cleared all the same" {
  stranded: List<Step> = [:log("pump"), :crash(b), :wait(31), :cut(a, :device), :restart(b)]
  var simulation = Simulation.play(1, stranded)
  expect simulation.journal.storage.entries == 1

  simulation.apply_all([:replace(a), :settle])
  expect simulation.stages() == [(a, :done)] and simulation.journal.storage == Storage {}
}

test "orders that meet a flickering failure all finish, and then nothing changes" (seed: u64) {
  var rng = random.new(seed), simulation = Simulation.new(seed)
  swaps_device = each(false, true)
  for _ in 0..15 {
    for _ in 0..rng.between(1, 3) { simulation.apply(:replace(:server(Side.all[rng.below(2)]))) }
    simulation.apply(simulation.flicker(edit rng))
    if swaps_device { simulation.apply(:replace(:device)) }
    simulation.apply(:settle)
    expect simulation.stages().all(((_, stage)) => stage is :done)
    simulation.expect_no_change()
  }

  expect simulation.logged() == simulation.cluster.desk.entries
  expect not simulation.journal.events.any(((_, event)) => event is :stalled)
}

// B's order is copying, and can get no further until the link is healed.
const stuck_copying: List<Step> = [:crash(b), :settle, :cut(a, b), :replace(b), :wait(1)]

test "a repeated order is taken only while the script has left the new machine crashed" {
  choices: List<Step> = [:crash(b), :restart(b), :crash(a), :crash(:device), :wait(50)]
  steps: List<Step> = [each(choices), each(choices), each(choices)]
  simulation = after(1, stuck_copying + steps + [:replace(b), :replace(b)])
  if steps.filter(step => step == :crash(b) or step == :restart(b)).last() == :crash(b) {
    expect simulation.stages() == [(b, :failed), (b, :waiting)]
  } else {
    expect simulation.stages() == [(b, :copying)]
  }
}

test "a new machine that crashes once it holds its slot has failed no order" {
  simulation = Simulation.play(1, [:replace(b), :settle, :crash(b), :replace(b)])
  expect simulation.stages() == [(b, :done), (b, :done)]
}

test "the order after a failed one takes its place by age" {
  orders: List<Step> = [:replace(:device), :replace(a), :crash(b), :replace(b), :heal(a, b)]
  simulation = Simulation.play(1, [Step.replace(b), :settle] + stuck_copying + orders)
  expect simulation.stages() == [(b, :done), (b, :failed), (:device, :done), (a, :done), (b, :done)]
}

test "an order stays failed though its machine gets in, and the next one stops that machine" {
  var simulation = after(1, [:delay(1), :crash(b), :settle, :replace(b)])
  while simulation.cluster.membership() is :alone(_) { simulation.tick() }
  simulation.apply_all([
    :crash(:device),
    :crash(b),
    :replace(b),
    :restart(b),
    :log("pump"),
    :settle,
  ])

  expect simulation.logged() == ["pump"] and simulation.cluster.b.disk.entry_count() == 1
  expect simulation.stages() == [(b, :failed), (b, :waiting)]

  simulation.apply_all([:restart(:device), :settle])
  expect simulation.order_events() == [:replaced(:b), :stopped(:b), :replaced(:b)]
  expect simulation.stages() == [(b, :failed), (b, :done)] and simulation.is_at_rest()
}

test "a crashed server can be replaced at any moment, however many spares fail" (seed: u64) {
  var rng = random.new(seed), simulation = Simulation.new(seed)
  machine = each(a, b)
  for round in 0..10 {
    for _ in 0..rng.between(1, 6) {
      for _ in 0..rng.below(100) { simulation.apply(:log("pump {round}")) }
      simulation.apply(:wait(u32(rng.below(50))))
      simulation.apply_all([:crash(machine), :wait(u32(rng.below(30))), :replace(machine)])

      if rng.below(4) == 0 { simulation.apply(:restart(machine)) }
    }

    simulation.apply(:settle)
    expect simulation.cluster.membership() is :both(_) and simulation.is_at_rest()
    for server in [simulation.cluster.a, simulation.cluster.b] {
      expect entries(server.disk.log) == simulation.cluster.desk.entries
    }
  }
}

// The rest are about replacing the device.

test "the device is swapped in the next tick, whichever machines and links have failed" {
  possible: List<Step> = [
    :crash(a),
    :crash(b),
    :crash(:device),
    :cut(a, b),
    :cut(a, :device),
    :cut(b, :device),
  ]
  failures = possible.filter(_ => each(false, true))
  var plain = after(1, [Step.log("pump"), :settle] + failures)
  var simulation = after(1, [Step.log("pump"), :settle] + failures + [:replace(:device), :wait(0)])
  expect simulation.stages() == [(:device, :waiting)]

  plain.tick()
  simulation.tick()
  expect simulation.stages() == [(:device, :done)] and simulation.is_up(:device)

  // It takes no slot, sends no message and mends nothing else.
  expect simulation.cluster.committed == plain.cluster.committed
  expect simulation.cluster.sent_count == plain.cluster.sent_count
  expect simulation.cuts == plain.cuts
  expect simulation.is_up(a) == plain.is_up(a) and simulation.is_up(b) == plain.is_up(b)
}

// The device has voted for an entry that B lacks, and A would hear of it in the next tick.
const voted_for_entry: List<Step> = [:delay(1), :crash(b), :log("pump"), :wait(27)]

test "a running device is swapped in the tick that its last vote is saved" {
  simulation = Simulation.play(1, voted_for_entry + [:replace(:device)])
  expect simulation.journal.events.last_items(3)
    == [(31, :device_voted(1)), (31, :new_membership(1, :alone(:a))), (32, :device_replaced)]
  expect simulation.journal.storage == Storage {} and simulation.journal.peak.votes == 2
}

test "a stopped device isn't destroyed with a vote that a member lacks" {
  stranded = voted_for_entry + [:crash(:device), :replace(:device), :settle, :replace(:device)]
  var simulation = Simulation.play(1, stranded)
  expect simulation.stages() == [(:device, :waiting)] and not simulation.is_up(:device)
  expect simulation.journal.storage.entries == 1

  simulation.apply_all([:restart(each(b, Machine.device)), :log("valve"), :settle])

  expect simulation.stages() == [(:device, :done)] and simulation.logged() == ["pump", "valve"]
  expect simulation.journal.storage == Storage {}
}

test "an entry that only a dead leader and the device voted for outlives the order" {
  steps = voted_for_entry + [:crash(a), :replace(:device), :settle, :restart(b)]
  simulation = Simulation.play(1, steps)
  expect simulation.cluster.b.disk.log[0].batch.entries == ["pump"]
  expect simulation.stages() == [(:device, :done)] and simulation.cluster.membership() == :alone(:b)
}

test "a vote that can't be cleared goes with the device, and is never said to be forgotten" {
  var simulation = Simulation.play(1, voted_for_entry + [:cut(a, :device), :restart(b)])
  expect simulation.journal.storage.entries == 1

  simulation.apply_all([:replace(:device), :settle])
  expect simulation.journal.storage == Storage {} and simulation.is_at_rest()

  simulation.apply_all([:crash(a), :settle])
  expect simulation.cluster.membership() == :alone(:b)
  expect not simulation.journal.events.any(((_, event)) => event == :device_forgot(0))
}

test "what was sent to or from the old device still arrives" {
  // B asks at tick 20, the device answers at tick 21, and with that answer B proposes.
  ticks = u32(each(20, 21))
  simulation = after(1, [:delay(1), :crash(a), :wait(ticks), :replace(:device), :wait(22 - ticks)])
  expect simulation.stages() == [(:device, :done)]
    and simulation.cluster.b.disk.proposal is not none
}

test "after the swap, crash and restart act on the new device" {
  var simulation = Simulation.play(1, [:replace(:device), :wait(1), :crash(:device), :crash(b)])
  expect simulation.cluster.committed.is_empty() and not simulation.is_up(:device)

  simulation.apply_all([:restart(:device), :settle])
  expect simulation.cluster.membership() == :alone(:a) and simulation.cluster.device_generation == 1
}

test "a new device doesn't let a removed server lead, though the only member is down" (seed: u64) {
  (gone, member) = each((a, b), (b, a))
  removed: List<Step> = [:crash(gone), :settle, :log("pump"), :settle, :crash(member)]
  swapped: List<Step> = [:replace(:device), :settle, :restart(gone), :log("valve")]
  simulation = Simulation.play(seed, removed + swapped)
  expect simulation.stages() == [(:device, :done)] and simulation.logged() == ["pump"]
  expect simulation.cluster.a.disk.log.is_empty() or simulation.cluster.b.disk.log.is_empty()
}

test "the older order goes first, so a server may be started again before the device is swapped" {
  stopped: List<Step> = [:replace(b), :wait(5)]
  expect after(1, stopped + [:replace(:device), :wait(1)]).order_events()
    == [:stopped(:b), :device_replaced]
  expect after(1, stopped + [:crash(:device), :replace(:device), :wait(1)]).order_events()
    == [:stopped(:b), :started_again(:b), :device_replaced, :stopped(:b)]
}

test "a server is voted out whenever the device is replaced, before or after it fails" (seed: u64) {
  side = each(Side.all)
  crash: Step = :crash(:server(side))
  (first, second) = each((crash, Step.replace(:device)), (Step.replace(:device), crash))
  for ticks in 0..50 {
    steps: List<Step> = [:log("pump"), :wait(5), first, :wait(u32(ticks)), second, :log("valve")]
    simulation = Simulation.play(seed, steps)
    expect simulation.logged() == ["pump", "valve"] and simulation.is_at_rest()
    expect simulation.cluster.membership() == :alone(side.other())
  }
}

test "a server's order finishes whenever the device dies and is replaced" (seed: u64) {
  machine = each(a, b)
  for ticks in 0..50 {
    start: List<Step> = [:log("pump"), :replace(machine), :wait(u32(ticks))]
    simulation = Simulation.play(seed, start + [:crash(:device), :replace(:device), :log("valve")])
    expect simulation.stages() == [(machine, :done), (:device, :done)]
    expect simulation.logged() == ["pump", "valve"] and simulation.is_at_rest()
  }
}

test "the servers are replaced in the order given, whatever happens to the device" (seed: u64) {
  var rng = random.new(seed), steps = List<Step>()
  for _ in 0..60 {
    choices: List<Step> = [
      :replace(a),
      :replace(b),
      :replace(:device),
      :crash(:device),
      :wait(u32(rng.below(80))),
    ]

    steps.push(choices[rng.below(choices.size)])
  }

  simulation = Simulation.play(seed, steps + [:restart(:device)])
  swapped: List<Machine> = simulation.order_events().filter_map(event => {
    if event is :replaced(side) { :server(side) } else { none }
  })

  given = simulation.orders.all().map(order => order.machine)
  expect swapped == given.filter(machine => machine is :server(_))
}

test "when a new device lets both servers be stopped, the older order takes the next turn" {
  side = each(Side.all)
  older: List<Step> = [:crash(:device), :replace(:server(side)), :replace(:device)]
  var (alone, both) = (after(1, older), after(1, older + [:replace(:server(side.other()))]))
  alone.advance_orders()
  both.advance_orders()
  expect alone.order_events() == [:device_replaced]
  expect both.order_events() == [:device_replaced, :stopped(side)]
}
