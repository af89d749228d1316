// Failures, and what the cluster does about them. settle.tests and orders.tests use these helpers
// too.
import random
import server/scenarios
import ./device { Device }
import ./helpers { entries, storm_steps }
import ./journal { Storage }
import ./main { expect_report }
import ./network { Delay, Percent }
import ./protocol { Decree }
import ./report

const a: Machine = :server(:a)
const b: Machine = :server(:b)

fn Simulation.apply_all(edit self, steps: [Step]) {
  for step in steps { @apply(step) }
}

// Like `play`, but stops at the last step, without settling.
fn after(seed: u64, steps: [Step]) -> Simulation {
  var simulation = Simulation.new(seed)
  simulation.apply_all(steps)
  simulation
}

fn Simulation.logged(self) -> List<Text> { entries(@cluster.committed) }

fn Simulation.stages(self) -> List<(Machine, Stage)> {
  @orders.all().map(order => (order.machine, order.stage))
}

// The log, how much of it each server holds, and what the device stores and has stored.
fn Simulation.standing(self) -> (List<Decree>, List<Int>, Storage, Storage) {
  held: List<Int> = Side.all.map(side => @cluster.server(side).disk.log.size)
  (@cluster.committed, held, @journal.storage, @journal.peak)
}

fn Simulation.expect_no_change(edit self) {
  settled = @standing()
  @apply(:wait(80))
  expect @standing() == settled
}

// Lets one failure come and go a few times, at about the pace at which the servers react to it. It
// may be left on, so this returns the step that mends it.
fn Simulation.flicker(edit self, edit rng: random.Rng) -> Step {
  outages: List<(Step, Step)> = [
    (:crash(a), :restart(a)),
    (:crash(b), :restart(b)),
    (:cut(a, b), :heal(a, b)),
  ]

  (failure, repair) = outages[rng.below(outages.size)]
  @apply(:delay(Delay(rng.between(1, 19))))
  @apply(:duplicates(Percent(rng.below(100))))
  for turn in 0..rng.between(1, 4) {
    if rng.below(3) == 0 { @apply(:log("pump")) }
    @apply(:wait(u32(rng.below(50))))
    @apply(if turn % 2 == 0 { failure } else { repair })
  }

  repair
}

// Also looks at the wire, since a message to a stopped device is never counted as received.
fn Simulation.run_without_device(edit self, ticks: Int) {
  for _ in 0..ticks {
    @tick()
    expect not @cluster.wire.any((_, message) => message is :to_device(_, _, _))
  }
}

// Returns how many ticks each of the first 1,000 messages spent on the wire, or 0 if it was lost.
fn times_on_wire(weather: [Step]) -> List<Int> {
  var simulation = after(1, weather), times = List.filled(1000, 0)
  for _ in 0..700 {
    simulation.tick()
    for id, _ in simulation.cluster.wire {
      if id < times.size { times[id] += 1 }
    }
  }

  expect simulation.cluster.sent_count >= times.size
  times
}

// Returns the role that the report gives a server.
fn Simulation.role(self, side: Side) -> Text {
  text = report.brief(self)
  line =
    text.lines().first_where(each => each.starts_with("  {side.label}: ")) else panic("no role")
  line.split(',').list()[1].trim()
}

// Everything that a script can do while both servers still hear each other in good time.
type Nuisance =
  | log
  | wait(u8)
  | settle
  | duplicates(Percent)
  | delay(ShortDelay)
  | crash_device
  | restart_device
  | cut_device(Side)
  | heal_device(Side)
  | power_cycle(Side)

type ShortDelay = u32 where 1 <= it <= 19

fn Nuisance.step(self) -> Step {
  match self {
    :log => :log("pump")
    :wait(ticks) => :wait(ticks)
    :settle => :settle
    :duplicates(percent) => :duplicates(percent)
    :delay(ticks) => :delay(ticks)
    :crash_device => :crash(:device)
    :restart_device => :restart(:device)
    :cut_device(side) => :cut(:server(side), :device)
    :heal_device(side) => :heal(:device, :server(side))
    :power_cycle(side) => :restart(:server(side))
  }
}

// The log survives each failure.

test "the log keeps going whichever machine crashes, and whenever" (seed: u64) {
  (machine, ticks) = (each(a, b, Machine.device), each(0..12))
  simulation =
    Simulation.play(seed, [:log("pump"), :wait(u32(ticks)), :crash(machine), :log("valve")])
  expect simulation.logged() == ["pump", "valve"] and simulation.is_at_rest()
}

test "the log keeps going whichever link is cut" (seed: u64) {
  (one, other) = each((a, b), (a, Machine.device), (Machine.device, b))
  simulation = Simulation.play(seed, [:log("pump"), :wait(4), :cut(one, other), :log("valve")])
  expect simulation.logged() == ["pump", "valve"] and simulation.is_at_rest()
}

test "a healed link lets the removed server back in" (seed: u64) {
  simulation = Simulation.play(seed, [:cut(a, b), :settle, :log("pump"), :settle, :heal(b, a)])
  expect simulation.cluster.committed.size == 3 and simulation.cluster.membership() is :both(_)
}

test "the servers can fail in turn, if the first has rejoined" (seed: u64) {
  simulation = Simulation.play(seed, [
    :crash(a),
    :log("pump"),
    :settle,
    :restart(a),
    :settle,
    :crash(b),
    :log("valve"),
  ])

  expect simulation.logged() == ["pump", "valve"] and simulation.cluster.membership() == :alone(:a)
}

test "a lone server that restarts doesn't let a dead peer back in" {
  // The device votes B out. B learns that first, tells A how long its log is, and dies.
  voted: List<Step> = [:delay(1), :cut(a, b), :cut(b, :device), :wait(23), :cut(a, :device)]
  told: List<Step> = [:heal(b, :device), :wait(20), :heal(a, b), :wait(1), :cut(a, b), :crash(b)]
  var simulation = Simulation.play(1, voted + told + [:wait(30), :heal(a, :device)])
  expect simulation.cluster.membership() == :alone(:a)
  expect simulation.cluster.a.disk.peer_saved == simulation.cluster.committed.size

  simulation.apply_all([:crash(:device), :restart(a), :log("pump"), :settle])
  expect simulation.logged() == ["pump"] and simulation.cluster.membership() == :alone(:a)
}

test "entries get through a bad network" (seed: u64) {
  weather: Step = each(Step.loss(50), :duplicates(100), :delay(60))
  simulation = Simulation.play(seed, [
    weather,
    :log("pump"),
    :wait(30),
    :crash(:device),
    :log("valve"),
    :wait(100),
    :restart(:device),
  ])
  expect simulation.logged() == ["pump", "valve"]
}

// Each failure happens as the script says.

test "the log moves just when a quorum can talk, whichever machines and links have failed" {
  (is_a_up, is_b_up, is_device_up) = (each(true, false), each(true, false), each(true, false))
  (a_to_b, a_to_device, b_to_device) = (each(true, false), each(true, false), each(true, false))
  is_reversed = each(true, false)
  var steps = List<Step>()
  for (machine, is_up) in [(a, is_a_up), (b, is_b_up), (Machine.device, is_device_up)] {
    if not is_up { steps.push(:crash(machine)) }
  }

  links = [(a, b, a_to_b), (a, Machine.device, a_to_device), (b, Machine.device, b_to_device)]
  for (one, other, is_whole) in links {
    if not is_whole {
      steps.push(if is_reversed { :cut(other, one) } else { :cut(one, other) })
    }
  }

  servers_talk = is_a_up and is_b_up and a_to_b
  device_is_reached = is_device_up and ((is_a_up and a_to_device) or (is_b_up and b_to_device))
  simulation = Simulation.play(1, steps + [:log("pump")])
  expect (simulation.logged() == ["pump"]) == (servers_talk or device_is_reached)
  expect (simulation.journal.device_messages > 0) == (device_is_reached and not servers_talk)
}

test "a link is cut in both directions, and drops what was on its way" (seed: u64) {
  cut: Step = each(Step.cut(a, b), :cut(b, a))
  simulation = after(seed, [:wait(10), cut, :wait(19)])
  expect not simulation.cluster.a.hears_peer() and not simulation.cluster.b.hears_peer()
}

test "the device's answer is dropped if its link is cut meanwhile" {
  // B asks at tick 20, and the device answers at tick 21. With that answer, B would propose.
  asked: List<Step> = [:delay(1), :crash(a), :wait(21)]
  expect after(1, asked + [:wait(1)]).cluster.b.disk.proposal is not none
  cut: Step = each(Step.cut(b, :device), :cut(:device, b))
  expect after(1, asked + [cut, :wait(100)]).cluster.b.disk.proposal is none
}

test "healing a link mends that link alone" {
  all_cut: List<Step> = [:cut(a, b), :cut(a, :device), :cut(b, :device), :log("pump"), :settle]
  survivor = each(Side.all)
  simulation = Simulation.play(1, all_cut + [:heal(:device, :server(survivor))])
  expect simulation.logged() == ["pump"] and simulation.cluster.membership() == :alone(survivor)
}

test "a stopped machine hears nothing and does nothing" (seed: u64) {
  machine = each(a, b, Machine.device)
  var simulation = after(seed, [:cut(a, b), :log("pump"), :wait(22), :heal(a, b), :crash(machine)])
  before = copy simulation.cluster
  simulation.apply_all([:log("valve"), :wait(5), :cut(a, b), :wait(100)])
  match machine {
    :server(side) => expect simulation.cluster.server(side) == before.server(side)
    :device => expect simulation.cluster.device == before.device
  }
}

test "loss drops its share of the messages, until it's lifted" {
  times = times_on_wire([:delay(1), :loss(30)])
  expect 250 < times.count(ticks => ticks == 0) < 350 and times.max() == 1
  expect times_on_wire([:loss(100)]).max() == 0
  expect times_on_wire([:loss(100), :loss(0)]).min() == 1
}

test "loss reaches the desk's messages too" {
  start: List<Step> = [:crash(b), :settle]
  expect Simulation.play(1, start + [:log("pump")]).logged() == ["pump"]
  expect Simulation.play(1, start + [:loss(100), :log("pump")]).logged().is_empty()
}

test "duplicates repeats its share of the messages, until it's lifted" {
  // With a delay of 1, only a message that has a second copy stays for a second tick.
  times = times_on_wire([:delay(1), :duplicates(30)])
  expect 250 < times.count(ticks => ticks == 2) < 350 and times.min() == 1
  expect times_on_wire([:delay(1), :duplicates(100), :duplicates(0)]).max() == 1
}

test "both copies of a repeated message are delivered" {
  // B's first request to the device leaves at tick 20, and its next no sooner than tick 22.
  steps: List<Step> = [:delay(1), :crash(a), :wait(22)]
  expect after(1, steps).journal.device_messages == 1
  expect after(1, [Step.duplicates(100)] + steps).journal.device_messages == 2
}

test "a message takes any time from one tick up to the delay" {
  limit = each(1, 2, 4, 19, 60)
  times = times_on_wire([:delay(u32(limit))])
  expect Set.of(times) == Set.of(List.filled_by(limit, index => index + 1))
}

test "a restart keeps a server's disk and wipes its memory, whether or not it had stopped" {
  (side, had_stopped) = (each(Side.all), each(true, false))

  // By then it has saved an entry, lost its peer, and been offered an entry that it can't commit.
  var simulation = after(1, [:log("pump"), :settle, :crash(:device), :cut(a, b), :log("valve")])
  simulation.apply(:wait(50))
  before = copy simulation.cluster.server(side)
  expect before.disk.entry_count() == 1 and not before.hears_peer()

  if had_stopped { simulation.apply(:crash(:server(side))) }
  simulation.apply(:restart(:server(side)))
  expect simulation.cluster.server(side).disk == before.disk
  simulation.apply(:wait(19))
  expect simulation.cluster.server(side).hears_peer()
  simulation.apply(:wait(1))
  expect not simulation.cluster.server(side).hears_peer()
}

test "one restart brings back a machine that was crashed twice" {
  machine = each(a, b, Machine.device)
  once =
    Simulation.play(1, [:crash(machine), :log("pump"), :wait(10), :wait(30), :restart(machine)])
  twice = Simulation.play(1, [
    :crash(machine),
    :log("pump"),
    :wait(10),
    :crash(machine),
    :wait(30),
    :restart(machine),
  ])
  expect twice.is_up(machine) and twice.now == once.now
  expect twice.cluster.committed == once.cluster.committed
}

// The device sleeps unless a server is unresponsive, and holds little.

test "the device gets no message at all while nothing fails" (seed: u64, count: u8) {
  simulation = Simulation.play(seed, List.filled(count, Step.log("pump")) + [:wait(200)])
  expect simulation.logged().size == count and simulation.journal.device_messages == 0
}

test "no nuisance wakes the device or holds the log up" (seed: u64, nuisances: List<Nuisance>) {
  var simulation = Simulation.new(seed)
  for nuisance in nuisances {
    match nuisance.step() {
      :wait(ticks) => simulation.run_without_device(ticks)
      step => simulation.apply(step)
    }
  }

  simulation.run_without_device(50)
  simulation.settle()
  expect simulation.logged().size == nuisances.count(nuisance => nuisance is :log)
  expect simulation.journal.device_messages == 0 and simulation.cluster.device == Device.new()
  expect simulation.cluster.committed.all(decree => decree.membership == :both(:a))
}

test "a device that's away, or a bad link to it, wakes nothing when it's mended" (seed: u64) {
  (failure, repair): (Step, Step) = each(
    (Step.crash(:device), Step.restart(:device)),
    (Step.cut(a, :device), Step.heal(a, :device)),
    (Step.cut(b, :device), Step.heal(b, :device)),
    (Step.duplicates(100), Step.duplicates(0)),
  )

  var simulation = Simulation.new(seed)
  for step in [Step.log("pump"), failure, :log("valve"), repair, :log("crane")] {
    simulation.apply(step)
    simulation.run_without_device(60)
  }

  expect simulation.logged() == ["pump", "valve", "crane"]
}

test "a long enough delay makes a running server unresponsive" {
  expect Simulation.play(1, [:delay(1000), :wait(500)]).journal.device_messages > 0
}

test "the device goes back to sleep once a failure is over" (drawn: u64) {
  seed = each(drawn, 2309)  // That one leaves the device asked about the open slot.
  var simulation = Simulation.play(seed, storm_steps(seed, 5) + [:wait(200)])
  for _ in 0..9 { simulation.apply(:log("pump")) }

  // If the device was asked about the open slot, it's still told to forget that, once it's decided.
  for _ in 0..50 {
    simulation.tick()
    expect simulation.cluster.wire.all((_, message) => {
      if message is :to_device(_, _, note) { note is :status } else { true }
    })
  }

  for _ in 0..9 { simulation.apply(:log("valve")) }
  simulation.run_without_device(100)
  expect simulation.is_at_rest()
}

test "the device's peak is one batch and one removal, however much is logged" (seed: u64) {
  simulation = Simulation.play(seed, [Step.crash(b)] + List.filled(100, Step.log("pump")))
  expect simulation.logged().size == 100
  expect simulation.journal.peak == Storage { votes: 2, entries: 4, text_bytes: 16 }
  expect simulation.journal.storage == Storage {}
}

// A member is `joining` until it can take over.

test "a follower can take over from a dead leader, and a joining server can't" (seed: u64) {
  var rng = random.new(seed)
  side = each(Side.all)
  (own, other): (Machine, Machine) = (:server(side), :server(side.other()))
  comeback: Step = each(Step.restart(own), :replace(own))
  var simulation = after(seed, [:crash(own), :log("pump"), :settle, comeback])
  for _ in 0..25 {
    if rng.below(5) == 0 { simulation.apply(:log("valve")) }
    simulation.tick()
    if simulation.cluster.membership() != :both(side.other()) { continue }

    var bereft = copy simulation
    bereft.apply_all([:cut(a, b), :crash(other), :crash(own)])
    expect bereft.role(side) == simulation.role(side)

    bereft.apply_all([:restart(own), :log("crane"), :wait(100)])
    expect simulation.role(side)
      == if bereft.logged().has("crane") { "follower" } else { "joining" }
  }
}

test "a follower that lacks only a later slot is still a follower" {
  comeback: Step = each(Step.restart(b), :replace(b))
  var simulation = after(1, [:crash(b), :settle, comeback, :settle, :crash(b), :log("pump")])
  while simulation.logged().is_empty() { simulation.tick() }
  expect report.brief(simulation).contains("  B: down, follower, holds 2 of 3 slots\n")
}

test "a member that never got the slot that let it in is joining" with scenarios {
  input = """
    crash B
    settle
    restart B
    wait 8
    cut A B
    crash A
    log Pump 2: seal replaced
    """

  expect_report("run --brief", input, """
    Log: 0 committed, 1 waiting
      waiting: Pump 2: seal replaced

    Memberships
      from slot 0: A and B, led by A
      from slot 1: A alone
      from slot 2: A and B, led by A

    Servers
      A: down, leader, holds 2 of 2 slots
      B: up, joining, holds 1 of 2 slots

    """)
}
