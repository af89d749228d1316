// When `settle` stops. The helpers are in simulation.tests and main.tests.
import random
import server/scenarios
import ./journal { Storage }
import ./main { expect_report }
import ./network { Delay, Percent }

// It waits until nothing is left to do.

test "settling sees a crash through, even with nothing to log" (seed: u64) {
  side = each(Side.all)
  simulation = Simulation.play(seed, [:crash(:server(side))])
  expect simulation.cluster.membership() == :alone(side.other())
  expect simulation.journal.peak.votes == 1 and simulation.journal.storage == Storage {}
}

test "a server that has come back and settled can take over, however short its outage" {
  outage: List<Step> = [:crash(b), :wait(u32(each(15..35))), :restart(b), :settle]
  expect Simulation.play(1, outage + [:crash(a), :log("pump")]).logged() == ["pump"]
}

test "a server that has been left alone and settled needs nobody, however brief its peer's visit" {
  visit: List<Step> = [:crash(b), :settle, :restart(b), :wait(u32(each(0..10))), :crash(b), :settle]
  expect Simulation.play(1, visit + [:crash(:device), :log("pump")]).logged() == ["pump"]
}

test "once the cluster has settled, waiting longer changes nothing" (seed: u64) {
  var rng = random.new(seed), simulation = Simulation.new(seed)
  for _ in 0..30 {
    repair = simulation.flicker(edit rng)
    simulation.apply(:settle)
    simulation.expect_no_change()

    simulation.apply(repair)
    simulation.apply(:settle)
  }

  expect not simulation.journal.events.any(((_, event)) => event is :stalled)
}

test "settling waits for a heartbeat that may come too late" {
  for seed in 0..100 {
    steps: List<Step> = [:delay(10), :crash(b), :wait(19), :restart(b)]
    var simulation = Simulation.play(u64(seed), steps)
    simulation.expect_no_change()
  }
}

test "settling waits for a request that the device gets after the servers have decided" {
  // A asks the device for a vote at tick 26, and that one message is slow.
  slow_request: List<Step> = [:delay(1), :crash(b), :log("pump"), :wait(25), :delay(19), :wait(1)]
  for seed in 0..100 {
    var simulation = Simulation.play(u64(seed), slow_request + [:delay(3), :restart(b)])
    simulation.expect_no_change()
  }
}

test "settling doesn't wait for slow messages if there's nothing left to do" {
  simulation = Simulation.play(1, [:delay(10_000), :wait(5), :delay(3), :log("pump")])
  expect simulation.logged() == ["pump"] and simulation.now < 50
}

// It gives up when nothing gets any further.

test "settling gives up when there's no quorum" {
  simulation = Simulation.play(1, [:crash(b), :crash(:device), :log("pump")])
  expect simulation.logged().is_empty() and simulation.now == 1060
}

test "settling waits longer on a slower network, and says when it gives up" {
  simulation = Simulation.play(1, [:delay(50), :loss(100), :log("pump")])
  expect simulation.journal.events.last() == (2000, :stalled)
}

test "settling doesn't give up while entries are getting further" {
  simulation = Simulation.play(1, List.filled(2000, Step.log("pump")))
  expect simulation.now > 1060 and simulation.logged().size == 2000
  expect simulation.journal.events.is_empty()
}

test "settling doesn't give up on a copy that's getting further, though it has no entries" {
  var simulation = after(1, [:delay(1)])
  for _ in 0..6000 {
    simulation.apply_all([:crash(b), :settle, :restart(b), :settle])
  }

  start = simulation.now
  simulation.apply_all([:delay(15), :replace(b), :settle])
  expect simulation.stages() == [(b, :done)] and simulation.now > start + 1300
}

test "a swap doesn't put off giving up" {
  var simulation = after(1, [:log("pump"), :settle, :crash(b), :settle, :cut(a, b), :replace(b)])
  start = simulation.now
  simulation.apply(:settle)
  expect simulation.journal.events.last() == (start + 1060, :stalled)
}

test "settling waits for an order, and gives up as usual" with scenarios {
  input = """
    crash A
    crash B
    replace b
    """

  expect_report("run", input, """
    Timeline: 1,060 ticks
         0  > crash A
         0  > crash B
         0  > replace B
      1060  gave up waiting for the cluster to settle

    Log: 0 committed, 0 waiting

    Memberships
      from slot 0: A and B, led by A

    Servers
      A: down, leader, holds 0 of 0 slots
      B: down, follower, holds 0 of 0 slots

    Replacements
      B: waiting

    Device: up
      received: 0 messages, carrying 0 entries
      peak storage: 0 votes, 0 entries, 0 bytes of text
      storage now: 0 votes, 0 entries, 0 bytes of text

    """)
}

// It allows for messages that were sent under a longer delay.

test "settling allows its usual time after the last message sent under a longer delay" (seed: u64) {
  var rng = random.new(seed), simulation = Simulation.new(seed)
  var sent_under = List<Delay>()  // by the message's id
  delays: List<Delay> = [1, 3, 4, 50, 300, 1500]
  for _ in 0..rng.between(1, 4) {
    delay = delays[rng.below(delays.size)]
    simulation.apply(:delay(delay))
    simulation.apply(:duplicates(Percent(50 * rng.below(3))))
    simulation.apply(:loss(Percent(50 * rng.below(3))))
    simulation.apply(:wait(u32(rng.below(100))))
    sent_under.grow_to(simulation.cluster.sent_count, delay)
  }

  // With both servers down, nothing more is logged, and the cluster is never at rest.
  last_delay = delays[rng.below(delays.size - 1)]
  simulation.apply_all([:delay(last_delay), :crash(a), :crash(b)])
  var twin = copy simulation
  for id, delay in sent_under {
    while delay > last_delay and twin.cluster.wire.has(id) { twin.tick() }
  }

  simulation.apply(:settle)
  expect simulation.journal.events.last() == (twin.now + 1000 + 20 * Int(last_delay), :stalled)
}

test "everything finishes once the delay is lowered, however long it was" (seed: u64) {
  var rng = random.new(seed)
  slow: List<Step> = [:delay(Delay(rng.between(4, 3000))), :wait(u32(rng.below(1000))), :delay(3)]
  simulation = Simulation.play(seed, slow + [:replace(each(a, b)), :log("pump")])
  expect simulation.logged() == ["pump"] and simulation.is_at_rest()
}

test "an order and an entry finish after a long delay is lowered" with scenarios {
  input = """
    delay 2000
    wait 2000
    delay 3
    replace B
    log Pump 2: seal replaced
    """

  expect_report("run --brief", input, """
    Log: 1 committed, 0 waiting
      1. [slot 0] Pump 2: seal replaced

    Memberships
      from slot 0: A and B, led by A
      from slot 2: A alone
      from slot 3: A and B, led by A

    Servers
      A: up, leader, holds 3 of 3 slots
      B: up, follower, holds 3 of 3 slots

    Replacements
      B: done

    """)
}

test "a crashed server is voted out after a long delay is lowered" with scenarios {
  input = """
    delay 2000
    wait 2000
    delay 3
    crash B
    log Pump 2: seal replaced
    """

  expect_report("run --brief", input, """
    Log: 1 committed, 0 waiting
      1. [slot 0] Pump 2: seal replaced

    Memberships
      from slot 0: A and B, led by A
      from slot 2: A alone

    Servers
      A: up, leader, holds 2 of 2 slots
      B: down, removed, holds 0 of 2 slots

    """)
}
