import ./helpers { entries, storm_steps }
import ./journal { Storage }
import ./simulation { Simulation }

// Plays a script that ends with every failure mended, and expects that nothing is left undone.
fn expect_recovery(seed: u64, steps: [Step]) {
  written: List<Text> = steps.filter_map(step => if step is :log(entry) { entry } else { none })
  run = Simulation.play(seed, steps)
  for server in [run.cluster.a, run.cluster.b] {
    expect entries(server.disk.log) == written
    expect server.disk.membership() is :both(_) and not server.disk.is_copying()
  }

  expect run.journal.storage == Storage {} and run.journal.peak.entries <= 4
  expect run.orders.are_finished()

  // Each order that was taken has made one swap.
  orders = run.orders.all()
  expect run.cluster.a.disk.generation + run.cluster.b.disk.generation
    == orders.count(order => order.machine is :server(_))
  expect run.cluster.device_generation == orders.count(order => order.machine is :device)
}

test "a made-up script reads back as it was written" (seed: u64) {
  for step in storm_steps(seed, 20, 5) { expect script.parse_line(script.line_of(step)) == step }
}

test "after any storm, both servers hold every entry, and the device holds none" (seed: u64) {
  expect_recovery(seed, storm_steps(seed, 25, replacements: each(0, 5, 50)))
}

test "any storm ends well, though the device is ordered replaced after each wait" (seed: u64) {
  var steps = List<Step>()
  for step in storm_steps(seed, 25, replacements: each(0, 10)) {
    steps.push(step)
    if step is :wait(_) { steps.push(:replace(:device)) }
  }

  expect_recovery(seed, steps)
}

test "a made-up script has as many failures as were asked for" (seed: u64, failures: u8) {
  count = storm_steps(seed, failures).count(step => {
    step is :crash(_) | :cut(_, _) | :loss(1..=100) | :duplicates(1..=100) | :delay(4..=100)
  })

  expect count == failures
}

test "a long made-up script has every kind of failure" {
  steps = storm_steps(1, 200)
  expect steps.has(:crash(machines[each(0..3)]))
  (one, other) = each((0, 1), (0, 2), (1, 2))
  expect steps.has(:cut(machines[one], machines[other]))
  expect steps.any(step => step is :loss(1..=100))
    and steps.any(step => step is :duplicates(1..=100))
  expect steps.any(step => step is :delay(20..=100))
}

test "replacements are added to a script, and change nothing else" (seed: u64, replacements: u8) {
  failures = u32(each(0, 1, 20))
  steps = storm_steps(seed, failures, replacements)
  expect steps.count(step => step is :replace(_)) == replacements
  expect steps.filter(step => step is not :replace(_)) == storm_steps(seed, failures)
}

test "replacements of both servers are spread through the script" {
  steps = storm_steps(1, 200, 100)
  for quarter in steps.chunks(steps.size.ceil_div(4)) {
    expect 15 <= quarter.count(step => step is :replace(_)) <= 35
    expect quarter.has(:replace(:server(:a))) and quarter.has(:replace(:server(:b)))
  }

  expect not steps.has(:replace(:device))
}
