import ./helpers { storm_steps }
import ./journal { Storage }
import ./simulation { Simulation }

test "a made-up script reads back as it was written" (seed: u64) {
  for step in storm_steps(seed, 20) { expect script.parse_line(script.line_of(step)) == step }
}

test "after any storm, both servers hold every entry, and the device holds none" (seed: u64) {
  steps = storm_steps(seed, 25)
  written: List<Text> = steps.filter_map(step => if step is :log(entry) { entry } else { none })
  run = Simulation.play(seed, steps)
  for server in [run.cluster.a, run.cluster.b] {
    expect server.disk.log.flat_map(decree => decree.batch.entries) == written
    expect server.disk.membership() is :both(_)
  }

  expect run.journal.storage == Storage {} and run.journal.peak.entries <= 4
}

test "a made-up script has as many failures as were asked for" (seed: u64, failures: u8) {
  count = storm_steps(seed, failures).count(step => {
    step is :crash(_) | :cut(_, _) | :loss(1..=100) | :duplicates(1..=100) | :delay(4..=100)
  })

  expect count == failures
}

test "a long made-up script has every kind of failure" {
  steps = storm_steps(1, 200)
  expect steps.has(:crash(machines[each(0..3)]))
  (one, other) = each((0, 1), (0, 2), (1, 2))
  expect steps.has(:cut(machines[one], machines[other]))
  expect steps.any(step => step is :loss(1..=100))
    and steps.any(step => step is :duplicates(1..=100))
  expect steps.any(step => step is :delay(20..=100))
}
