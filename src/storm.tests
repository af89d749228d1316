import ./journal { Storage }
import ./simulation { Simulation }

test "a made-up script reads back as it was written" (seed: u64) {
  for step in make(seed, 20) { expect script.parse_line(script.line_of(step)) == step }
}

test "after any storm, both servers hold every entry, and the device holds none" (seed: u64) {
  steps = make(seed, 25)
  written: List<Text> = steps.filter_map(step => if step is :log(entry) { entry } else { none })
  run = Simulation.play(seed, steps)
  for server in [run.cluster.a, run.cluster.b] {
    expect server.disk.log.flat_map(decree => decree.batch.entries) == written
    expect server.disk.membership() is :both(_)
  }

  expect run.journal.storage == Storage {} and run.journal.peak.entries <= 4
}
