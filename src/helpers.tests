// What the tests of several modules share.
import ./protocol { Decree }
import ./script { Step }
import ./storm

pub fn entries(log: [Decree]) -> List<Text> { log.flat_map(decree => decree.batch.entries) }

pub fn storm_steps(seed: u64, failures: u32, replacements: u32 = 0) -> List<Step> {
  var steps = List<Step>()
  storm.each_step(seed, failures, replacements, step => steps.push(step))
  steps
}
