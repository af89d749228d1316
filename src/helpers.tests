import ./script { Step }
import ./storm

pub fn storm_steps(seed: u64, failures: u32) -> List<Step> {
  var steps = List<Step>()
  storm.each_step(seed, failures, step => steps.push(step))
  steps
}
