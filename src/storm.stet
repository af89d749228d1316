// Makes up scripts in which machines and links fail and return at random.
import random
import ./network { Delay, Percent }
import ./protocol { Node }
import ./script { Step }

const machines: List<Node> = [:server(:a), :server(:b), :device]
const equipment: List<Text> = ["Pump", "Crane", "Valve", "Generator", "Lifeboat", "Compressor"]
const jobs: List<Text> = ["inspected", "greased", "seal replaced", "pressure tested", "repainted"]

// Returns a script with this many failures, which overlap, and which are all mended by its end.
pub fn make(seed: u64, failures: u32) -> List<Step> {
  var rng = random.new(seed), steps = List<Step>(), repairs = List<Step>()
  for _ in 0..failures {
    work(edit rng, edit steps)
    (failure, repair) = mishap(edit rng)
    steps.push(failure)
    repairs.push_unique(repair)
    work(edit rng, edit steps)
    while not repairs.is_empty() and rng.below(3) > 0 {
      steps.push(repairs.remove(rng.below(repairs.size)))
    }
  }

  steps + repairs
}

// Writes a few entries, and lets some time pass.
fn work(edit rng: random.Rng, edit steps: List<Step>) {
  for _ in 0..rng.below(3) {
    item = "{equipment[rng.below(equipment.size)]} {rng.between(1, 4)}"
    steps.push(:log("{item}: {jobs[rng.below(jobs.size)]}"))
  }

  steps.push(:wait(u32(rng.between(1, 80))))
}

// Returns a failure, and the step that mends it.
fn mishap(edit rng: random.Rng) -> (Step, Step) {
  pair = rng.sample(machines, 2)
  match rng.below(10) {
    0..=4 => (:crash(pair[0]), :restart(pair[0]))
    5..=6 => (:cut(pair[0], pair[1]), :heal(pair[0], pair[1]))
    7 => (:loss(Percent(rng.between(10, 90))), :loss(0))
    8 => (:duplicates(Percent(rng.between(10, 90))), :duplicates(0))
    else => (:delay(Delay(rng.between(10, 60))), :delay(network.usual_delay))
  }
}
