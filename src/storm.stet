// Makes up scripts in which machines and links fail and return at random.
import random
import ./network { Delay, Percent }
import ./protocol { Node }
import ./script { Step }

const machines: List<Node> = [:server(:a), :server(:b), :device]
const equipment: List<Text> = ["Pump", "Crane", "Valve", "Generator", "Lifeboat", "Compressor"]
const jobs: List<Text> = ["inspected", "greased", "seal replaced", "pressure tested", "repainted"]

// Passes on each step of a script with this many failures, which overlap, and which are all mended
// by its end.
pub fn each_step<E>(seed: u64, failures: u32, emit: fn(Step) fails E) {
  var rng = random.new(seed), repairs = List<Step>()
  for _ in 0..failures {
    work(edit rng, emit)
    (failure, repair) = mishap(edit rng)
    emit(failure)
    repairs.push_unique(repair)
    work(edit rng, emit)
    while not repairs.is_empty() and rng.below(3) > 0 {
      emit(repairs.remove(rng.below(repairs.size)))
    }
  }

  for repair in repairs { emit(repair) }
}

// Writes a few entries, and lets some time pass.
fn work<E>(edit rng: random.Rng, emit: fn(Step) fails E) {
  for _ in 0..rng.below(3) {
    item = "{equipment[rng.below(equipment.size)]} {rng.between(1, 4)}"
    emit(:log("{item}: {jobs[rng.below(jobs.size)]}"))
  }

  emit(:wait(u32(rng.between(1, 80))))
}

// Returns a failure, and the step that mends it.
fn mishap(edit rng: random.Rng) -> (Step, Step) {
  pair = rng.sample(machines, 2)
  match rng.below(10) {
    0..=4 => (:crash(pair[0]), :restart(pair[0]))
    5..=6 => (:cut(pair[0], pair[1]), :heal(pair[0], pair[1]))
    7 => (:loss(Percent(rng.between(10, 90))), :loss(0))
    8 => (:duplicates(Percent(rng.between(10, 90))), :duplicates(0))
    else => (:delay(Delay(rng.between(10, 60))), :delay(network.usual_delay))
  }
}
