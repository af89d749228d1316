// Makes up scripts in which machines and links fail and return at random.
import random
import ./network { Delay, Percent }
import ./protocol { Machine, Side }
import ./script { Step }

const machines: List<Machine> = [:server(:a), :server(:b), :device]
const equipment: List<Text> = ["Pump", "Crane", "Valve", "Generator", "Lifeboat", "Compressor"]
const jobs: List<Text> = ["inspected", "greased", "seal replaced", "pressure tested", "repainted"]

// Passes on each step of a script with this many failures, which overlap, and which are all mended
// by its end. The replacements are scattered before and during them.
pub fn each_step<E>(seed: u64, failures: u32, replacements: u32, emit: fn(Step) fails E) {
  var rng = random.new(seed), repairs = List<Step>()
  var scatter = Scatter { rng: random.new(~seed), orders: replacements, places: 2 * Int(failures) }
  if failures == 0 { scatter.fill_place(emit) }
  for _ in 0..failures {
    scatter.fill_place(emit)
    work(edit rng, emit)
    (failure, repair) = mishap(edit rng)
    emit(failure)
    repairs.push_unique(repair)
    scatter.fill_place(emit)
    work(edit rng, emit)
    while not repairs.is_empty() and rng.below(3) > 0 {
      emit(repairs.remove(rng.below(repairs.size)))
    }
  }

  for repair in repairs { emit(repair) }
}

// The orders that are left, and the places that are left for them. It has its own random numbers,
// so that the rest of the script is the same with or without the orders.
type Scatter { rng: random.Rng, orders: Size, places: Int }

// Passes on the next place's share of the orders. The last place gets all that are left.
fn Scatter.fill_place<E>(edit self, emit: fn(Step) fails E) {
  @places -= 1
  while @orders > 0 and (@places <= 0 or @rng.below(@orders + @places) < @orders) {
    @orders -= 1
    emit(:replace(:server(Side.all[@rng.below(2)])))
  }
}

// Writes a few entries, and lets some time pass.
fn work<E>(edit rng: random.Rng, emit: fn(Step) fails E) {
  for _ in 0..rng.below(3) {
    item = "{equipment[rng.below(equipment.size)]} {rng.between(1, 4)}"
    emit(:log("{item}: {jobs[rng.below(jobs.size)]}"))
  }

  emit(:wait(u32(rng.between(1, 80))))
}

// Returns a failure, and the step that mends it.
fn mishap(edit rng: random.Rng) -> (Step, Step) {
  pair = rng.sample(machines, 2)
  match rng.below(10) {
    0..=4 => (:crash(pair[0]), :restart(pair[0]))
    5..=6 => (:cut(pair[0], pair[1]), :heal(pair[0], pair[1]))
    7 => (:loss(Percent(rng.between(10, 90))), :loss(0))
    8 => (:duplicates(Percent(rng.between(10, 90))), :duplicates(0))
    else => (:delay(Delay(rng.between(10, 60))), :delay(network.usual_delay))
  }
}
