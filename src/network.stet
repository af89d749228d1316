// Decides when each message arrives, if it does. The same seed gives the same decisions.
import random

pub type Percent = Int where 0 <= it <= 100

// A run's memory grows with the delay, since every tick adds messages, and so does the time that
// settling may take. This is 500 times a server's patience, and still takes only seconds.
pub type Delay = u32 where 1 <= it <= 10_000

pub const usual_delay: Delay = 3

// One copy of a message. `is_last` says that no other copy follows it.
pub data Arrival { tick: Size, id: Size, sent_under: Delay, is_last: Bool }

pub type Network {
  pub loss: Percent = 0,
  pub duplicates: Percent = 0,
  pub max_delay: Delay = usual_delay,  // in ticks
  rng: random.Rng,
  arrivals: Heap<Arrival> = Heap(),
}
  claim is_heap(@arrivals.items(), is_sooner)

pub spec fn Network.pending(self) -> [Arrival] { @arrivals.items() }

pub fn Network.new(seed: u64) -> Network { Network { rng: random.new(seed) } }

// Schedules a message, and returns false if it's lost.
pub fn Network.carry(edit self, id: Size, now: Size) -> Bool {
  claim if @loss == 0 { result }
  claim if result {
    any arrival in @pending() { arrival.id == id and arrival.tick <= now + @max_delay }
  }

  claim every arrival in old @pending() { @pending().has(arrival) }

  if @happens(@loss) { return false }
  var tick = now + @delay()
  if @happens(@duplicates) {
    @arrivals.push(Arrival { tick, id, sent_under: @max_delay, is_last: false }, is_sooner)
    tick += @delay()
  }

  @arrivals.push(Arrival { tick, id, sent_under: @max_delay, is_last: true }, is_sooner)
  true
}

pub fn Network.next_arrival(edit self, now: Size) -> Arrival? {
  claim if result is none {
    every arrival in @pending() { arrival.tick > now }
  }

  claim every arrival in old @pending() { result == arrival or @pending().has(arrival) }

  if (try @arrivals.peek()).tick > now { return none }
  @arrivals.pop(is_sooner)
}

// Returns the tick at which the last message that was sent under a longer delay arrives, if any is
// still on its way.
pub fn Network.last_slow_arrival(self) -> Size? {
  slow = @arrivals.unordered().filter(arrival => arrival.sent_under > @max_delay)
  slow.max_by(arrival => arrival.tick)?.tick
}

fn Network.happens(edit self, chance: Percent) -> Bool { @rng.below(100) < chance }

fn Network.delay(edit self) -> Size { @rng.between(1, @max_delay) }

fn is_sooner(one: Arrival, other: Arrival) -> Bool { (one.tick, one.id) < (other.tick, other.id) }
