// Test rides, in which the rider does the best that it knows and learns nothing.
import random { Rng }
import ./policy
import ./tiles
import ./unicycle { Fall, Lurch, Pedal, Unicycle }
import ./weights { Weights }

// A rider that lasts a minute has succeeded.
pub const max_seconds = 60
pub const max_steps = max_seconds * unicycle.steps_per_second

pub const test_ride_count = 100

// What happened in one step of a ride, and the state that it led to.
pub data Snapshot { pedal: Pedal, is_hiccup: Bool, state: Unicycle }

pub type Ride { pub readonly snapshots: List<Snapshot> } where 1 <= snapshots.size <= max_steps

// A test ride that's under way.
type Attempt { number: Size, rng: Rng, state: Unicycle, steps: Size = 0 }

// A seed and a number fix the start and every lurch, so each size of table faces the same trials.
// The seed's stream 0 is kept for training.
fn Attempt.start(seed: u64, number: Size) -> Attempt {
  var rng = random.stream(seed, number + 1)
  state = Unicycle.mount(edit rng)
  Attempt { number, rng, state }
}

fn Attempt.is_over(self) -> Bool { @state.fall() is not none or @steps == max_steps }

inline fn Attempt.step(edit self, learned: Weights) -> Snapshot {
  // No other action has a higher value in this state.
  spec active = tiles.active_tiles(old @state)
  claim every other: Pedal {
    learned.value_of(active, other) <= learned.value_of(active, result.pedal)
  }

  // That's the action that moves the rider, and the snapshot shows where it led.
  claim identical(result.state, @state)
  claim any Lurch.draw(_) returned drawn {
    identical(@state, (old @state).after(result.pedal.acceleration, drawn))
  }

  pedal = policy.best(learned.values(tiles.active_tiles(@state))).pedal
  lurch = Lurch.draw(edit @rng)
  @state.step(pedal, lurch)
  @steps += 1
  Snapshot { pedal, is_hiccup: lurch.is_hiccup, state: @state }
}

pub fn Ride.record(learned: Weights, seed: u64, number: Size) -> Ride uses nothing {
  var attempt = Attempt.start(seed, number), snapshots = List<Snapshot>()
  snapshots.reserve(max_steps)
  while not attempt.is_over() { snapshots.push(attempt.step(learned)) }
  Ride { snapshots }
}

pub fn Ride.fall(self) -> Fall? { @snapshots[@snapshots.size - 1].state.fall() }

pub fn Ride.seconds(self) -> F64 { seconds_in(@snapshots.size) }

pub fn seconds_in(steps: Int) -> F64 { F64(steps) / F64(unicycle.steps_per_second) }

// The mean length of a test ride, if this many riders took these steps between them.
pub fn seconds_per_ride(steps: Int, rider_count: Int = 1) -> F64 {
  seconds_in(steps) / F64(rider_count * test_ride_count)
}

pub data Score {
  // The steps of all the test rides together.
  steps_upright: Size,
  // How many of the test rides lasted the full minute.
  finished_rides: Size,
  median_ride: Ride,
}

pub fn Score.mean_seconds(self) -> F64 { seconds_per_ride(@steps_upright) }

// Only the median ride is shown, so it's ridden again to record it.
pub fn score(learned: Weights, seed: u64) -> Score uses nothing {
  var attempts = List.filled_by(test_ride_count, number => Attempt.start(seed, number))
  ride_all(edit attempts, learned)
  attempts.sort_by(attempt => attempt.steps)
  Score {
    steps_upright: attempts.sum(attempt => attempt.steps),
    finished_rides: attempts.count(attempt => attempt.state.fall() is none),
    median_ride: Ride.record(learned, seed, attempts[test_ride_count / 2].number),
  }
}

// A ride's step has to wait for the one before it. With the rides taking turns, the processor can
// work on several steps at once.
simd fn ride_all(edit attempts: [Attempt], learned: Weights) {
  while not attempts.all(attempt => attempt.is_over()) {
    for edit attempt in attempts {
      if not attempt.is_over() { _ = attempt.step(learned) }
    }
  }
}
