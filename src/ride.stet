// Test rides, in which the rider does the best that it knows and learns nothing.
import random
import ./policy
import ./tiles
import ./unicycle { Fall, Lurch, Pedal, Unicycle }
import ./weights { Weights }

// A rider that lasts a minute has succeeded.
pub const max_seconds = 60
pub const max_steps = max_seconds * unicycle.steps_per_second

pub const test_ride_count = 100

// One step of a ride, and the state that it led to.
pub data Frame { pedal: Pedal, is_hiccup: Bool, state: Unicycle }

pub type Ride { pub readonly frames: List<Frame> } where 1 <= frames.size <= max_steps

// A seed and a number fix the start and every lurch, so each size of table faces the same trials.
// The seed's stream 0 is kept for training.
pub fn Ride.record(learned: Weights, seed: u64, number: Size) -> Ride uses nothing {
  var rng = random.stream(seed, number + 1)
  var state = Unicycle.mount(edit rng), frames = List<Frame>()
  loop {
    pedal = policy.best(learned, tiles.active_tiles(state)).pedal
    lurch = Lurch.draw(edit rng)
    state.step(pedal, lurch)
    frames.push(Frame { pedal, is_hiccup: lurch.is_hiccup, state })
    if state.fall() is not none or frames.size == max_steps { return Ride { frames } }
  }
}

pub fn Ride.fall(self) -> Fall? { @frames[@frames.size - 1].state.fall() }

pub fn Ride.seconds(self) -> F64 { seconds_in(@frames.size) }

pub fn seconds_in(steps: Int) -> F64 { F64(steps) / F64(unicycle.steps_per_second) }

pub data Score {
  mean_seconds: F64,
  // How many of the test rides lasted the full minute.
  completed: Size,
  // The ride of median length.
  typical: Ride,
}

pub fn score(learned: Weights, seed: u64) -> Score uses nothing {
  rides = List
    .filled_by(test_ride_count, number => Ride.record(learned, seed, number))
    .sorted_by(ride => ride.frames.size)
  Score {
    mean_seconds: seconds_in(rides.sum(ride => ride.frames.size)) / F64(test_ride_count),
    completed: rides.count(ride => ride.fall() is none),
    typical: rides[test_ride_count / 2],
  }
}
