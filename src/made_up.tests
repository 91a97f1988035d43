// Searches with made-up riders, for the tests of the search and of what's said about it.
import random
import ./search { Goal, Search }
import ./tiles { SlotCount }
import ./trial { Tally, Trial }

// Each table has one rider. The collision-free one is upright for 1,000 steps.
pub fn made_up_search(
  largest: SlotCount,
  goal: Goal,
  sizes_at_once: Size,
  steps_at: fn(Int) -> Int,
) -> Search {
  search.run_with(largest, goal, sizes_at_once, mappings => mappings.map(mapping => {
    steps_upright = if mapping is :hashed(size) { steps_at(size) } else { 1000 }
    Trial { mapping, riders: [made_up_rider(steps_upright)] }
  }))
}

pub fn made_up_rider(steps_upright: Size) -> Tally {
  Tally { seed: 1, pairs: 0, colliding_pairs: 0, finished_rides: 0, steps_upright }
}

// One size in five misses, at random, so a smaller table often does better than a larger one.
pub fn erratic_steps(size: Int, seed: u64) -> Int {
  var rng = random.stream(seed, size)
  898 + rng.below(10)
}
