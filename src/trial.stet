// A trial of one table: several riders train in it from nothing, each with a seed of its own.
import ./outcome { assess }
import ./ride
import ./schedule
import ./tiles { Mapping, SlotCount }
import ./training { Settings, Trainer }
import ./unicycle

pub type RiderCount = Int where 1 <= it <= 100

// All that's kept of a rider. It has no weights and no replay, so many riders take little memory.
pub data Tally {
  seed: u64,
  pairs: Size,
  colliding_pairs: Size,
  finished_rides: Size,
  steps_upright: Size,
}

fn tally(trainer: Trainer) -> Tally {
  outcome = assess(trainer)
  Tally {
    seed: trainer.settings.seed,
    pairs: outcome.crowding.pairs,
    colliding_pairs: outcome.crowding.colliding_pairs(),
    finished_rides: outcome.score.finished_rides,
    steps_upright: outcome.score.steps_upright,
  }
}

// The riders are in the order that their seeds were counted in.
pub data Trial { mapping: Mapping, riders: List<Tally> }

pub fn Trial.slot_count(self) -> SlotCount { @mapping.slot_count() }

pub fn Trial.steps_upright(self) -> Int { @riders.sum(rider => rider.steps_upright) }

// It compares whole steps, so that nothing is rounded.
pub fn Trial.averages_under(self, seconds: Int) -> Bool {
  @steps_upright() < seconds * unicycle.steps_per_second * ride.test_ride_count * @riders.size
}

// The riders that every table gets.
pub data Troupe { rider_count: RiderCount, first_seed: u64, steps: Size }

// After the largest seed comes 0.
fn Troupe.entries(self, mapping: Mapping) -> List<Settings> {
  List.filled_by(@rider_count, number => {
    Settings { mapping, steps: @steps, seed: @first_seed +% u64(number) }
  })
}

// The riders of all of these tables share the cores.
pub fn Troupe.try_tables(self, mappings: [Mapping]) -> List<Trial> {
  tallies = schedule.run_all(mappings.flat_map(mapping => @entries(mapping)), tally)
  List.filled_by(mappings.size, index => {
    first = index * @rider_count
    Trial { mapping: mappings[index], riders: tallies[first..first + @rider_count] }
  })
}
