// The experiment: train a new rider for each size of table, and see how it does.
import ./halving { halvings }
import ./outcome { Outcome, assess }
import ./schedule
import ./tiles { SlotCount }
import ./training { Settings }

// Its tables are all hashed, since the collision-free one can't shrink.
pub data Experiment { largest: SlotCount, steps: Size, seed: u64 }

pub fn Experiment.sizes(self) -> List<SlotCount> {
  claim result.first() == @largest

  halvings(@largest)
}

pub fn Experiment.settings_at(self, slot_count: SlotCount) -> Settings {
  Settings { mapping: :hashed(slot_count), steps: @steps, seed: @seed }
}

// The last table has one slot and is the slowest, so it's good that the schedule starts it first.
pub fn Experiment.sweep(self) -> List<Outcome> {
  schedule.run_all(@sizes().map(size => @settings_at(size)), assess)
}
