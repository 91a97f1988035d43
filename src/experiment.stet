// The experiment: train a new rider for each size of table, and see how it does.
import ./crowding { Crowding }
import ./ride { Score }
import ./schedule
import ./tiles { SlotCount }
import ./training { Settings, Trainer }

pub data Outcome { score: Score, crowding: Crowding }

pub fn assess(trainer: Trainer) -> Outcome {
  Outcome {
    score: ride.score(trainer.learned, trainer.settings.seed),
    crowding: trainer.crowding(),
  }
}

pub fn run(settings: Settings) -> Outcome uses nothing {
  var trainer = Trainer.new(settings)
  trainer.train(settings.steps)
  assess(trainer)
}

pub spec fn is_descending(sizes: [SlotCount]) -> Bool {
  every later in 0..sizes.size {
    every earlier in 0..later { sizes[earlier] > sizes[later] }
  }
}

// The sizes to try. Each is half of the one before, rounded down, and the last is 1.
pub fn halvings(largest: SlotCount) -> List<SlotCount> {
  claim is_descending(result)
  claim result.first() == largest

  var sizes: List<SlotCount> = [largest], size = largest
  while size > 1 {
    size /= 2
    sizes.push(size)
  }

  sizes
}

pub fn sweep(settings: Settings) -> List<Outcome> {
  sizes = halvings(settings.mapping.slot_count())

  // The last table has one slot and is the slowest, so it's good that the schedule starts it first.
  schedule.run_all(sizes.map(size => Settings { ..settings, mapping: :hashed(size) }), assess)
}
