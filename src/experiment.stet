// The experiment: train a new rider for each size of table, and see how it does.
import parallel
import ./crowding { Crowding }
import ./ride { Score }
import ./tiles { SlotCount }
import ./training { Settings, Trainer }

pub data Outcome { score: Score, crowding: Crowding }

pub fn assess(trainer: Trainer) -> Outcome {
  Outcome {
    score: ride.score(trainer.learned, trainer.settings.seed),
    crowding: trainer.crowding(),
  }
}

pub fn run(settings: Settings) -> Outcome uses nothing {
  var trainer = Trainer.new(settings)
  trainer.train(settings.steps)
  assess(trainer)
}

// The sizes to try. Each is half of the one before, rounded down, and the last is 1.
pub fn halvings(largest: SlotCount) -> List<SlotCount> {
  var sizes: List<SlotCount> = [largest], size = largest
  while size > 1 {
    size /= 2
    sizes.push(size)
  }

  sizes
}

// The riders share nothing, so they train on all cores with the same results as on one.
pub fn sweep(settings: Settings) -> List<Outcome> {
  parallel.map(halvings(settings.slot_count), size => run(Settings {
    ..settings,
    slot_count: size,
  }))
}
