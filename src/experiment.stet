// The experiment: train a new rider for each size of table, and see how it does.
import cores
import parallel
import ./crowding { Crowding }
import ./ride { Score }
import ./schedule { Schedule }
import ./tiles { SlotCount }
import ./training { Settings, Trainer }

pub data Outcome { score: Score, crowding: Crowding }

pub fn assess(trainer: Trainer) -> Outcome {
  Outcome {
    score: ride.score(trainer.learned, trainer.settings.seed),
    crowding: trainer.crowding(),
  }
}

pub fn run(settings: Settings) -> Outcome uses nothing {
  var trainer = Trainer.new(settings)
  trainer.train(settings.steps)
  assess(trainer)
}

pub spec fn is_descending(sizes: [SlotCount]) -> Bool {
  every later in 0..sizes.size {
    every earlier in 0..later { sizes[earlier] > sizes[later] }
  }
}

// The sizes to try. Each is half of the one before, rounded down, and the last is 1.
pub fn halvings(largest: SlotCount) -> List<SlotCount> {
  claim is_descending(result)
  claim result.first() == largest

  var sizes: List<SlotCount> = [largest], size = largest
  while size > 1 {
    size /= 2
    sizes.push(size)
  }

  sizes
}

pub fn sweep(settings: Settings) -> List<Outcome> {
  sizes = halvings(settings.mapping.slot_count())
  run_all(sizes.map(size => Settings { ..settings, mapping: :hashed(size) }), assess)
}

// That's about 15 ms, which is far longer than it takes to move a rider to another core.
const short_turn = 250_000

// The riders share nothing, so they train on all cores with the same results as on one.
pub fn run_all<R: Owned>(entries: [Settings], measure: pure fn(Trainer) -> R) -> List<R> {
  core_count = cores.count()
  done = parallel.work_through(
    Schedule<R>.new(entries, core_count, short_turn),
    at_once: core_count,
    next: (edit turns) => turns.next_turn(),
    run: (take waiting) => {
      var rider = waiting
      rider.take_turn(measure)
      rider
    },
    finish: (edit turns, take rider) => turns.end_turn(rider),
  )

  done.into_results()
}
