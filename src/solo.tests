// One rider by itself, in fresh memory and in one turn. The dial and the schedule reuse memory and
// divide training up, and their tests compare them with this.
import ./outcome { Outcome, assess }
import ./training { Settings, Trainer }

pub fn run(settings: Settings) -> Outcome uses nothing {
  var trainer = Trainer.new(settings)
  trainer.train(settings.steps)
  assess(trainer)
}
