// Measures a trained rider: how well it rides, and how crowded its table is.
import ./crowding { Crowding }
import ./ride { Score }
import ./training { Trainer }

pub data Outcome { score: Score, crowding: Crowding }

pub fn assess(trainer: Trainer) -> Outcome uses nothing {
  Outcome {
    score: ride.score(trainer.learned, trainer.settings.seed),
    crowding: trainer.crowding(),
  }
}
