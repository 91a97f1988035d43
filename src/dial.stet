// The dial's state. It knows nothing of the screen or the clock.
import ./experiment { Experiment }
import ./outcome { Outcome, assess }
import ./replay
import ./tiles { SlotCount }
import ./training { Settings, Trainer }

// One position of the dial. It keeps the outcome of each rider of that size that has finished, by
// the number of steps that it trained for.
pub data Notch { slot_count: SlotCount, outcomes: Map<Size, Outcome> = Map() }

pub type Dial {
  // The largest table is first.
  pub readonly notches: List<Notch>,
  pub readonly position: Size = 0,
  // The training steps that the dial started with. The trainer's settings have the current number.
  first_steps: Size,
  pub readonly trainer: Trainer,
  pub readonly tick: Size = 0,
  pub is_paused: Bool = false,
} where position < notches.size
  claim comes_from_doubling(@trainer.settings.steps, @first_steps)
  claim @trainer.settings.mapping.slot_count() == @notches[@position].slot_count
  claim every method { @first_steps == old @first_steps }

// The most that `--steps` accepts. Only claims use this, since it's also the largest Size.
const max_steps_accepted = 72_057_594_037_927_936

// Whether steps is first, doubled zero or more times.
spec fn comes_from_doubling(steps: Int, first: Int) -> Bool {
  claim if result { steps >= first }

  steps == first or (steps > 0 and steps % 2 == 0 and comes_from_doubling(steps / 2, first))
}

spec fn Dial.has_size_and_seed_of(self, other: Dial) -> Bool {
  @position == other.position
    and @notch().slot_count == other.notch().slot_count
    and @trainer.settings.mapping.slot_count() == other.trainer.settings.mapping.slot_count()
    and @trainer.settings.seed == other.trainer.settings.seed
}

pub fn Dial.new(experiment: Experiment) -> Dial {
  claim result.first_steps == experiment.steps
  claim result.trainer.settings == Settings {
    mapping: :hashed(experiment.largest),
    steps: experiment.steps,
    seed: experiment.seed,
  }

  Dial {
    notches: experiment.sizes().map(slot_count => Notch { slot_count }),
    first_steps: experiment.steps,
    trainer: Trainer.new(experiment.settings_at(experiment.largest)),
  }
}

pub fn Dial.notch(self) -> read Notch { @notches[@position] }

pub fn Dial.steps(self) -> Size { @trainer.settings.steps }

pub fn Dial.outcome(self) -> read Outcome? { @notch().outcomes.get(@steps()) }

pub fn Dial.is_training(self) -> Bool { @outcome() is none }

pub fn Dial.shrink(edit self) {
  if @position + 1 < @notches.size { @turn_to(@position + 1, @steps()) }
}

pub fn Dial.grow(edit self) {
  if @position > 0 { @turn_to(@position - 1, @steps()) }
}

pub fn Dial.double_steps(edit self) {
  claim @has_size_and_seed_of(old self)
  claim if 0 < 2 * old @steps() <= max_steps_accepted {
    @steps() == 2 * old @steps()
  } else {
    identical(self, old self)
  }

  // `--steps` accepts any Size.
  if @steps() > 0 and Size.of(2 * @steps()) is some(doubled) { @turn_to(@position, doubled) }
}

pub fn Dial.undo_doubling(edit self) {
  claim @has_size_and_seed_of(old self)
  claim if old @steps() == @first_steps {
    identical(self, old self)
  } else {
    2 * @steps() == old @steps()
  }

  if @steps() > @first_steps { @turn_to(@position, @steps() / 2) }
}

// Each size and number of steps gets a new rider. The last one can't just train for longer, because
// the learning rate of every step depends on the total. If there's already an outcome, it's kept,
// since training again would only repeat it.
fn Dial.turn_to(edit self, position: Size, steps: Size) {
  proved require comes_from_doubling(steps, @first_steps)

  @position = position
  @trainer.restart(Settings {
    ..@trainer.settings,
    mapping: :hashed(@notches[position].slot_count),
    steps,
  })

  @is_paused = false
  @rewind()
}

// Trains a little at a time, so that the caller can see to the keys in between.
pub fn Dial.train(edit self, max_steps: Size) {
  if not @is_training() { return }
  @trainer.train(max_steps)
  if @trainer.is_done() { @notches[@position].outcomes[@steps()] = assess(@trainer) }
}

// Moves the replay on by one tick. It starts again after its end.
pub fn Dial.play(edit self) {
  outcome = @outcome() else return
  if not @is_paused {
    @tick = (@tick + 1) % replay.tick_count(outcome.score.median_ride)
  }
}

pub fn Dial.rewind(edit self) { @tick = 0 }
