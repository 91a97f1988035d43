// Shares out a sweep's riders among the cores, so that they all stay busy to the end.
//
// Most riders train in one turn, and then leave their memory to the next. If all of them did, the
// last rider could have one core while the others stood idle. So the last few take short turns, and
// the one that's furthest behind goes first.
import ./experiment { Outcome }
import ./tiles { SlotCount }
import ./training { Settings, Trainer }

pub type Rider { index: Size, trainer: Trainer, steps_per_turn: Size, outcome: Outcome? = none }

pub fn Rider.take_turn(edit self) {
  @trainer.train(@steps_per_turn)
  if @trainer.is_done() { @outcome = experiment.assess(@trainer) }
}

pub type Schedule {
  sizes: List<SlotCount>,
  // How many riders can be under way at once. That's one more than there are cores.
  trainer_count: Size,
  short_turn: Size,
  started: Size = 0,
  waiting: List<Rider> = [],
  spare_trainers: List<Trainer>,
  outcomes: List<Outcome?>,
}

pub fn Schedule.new(settings: Settings, core_count: Size, short_turn: Size) -> Schedule {
  require short_turn > 0

  sizes = experiment.halvings(settings.mapping.slot_count())
  trainer_count = min(core_count + 1, sizes.size)
  Schedule {
    sizes,
    trainer_count,
    short_turn,
    spare_trainers: List.filled_by(trainer_count, _ => Trainer.new(settings)),
    outcomes: List.filled(sizes.size, none),
  }
}

// Returns none if every rider has finished, or is taking a turn.
pub fn Schedule.next_turn(edit self) -> Rider? {
  if @started < @sizes.size and not @spare_trainers.is_empty() { return @start_rider() }
  @waiting.swap_remove(try @waiting.find_min_by(rider => rider.trainer.steps_done))
}

fn Schedule.start_rider(edit self) -> Rider {
  // The table with one slot is the slowest, so it goes first, and then the others in order.
  index = (@started - 1).floor_mod(@sizes.size)
  var trainer = @spare_trainers.pop() else panic("a rider only starts if there's a spare trainer")
  trainer.restart(:hashed(@sizes[index]))
  is_among_last = @sizes.size - @started <= @trainer_count
  steps_per_turn = if is_among_last { @short_turn } else { trainer.settings.steps }
  @started += 1
  Rider { index, trainer, steps_per_turn }
}

pub fn Schedule.end_turn(edit self, take rider: Rider) {
  if rider.outcome is none { return @waiting.push(rider) }
  @outcomes[rider.index] = take rider.outcome
  @spare_trainers.push(take rider.trainer)
}

// The largest table's is first.
pub fn Schedule.into_outcomes(take self) -> List<Outcome> {
  var outcomes = List<Outcome>()
  for outcome in take @outcomes {
    outcomes.push(outcome else panic("every rider has finished"))
  }

  outcomes
}
