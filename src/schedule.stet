// Shares out a sweep's riders among the cores, so that they all stay busy to the end.
//
// Most riders train in one turn, and then leave their memory to the next. If all of them did, the
// last rider could have one core while the others stood idle. So the last few take short turns, and
// the one that's furthest behind goes first.
import ./experiment { Outcome }
import ./tiles { SlotCount }
import ./training { Settings, Trainer }

pub type Rider { index: Size, trainer: Trainer, steps_per_turn: Size, outcome: Outcome? = none }

pub fn Rider.take_turn(edit self) {
  @trainer.train(@steps_per_turn)
  if @trainer.is_done() { @outcome = experiment.assess(@trainer) }
}

pub type Schedule {
  settings: Settings,
  sizes: List<SlotCount>,
  core_count: Size,
  short_turn: Size,
  started: Size = 0,
  waiting: List<Rider> = [],
  spare_trainers: List<Trainer> = [],
  outcomes: List<Outcome?>,
}

pub fn Schedule.new(settings: Settings, core_count: Size, short_turn: Size) -> Schedule {
  require short_turn > 0

  sizes = experiment.halvings(settings.slot_count)
  Schedule { settings, sizes, core_count, short_turn, outcomes: List.filled(sizes.size, none) }
}

// Returns none if every rider has finished, or is taking a turn.
pub fn Schedule.next_turn(edit self) -> Rider? {
  if @started < @sizes.size { return @start_rider() }
  @waiting.swap_remove(try @waiting.find_min_by(rider => rider.trainer.steps_done))
}

fn Schedule.start_rider(edit self) -> Rider {
  index = @started
  @started += 1
  is_among_last = @sizes.size - index <= @core_count + 1
  steps_per_turn = if is_among_last { @short_turn } else { @settings.steps }
  Rider { index, trainer: @trainer_for(@sizes[index]), steps_per_turn }
}

fn Schedule.trainer_for(edit self, slot_count: SlotCount) -> Trainer {
  var trainer = @spare_trainers.pop() else return Trainer.new(Settings { ..@settings, slot_count })
  trainer.restart(slot_count)
  trainer
}

pub fn Schedule.end_turn(edit self, take rider: Rider) {
  if rider.outcome is none { return @waiting.push(rider) }
  @outcomes[rider.index] = take rider.outcome
  @spare_trainers.push(take rider.trainer)
}

// The largest table's is first.
pub fn Schedule.into_outcomes(take self) -> List<Outcome> {
  @outcomes.map(outcome => outcome else panic("every rider has finished"))
}
