// Shares out riders among the cores, so that they all stay busy to the end.
//
// Most riders train in one turn, and then leave their memory to the next. If all of them did, the
// last rider could have one core while the others stood idle. So the last few take short turns, and
// the one that's furthest behind goes first.
import cores
import parallel
import ./training { Settings, Trainer }

// That's about 15 ms, which is far longer than it takes to move a rider to another core.
const short_turn_steps = 250_000

// Trains and measures a rider for each entry, and returns the results in the same order. The riders
// share nothing, so they train on all cores with the same results as on one.
//
// The last entry starts first, and then the others in order. So if one is slower, put it last.
pub fn run_all<R: Owned>(entries: [Settings], measure: pure fn(Trainer) -> R) -> List<R> {
  core_count = cores.count()
  done = parallel.work_through(
    Schedule<R>.new(entries, core_count, short_turn_steps),
    at_once: core_count,
    next: (edit turns) => turns.next_turn(),
    run: (take waiting) => {
      var rider = waiting
      rider.take_turn(measure)
      rider
    },
    finish: (edit turns, take rider) => turns.end_turn(rider),
  )

  done.into_results()
}

// Its result is whatever the caller keeps of a rider, once it has been trained and measured.
type Rider<R: Owned> { index: Size, trainer: Trainer, steps_per_turn: Size, result: R? = none }

fn Rider.take_turn(edit self, measure: fn(Trainer) -> R) {
  @trainer.train(@steps_per_turn)
  if @trainer.is_done() { @result = measure(@trainer) }
}

type Schedule<R: Owned> {
  entries: List<Settings>,
  // How many riders can be under way at once. That's one more than there are cores.
  trainer_count: Size,
  short_turn: Size,
  started: Size = 0,
  waiting: List<Rider<R>> = [],
  spare_trainers: List<Trainer>,
  results: List<R?>,
}

fn Schedule.new(entries: [Settings], core_count: Size, short_turn: Size) -> Schedule<R> {
  require short_turn > 0

  trainer_count = min(core_count + 1, entries.size)
  Schedule {
    entries,
    trainer_count,
    short_turn,
    spare_trainers: List.filled_by(trainer_count, index => Trainer.new(entries[index])),
    results: List.filled_by(entries.size, _ => none),
  }
}

// Returns none if every rider has finished, or is taking a turn.
fn Schedule.next_turn(edit self) -> Rider<R>? {
  if @started < @entries.size and not @spare_trainers.is_empty() { return @start_rider() }
  @waiting.swap_remove(try @waiting.find_min_by(rider => rider.trainer.steps_done))
}

fn Schedule.start_rider(edit self) -> Rider<R> {
  index = if @started == 0 { @entries.size - 1 } else { @started - 1 }
  var trainer = @spare_trainers.pop() else panic("a rider only starts if there's a spare trainer")
  trainer.restart(@entries[index])
  is_among_last = @entries.size - @started <= @trainer_count
  steps_per_turn = if is_among_last { @short_turn } else { trainer.settings.steps }
  @started += 1
  Rider { index, trainer, steps_per_turn }
}

fn Schedule.end_turn(edit self, take rider: Rider<R>) {
  if rider.result is none { return @waiting.push(rider) }
  @results[rider.index] = take rider.result
  @spare_trainers.push(take rider.trainer)
}

// They're in the order of the entries.
fn Schedule.into_results(take self) -> List<R> {
  var results = List<R>()
  for result in take @results { results.push(result else panic("every rider has finished")) }

  results
}
