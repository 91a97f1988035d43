// Learning by trial and error, with the temporal-difference method Sarsa(λ). The only feedback is a
// penalty for a fall, so an action's value is a forecast of how soon the next fall will come.
import random { Rng }
import ./crowding { Census, Crowding }
import ./journey { Journey }
import ./luck { Odds }
import ./outlook { Outlook }
import ./policy { Choice }
import ./ride
import ./tiles { Mapping, Tiles }
import ./unicycle { Lurch, Pedal, Unicycle }
import ./weights { Values, Weights }

// The penalty sets the scale of the fixed-point weights. One weight has room for 128 falls.
const fall_value = -(1 << 24)

// A fall that's one step further off counts this much as heavily.
const discount_percent = 99

// The part of its error that an update corrects, if nothing collides. It falls steadily to 0, so
// that the rider has settled by the time that it's tested.
const first_learning_rate = 0.2

// How often the rider tries an action at random.
const exploration = Odds.of(0.03)

pub data Settings { mapping: Mapping, steps: Size, seed: u64 }

// A moment in a practice ride: the tiles that are active, and where each action would lead.
type Stance { active: Tiles = [0; tiles.grid_count], outlook: Outlook = Outlook.new() }

spec fn Stance.is_at_end_of(self, journey: Journey) -> Bool {
  @active == tiles.active_tiles(journey.state) and @outlook.is_from(journey.state, journey.lurch)
}

// A practice ride, and what the rider has decided to do next. It's over when no steps are left.
type Practice {
  // A step reads one of these and writes the other, which is quicker than replacing a single one.
  stances: [Stance; 2] = [Stance {}; 2],
  pedal: Pedal = :coast,
  steps_left: Size = 0,
  journey: ProofOnly<Journey> = proof_only(Journey.start(Unicycle {}, :coast, Lurch {})),
}

// Which stance is the current one, when this many steps of training are left.
inline fn current(steps_left: Int) -> Int { steps_left & 1 }

pub type Trainer {
  pub readonly settings: Settings,
  pub readonly learned: Weights,
  pub readonly steps_done: Size = 0,
  rng: Rng,
  practice: Practice,
  census: Census,
}
  claim @steps_done <= @settings.steps and @learned.mapping() == @settings.mapping
  // During a ride, the table has all of that ride's steps and no others, and the rider is where
  // they led.
  claim if @practice.steps_left > 0 {
    @learned.ride == @practice.journey.steps
      and @learned.ride.size == ride.max_steps - @practice.steps_left
      and @stance().is_at_end_of(@practice.journey)
      and @practice.pedal == @practice.journey.pedal
  }
  claim if @practice.steps_left > 0 { @learned.directory.has_tiles(@stance().active) }

spec fn Trainer.stance(self) -> Stance { @practice.stances[current(@settings.steps - @steps_done)] }

// Whether the rider knows nothing, and has all of its training ahead of it.
spec fn Trainer.is_untrained(self) -> Bool {
  @steps_done == 0
    and @practice.steps_left == 0
    and every slot in 0..@settings.mapping.slot_count() { @learned.weight(slot) == 0 }
}

pub fn Trainer.new(settings: Settings) -> Trainer uses nothing {
  claim result.settings == settings and result.is_untrained()

  Trainer {
    settings,
    learned: Weights.new(settings.mapping),
    rng: random.new(settings.seed),
    practice: Practice {},
    census: Census.new(),
  }
}

// Starts on a new rider, in the last one's memory.
pub fn Trainer.restart(edit self, settings: Settings) uses nothing {
  claim @settings == settings and @is_untrained()

  @settings = settings
  @learned.restart(settings.mapping)
  @steps_done = 0
  @rng = random.new(@settings.seed)
  @practice = Practice {}
  @census.clear()
}

pub fn Trainer.is_done(self) -> Bool { @steps_done == @settings.steps }

pub fn Trainer.crowding(self) -> Crowding { @census.crowding(@learned.directory) }

// Takes up to max_steps more steps. How the training is divided up doesn't affect the result.
pub simd fn Trainer.train(edit self, max_steps: Size) uses nothing {
  claim never allocates
  claim @settings == old @settings
  claim @steps_done == min(old @steps_done + max_steps, @settings.steps)

  // Each step has one update, which meets the conditions on `learn`.
  claim learn.calls.size == @steps_done - old @steps_done
  claim never uses Weights.update except [learn]

  // Nothing that has been learned is wiped.
  claim Weights.restart never called

  end = @steps_done + min(max_steps, @settings.steps - @steps_done)
  while @steps_done < end {
    if @practice.steps_left == 0 { @start_practice() }
    @ride_on(min(end - @steps_done, @practice.steps_left))
  }
}

inline fn Trainer.start_practice(edit self) {
  claim @practice.steps_left == ride.max_steps
  claim @settings == old @settings and @steps_done == old @steps_done

  state = Unicycle.mount(edit @rng)
  whim = draw_whim(edit @rng)
  edit stance = @practice.stances[current(@settings.steps - @steps_done)]
  stance.active = tiles.active_tiles(state)
  lurch = Lurch.draw(edit @rng)
  stance.outlook.look_from(state, lurch)
  @practice.pedal = decide(@learned.start_ride(stance.active), whim).pedal
  @practice.journey = proof_only(Journey.start(state, @practice.pedal, lurch))

  // A good rider is stopped after a minute, with no penalty, so that it practices starting too.
  @practice.steps_left = ride.max_steps
}

// Takes this many steps of the practice ride, unless the rider falls first.
inline fn Trainer.ride_on(edit self, steps: Size) {
  proved require 0 < steps <= min(@practice.steps_left, @settings.steps - @steps_done)
  claim learn.calls.size == @steps_done - old @steps_done
  claim @settings == old @settings and old @steps_done < @steps_done <= old @steps_done + steps

  // The loop works on local copies, which can stay in registers.
  all_steps = @settings.steps
  var rng = @rng, pedal = @practice.pedal, left = all_steps - @steps_done
  (left_at_pause, left_at_finish) = (left - steps, left - @practice.steps_left)
  edit stances = @practice.stances
  spec var journey = @practice.journey

  // Other orders of these lines took up to a tenth longer.
  while left > left_at_pause {
    invariant @learned.ride == journey.steps and pedal == journey.pedal
    invariant stances[current(left)].is_at_end_of(journey)
    invariant @learned.directory.has_tiles(stances[current(left)].active)

    (from, to) = (current(left), current(left - 1))
    state = stances[from].outlook.state_after(pedal)
    prove identical(state, journey.state.after(pedal.acceleration, journey.lurch))
      and stances[from].outlook.place_after(pedal) == tiles.place_of(state)

    if state.fall() is not none { break }

    stances[to].active = tiles.tiles_at(stances[from].outlook.place_after(pedal))
    whim = draw_whim(edit rng)

    // This is the next step's lurch, so a ride's last step mustn't draw one.
    lurch = if left - 1 == left_at_finish { Lurch {} } else { Lurch.draw(edit rng) }
    plan = @learned.plan_step(
      stances[from].active,
      pedal,
      stances[to].active,
      pair => @census.record(pair),
    )
    stances[to].outlook.look_from(state, lurch)
    values = @learned.take_step(plan, stances[to].active)
    next = decide(values, whim)
    error = next.value * discount_percent / 100 - values[weights.taken]

    // The journey takes the same step, and comes to the same tiles.
    spec journey = journey.after_step(next.pedal, lurch)
    prove journey.steps[0] == plan.step
      and identical(journey.state, state)
      and stances[to].active == tiles.active_tiles(journey.state)
    learn(edit @learned, proof_only(journey), error, left, all_steps)
    pedal = next.pedal
    left -= 1
  }

  @rng = rng
  @practice.pedal = pedal
  @practice.journey = proof_only(journey)
  @practice.steps_left = left - left_at_finish
  @steps_done = all_steps - left
  if left > left_at_pause { @take_falling_step() }
}

// A fall leads to no tiles, so the step is planned as if it stayed where it was.
inline fn Trainer.take_falling_step(edit self) {
  proved require @practice.steps_left > 0 and @steps_done < @settings.steps
  proved require @stance().outlook.state_after(@practice.pedal).fall() is not none
  claim learn.calls.size == 1 and @practice.steps_left == 0
  claim @settings == old @settings and @steps_done == old @steps_done + 1

  left = @settings.steps - @steps_done
  active = @practice.stances[current(left)].active
  plan = @learned.plan_step(active, @practice.pedal, active, pair => @census.record(pair))
  error = fall_value - @learned.take_step(plan, active)[weights.taken]
  spec journey = @practice.journey.after_step(:coast, Lurch {})
  learn(edit @learned, proof_only(journey), error, left, @settings.steps)
  @practice.steps_left = 0
  @steps_done += 1
}

// Updates the table for the step that was just taken.
inline fn learn(
  edit learned: Weights,
  journey: ProofOnly<Journey>,
  error: Int,
  steps_left: Int,
  steps: Size,
) {
  proved require 0 < steps_left <= steps

  // The update goes to the steps of this ride, and the latest is the one that was just taken.
  proved require learned.ride == journey.steps and not journey.steps.is_empty()

  // The error is Sarsa's, on the weights as they are now.
  proved require error
    == target(learned, journey) - learned.value_of(journey.steps[0].active, journey.steps[0].pedal)

  claim Weights.update.calls.size == 1

  // The update never goes against the error.
  claim before Weights.update(_, change) { change == 0 or Int(change).sign() == error.sign() }
  claim learned.directory == old learned.directory and learned.ride == old learned.ride

  learned.update(correction(error, steps_left, steps))
}

// What the latest step turned out to be worth: the penalty, or the value of the rider's next
// action.
spec fn target(learned: Weights, journey: Journey) -> Int {
  if journey.state.fall() is not none { return fall_value }
  learned.value_of(tiles.active_tiles(journey.state), journey.pedal) * discount_percent / 100
}

// The change that corrects part of the error in the value of the action that was just taken.
inline fn correction(error: Int, steps_left: Int, steps: Size) -> i32 {
  proved require 0 < steps_left <= steps
  claim result == 0 or Int(result).sign() == error.sign()

  remaining = F64(steps_left) / F64(steps)
  change = F64(error) * (first_learning_rate / F64(tiles.grid_count) * remaining)

  // An error is at most 16 times the largest weight, and a change is at most a 40th of an error.
  i32(change.to_int(i32.min_value(), i32.max_value()) else panic("a change fits"))
}

// The action that the rider tries at random, if it does this time.
inline fn draw_whim(edit rng: Rng) -> Pedal? {
  if exploration.happens(edit rng) { Pedal.all[rng.below(Pedal.all.size)] } else { none }
}

inline fn decide(values: Values, whim: Pedal?) -> Choice {
  claim result.value == values[Int(result.pedal)]
  claim if whim is some(pedal) {
    result.pedal == pedal
  } else {
    every other: Pedal { values[Int(other)] <= result.value }
  }

  if whim is some(pedal) { policy.weigh(values, pedal) } else { policy.best(values) }
}
