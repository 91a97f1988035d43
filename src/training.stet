// Learning by trial and error, with the temporal-difference method Sarsa(λ). The only feedback is a
// penalty for a fall, so an action's value is a forecast of how soon the next fall will come.
import random { Rng }
import ./crowding { Census, Crowding }
import ./policy { Choice }
import ./ride
import ./tiles { SlotCount, Tiles }
import ./unicycle { Lurch, Pedal, Unicycle }
import ./weights { Values, Weights }

// The penalty sets the scale of the fixed-point weights. One weight has room for 128 falls.
const fall_value = -(1 << 24)

// A fall that's one step further off counts this much as heavily.
const discount_percent = 99

// The part of its error that an update corrects, if nothing collides. It falls steadily to 0, so
// that the rider has settled by the time that it's tested.
const first_learning_rate = 0.2

// How often the rider tries an action at random.
const exploration = 0.03

pub data Settings { slot_count: SlotCount, steps: Size, seed: u64 }

// A practice ride that's under way, and what the rider has decided to do next.
type Practice { state: Unicycle, active: Tiles, pedal: Pedal, steps_taken: Size = 0 }

pub type Trainer {
  pub readonly settings: Settings,
  pub readonly learned: Weights,
  pub readonly steps_done: Size = 0,
  rng: Rng,
  practice: Practice,
  census: Census,
}

pub fn Trainer.new(settings: Settings) -> Trainer uses nothing {
  var learned = Weights.new(settings.slot_count), rng = random.new(settings.seed)
  practice = start_practice(edit learned, edit rng)
  Trainer { settings, learned, rng, practice, census: Census.new() }
}

pub fn Trainer.is_done(self) -> Bool { @steps_done == @settings.steps }

pub fn Trainer.crowding(self) -> Crowding { @census.crowding(@settings.slot_count) }

// Takes up to max_steps more steps. How the training is divided up doesn't affect the result.
pub simd fn Trainer.train(edit self, max_steps: Size) uses nothing {
  claim never allocates

  for _ in 0..min(max_steps, @settings.steps - @steps_done) { @step() }
}

inline fn Trainer.step(edit self) {
  @practice.state.step(@practice.pedal, Lurch.draw(edit @rng))
  @practice.steps_taken += 1

  has_fallen = @practice.state.fall() is not none
  active = tiles.active_tiles(@practice.state)
  values =
    @learned.take_step(@practice.active, @practice.pedal, active, pair => @census.record(pair))
  @practice.active = active
  var target = fall_value
  if not has_fallen {
    next = decide(values, edit @rng)
    @practice.pedal = next.pedal
    target = next.value * discount_percent / 100
  }

  @learn(target - values[3])

  // A good rider is stopped after a minute, with no penalty, so that it practices starting too.
  if has_fallen or @practice.steps_taken == ride.max_steps {
    @practice = start_practice(edit @learned, edit @rng)
  }

  @steps_done += 1
}

// Corrects part of the error in the value of the action that was just taken.
inline fn Trainer.learn(edit self, error: Int) {
  remaining = F64(@settings.steps - @steps_done) / F64(@settings.steps)
  change = F64(error) * (first_learning_rate / F64(tiles.grid_count) * remaining)

  // An error is at most 16 times the largest weight, and a change is at most a 40th of an error.
  @learned.update(i32(change.to_int() else panic("a change is finite")))
}

simd fn start_practice(edit learned: Weights, edit rng: Rng) -> Practice {
  state = Unicycle.mount(edit rng)
  active = tiles.active_tiles(state)
  Practice { state, active, pedal: decide(learned.start_ride(active), edit rng).pedal }
}

inline fn decide(values: Values, edit rng: Rng) -> Choice {
  if not rng.chance(exploration) { return policy.best(values) }
  policy.weigh(values, Pedal.all[rng.below(Pedal.all.size)])
}
