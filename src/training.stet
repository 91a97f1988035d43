// Learning by trial and error, with the temporal-difference method Sarsa(λ). The only feedback is a
// penalty for a fall, so an action's value is a forecast of how soon the next fall will come.
import random { Rng }
import ./crowding { Census, Crowding }
import ./policy { Choice }
import ./ride
import ./tiles { SlotCount }
import ./trail { Trail }
import ./unicycle { Lurch, Pedal, Unicycle }
import ./weights { Weights }

// The penalty sets the scale of the fixed-point weights. One weight has room for 128 falls.
const fall_value = -(1 << 24)

// A fall that's one step further off counts this much as heavily.
const discount_percent = 99

// The part of its error that an update corrects, if nothing collides. It falls steadily to 0, so
// that the rider has settled by the time that it's tested.
const first_learning_rate = 0.2

// How often the rider tries an action at random.
const exploration = 0.03

pub data Settings { slot_count: SlotCount, steps: Size, seed: u64 }

// A practice ride that's under way, and what the rider has decided to do next.
type Practice { state: Unicycle, next: Choice, steps_taken: Size = 0 }

pub type Trainer {
  pub readonly settings: Settings,
  pub readonly learned: Weights,
  pub readonly steps_done: Size = 0,
  rng: Rng,
  recent: Trail,
  practice: Practice,
  census: Census,
}
  // Every slot that the trainer remembers is inside its table.
  claim @learned.covers_trail(@recent) and @learned.covers(@practice.next.slots)

pub fn Trainer.new(settings: Settings) -> Trainer uses nothing {
  learned = Weights.new(settings.slot_count)
  var rng = random.new(settings.seed)
  practice = start_practice(learned, edit rng)
  Trainer { settings, learned, rng, recent: Trail.new(), practice, census: Census.new() }
}

pub fn Trainer.is_done(self) -> Bool { @steps_done == @settings.steps }

pub fn Trainer.crowding(self) -> Crowding { @census.crowding(@settings.slot_count) }

// Takes up to max_steps more steps. How the training is divided up doesn't affect the result.
pub simd fn Trainer.train(edit self, max_steps: Size) uses nothing {
  claim never allocates

  for _ in 0..min(max_steps, @settings.steps - @steps_done) { @step() }
}

inline fn Trainer.step(edit self) {
  taken = @practice.next
  @recent.push(taken.slots)
  @census.record(taken.active, taken.pedal)
  @practice.state.step(taken.pedal, Lurch.draw(edit @rng))
  @practice.steps_taken += 1

  has_fallen = @practice.state.fall() is not none
  if has_fallen {
    @learn(taken, fall_value)
  } else {
    @practice.next = decide(@learned, @practice.state, edit @rng)
    @learn(taken, @practice.next.value * discount_percent / 100)
  }

  // A good rider is stopped after a minute, with no penalty, so that it practices starting too.
  if has_fallen or @practice.steps_taken == ride.max_steps {
    @recent.clear()
    @practice = start_practice(@learned, edit @rng)
  }

  @steps_done += 1
}

// Moves the value of the action that was just taken toward the target.
inline fn Trainer.learn(edit self, taken: Choice, target: Int) {
  proved require @learned.covers(taken.slots)

  // taken.value is out of date, since there's been an update since it was chosen.
  error = target - @learned.sum(taken.slots)
  remaining = F64(@settings.steps - @steps_done) / F64(@settings.steps)
  change = F64(error) * (first_learning_rate / F64(tiles.grid_count) * remaining)

  // An error is at most 16 times the largest weight, and a change is at most a 40th of an error.
  @learned.update(@recent, i32(change.to_int() else panic("a change is finite")))
}

fn start_practice(learned: Weights, edit rng: Rng) -> Practice {
  state = Unicycle.mount(edit rng)
  Practice { state, next: decide(learned, state, edit rng) }
}

inline fn decide(learned: Weights, state: Unicycle, edit rng: Rng) -> Choice {
  active = tiles.active_tiles(state)
  if not rng.chance(exploration) { return policy.best(learned, active) }
  policy.weigh(learned, active, Pedal.all[rng.below(Pedal.all.size)])
}
