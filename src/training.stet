// Learning by trial and error, with the temporal-difference method Sarsa(λ). The only feedback is a
// penalty for a fall, so an action's value is a forecast of how soon the next fall will come.
import random { Rng }
import ./crowding { Census, Crowding }
import ./outlook { Outlook }
import ./policy { Choice }
import ./ride
import ./tiles { SlotCount, Tiles }
import ./unicycle { Lurch, Pedal, Unicycle }
import ./weights { Values, Weights }

// The penalty sets the scale of the fixed-point weights. One weight has room for 128 falls.
const fall_value = -(1 << 24)

// A fall that's one step further off counts this much as heavily.
const discount_percent = 99

// The part of its error that an update corrects, if nothing collides. It falls steadily to 0, so
// that the rider has settled by the time that it's tested.
const first_learning_rate = 0.2

// How often the rider tries an action at random.
const exploration = 0.03

pub data Settings { slot_count: SlotCount, steps: Size, seed: u64 }

// A practice ride that's under way, and what the rider has decided to do next.
type Practice { active: Tiles, pedal: Pedal, outlook: Outlook, steps_left: Size = ride.max_steps }

pub type Trainer {
  pub readonly settings: Settings,
  pub readonly learned: Weights,
  pub readonly steps_done: Size = 0,
  rng: Rng,
  practice: Practice,
  census: Census,
}

pub fn Trainer.new(settings: Settings) -> Trainer uses nothing {
  var learned = Weights.new(settings.slot_count), rng = random.new(settings.seed)
  practice = start_practice(edit learned, edit rng)
  Trainer { settings, learned, rng, practice, census: Census.new() }
}

pub fn Trainer.is_done(self) -> Bool { @steps_done == @settings.steps }

pub fn Trainer.crowding(self) -> Crowding { @census.crowding(@settings.slot_count) }

// Takes up to max_steps more steps. How the training is divided up doesn't affect the result.
pub simd fn Trainer.train(edit self, max_steps: Size) uses nothing {
  claim never allocates

  end = @steps_done + min(max_steps, @settings.steps - @steps_done)
  while @steps_done < end { @ride_on(min(end - @steps_done, @practice.steps_left)) }
}

// Takes this many steps of the practice ride, unless the rider falls first.
inline fn Trainer.ride_on(edit self, steps: Size) {
  // The loop works on local copies, which can stay in registers.
  var rng = @rng, pedal = @practice.pedal, outlook = @practice.outlook
  var left = @settings.steps - @steps_done
  var active = [@practice.active; 2]
  (pause, finish) = (left - steps, left - @practice.steps_left)
  while left > pause {
    state = outlook.state_after(pedal)
    if state.fall() is not none { break }

    (from, to) = (left % 2, 1 - left % 2)
    active[to] = tiles.tiles_at(outlook.place_after(pedal))
    whim = draw_whim(edit rng)
    outlook.look_from(state, if left - 1 == finish { Lurch {} } else { Lurch.draw(edit rng) })

    values = @learned.take_step(active[from], pedal, active[to], pair => @census.record(pair))
    next = decide(values, whim)
    @learn(next.value * discount_percent / 100 - values[3], left)
    pedal = next.pedal
    left -= 1
  }

  has_fallen = left > pause
  last = active[left % 2]
  if has_fallen {
    values = @learned.take_step(last, pedal, last, pair => @census.record(pair))
    @learn(fall_value - values[3], left)
    left -= 1
  }

  // A good rider is stopped after a minute, with no penalty, so that it practices starting too.
  @practice = if has_fallen or left == finish {
    start_practice(edit @learned, edit rng)
  } else {
    Practice { active: last, pedal, outlook, steps_left: left - finish }
  }

  @rng = rng
  @steps_done = @settings.steps - left
}

// Corrects part of the error in the value of the action that was just taken.
inline fn Trainer.learn(edit self, error: Int, steps_left: Int) {
  remaining = F64(steps_left) / F64(@settings.steps)
  change = F64(error) * (first_learning_rate / F64(tiles.grid_count) * remaining)

  // An error is at most 16 times the largest weight, and a change is at most a 40th of an error.
  @learned.update(i32(change.to_int(i32.min_value(), i32.max_value()) else panic("a change fits")))
}

inline fn start_practice(edit learned: Weights, edit rng: Rng) -> Practice {
  state = Unicycle.mount(edit rng)
  active = tiles.active_tiles(state)
  pedal = decide(learned.start_ride(active), draw_whim(edit rng)).pedal
  var outlook = Outlook.new()
  outlook.look_from(state, Lurch.draw(edit rng))
  Practice { active, pedal, outlook }
}

// The action that the rider tries at random, if it does this time.
inline fn draw_whim(edit rng: Rng) -> Pedal? {
  if rng.chance(exploration) { Pedal.all[rng.below(Pedal.all.size)] } else { none }
}

inline fn decide(values: Values, whim: Pedal?) -> Choice {
  if whim is some(pedal) { policy.weigh(values, pedal) } else { policy.best(values) }
}
