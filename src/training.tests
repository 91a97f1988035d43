type FewSteps = Size where it <= 300
type FewSlots = Int where 1 <= it <= 5000

fn trained(settings: Settings) -> Trainer {
  var trainer = Trainer.new(settings)
  trainer.train(settings.steps)
  trainer
}

test "practice makes a rider last several times as long" {
  before = trained(Settings { slot_count: 4096, steps: 0, seed: 1 })
  after = trained(Settings { slot_count: 4096, steps: 50_000, seed: 1 })
  expect ride.score(before.learned, 1).mean_seconds < 2.0
  expect ride.score(after.learned, 1).mean_seconds > 5.0
}

test "the same settings give the same rider, however the training is divided up" (
  slot_count: FewSlots,
  steps: FewSteps,
  seed: u64,
  slices: List<u8>,
) {
  settings = Settings { slot_count, steps, seed }
  var sliced = Trainer.new(settings)
  for slice in slices { sliced.train(slice) }
  expect sliced.steps_done == min(slices.sum(slice => Int(slice)), steps)
  sliced.train(steps)
  expect sliced.is_done() and sliced.learned == trained(settings).learned
}

test "only the pairs that were tried in training count as crowding" {
  expect trained(Settings { slot_count: 64, steps: 0, seed: 1 }).crowding().pairs == 0
  expect trained(Settings { slot_count: 64, steps: 1, seed: 1 }).crowding().pairs == 8
}

test "another seed gives another rider" {
  expect trained(Settings { slot_count: 64, steps: 200, seed: 1 }).learned
    != trained(Settings { slot_count: 64, steps: 200, seed: 2 }).learned
}

// Sarsa(λ) as a textbook has it, with a list of the whole ride and a plain list of weights. It
// draws its random numbers in the same order as the trainer.
type PlainLearner { values: List<Int>, rng: Rng }

fn PlainLearner.slots(self, state: Unicycle, pedal: Pedal) -> tiles.Slots {
  tiles.slots_of(tiles.active_tiles(state), pedal, @values.size)
}

fn PlainLearner.value(self, state: Unicycle, pedal: Pedal) -> Int {
  @slots(state, pedal).sum(slot => @values[slot])
}

fn PlainLearner.choose(edit self, state: Unicycle) -> Pedal {
  if @rng.chance(0.03) { return Pedal.all[@rng.below(3)] }
  Pedal.all.sorted_by(pedal => -@value(state, pedal))[0]
}

fn PlainLearner.update(edit self, history: [(Unicycle, Pedal)], change: Int) {
  var totals = Map<u32, Int>()
  for age, (state, pedal) in history.last_items(8).reversed() {
    for slot in @slots(state, pedal) {
      totals.get_or_insert(slot, 0) += change * 3.pow(age) / 4.pow(age)
    }
  }

  for slot, total in totals {
    @values[slot] = (@values[slot] + total).clamp(-2_147_483_648, 2_147_483_647)
  }
}

fn plain_training(settings: Settings) -> List<Int> {
  var learner = PlainLearner {
    values: List.filled(settings.slot_count, 0),
    rng: random.new(settings.seed),
  }

  var left = settings.steps
  while left > 0 {
    var state = Unicycle.mount(edit learner.rng), history = List<(Unicycle, Pedal)>()
    var pedal = learner.choose(state)
    while left > 0 and state.fall() is none and history.size < 1200 {
      history.push((state, pedal))
      forecast = learner.value(state, pedal)
      state.step(pedal, Lurch.draw(edit learner.rng))
      var target = -16_777_216
      if state.fall() is none {
        pedal = learner.choose(state)
        target = learner.value(state, pedal) * 99 / 100
      }

      change = F64(target - forecast) * (0.2 / 8.0 * (F64(left) / F64(settings.steps)))
      learner.update(history, change.to_int() else panic("not finite"))
      left -= 1
    }
  }

  learner.values
}

fn expect_plain_weights(settings: Settings) {
  learned = trained(settings).learned
  for slot, value in plain_training(settings) { expect learned.sum([u32(slot); 8]) == 8 * value }
}

test "training agrees with a textbook learner" (slot_count: FewSlots, steps: FewSteps, seed: u64) {
  expect_plain_weights(Settings { slot_count, steps, seed })
}

test "it agrees in the smallest tables, even with one slot, where learning diverges" {
  expect_plain_weights(Settings { slot_count: each(1, 2, 3), steps: 5000, seed: 1 })
}

test "it agrees once the rider is good enough to be stopped after a minute" {
  set_time_limit(120s)
  expect_plain_weights(Settings { slot_count: 16_384, steps: 300_000, seed: 1 })
}
