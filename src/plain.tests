// The whole experiment, written the slow and obvious way, for other tests to compare with. It works
// out its own tiles and lurches, so that tuning the program's can't change it.
import random { Rng }
import ./crowding { Crowding }
import ./ride { Snapshot }
import ./tiles { Mapping }
import ./training { Settings }
import ./unicycle { Lurch, Pedal, Unicycle }

pub fn active_tiles(state: Unicycle) -> List<u32> {
  levels = [
    (level_of(state.lean, 0.5), 1),
    (level_of(state.lean_rate, 2.0), 3),
    (level_of(state.speed, 4.0), 5),
    (level_of(state.position, 4.0), 7),
  ]
  List.filled_by(8, grid => {
    var tile = grid
    for (level, stride) in levels { tile = tile * 8 + (level + stride * grid % 8) / 8 }
    u32(tile)
  })
}

fn level_of(measurement: F64, limit: F64) -> Int {
  ((measurement / limit + 1.0) * 28.0).to_int_clamped(0, 55)
}

pub fn draw_lurch(edit rng: Rng) -> Lurch {
  sway = (2.0 * rng.float() - 1.0) * 0.05
  if not rng.chance(0.02) { return Lurch { jolt: sway } }
  Lurch { jolt: if sway < 0.0 { sway - 0.25 } else { sway + 0.25 }, is_hiccup: true }
}

pub fn mount(edit rng: Rng) -> Unicycle {
  Unicycle { lean: (2.0 * rng.float() - 1.0) * 0.05, position: 2.0 * rng.float() - 1.0 }
}

fn pairs_of(active: [u32], pedal: Pedal) -> List<u32> {
  active.map(tile => 3 * tile + u32(Int(pedal)))
}

// Sarsa(λ) as a textbook has it, with a list of the whole ride and a plain list of weights. It
// draws its random numbers in the same order as the trainer.
pub data Learner { mapping: Mapping, values: List<Int>, tried: Set<u32>, rng: Rng }

fn Learner.slot(self, pair: u32) -> u32 {
  if @mapping is :collision_free { pair } else { tiles.slot_of(Int(pair), :hashed(@values.size)) }
}

fn Learner.value(self, pairs: [u32]) -> Int { pairs.sum(pair => @values[@slot(pair)]) }

fn Learner.best(self, state: Unicycle) -> Pedal {
  active = active_tiles(state)
  Pedal.all.sorted_by(pedal => -@value(pairs_of(active, pedal)))[0]
}

fn Learner.choose(edit self, state: Unicycle) -> Pedal {
  if @rng.chance(0.03) { Pedal.all[@rng.below(3)] } else { @best(state) }
}

fn Learner.update(edit self, history: [List<u32>], change: Int) {
  var totals = Map<u32, Int>()
  for age, pairs in history.last_items(8).reversed() {
    share = change * 3.pow(age) / 4.pow(age)
    for pair in pairs { totals.get_or_insert(@slot(pair), 0) += share }
  }

  for slot, total in totals {
    @values[slot] = (@values[slot] + total).clamp(-2_147_483_648, 2_147_483_647)
  }
}

pub fn train(settings: Settings) -> Learner {
  var learner = Learner {
    mapping: settings.mapping,
    values: List.filled(if settings.mapping is :hashed(size) { size } else { 98_304 }, 0),
    tried: Set(),
    rng: random.new(settings.seed),
  }

  var left = settings.steps
  while left > 0 {
    var state = mount(edit learner.rng), history = List<List<u32>>()
    var pedal = learner.choose(state)
    while left > 0 and state.fall() is none and history.size < 1200 {
      pairs = pairs_of(active_tiles(state), pedal)
      history.push(pairs)
      learner.tried.extend(pairs)
      forecast = learner.value(pairs)
      state.step(pedal, draw_lurch(edit learner.rng))
      var target = -16_777_216
      if state.fall() is none {
        pedal = learner.choose(state)
        target = learner.value(pairs_of(active_tiles(state), pedal)) * 99 / 100
      }

      change = F64(target - forecast) * (0.2 / 8.0 * (F64(left) / F64(settings.steps)))
      learner.update(history, change.to_int() else panic("not finite"))
      left -= 1
    }
  }

  learner
}

fn Learner.test_ride(self, seed: u64, number: Int) -> List<Snapshot> {
  var rng = random.stream(seed, number + 1)
  var state = mount(edit rng), snapshots = List<Snapshot>()
  while state.fall() is none and snapshots.size < 1200 {
    pedal = @best(state)
    lurch = draw_lurch(edit rng)
    state.step(pedal, lurch)
    snapshots.push(Snapshot { pedal, is_hiccup: lurch.is_hiccup, state })
  }

  snapshots
}

// Returns the mean time upright, how many rides finished, and the snapshots of the median ride.
pub fn Learner.score(self, seed: u64) -> (F64, Int, List<Snapshot>) {
  rides = List.filled_by(100, number => @test_ride(seed, number)).sorted_by(ride => ride.size)
  (
    F64(rides.sum(ride => ride.size)) / 20.0 / 100.0,
    rides.count(ride => ride[ride.size - 1].state.fall() is none),
    rides[50],
  )
}

pub fn Learner.crowding(self) -> Crowding {
  var loads = List.filled(@values.size, 0)
  for pair in @tried { loads[@slot(pair)] += 1 }
  Crowding {
    pairs: @tried.size,
    empty_slots: loads.count(load => load == 0),
    private_slots: loads.count(load => load == 1),
    shared_slots: loads.count(load => load > 1),
    worst: loads.max() else 0,
  }
}
