import ./plain

type FewSteps = Size where it <= 300
type FewSlots = Int where 1 <= it <= 5000

fn trained(settings: Settings) -> Trainer {
  var trainer = Trainer.new(settings)
  trainer.train(settings.steps)
  trainer
}

test "practice makes a rider last several times as long" {
  before = trained(Settings { mapping: :hashed(4096), steps: 0, seed: 1 })
  after = trained(Settings { mapping: :hashed(4096), steps: 50_000, seed: 1 })
  expect ride.score(before.learned, 1).mean_seconds() < 2.0
  expect ride.score(after.learned, 1).mean_seconds() > 5.0
}

test "the same settings give the same rider, however the training is divided up" (
  slot_count: FewSlots,
  steps: FewSteps,
  seed: u64,
  slices: List<u8>,
) {
  settings = Settings { mapping: :hashed(slot_count), steps, seed }
  var sliced = Trainer.new(settings)
  for slice in slices { sliced.train(slice) }
  expect sliced.steps_done == min(slices.sum(slice => Int(slice)), steps)
  sliced.train(steps)
  expect sliced.is_done() and sliced.learned == trained(settings).learned
}

// A ride's last step draws no lurch for the next one, and short runs never get that far.
test "that holds when training pauses just before, at or after the end of a full minute" {
  set_time_limit(120s)
  settings = Settings { mapping: :hashed(16_384), steps: 300_000, seed: 1 }
  var stepped = Trainer.new(settings), full_rides = 0
  while not stepped.is_done() {
    if stepped.practice.steps_left == 1 { full_rides += 1 }
    stepped.train(1)
  }

  expect full_rides > 0 and stepped.learned == trained(settings).learned
}

test "a restarted trainer keeps nothing of the last rider" (
  first: FewSlots,
  second: FewSlots,
  steps_before: FewSteps,
  seed_before: u64,
  seed: u64,
) {
  var reused = Trainer.new(Settings { mapping: :hashed(first), steps: 300, seed: seed_before })
  reused.train(steps_before)
  reused.restart(Settings { mapping: :hashed(second), steps: 300, seed })
  reused.train(300)

  fresh = trained(Settings { mapping: :hashed(second), steps: 300, seed })
  expect reused.is_done() and reused.crowding() == fresh.crowding()
  for slot in 0..second {
    expect reused.learned.at(u32(slot)) == fresh.learned.at(u32(slot))
  }
}

test "that holds between the collision-free table and a hashed one of the same size" {
  mappings: List<Mapping> = [:collision_free, :hashed(98_304)]
  first = each(0, 1)
  var reused = trained(Settings { mapping: mappings[first], steps: 2000, seed: 1 })
  reused.restart(Settings { ..reused.settings, mapping: mappings[1 - first] })
  reused.train(2000)

  fresh = trained(Settings { mapping: mappings[1 - first], steps: 2000, seed: 1 })
  expect reused.crowding() == fresh.crowding()
  for slot in 0..98_304 {
    expect reused.learned.at(u32(slot)) == fresh.learned.at(u32(slot))
  }
}

// Eight weights at one end of their range are compared with eight at the other.
const largest_error = 16 * (1 << 31)

// A 40th of the error at first, and steadily less.
test correction {
  4000, 10, 10              => 100
  -4000, 5, 10              => -50
  -39, 10, 10               => 0
  largest_error, 1, 1       => 858_993_459
  -largest_error, 1, 1      => -858_993_459
  largest_error, 1, 1 << 56 => 0
}

test "only the pairs that were tried in training count as crowding" {
  expect trained(Settings { mapping: :hashed(64), steps: 0, seed: 1 }).crowding().pairs == 0
  expect trained(Settings { mapping: :hashed(64), steps: 1, seed: 1 }).crowding().pairs == 8
}

test "another seed gives another rider" {
  expect trained(Settings { mapping: :hashed(64), steps: 200, seed: 1 }).learned
    != trained(Settings { mapping: :hashed(64), steps: 200, seed: 2 }).learned
}

// Compares every weight, and then all that's measured of the rider.
fn expect_plain_rider(settings: Settings) {
  trainer = trained(settings)
  expected = plain.train(settings)
  for slot, value in expected.values { expect trainer.learned.at(u32(slot)) == value }
  expect trainer.crowding() == expected.crowding()

  score = ride.score(trainer.learned, settings.seed)
  expect (score.mean_seconds(), score.finished_rides, score.median_ride.snapshots)
    == expected.score(settings.seed)
}

test "training agrees with a textbook learner" (slot_count: FewSlots, steps: FewSteps, seed: u64) {
  expect_plain_rider(Settings { mapping: :hashed(slot_count), steps, seed })
}

test "it agrees in the smallest tables, even with one slot, where learning diverges" {
  expect_plain_rider(Settings { mapping: :hashed(each(1, 2, 3)), steps: 5000, seed: 1 })
}

test "it agrees once the rider is good enough to be stopped after a minute" {
  set_time_limit(120s)
  expect_plain_rider(Settings { mapping: :hashed(16_384), steps: 300_000, seed: 1 })
}

test "it agrees in the largest table, and in one whose size is odd" {
  expect_plain_rider(Settings { mapping: :hashed(each(1_048_576, 99_999)), steps: 5000, seed: 2 })
}

test "it agrees in the collision-free table" {
  expect_plain_rider(Settings { mapping: :collision_free, steps: 20_000, seed: 2 })
}
