import random
import ./report
import ./trial { RiderCount, Tally }

expect eighths_between(2048, 4096) == [3840, 3584, 3328, 3072, 2816, 2560, 2304]
expect eighths_between(12, 25) == [23, 21, 20, 18, 16, 15, 13]
expect eighths_between(3, 6) == [5, 4]
expect eighths_between(1, 2) == []

// Searches with made-up riders. The collision-free one is upright for 1,000 steps.
fn made_up_search(
  largest: SlotCount,
  goal: Goal,
  sizes_at_once: Size,
  steps_at: fn(Int) -> Int,
) -> Search {
  run_with(largest, goal, sizes_at_once, mappings => mappings.map(mapping => {
    steps_upright = if mapping is :hashed(size) { steps_at(size) } else { 1000 }
    Trial { mapping, riders: [made_up_rider(steps_upright)] }
  }))
}

fn made_up_rider(steps_upright: Size) -> Tally {
  Tally { seed: 1, pairs: 0, colliding_pairs: 0, finished_rides: 0, steps_upright }
}

fn Search.sizes(self) -> List<Int> { @trials().map(tried => Int(tried.slot_count())) }

test "kept is rounded down and can pass 100, and exactly the goal meets it" {
  (steps, kept, meets) = each((899, 89, false), (900, 90, true), (1089, 108, true))
  search = made_up_search(1, 90, 1, _ => steps)
  expect search.kept(search.trials()[0]) == kept and (search.enough() == 1) == meets
}

test "if the first size misses, no other is shown, even if it would meet" {
  search = made_up_search(64, 90, each(1, 4), size => if size == 64 { 100 } else { 1000 })
  expect search.sizes() == [64] and search.enough() is none
}

test "the search stops at the first eighth that misses, even if smaller ones would meet" {
  search = made_up_search(64, 90, each(1, 3, 30), size => if size is 16 | 26 { 100 } else { 1000 })
  expect search.sizes() == [64, 32, 30, 28, 26, 16] and search.enough() == 28
}

// The search, one size at a time. It returns the sizes in the order that they were tried.
fn plain_search(largest: Int, meets: fn(Int) -> Bool) -> List<Int> {
  var tried: List<Int> = [largest], low = largest
  while meets(low) and low > 1 {
    low /= 2
    tried.push(low)
  }

  if meets(low) or low == largest { return tried }
  high = tried[tried.size - 2]
  for k in [7, 6, 5, 4, 3, 2, 1] {
    size = low + (high - low) * k / 8
    if tried.has(size) { continue }
    tried.push(size)
    if not meets(size) { break }
  }

  tried
}

// One size in five misses, at random, so a smaller table often does better than a larger one.
fn erratic_steps(size: Int, seed: u64) -> Int {
  var rng = random.stream(seed, size)
  898 + rng.below(10)
}

fn expect_plain_search(largest: SlotCount, sizes_at_once: Size, seed: u64) {
  search = made_up_search(largest, 90, sizes_at_once, size => erratic_steps(size, seed))
  expected = plain_search(largest, size => erratic_steps(size, seed) >= 900)
  expect search.yardstick.mapping == :collision_free
  expect search.sizes() == expected.sorted().reversed()
  expect search.enough() == expected.filter(size => erratic_steps(size, seed) >= 900).min()
}

type FewSizes = Size where 1 <= it <= 24

test "it agrees with a plain search, however many sizes are trained ahead" (
  largest: SlotCount,
  sizes_at_once: FewSizes,
  seed: u64,
) {
  expect_plain_search(largest, sizes_at_once, seed)
}

test "it agrees in small tables, whose eighths repeat" {
  for largest in 1..=40 {
    for seed in 0..30 { expect_plain_search(largest, 1 + seed % 4, u64(seed)) }
  }
}

// The lines that `enough` prints after its table.
fn Search.closing_lines(self) -> List<Text> {
  troupe = Troupe { rider_count: @yardstick.riders.size, first_seed: 1, steps: 0 }
  text = report.enough_table(troupe, self)
  text.split_text("\n\n").list()[2].lines().map(line => Text(line))
}

test "a size is never called enough without a warning about the others, and only then" (
  largest: SlotCount,
  seed: u64,
) {
  search = made_up_search(largest, 90, 1, size => erratic_steps(size, seed))
  lines = search.closing_lines()
  warning = "A size that isn't shown may miss the goal, even if it's larger."
  if erratic_steps(largest, seed) >= 900 {
    expect lines[0].starts_with("Enough: ") and lines.find(warning) == 1
  } else {
    expect lines[0].starts_with("Not enough: ") and not lines.has(warning)
  }
}

// A rider that averages 30 s takes this many steps in its 100 test rides, at 20 steps a second.
const steps_for_30_seconds = 60_000

type Surplus = Int where -30_000 <= it <= 30_000

test "it asks for more steps exactly when the collision-free riders average under 30 s" (
  rider_count: RiderCount,
  drawn_surplus: Surplus,
  seed: u64,
) {
  // Together they're this many steps over that average, and single riders fall on either side.
  surplus = each(-1, 0, 1, drawn_surplus)
  var steps = List.filled(rider_count, steps_for_30_seconds), rng = random.new(seed)
  steps[0] += surplus
  for number in 1..rider_count {
    moved = rng.below(20_000) - 10_000
    steps[number - 1] -= moved
    steps[number] += moved
  }

  // The hashed riders fall at once or never, which decides the verdict.
  hashed_steps = each(100, 2 * steps_for_30_seconds)
  search = run_with(2, 90, 1, mappings => mappings.map(mapping => {
    riders =
      steps.map(free => made_up_rider(if mapping is :hashed(_) { hashed_steps } else { free }))
    Trial { mapping, riders }
  }))

  advice = "Even the collision-free riders average under 30 s, so try more --steps."
  lines = search.closing_lines()
  expect lines.find(advice) == if surplus < 0 { some(lines.size - 1) } else { none }
  expect not report.enough_csv(search).contains(advice)
}
