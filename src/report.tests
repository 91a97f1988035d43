import random
import ./made_up { erratic_steps, made_up_rider, made_up_search }
import ./tiles { SlotCount }
import ./trial { RiderCount }

expect memory(1) == "4 B"
expect memory(65_536) == "256.0 KiB"

expect percent(999, 1000) == "99%"
expect percent(0, 0) == "-"

expect time_bar(60.0, 4) == "████"
expect time_bar(37.5, 4) == "██▌"
expect time_bar(0.05, 4) == "▏"

// The lines that `enough` prints after its table.
fn lines_after_table(search: Search) -> List<Text> {
  troupe = Troupe { rider_count: search.yardstick.riders.size, first_seed: 1, steps: 0 }
  text = enough_table(troupe, search)
  text.split_text("\n\n").list()[2].lines().map(line => Text(line))
}

test "a size is never called enough without a warning about the others, and only then" (
  largest: SlotCount,
  seed: u64,
) {
  search = made_up_search(largest, 90, 1, size => erratic_steps(size, seed))
  lines = lines_after_table(search)
  warning = "A size that isn't shown may miss the goal, even if it's larger."
  if erratic_steps(largest, seed) >= 900 {
    expect lines[0].starts_with("Enough: ") and lines.find(warning) == 1
  } else {
    expect lines[0].starts_with("Not enough: ") and not lines.has(warning)
  }
}

// A rider that averages 30 s takes this many steps in its 100 test rides, at 20 steps a second.
const steps_for_30_seconds = 60_000

type Surplus = Int where -30_000 <= it <= 30_000

test "it asks for more steps exactly when the collision-free riders average under 30 s" (
  rider_count: RiderCount,
  drawn_surplus: Surplus,
  seed: u64,
) {
  // Together they're this many steps over that average, and single riders fall on either side.
  surplus = each(-1, 0, 1, drawn_surplus)
  var steps = List.filled(rider_count, steps_for_30_seconds), rng = random.new(seed)
  steps[0] += surplus
  for number in 1..rider_count {
    moved = rng.below(20_000) - 10_000
    steps[number - 1] -= moved
    steps[number] += moved
  }

  // The hashed riders fall at once or never, which decides the verdict.
  hashed_steps = each(100, 2 * steps_for_30_seconds)
  search = search.run_with(2, 90, 1, mappings => mappings.map(mapping => {
    riders =
      steps.map(free => made_up_rider(if mapping is :hashed(_) { hashed_steps } else { free }))
    Trial { mapping, riders }
  }))

  advice = "Even the collision-free riders average under 30 s, so try more --steps."
  lines = lines_after_table(search)
  expect lines.find(advice) == if surplus < 0 { some(lines.size - 1) } else { none }
  expect not enough_csv(search).contains(advice)
}
