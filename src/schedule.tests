import ./halving { halvings }
import ./outcome { Outcome, assess }
import ./solo
import ./tiles { SlotCount }

type CoreCount = Size where 1 <= it <= 6

// Five riders take at most four turns each.
type Picks = List<u8> where it.size <= 20

// A rider for each halving, each with a seed of its own.
fn entries_from(largest: SlotCount, steps: Size) -> List<Settings> {
  halvings(largest).map(size => Settings { mapping: :hashed(size), steps, seed: u64(size) })
}

// The picks say which of the turns that are under way ends first.
test "however the turns overlap, each rider has the outcome that it has by itself" (
  core_count: CoreCount,
  picks: Picks,
) {
  entries = entries_from(20, 100)
  var schedule = Schedule<Outcome>.new(entries, core_count, 30)
  var riding = List<Rider<Outcome>>()
  var turns = 0
  loop {
    while riding.size < core_count { riding.push(schedule.next_turn() else break) }
    if riding.is_empty() { break }
    var rider = riding.remove(Int(picks.get(turns) else 0) % riding.size)
    rider.take_turn(assess)
    schedule.end_turn(rider)
    turns += 1
  }

  expect schedule.spare_trainers.size <= core_count + 1
  expect schedule.into_results() == entries.map(solo.run)
}

test "five riders on four cores take about a quarter longer than four, and not twice as long" {
  var schedule = Schedule<Outcome>.new(entries_from(16, 80), 4, 10)
  var rounds = 0
  while schedule.results.has(none) {
    var riding = List<Rider<Outcome>>()
    for _ in 0..4 { riding.push(schedule.next_turn() else break) }
    for edit rider in riding { rider.take_turn(assess) }
    for rider in take riding { schedule.end_turn(rider) }
    rounds += 1
  }

  expect rounds == 10
}

test "the last entry starts first, and then the others in order" {
  var schedule = Schedule<Outcome>.new(entries_from(8, 0), 4, 10)
  for index in [3, 0, 1, 2] { expect schedule.next_turn()?.index == index }
}
