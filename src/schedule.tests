type CoreCount = Size where 1 <= it <= 6

// Five riders take at most four turns each.
type Picks = List<u8> where it.size <= 20

// The picks say which of the turns that are under way ends first.
test "however the turns overlap, each size has the outcome that it has by itself" (
  core_count: CoreCount,
  picks: Picks,
) {
  settings = Settings { mapping: :hashed(20), steps: 100, seed: 3 }
  var schedule = Schedule.new(settings, core_count, 30), riding = List<Rider>(), turns = 0
  loop {
    while riding.size < core_count { riding.push(schedule.next_turn() else break) }
    if riding.is_empty() { break }
    var rider = riding.remove(Int(picks.get(turns) else 0) % riding.size)
    rider.take_turn()
    schedule.end_turn(rider)
    turns += 1
  }

  expect schedule.spare_trainers.size <= core_count + 1
  expect schedule.into_outcomes()
    == experiment.halvings(20)
      .map(slot_count => experiment.run(Settings { ..settings, mapping: :hashed(slot_count) }))
}

test "five riders on four cores take about a quarter longer than four, and not twice as long" {
  var schedule = Schedule.new(Settings { mapping: :hashed(16), steps: 80, seed: 1 }, 4, 10)
  var rounds = 0
  while schedule.outcomes.has(none) {
    var riding = List<Rider>()
    for _ in 0..4 { riding.push(schedule.next_turn() else break) }
    for edit rider in riding { rider.take_turn() }
    for rider in take riding { schedule.end_turn(rider) }
    rounds += 1
  }

  expect rounds == 10
}
