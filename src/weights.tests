fn trail_of(steps: [Slots]) -> Trail {
  var recent = Trail.new()
  for slots in steps { recent.push(slots) }
  recent
}

// The slow, obvious calculation. For each slot of the whole table, it looks through the last eight
// steps for tiles that are in that slot.
fn plain_update(values: [Int], history: [Slots], change: Int) -> List<Int> {
  List.filled_by(values.size, slot => {
    var total = values[slot]
    for age, active in history.last_items(8).reversed() {
      total += active.count(other => other == slot) * (change * 3.pow(age) / 4.pow(age))
    }

    total.clamp(-2_147_483_648, 2_147_483_647)
  })
}

// Eight tiles in so few slots often share one.
type FewSlots = Int where 1 <= it <= 20
type Step = activate([u8; 8]) | update(i32) | fall

test "updates agree with the slow calculation" (slot_count: FewSlots, steps: List<Step>) {
  var weights = Weights.new(slot_count), recent = Trail.new()
  var expected = List.filled(slot_count, 0), history = List<Slots>()
  for step in steps {
    match step {
      :activate(picks) => {
        var slots = [u32(0); 8]
        for grid, pick in picks { slots[grid] = u32(Int(pick) % slot_count) }
        recent.push(slots)
        history.push(slots)
        expect weights.sum(slots) == slots.sum(slot => expected[slot])
      }
      :update(change) => {
        weights.update(recent, change)
        expected = plain_update(expected, history, change)
      }
      :fall => {
        recent.clear()
        history.clear()
      }
    }

    expect weights.values.map(value => Int(value)) == expected
  }
}

test "tiles that share a slot each add their share to it" {
  var weights = Weights.new(4)
  weights.update(trail_of([[0, 0, 0, 0, 0, 0, 0, 1], [1, 1, 1, 1, 1, 2, 2, 2]]), 100)
  expect weights.values == [7 * 75, 75 + 5 * 100, 3 * 100, 0]
}

test "a tile that was active more than eight steps ago is left alone" {
  var weights = Weights.new(10)
  weights.update(trail_of(List.filled_by(10, step => [u32(step); 8])), -2048)
  expect weights.values == [0, 0, -2184, -2912, -3888, -5184, -6912, -9216, -12_288, -16_384]
}

test "a weight stops at the end of its range, and doesn't wrap around" {
  change = each(i32.min_value(), i32.max_value())
  var weights = Weights.new(1)
  weights.update(trail_of([[0; 8], [0; 8]]), change)
  expect weights.values == [change]
}
