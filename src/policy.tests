import ./trail { Trail }
import ./unicycle { Unicycle }

fn reward(edit learned: Weights, active: Tiles, pedal: Pedal, change: i32) {
  var recent = Trail.new()
  recent.push(weigh(learned, active, pedal).slots)
  learned.update(recent, change)
}

test "a rider that knows nothing coasts" (state: Unicycle) {
  expect best(Weights.new(100), tiles.active_tiles(state)).pedal == :coast
}

test "the action with the highest value is chosen" {
  pedal = each(Pedal.all)
  active = tiles.active_tiles(Unicycle {})
  var learned = Weights.new(65_536)
  for other in Pedal.all {
    reward(edit learned, active, other, if other == pedal { -1 } else { -2 })
  }

  expect best(learned, active)
    == Choice { active, pedal, slots: tiles.slots_of(active, pedal, 65_536), value: -8 }
}
