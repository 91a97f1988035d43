import ./tiles { Tiles }
import ./unicycle { Unicycle }
import ./weights { Weights }

fn reward(edit learned: Weights, active: Tiles, pedal: Pedal, change: i32) {
  _ = learned.start_ride(active)
  plan = learned.plan_step(active, pedal, active, _ => {})
  _ = learned.take_step(plan, active)
  learned.update(change)
}

test "a rider that knows nothing coasts" (state: Unicycle) {
  expect best(Weights.new(:hashed(100)).values(tiles.active_tiles(state))).pedal == :coast
}

test "the action with the highest value is chosen" {
  pedal = each(Pedal.all)
  active = tiles.active_tiles(Unicycle {})
  var learned = Weights.new(:hashed(65_536))
  for other in Pedal.all {
    reward(edit learned, active, other, if other == pedal { -1 } else { -2 })
  }

  expect best(learned.values(active)) == Choice { pedal, value: -8 }
  expect weigh(learned.values(active), pedal) == Choice { pedal, value: -8 }
}

test "a tie goes to the earlier action" {
  values = [each(-1..=1), each(-1..=1), each(-1..=1), 2]
  expect best(values) == weigh(values, Pedal.all.sorted_by(pedal => -values[Int(pedal)])[0])
}
