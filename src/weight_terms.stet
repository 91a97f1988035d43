// The terms that the claims in weights.stet are stated in.
part of weights

// A slot's weight, as `at` reads it. The claims on the table's methods are about these.
pub spec fn Weights.weight(self, slot: Int) -> Int {
  cell = @directory.cell_for(slot)
  if cell == no_cell { 0 } else { @cell_weight(cell) }
}

pub spec fn Weights.has_weights_of(self, other: Weights) -> Bool {
  @mapping() == other.mapping()
    and every slot in 0..@slot_count() { @weight(slot) == other.weight(slot) }
}

// The value of an action is the sum of the weights in its slots. A shared slot counts each time.
pub spec fn Weights.value_of(self, active: Tiles, pedal: Pedal) -> Int {
  opaque

  sum_of_eight(grid => @weight(tiles.slots_of(active, pedal, @mapping())[grid]))
}

pub spec fn Weights.has_values(self, active: Tiles, values: Values) -> Bool {
  every pedal: Pedal { values[Int(pedal)] == @value_of(active, pedal) }
}

// The slow, obvious calculation: a slot is owed a share for each tile that the ride's last eight
// steps had in it. As in `update`, the 8 pins that rule, whatever trail.max_steps is.
pub spec fn Weights.owed(self, slot: Int, change: Int) -> Int {
  opaque

  claim result == 0 or result.sign() == change.sign()
  claim if every age in 0..8 { @tiles_in(slot, age) == 0 } { result == 0 }

  prove every age in 0..8 {
    share = @tiles_in(slot, age) * trail.faded(change, age)
    (change > 0 or share <= 0) and (change < 0 or share >= 0)
  } by {
    cases age
  }

  sum_of_eight(age => @tiles_in(slot, age) * trail.faded(change, age))
}

// How many tiles the ride's step of this age had in a slot. It's 0 if the ride isn't that long.
pub spec fn Weights.tiles_in(self, slot: Int, age: Int) -> Int {
  opaque

  claim result >= 0

  step = @ride.get(age) else return 0
  tiles.slots_of(step.active, step.pedal, @mapping()).count(other => other == slot)
}

spec fn within_range(total: Int) -> Int { min(max(total, i32.min_value()), i32.max_value()) }

// Whether this is the latest plan, it leads to these tiles, and no update has made it stale.
pub spec fn Weights.is_planned(self, plan: Plan, to: Tiles) -> Bool {
  opaque

  @are_cells_of(plan.step, @recent.upcoming())
    and plan.values[taken] == @value_of(plan.step.active, plan.step.pedal)
    and @has_values_unless_missing(to, plan.values)
}

// Adds up an amount for each seat, age or grid. It's written out so that proofs need no induction.
spec fn sum_of_eight(amount: fn(Seat) -> Int) -> Int {
  amount(0) + amount(1) + amount(2) + amount(3) + amount(4) + amount(5) + amount(6) + amount(7)
}
