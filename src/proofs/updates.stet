// Why what the trail's seats earn is what the slow calculation says that each slot is owed.
part of weights

spec fn Weights.is_update_of(self, before: Weights, change: Int) -> Bool {
  every cell: Cell {
    if cell != no_cell {
      @cell_weight(cell)
        == within_range(before.cell_weight(cell) + due_to(before.recent, cell, change))
    }
  }
}

// A cell's shares of an update, added up by seat.
spec fn due_to(recent: Trail, cell: Int, change: Int) -> Int {
  opaque

  sum_of_eight(seat => recent.tiles_in(seat, cell) * recent.due(recent.age_in(seat), change))
}

proof fn unpaid_after_earning(before: Trail, after: Trail, cell: Cell, change: Int) {
  require after.has_steps_of(before)
  require every seat in 0..trail.max_steps {
    after.earnings[seat] == before.earnings[seat] + before.due(before.age_in(seat), change)
  }

  claim unpaid_to(after, cell) == unpaid_to(before, cell) + due_to(before, cell, change)

  prove every seat in 0..trail.max_steps {
    after.tiles_in(seat, cell) == before.tiles_in(seat, cell)
  }
}

// Adding the shares up by age gives the same as adding them up by seat.
proof fn due_by_age(recent: Trail, cell: Cell, change: Int) {
  claim due_to(recent, cell, change)
      == sum_of_eight(age => recent.tiles_in(recent.seat(age), cell) * recent.due(age, change)) by {
    cases recent.seat(0)
  }
}

proof fn gain_is_limited(recent: Trail, cell: Cell, change: Int) {
  claim due_to(recent, cell, change).abs() <= max_gain * change.abs()

  due_by_age(recent, cell, change)
  size = change.abs()
  prove every age in 0..trail.max_steps {
    -tiles.grid_count * trail.faded(size, age)
      <= recent.tiles_in(recent.seat(age), cell) * recent.due(age, change)
      <= tiles.grid_count * trail.faded(size, age)
  } by {
    share_is_limited(recent.tiles_in(recent.seat(age), cell), change, age)
  }

  prove tiles.grid_count * sum_of_eight(age => trail.faded(size, age)) <= max_gain * size
}

proof fn share_is_limited(count: Int, change: Int, age: Age) {
  require 0 <= count <= tiles.grid_count

  claim (count * trail.faded(change, age)).abs()
    <= tiles.grid_count * trail.faded(change.abs(), age)
}

proof fn slot_is_owed_what_its_cell_is_due(
  before: Weights,
  after: Weights,
  slot: Int,
  change: Int,
) {
  require after.ride == before.ride, after.mapping() == before.mapping()
  require 0 <= slot < before.slot_count()

  spec cell = before.directory.cell_for(slot)
  claim after.owed(slot, change)
    == if cell == no_cell { 0 } else { due_to(before.recent, cell, change) }

  recent = before.recent
  prove every age in 0..trail.max_steps {
    after.tiles_in(slot, age) * trail.faded(change, age)
      == if cell == no_cell {
        0
      } else {
        recent.tiles_in(recent.seat(age), cell) * recent.due(age, change)
      }
  } by {
    slot_has_its_cells_tiles(before, slot, age)
  }

  due_by_age(recent, cell, change)
  unfold after.owed(slot, change)
}

proof fn slot_has_its_cells_tiles(learned: Weights, slot: Int, age: Age) {
  require 0 <= slot < learned.slot_count()

  spec cell = learned.directory.cell_for(slot)
  spec recent = learned.recent
  claim learned.tiles_in(slot, age)
    == if cell == no_cell or age >= recent.size {
      0
    } else {
      recent.tiles_in(recent.seat(age), cell)
    }

  unfold learned.tiles_in(slot, age)
  if age < recent.size {
    step = learned.ride[age]
    slots = tiles.slots_of(step.active, step.pedal, learned.mapping())
    prove every grid in 0..tiles.grid_count {
      recent.at(age)[grid] != no_cell
        and recent.at(age)[grid] == learned.directory.cell_for(slots[grid])
    }

    prove every grid in 0..tiles.grid_count {
      (slots[grid] == slot) == (recent.at(age)[grid] == cell)
    }

    prove slots.count(other => other == slot) == recent.at(age).count(other => other == cell)
    prove recent.age_in(recent.seat(age)) == age
  }
}
