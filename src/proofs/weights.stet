// The lemmas that the table's proofs use. Nothing here has to be read to know what's proved.
part of weights

// A step that takes over a seat changes only that seat's byte of a cell's counts.
proof fn counts_after_reseating(before: Trail, after: Trail, seat: Seat, cell: Cell) {
  require every other in 0..trail.max_steps {
    other == seat or after.tiles_in(other, cell) == before.tiles_in(other, cell)
  }

  claim counts_of(after, cell) == plus_times(
    plus_times(counts_of(before, cell), before.tiles_in(seat, cell), 0 -% one_tile_in[seat][1]),
    after.tiles_in(seat, cell),
    one_tile_in[seat][1],
  )

  (gone, come) = (before.tiles_in(seat, cell), after.tiles_in(seat, cell))
  one = one_tile_in[seat][1]
  others = counts_of(before, cell) - gone * one
  prove 0 <= others < 1 << 60 by { cases seat }
  prove counts_of(after, cell) == others + come * one by { cases seat }
  prove plus_times(counts_of(before, cell), gone, 0 -% one) == others by { cases seat }
}

// The step that leaves a seat pays in just what was waiting there.
proof fn weight_after_reseating(
  before: Trail,
  after: Trail,
  seat: Seat,
  cell: Cell,
  paid: u64,
  now_paid: u64,
) {
  require every other in 0..trail.max_steps {
    other == seat
      or (after.tiles_in(other, cell) == before.tiles_in(other, cell)
        and after.earnings[other] == before.earnings[other])
  }

  require after.earnings[seat] == 0, Int.wrap(paid).abs() < missing
  require now_paid
    == plus_times(paid, before.tiles_in(seat, cell), u64.wrap(Int(before.earnings[seat])))

  claim Int.wrap(now_paid) + unpaid_to(after, cell) == Int.wrap(paid) + unpaid_to(before, cell)

  count = before.tiles_in(seat, cell)
  prove unpaid_to(after, cell) == unpaid_to(before, cell) - count * before.earnings[seat] by {
    cases seat
  }

  prove Int.wrap(now_paid) == Int.wrap(paid) + count * before.earnings[seat] by { cases count }
}

proof fn same_steps_count_the_same(before: Trail, after: Trail) {
  require after.has_steps_of(before)

  claim every cell: Cell { counts_of(after, cell) == counts_of(before, cell) }
  claim if after.earnings == before.earnings {
    every cell: Cell { unpaid_to(after, cell) == unpaid_to(before, cell) }
  }

  prove every cell: Cell {
    every seat in 0..trail.max_steps { after.tiles_in(seat, cell) == before.tiles_in(seat, cell) }
  }
}

proof fn new_trail_has_only_no_cell(recent: Trail) {
  require recent == Trail.new()

  claim every cell: Cell {
    counts_of(recent, cell) == if cell == no_cell { no_cell_words[1] } else { 0 }
  }

  claim every cell: Cell { unpaid_to(recent, cell) == 0 }

  prove every cell: Cell {
    every seat in 0..trail.max_steps {
      recent.tiles_in(seat, cell) == if cell == no_cell { tiles.grid_count } else { 0 }
    }
  }
}

proof fn spare_cells_are_blank(learned: Weights) {
  claim every cell: Cell {
    if cell > learned.places.last_cell {
      every seat in 0..trail.max_steps { learned.recent.tiles_in(seat, cell) == 0 }
    }
  }

  claim every cell: Cell {
    if cell > learned.places.last_cell {
      learned.words[cell + 1] == 0 and learned.cell_weight(cell) == 0
    }
  }

  prove every cell: Cell {
    if cell > learned.places.last_cell {
      counts_of(learned.recent, cell) == 0
        and unpaid_to(learned.recent, cell) == 0
        and every seat in 0..trail.max_steps { learned.recent.tiles_in(seat, cell) == 0 }
    }
  } by {
    absent_cell_has_no_counts(learned.recent, cell)
  }
}

proof fn absent_cell_has_no_counts(recent: Trail, cell: Cell) {
  require every age in 0..trail.max_steps {
    every other in recent.at(age) { other != cell }
  }

  claim every seat in 0..trail.max_steps { recent.tiles_in(seat, cell) == 0 } by {
    count_range(recent.at(recent.age_in(seat)), other => other == cell)
  }

  claim counts_of(recent, cell) == 0 and unpaid_to(recent, cell) == 0
}

proof fn each_byte_is_a_count(recent: Trail, cell: Cell, counts: u64) {
  require counts == counts_of(recent, cell)

  claim every seat in 0..trail.max_steps {
    (counts >> (8 * seat)) & 0xff == recent.tiles_in(seat, cell)
  } by {
    cases seat
  }
}

proof fn unpaid_after_earning(before: Trail, after: Trail, cell: Cell, change: Int) {
  require after.has_steps_of(before)
  require every seat in 0..trail.max_steps {
    after.earnings[seat] == before.earnings[seat] + before.due(before.age_in(seat), change)
  }

  claim unpaid_to(after, cell) == unpaid_to(before, cell) + due_to(before, cell, change)

  prove every seat in 0..trail.max_steps {
    after.tiles_in(seat, cell) == before.tiles_in(seat, cell)
  }
}

// Adding the shares up by age gives the same as adding them up by seat.
proof fn due_by_age(recent: Trail, cell: Cell, change: Int) {
  claim due_to(recent, cell, change)
      == sum_of_eight(age => recent.tiles_in(recent.seat(age), cell) * recent.due(age, change)) by {
    cases recent.seat(0)
  }
}

proof fn gain_is_limited(recent: Trail, cell: Cell, change: Int) {
  claim due_to(recent, cell, change).abs() <= max_gain * change.abs()

  due_by_age(recent, cell, change)
  size = change.abs()
  prove every age in 0..trail.max_steps {
    -tiles.grid_count * trail.faded(size, age)
      <= recent.tiles_in(recent.seat(age), cell) * recent.due(age, change)
      <= tiles.grid_count * trail.faded(size, age)
  } by {
    share_is_limited(recent.tiles_in(recent.seat(age), cell), change, age)
  }

  prove tiles.grid_count * sum_of_eight(age => trail.faded(size, age)) <= max_gain * size
}

proof fn share_is_limited(count: Int, change: Int, age: Age) {
  require 0 <= count <= tiles.grid_count

  claim (count * trail.faded(change, age)).abs()
    <= tiles.grid_count * trail.faded(change.abs(), age)

  prove trail.faded(change, age).abs() == trail.faded(change.abs(), age) by { cases age }
}

// An action's value, if its tiles all have cells.
spec fn Weights.value_by_cells(self, active: Tiles, pedal: Pedal) -> Int {
  opaque

  sum_of_eight(grid => @cell_weight(@cell_at(active, pedal, grid)))
}

// Eight cells' words can be added up first, since no count carries into the next byte.
proof fn sum_is_worth_its_cells(learned: Weights, active: Tiles, pedal: Pedal, sum: Words) {
  require learned.adds_up_to(active, pedal, sum)

  claim worth(sum, learned.recent.earnings) == learned.value_by_cells(active, pedal)

  recent = learned.recent
  cells: Cells = [
    learned.cell_at(active, pedal, 0),
    learned.cell_at(active, pedal, 1),
    learned.cell_at(active, pedal, 2),
    learned.cell_at(active, pedal, 3),
    learned.cell_at(active, pedal, 4),
    learned.cell_at(active, pedal, 5),
    learned.cell_at(active, pedal, 6),
    learned.cell_at(active, pedal, 7),
  ]
  counts_add_up(recent, cells, sum[1])
  prove every cell in cells { Int.wrap(learned.words[cell]).abs() <= missing }
  unpaid = sum_of_eight(grid => unpaid_to(recent, cells[grid]))
  prove Int.wrap(sum[0]) == sum_of_eight(grid => Int.wrap(learned.words[cells[grid]]))
  prove Int.wrap(sum[0] +% u64.wrap(unpaid)) == Int.wrap(sum[0]) + unpaid
  unfold worth(sum, learned.recent.earnings)
  unfold learned.value_by_cells(active, pedal)
}

proof fn counts_add_up(recent: Trail, cells: Cells, counts: u64) {
  require counts == sum_of_eight(grid => counts_of(recent, cells[grid])) % (1 << 64)

  claim sum_of_eight(seat => Int((counts >> (8 * seat)) & 0x7f) * recent.earnings[seat])
    == sum_of_eight(grid => unpaid_to(recent, cells[grid]))

  prove counts == sum_of_eight(seat => tiles_among(recent, seat, cells) << (8 * seat))
  prove every seat in 0..trail.max_steps {
    (counts >> (8 * seat)) & 0x7f == tiles_among(recent, seat, cells)
  } by {
    cases seat
  }

  unpaid_adds_up(recent, cells)
}

proof fn unpaid_adds_up(recent: Trail, cells: Cells) {
  claim sum_of_eight(seat => tiles_among(recent, seat, cells) * recent.earnings[seat])
    == sum_of_eight(grid => unpaid_to(recent, cells[grid]))
}

spec fn tiles_among(recent: Trail, seat: Seat, cells: Cells) -> Int {
  opaque

  claim 0 <= result <= 64

  sum_of_eight(grid => recent.tiles_in(seat, cells[grid]))
}

proof fn cells_give_the_value(learned: Weights, active: Tiles, pedal: Pedal) {
  spec total = learned.value_by_cells(active, pedal)
  claim (total < missing / 2) == learned.places.has_tiles(active)
  claim if learned.places.has_tiles(active) { total == learned.value_of(active, pedal) }

  prove unpaid_to(learned.recent, no_cell) == 0 by {
    prove every seat in 0..trail.max_steps {
      learned.recent.tiles_in(seat, no_cell) * learned.recent.earnings[seat] == 0
    }

    unfold unpaid_to(learned.recent, no_cell)
  }

  prove every grid, tile in active {
    (learned.cell_at(active, pedal, grid) == no_cell)
      == (learned.places.cell_of(Int(tile)) == no_cell)
  }

  unfold learned.value_by_cells(active, pedal)
  unfold learned.value_of(active, pedal)
}

proof fn same_weights_give_same_values(before: Weights, after: Weights) {
  require after.has_weights_of(before)

  claim every active: Tiles {
    every pedal: Pedal {
      after.value_of(active, pedal) == before.value_of(active, pedal)
    }
  }
}

proof fn slot_is_owed_what_its_cell_is_due(
  before: Weights,
  after: Weights,
  slot: Int,
  change: Int,
) {
  require after.ride == before.ride, after.slot_count() == before.slot_count()
  require 0 <= slot < before.slot_count()

  spec cell = before.places.cell_for(slot)
  claim after.owed(slot, change)
    == if cell == no_cell { 0 } else { due_to(before.recent, cell, change) }

  recent = before.recent
  prove every age in 0..trail.max_steps { after.tiles_in(slot, age) == before.tiles_in(slot, age) }
  prove every age in 0..trail.max_steps {
    after.tiles_in(slot, age) * trail.faded(change, age)
      == if cell == no_cell {
        0
      } else {
        recent.tiles_in(recent.seat(age), cell) * recent.due(age, change)
      }
  } by {
    slot_has_its_cells_tiles(before, slot, age)
  }

  due_by_age(recent, cell, change)
  unfold after.owed(slot, change)
}

proof fn slot_has_its_cells_tiles(learned: Weights, slot: Int, age: Age) {
  require 0 <= slot < learned.slot_count()

  spec cell = learned.places.cell_for(slot)
  spec recent = learned.recent
  claim learned.tiles_in(slot, age)
    == if cell == no_cell or age >= recent.size {
      0
    } else {
      recent.tiles_in(recent.seat(age), cell)
    }

  unfold learned.tiles_in(slot, age)
  if age < recent.size {
    step = learned.ride[age]
    slots = tiles.slots_of(step.active, step.pedal, learned.slot_count())
    prove every grid in 0..tiles.grid_count {
      recent.at(age)[grid] != no_cell
        and recent.at(age)[grid] == learned.places.cell_for(slots[grid])
    }

    prove every grid in 0..tiles.grid_count {
      (slots[grid] == slot) == (recent.at(age)[grid] == cell)
    }

    prove slots.count(other => other == slot) == recent.at(age).count(other => other == cell)
    prove recent.age_in(recent.seat(age)) == age
  }
}
