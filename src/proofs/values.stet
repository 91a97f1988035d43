// Why adding up an action's cells gives the sum of the weights in its slots.
part of weights

spec fn Weights.has_values_unless_missing(self, active: Tiles, values: Values) -> Bool {
  if @directory.has_tiles(active) {
    values[0] < missing / 2 and @has_values(active, values)
  } else {
    values[0] >= missing / 2
  }
}

// Whether these words are the sum of an action's cells.
spec fn Weights.adds_up_to(self, active: Tiles, pedal: Pedal, sum: Words) -> Bool {
  every k in 0..words_per_cell {
    sum[k] == sum_of_eight(grid => @words[@cell_at(active, pedal, grid) + k]) % (1 << 64)
  }
}

// The sum of some cells' weights, from the sum of their words.
spec fn worth(sum: Words, earnings: [Earnings; trail.max_steps]) -> Int {
  opaque

  unpaid = sum_of_eight(seat => Int((sum[1] >> (8 * seat)) & 0x7f) * earnings[seat])
  Int.wrap(sum[0] +% u64.wrap(unpaid))
}

// An action's value, if its tiles all have cells.
spec fn Weights.value_by_cells(self, active: Tiles, pedal: Pedal) -> Int {
  opaque

  sum_of_eight(grid => @cell_weight(@cell_at(active, pedal, grid)))
}

// Eight cells' words can be added up first, since no count carries into the next byte.
proof fn sum_is_worth_its_cells(learned: Weights, active: Tiles, pedal: Pedal, sum: Words) {
  require learned.adds_up_to(active, pedal, sum)

  claim worth(sum, learned.recent.earnings) == learned.value_by_cells(active, pedal)

  recent = learned.recent
  cells: Cells = [
    learned.cell_at(active, pedal, 0),
    learned.cell_at(active, pedal, 1),
    learned.cell_at(active, pedal, 2),
    learned.cell_at(active, pedal, 3),
    learned.cell_at(active, pedal, 4),
    learned.cell_at(active, pedal, 5),
    learned.cell_at(active, pedal, 6),
    learned.cell_at(active, pedal, 7),
  ]
  counts_add_up(recent, cells, sum[1])
  prove every cell in cells { Int.wrap(learned.words[cell]).abs() <= missing }
  prove Int.wrap(sum[0]) == sum_of_eight(grid => Int.wrap(learned.words[cells[grid]]))
}

proof fn counts_add_up(recent: Trail, cells: Cells, counts: u64) {
  require counts == sum_of_eight(grid => counts_of(recent, cells[grid])) % (1 << 64)

  claim sum_of_eight(seat => Int((counts >> (8 * seat)) & 0x7f) * recent.earnings[seat])
    == sum_of_eight(grid => unpaid_to(recent, cells[grid]))

  prove counts == sum_of_eight(seat => tiles_among(recent, seat, cells) << (8 * seat))
  prove every seat in 0..trail.max_steps {
    (counts >> (8 * seat)) & 0x7f == tiles_among(recent, seat, cells)
  }

  unpaid_adds_up(recent, cells)
}

proof fn unpaid_adds_up(recent: Trail, cells: Cells) {
  claim sum_of_eight(seat => tiles_among(recent, seat, cells) * recent.earnings[seat])
    == sum_of_eight(grid => unpaid_to(recent, cells[grid]))
}

spec fn tiles_among(recent: Trail, seat: Seat, cells: Cells) -> Int {
  opaque

  claim 0 <= result <= 64

  sum_of_eight(grid => recent.tiles_in(seat, cells[grid]))
}

proof fn cells_give_the_value(learned: Weights, active: Tiles, pedal: Pedal) {
  spec total = learned.value_by_cells(active, pedal)
  claim (total < missing / 2) == learned.directory.has_tiles(active)
  claim if learned.directory.has_tiles(active) { total == learned.value_of(active, pedal) }

  prove unpaid_to(learned.recent, no_cell) == 0 by {
    prove every seat in 0..trail.max_steps {
      learned.recent.tiles_in(seat, no_cell) * learned.recent.earnings[seat] == 0
    }

    unfold unpaid_to(learned.recent, no_cell)
  }

  prove every grid, tile in active {
    (learned.cell_at(active, pedal, grid) == no_cell)
      == (learned.directory.cell_of(Int(tile)) == no_cell)
  }

  unfold learned.value_by_cells(active, pedal)
  unfold learned.value_of(active, pedal)
}

proof fn same_weights_give_same_values(before: Weights, after: Weights) {
  require after.has_weights_of(before)

  claim every active: Tiles {
    every pedal: Pedal {
      after.value_of(active, pedal) == before.value_of(active, pedal)
    }
  }
}
