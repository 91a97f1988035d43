// Why the cells' counts agree with the trail, and why a step can leave it with no weight changing.
part of weights

// A cell's second word.
spec fn counts_of(recent: Trail, cell: Int) -> Int {
  opaque

  sum_of_eight(seat => recent.tiles_in(seat, cell) << (8 * seat))
}

// The earnings that are still waiting in the trail.
spec fn unpaid_to(recent: Trail, cell: Int) -> Int {
  opaque

  claim result.abs() <= 1 << 27

  sum_of_eight(seat => recent.tiles_in(seat, cell) * recent.earnings[seat])
}

spec fn Weights.cell_weight(self, cell: Cell) -> Int {
  Int.wrap(@words[cell]) + unpaid_to(@recent, cell)
}

spec fn Weights.cell_at(self, active: Tiles, pedal: Pedal, grid: Seat) -> Cell {
  @directory.cell_of(tiles.pair_of(active[grid], pedal))
}

spec fn Weights.are_cells_of(self, step: Step, cells: Cells) -> Bool {
  every grid, cell in cells {
    cell != no_cell and cell == @cell_at(step.active, step.pedal, grid)
  }
}

// A word after an amount has been added to it this many times.
spec fn plus_times(word: Int, times: Int, amount: Int) -> Int {
  (word + times * amount) % (1 << 64)
}

proof fn each_byte_is_a_count(recent: Trail, cell: Cell, counts: u64) {
  require counts == counts_of(recent, cell)

  claim every seat in 0..trail.max_steps {
    (counts >> (8 * seat)) & 0xff == recent.tiles_in(seat, cell)
  } by {
    cases seat
  }
}

proof fn new_trail_has_only_no_cell(recent: Trail) {
  require recent == Trail.new()

  claim every cell: Cell {
    counts_of(recent, cell) == if cell == no_cell { no_cell_words[1] } else { 0 }
  }

  claim every cell: Cell { unpaid_to(recent, cell) == 0 }
}

proof fn spare_cells_are_blank(learned: Weights) {
  claim every cell: Cell {
    if cell > learned.directory.last_cell {
      every seat in 0..trail.max_steps { learned.recent.tiles_in(seat, cell) == 0 }
    }
  }

  claim every cell: Cell {
    if cell > learned.directory.last_cell {
      learned.words[cell + 1] == 0 and learned.cell_weight(cell) == 0
    }
  }

  prove every cell: Cell {
    if cell > learned.directory.last_cell {
      counts_of(learned.recent, cell) == 0
        and unpaid_to(learned.recent, cell) == 0
        and every seat in 0..trail.max_steps { learned.recent.tiles_in(seat, cell) == 0 }
    }
  } by {
    absent_cell_has_no_counts(learned.recent, cell)
  }
}

proof fn absent_cell_has_no_counts(recent: Trail, cell: Cell) {
  require every age in 0..trail.max_steps {
    every other in recent.at(age) { other != cell }
  }

  claim every seat in 0..trail.max_steps { recent.tiles_in(seat, cell) == 0 } by {
    count_range(recent.at(recent.age_in(seat)), other => other == cell)
  }

  claim counts_of(recent, cell) == 0 and unpaid_to(recent, cell) == 0
}

proof fn same_steps_count_the_same(before: Trail, after: Trail) {
  require after.has_steps_of(before)

  claim every cell: Cell { counts_of(after, cell) == counts_of(before, cell) }
  claim if after.earnings == before.earnings {
    every cell: Cell { unpaid_to(after, cell) == unpaid_to(before, cell) }
  }

  prove every cell: Cell {
    every seat in 0..trail.max_steps { after.tiles_in(seat, cell) == before.tiles_in(seat, cell) }
  }
}

// A step that takes over a seat changes only that seat's byte of a cell's counts.
proof fn counts_after_reseating(before: Trail, after: Trail, seat: Seat, cell: Cell) {
  require every other in 0..trail.max_steps {
    other == seat or after.tiles_in(other, cell) == before.tiles_in(other, cell)
  }

  claim counts_of(after, cell) == plus_times(
    plus_times(counts_of(before, cell), before.tiles_in(seat, cell), 0 -% one_tile_in[seat][1]),
    after.tiles_in(seat, cell),
    one_tile_in[seat][1],
  )

  (gone, come) = (before.tiles_in(seat, cell), after.tiles_in(seat, cell))
  one = one_tile_in[seat][1]
  others = counts_of(before, cell) - gone * one
  prove 0 <= others < 1 << 60
  prove plus_times(counts_of(before, cell), gone, 0 -% one) == others
}

// The step that leaves a seat pays in just what was waiting there.
proof fn weight_after_reseating(
  before: Trail,
  after: Trail,
  seat: Seat,
  cell: Cell,
  paid: u64,
  now_paid: u64,
) {
  require every other in 0..trail.max_steps {
    other == seat
      or (after.tiles_in(other, cell) == before.tiles_in(other, cell)
        and after.earnings[other] == before.earnings[other])
  }

  require after.earnings[seat] == 0, Int.wrap(paid).abs() < missing
  require now_paid
    == plus_times(paid, before.tiles_in(seat, cell), u64.wrap(Int(before.earnings[seat])))

  claim Int.wrap(now_paid) + unpaid_to(after, cell) == Int.wrap(paid) + unpaid_to(before, cell)

  count = before.tiles_in(seat, cell)
  prove unpaid_to(after, cell) == unpaid_to(before, cell) - count * before.earnings[seat]

  prove Int.wrap(now_paid) == Int.wrap(paid) + count * before.earnings[seat]
}
