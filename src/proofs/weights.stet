// The lemmas that the table's proofs use. Nothing here has to be read to know what's proved.
part of weights

// A step that takes over a seat changes only that seat's byte of a cell's counts.
proof fn counts_after_reseating(before: Trail, after: Trail, seat: Seat, cell: Cell) {
  require every other in 0..trail.max_steps {
    other == seat or after.tiles_in(other, cell) == before.tiles_in(other, cell)
  }

  claim counts_of(after, cell) == plus_times(
    plus_times(counts_of(before, cell), before.tiles_in(seat, cell), 0 -% one_tile_in[seat][1]),
    after.tiles_in(seat, cell),
    one_tile_in[seat][1],
  )

  (gone, come) = (before.tiles_in(seat, cell), after.tiles_in(seat, cell))
  one = one_tile_in[seat][1]
  others = counts_of(before, cell) - gone * one
  prove 0 <= others < 1 << 60 by { cases seat }
  prove counts_of(after, cell) == others + come * one by { cases seat }
  prove plus_times(counts_of(before, cell), gone, 0 -% one) == others by { cases seat }
}
