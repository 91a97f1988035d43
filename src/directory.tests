test "pairs share a cell exactly when they share a slot" (mapping: Mapping, picks: List<Tiles>) {
  var directory = Directory.new(mapping), cells = Map<u32, Cell>()
  for active in picks {
    directory.add_tiles(active)
    for tile in active {
      for pair in tile..tile + 3 { expect_own_cell(directory, Pair(pair), edit cells) }
    }
  }

  expect Set.of(cells.values()).size == cells.size
}

test "there's room for every pair, in a table of any size" {
  mapping: Mapping = each(:hashed(1), :hashed(4097), :hashed(tiles.max_slots), :collision_free)
  var directory = Directory.new(mapping), cells = Map<u32, Cell>()
  add_every_tile(edit directory)
  for pair in 0..tiles.pair_count { expect_own_cell(directory, Pair(pair), edit cells) }
  expect Set.of(cells.values()).size == cells.size
}

test "a restarted directory has room for every pair again, and forgets the old slots" {
  var directory = Directory.new(:hashed(tiles.max_slots)), cells = Map<u32, Cell>()
  add_every_tile(edit directory)
  directory.restart(:hashed(tiles.max_slots - 1))
  add_every_tile(edit directory)
  for pair in 0..tiles.pair_count { expect_own_cell(directory, Pair(pair), edit cells) }
  expect number_of(directory.last_cell) == cells.size
}

fn add_every_tile(edit directory: Directory) {
  for tile in 0..tiles.pair_count by 3 { directory.add_tiles([tiles.Tile(tile); 8]) }
}

fn expect_own_cell(directory: Directory, pair: Pair, edit cells: Map<u32, Cell>) {
  slot = tiles.slot_of(pair, directory.mapping)
  cell = directory.cell_of(pair)
  expect cell != no_cell
    and cell == directory.find(slot)
    and cell == cells.get_or_insert(slot, cell)
}
