import ./plain

// The plain version works in tiles and floats, and knows nothing of levels.
fn plain_tile(state: Unicycle, grid: Int) -> Int {
  var tile = grid
  for (value, limit, stride) in [
    (state.lean, 0.5, 1),
    (state.lean_rate, 2.0, 3),
    (state.speed, 4.0, 5),
    (state.position, 4.0, 7),
  ] {
    tiles_from_edge = ((value + limit) / (2.0 * limit) * 7.0).clamp(0.0, 6.999)
    offset = F64(grid * stride % 8) / 8.0
    tile = tile * 8 + ((tiles_from_edge + offset).floor().to_int() else panic("not finite"))
  }

  tile
}

fn shared_tiles(a: Unicycle, b: Unicycle) -> Int {
  active_tiles(a).count(tile => active_tiles(b).has(tile))
}

// The states reach twice as far as the grids do. Their fractions are exact, so rounding can't make
// the two versions differ at a tile's edge.
test "the active tiles are those of the plain version" (a: i8, b: i8, c: i8, d: i8) {
  state = Unicycle {
    lean: F64(a) / 128.0,
    lean_rate: F64(b) / 32.0,
    speed: F64(c) / 16.0,
    position: F64(d) / 16.0,
  }

  for grid, tile in active_tiles(state) { expect tile == 3 * plain_tile(state, grid) }
}

fn expect_unpacked_tiles(state: Unicycle) {
  expect active_tiles(state)[..].map(tile => tile / 3) == plain.active_tiles(state)
}

test "any state has the tiles that it has with no packing" (state: Unicycle) {
  expect_unpacked_tiles(state)
}

test "so does a state that's a rounding error away from a level's edge" {
  for edge in -29..=29 {
    for hairs in -4..=4 {
      part = F64(edge) / 28.0 + F64(hairs) * F64.epsilon() / 4.0
      expect_unpacked_tiles(Unicycle {
        lean: 0.5 * part,
        lean_rate: -2.0 * part,
        speed: 4.0 * part,
        position: -4.0 * part,
      })
    }
  }
}

test "near states share most of their tiles, and distant ones share none" {
  expect shared_tiles(Unicycle {}, Unicycle { lean: 0.001 }) == 8
  expect shared_tiles(Unicycle {}, Unicycle { lean: 0.02 }) == 7
  expect shared_tiles(Unicycle {}, Unicycle { lean: 0.15 }) == 0
}

test "any state has a tile in each grid, and slots inside the table" (
  state: Unicycle,
  pedal: Pedal,
  mapping: Mapping,
) {
  tiles = active_tiles(state)
  for grid, tile in tiles {
    expect tile / 3 / tiles_per_grid == grid and pair_of(tile, pedal) < pair_count
  }

  expect slots_of(tiles, pedal, mapping).all(slot => slot < mapping.slot_count())
}

test "a measurement that isn't finite is in an outermost tile" {
  expect active_tiles(Unicycle { speed: F64.infinity() }) == active_tiles(Unicycle { speed: 4.0 })
  expect active_tiles(Unicycle { speed: F64.nan() }) == active_tiles(Unicycle { speed: -4.0 })
}

test "no two pairs of a tile and an action have the same number" {
  var pairs = Set<Pair>()
  for tile in 0..100 {
    for pedal in Pedal.all { pairs.add(pair_of(u32(3 * tile), pedal)) }
  }

  expect pairs.size == 300
}

// These were worked out separately, in Python.
test "a state and an action always select the same slots" {
  expect slots_of(active_tiles(Unicycle {}), :forward, :hashed(1000))
    == [315, 970, 859, 286, 379, 385, 864, 3]
}

test "the hash spreads the pairs evenly, whether or not the size is a power of two" {
  slot_count: SlotCount = each(1, 3, 64, 100)
  var loads = List.filled(slot_count, 0)
  for pair in 0..pair_count { loads[slot_of(pair, :hashed(slot_count))] += 1 }
  fair = pair_count / slot_count
  expect loads.all(load => (load - fair).abs() <= 4 * fair.isqrt())
}

test "the collision-free table has 98,304 slots, with one pair in each" {
  var loads = List.filled(Mapping.collision_free.slot_count(), 0)
  for pair in 0..pair_count { loads[slot_of(pair, :collision_free)] += 1 }
  expect loads.size == 98_304 and loads.all(load => load == 1)
}
