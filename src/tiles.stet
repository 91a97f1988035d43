// Hashed tile coding. Eight grids cover the rider's four measurements, each offset from the others
// by a fraction of a tile, so a state lies in one tile of each. A tile and an action make a pair,
// and a hash sends each pair to a slot of the weight table, without asking who else is there.
import ./unicycle { Pedal, Unicycle }

pub const grid_count = 8

// A measurement's range is seven tiles wide, and a grid needs one more to make up for its offset.
const tiles_per_side = 8
const level_count = (tiles_per_side - 1) * grid_count
const tiles_per_grid = tiles_per_side * tiles_per_side * tiles_per_side * tiles_per_side

pub const pedal_count = 3
pub const pair_count = grid_count * tiles_per_grid * pedal_count

// Nothing limits these two in the physics, so the outermost tiles take in all that's beyond them.
const covered_lean_rate = 2.0
const covered_speed = 4.0

// With four bytes in a slot, the largest table is 4 MiB, which still fits in a processor's cache.
pub const max_slots = 1 << 20
pub type SlotCount = Int where 1 <= it <= max_slots

// How pairs get their slots. The collision-free table is the yardstick for the hashed ones, and has
// a slot for every possible pair.
pub type Mapping = hashed(SlotCount) | collision_free

pub inline fn Mapping.slot_count(self) -> SlotCount {
  match self {
    :hashed(slot_count) => slot_count
    :collision_free => pair_count
  }
}

// Each pair has its own number. A tile's pairs are numbered together, and it's known by its first.
pub type Pair = Int where 0 <= it < pair_count
pub type Tile = u32 where it <= pair_count - pedal_count and it % pedal_count == 0

// One tile from each grid.
pub type Tiles = [Tile; grid_count]
pub type Slots = [u32; grid_count]

// A state's place in the grids: the levels of its four measurements, packed into six bits each so
// that one addition offsets all of them.
pub type Place = u32 where it < 1 << grid_shift

// The top three bits of an offset level are a tile's coordinate. These positions let two shifts
// interleave the coordinates as a tile's number has them: grid, lean, lean rate, speed, position.
const position_shift = 0
const lean_rate_shift = 6
const speed_shift = 15
const lean_shift = 21
const grid_shift = 27
const coordinate_bits = pack(0x38, 0x38, 0x38, 0x38) | (7 << grid_shift)

// A measurement, rounded down to a whole number of eighths of a tile.
type Level = u32 where it < 64
type Offset = u32 where it < 1 << 30

inline fn pack(lean: Level, lean_rate: Level, speed: Level, position: Level) -> Place {
  (lean << lean_shift)
    | (lean_rate << lean_rate_shift)
    | (speed << speed_shift)
    | (position << position_shift)
}

const grid_offsets = make_grid_offsets()

// Each measurement has its own odd stride, so that the grids don't line up along the diagonal.
fn make_grid_offsets() -> [Offset; grid_count] {
  var offsets = [Offset(0); grid_count]
  for index in 0..grid_count {
    grid = u32(index)
    offsets[index] = (grid << grid_shift)
      | pack(grid, 3 * grid % grid_count, 5 * grid % grid_count, 7 * grid % grid_count)
  }

  offsets
}

pub inline fn place_of(state: Unicycle) -> Place uses nothing {
  pack(
    level_of(state.lean, unicycle.max_lean),
    level_of(state.lean_rate, covered_lean_rate),
    level_of(state.speed, covered_speed),
    level_of(state.position, unicycle.max_position),
  )
}

// Finds a measurement's level in -limit..limit. The rest is done in integers.
inline fn level_of(measurement: F64, limit: F64) -> Level {
  levels_per_unit = F64(level_count / 2) / limit
  u32(i32(((measurement + limit) * levels_per_unit).to_int_clamped(0, level_count - 1)))
}

pub inline fn tiles_at(place: Place) -> Tiles uses nothing {
  var tiles = [Tile(0); grid_count]
  for grid in 0..grid_count { tiles[grid] = tile_at(place + grid_offsets[grid]) }
  tiles
}

// The tile for a place that has had a grid's offset added.
inline fn tile_at(offset_place: u32) -> Tile {
  coordinates = offset_place & coordinate_bits
  number = ((coordinates >> 3) | (coordinates >> 15)) & (grid_count * tiles_per_grid - 1)
  number + (number << 1)  // That's times pedal_count, with no slow multiplication.
}

pub inline fn active_tiles(state: Unicycle) -> Tiles uses nothing { tiles_at(place_of(state)) }

pub inline fn pair_of(tile: Tile, pedal: Pedal) -> Pair { Int(tile) + Int(pedal) }

// The hash is given both the tile and the action.
pub proof fn no_two_pairs_have_one_number(a: Tile, a_pedal: Pedal, b: Tile, b_pedal: Pedal) {
  claim (pair_of(a, a_pedal) == pair_of(b, b_pedal)) == (a == b and a_pedal == b_pedal)
}

pub inline fn slots_of(tiles: Tiles, pedal: Pedal, mapping: Mapping) -> Slots uses nothing {
  claim every slot in result { slot < mapping.slot_count() }
  claim every grid, slot in result { slot == slot_of(pair_of(tiles[grid], pedal), mapping) }

  var slots = [u32(0); grid_count]
  for grid in 0..grid_count { slots[grid] = slot_of(pair_of(tiles[grid], pedal), mapping) }

  slots
}

pub inline fn slot_of(pair: Pair, mapping: Mapping) -> u32 uses nothing {
  claim result < mapping.slot_count()

  match mapping {
    :hashed(slot_count) => hashed_slot(pair, slot_count)
    :collision_free => u32(pair)
  }
}

// Takes the hash as a fraction of the table. That works for any size, and needs no division.
inline fn hashed_slot(pair: Pair, slot_count: SlotCount) -> u32 uses nothing {
  claim result < slot_count

  u32((u64(hash(u32(pair))) * u64(slot_count)) >> 32)
}

// MurmurHash3's finalizer, after an addition so that pair 0 isn't always in slot 0.
inline fn hash(pair: u32) -> u32 {
  var bits = pair +% 0x9e37_79b9
  bits = (bits ^ (bits >> 16)) *% 0x85eb_ca6b
  bits = (bits ^ (bits >> 13)) *% 0xc2b2_ae35
  bits ^ (bits >> 16)
}

// Packing the levels together changes no tile.
pub proof fn active_tiles_are_the_plain_ones(state: Unicycle) {
  spec lean = level_of(state.lean, unicycle.max_lean)
  spec lean_rate = level_of(state.lean_rate, covered_lean_rate)
  spec speed = level_of(state.speed, covered_speed)
  spec position = level_of(state.position, unicycle.max_position)

  claim every grid, tile in active_tiles(state) {
    tile == plain_tile_of(grid, lean, lean_rate, speed, position)
  }

  prove every grid in 0..grid_count {
    tile_at(place_of(state) + grid_offsets[grid])
      == plain_tile_of(grid, lean, lean_rate, speed, position)
  } by {
    packing_keeps_tile(u32(grid), lean, lean_rate, speed, position)
  }
}

// A grid's tile for these levels, worked out one measurement at a time.
spec fn plain_tile_of(grid: Int, lean: Int, lean_rate: Int, speed: Int, position: Int) -> Int {
  var number = grid
  for (level, stride) in [(lean, 1), (lean_rate, 3), (speed, 5), (position, 7)] {
    number = number * tiles_per_side + (level + stride * grid % grid_count) / grid_count
  }

  number * pedal_count
}

// An offset level still fits in its six bits, so nothing carries into the next.
proof fn packing_keeps_tile(
  grid: u32,
  lean: Level,
  lean_rate: Level,
  speed: Level,
  position: Level,
) {
  require grid < grid_count
  require lean < level_count, lean_rate < level_count, speed < level_count, position < level_count

  claim tile_at(pack(lean, lean_rate, speed, position) + grid_offsets[grid])
    == plain_tile_of(grid, lean, lean_rate, speed, position)
}
