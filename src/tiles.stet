// Hashed tile coding. Eight grids cover the rider's four measurements, each offset from the others
// by a fraction of a tile, so a state lies in one tile of each. A tile and an action make a pair,
// and a hash sends each pair to a slot of the weight table, without asking who else is there.
import ./unicycle { Pedal, Unicycle }

pub const grid_count = 8

// A measurement's range is seven tiles wide, and a grid needs one more to make up for its offset.
const tiles_per_side = 8
const notch_count = (tiles_per_side - 1) * grid_count
const tiles_per_grid = tiles_per_side * tiles_per_side * tiles_per_side * tiles_per_side

const pedal_count = 3
pub const pair_count = grid_count * tiles_per_grid * pedal_count

// Nothing limits these two in the physics, so the outermost tiles take in all that's beyond them.
const covered_lean_rate = 2.0
const covered_speed = 4.0

// With four bytes in a slot, the largest table is 4 MiB, which still fits in a processor's cache.
pub const max_slots = 1 << 20
pub type SlotCount = Int where 1 <= it <= max_slots

// Each of these has one item for each grid. Tiles are numbered across all of the grids.
pub type Tiles = [u32; grid_count]
pub type Slots = [u32; grid_count]

pub inline fn active_tiles(state: Unicycle) -> Tiles uses nothing {
  lean = notch(state.lean, unicycle.max_lean)
  lean_rate = notch(state.lean_rate, covered_lean_rate)
  speed = notch(state.speed, covered_speed)
  position = notch(state.position, unicycle.max_position)

  // Each measurement has its own odd stride, so that the grids don't line up along the diagonal.
  var tiles = [u32(0); grid_count]
  for index in 0..grid_count {
    grid = u32(index)
    var tile = grid
    tile = tile * tiles_per_side + coordinate(lean, grid)
    tile = tile * tiles_per_side + coordinate(lean_rate, 3 * grid)
    tile = tile * tiles_per_side + coordinate(speed, 5 * grid)
    tiles[index] = tile * tiles_per_side + coordinate(position, 7 * grid)
  }

  tiles
}

// Finds a measurement's place in -limit..limit, in eighths of a tile. The rest is done in integers.
inline fn notch(measurement: F64, limit: F64) -> u32 {
  u32(((measurement / limit + 1.0) * F64(notch_count / 2)).to_int_clamped(0, notch_count - 1))
}

inline fn coordinate(place: u32, offset: u32) -> u32 { (place + offset % grid_count) / grid_count }

// Gives each pair of a tile and an action its own number, below pair_count.
pub inline fn pair_of(tile: u32, pedal: Pedal) -> u32 { tile * pedal_count + u32(Int(pedal)) }

pub inline fn slots_of(tiles: Tiles, pedal: Pedal, slot_count: SlotCount) -> Slots uses nothing {
  claim every slot in result { slot < slot_count }

  var slots = [u32(0); grid_count]
  for grid in 0..grid_count {
    slots[grid] = slot_of(pair_of(tiles[grid], pedal), slot_count)
  }

  slots
}

// Takes the hash as a fraction of the table. That works for any size, and needs no division.
pub inline fn slot_of(pair: u32, slot_count: SlotCount) -> u32 uses nothing {
  claim result < slot_count

  u32((u64(hash(pair)) * u64(slot_count)) >> 32)
}

// MurmurHash3's finalizer, after an addition so that pair 0 isn't always in slot 0.
inline fn hash(pair: u32) -> u32 {
  var bits = pair +% 0x9e37_79b9
  bits = (bits ^ (bits >> 16)) *% 0x85eb_ca6b
  bits = (bits ^ (bits >> 13)) *% 0xc2b2_ae35
  bits ^ (bits >> 16)
}
