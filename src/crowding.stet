// Measures the collisions. This is the experimenter's notebook: the rider never reads it, so it
// isn't counted in the rider's memory.
import ./tiles { SlotCount, Tiles }
import ./unicycle { Pedal }

// Which pairs of a tile and an action the rider has tried. Many are never reached, and those don't
// crowd anything.
pub type Census { is_tried: List<Bool> } where is_tried.size == tiles.pair_count

pub fn Census.new() -> Census { Census { is_tried: List.filled(tiles.pair_count, false) } }

pub inline fn Census.record(edit self, active: Tiles, pedal: Pedal) {
  for tile in active { @is_tried[tiles.pair_of(tile, pedal)] = true }
}

pub data Crowding {
  pairs: Size,
  // How many slots hold no pair, exactly one, and several.
  empty_slots: Size,
  private_slots: Size,
  shared_slots: Size,
  // The most pairs in any one slot.
  worst: Size,
}

pub fn Census.crowding(self, slot_count: SlotCount) -> Crowding {
  var loads = List.filled(slot_count, 0)
  for pair, is_tried in @is_tried {
    if is_tried { loads[tiles.slot_of(u32(pair), slot_count)] += 1 }
  }

  Crowding {
    pairs: loads.sum(),
    empty_slots: loads.count(load => load == 0),
    private_slots: loads.count(load => load == 1),
    shared_slots: loads.count(load => load > 1),
    worst: loads.max() else panic("a table has at least one slot"),
  }
}

pub fn Crowding.slot_count(self) -> Int { @empty_slots + @private_slots + @shared_slots }

pub fn Crowding.pairs_per_slot(self) -> F64 { F64(@pairs) / F64(@slot_count()) }

// The pairs that have to share their slot.
pub fn Crowding.colliding_pairs(self) -> Int { @pairs - @private_slots }
