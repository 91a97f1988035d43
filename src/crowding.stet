// Measures the collisions. This is the experimenter's notebook: the rider never reads it, so it
// isn't counted in the rider's memory.
import ./tiles { Pair, SlotCount }

// Which pairs of a tile and an action the rider has tried. Many are never reached, and those don't
// crowd anything.
pub type Census { is_tried: List<Bool> } where is_tried.size == tiles.pair_count

pub fn Census.new() -> Census { Census { is_tried: List.filled(tiles.pair_count, false) } }

pub fn Census.clear(edit self) { @is_tried.fill(false) }

pub inline fn Census.record(edit self, pair: Pair) { @is_tried[pair] = true }

pub data Crowding {
  pairs: Size,
  // How many slots hold no pair, exactly one, and several.
  empty_slots: Size,
  private_slots: Size,
  shared_slots: Size,
  // The most pairs in any one slot.
  worst: Size,
}

// Sorting brings a slot's pairs together, with no need for a count for every slot of a large table.
pub fn Census.crowding(self, slot_count: SlotCount) -> Crowding {
  var slots = List<u32>()
  for pair, is_tried in @is_tried {
    if is_tried { slots.push(tiles.slot_of(pair, slot_count)) }
  }

  slots.sort()
  var private_slots = 0, shared_slots = 0, worst = 0
  for occupants in slots.chunks_by(slot => slot) {
    if occupants.size == 1 { private_slots += 1 } else { shared_slots += 1 }
    worst = max(worst, occupants.size)
  }

  empty_slots = slot_count - private_slots - shared_slots
  Crowding { pairs: slots.size, empty_slots, private_slots, shared_slots, worst }
}

pub fn Crowding.slot_count(self) -> Int { @empty_slots + @private_slots + @shared_slots }

pub fn Crowding.pairs_per_slot(self) -> F64 { F64(@pairs) / F64(@slot_count()) }

// The pairs that have to share their slot.
pub fn Crowding.colliding_pairs(self) -> Int { @pairs - @private_slots }
