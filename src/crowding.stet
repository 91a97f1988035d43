// Measures the collisions. This is the experimenter's notebook: the rider never reads it, so it
// isn't counted in the rider's memory.
import ./directory { Directory, number_of }
import ./tiles { Pair }

// Which pairs of a tile and an action the rider has tried. Many are never reached, and those don't
// crowd anything.
pub type Census { is_tried: List<Bool> } where is_tried.size == tiles.pair_count

pub fn Census.new() -> Census { Census { is_tried: List.filled(tiles.pair_count, false) } }

pub fn Census.clear(edit self) { @is_tried.fill(false) }

pub inline fn Census.record(edit self, pair: Pair) { @is_tried[pair] = true }

pub data Crowding {
  pairs: Size,
  // How many slots hold no pair, exactly one, and several.
  empty_slots: Size,
  private_slots: Size,
  shared_slots: Size,
  // The most pairs in any one slot.
  worst: Size,
}

// It counts by cell, since a large table has far more slots. Every pair that was tried has a cell.
pub fn Census.crowding(self, directory: Directory) -> Crowding {
  var loads = List.filled(number_of(directory.last_cell) + 1, u32(0))
  for pair, is_tried in @is_tried {
    if is_tried { loads[number_of(directory.cell_of(pair))] += 1 }
  }

  private_slots = loads.count(load => load == 1)
  shared_slots = loads.count(load => load > 1)
  Crowding {
    pairs: loads.sum(load => Int(load)),
    empty_slots: directory.slot_count() - private_slots - shared_slots,
    private_slots,
    shared_slots,
    worst: loads.max() else panic("there's a load for no_cell"),
  }
}

pub fn Crowding.slot_count(self) -> Int { @empty_slots + @private_slots + @shared_slots }

pub fn Crowding.pairs_per_slot(self) -> F64 { F64(@pairs) / F64(@slot_count()) }

// The pairs that have to share their slot.
pub fn Crowding.colliding_pairs(self) -> Int { @pairs - @private_slots }
