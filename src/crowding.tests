import ./unicycle { Pedal, Unicycle }

// The crowding in a table that has cells for the tiles of the pairs that were tried.
fn Census.crowding_in(self, slot_count: tiles.SlotCount) -> Crowding {
  var directory = Directory.new(:hashed(slot_count))
  for pair, is_tried in @is_tried {
    if is_tried { directory.add_tiles([tiles.Tile(pair - pair % 3); 8]) }
  }

  @crowding(directory)
}

fn record_step(edit census: Census, active: tiles.Tiles, pedal: Pedal) {
  for tile in active { census.record(tiles.pair_of(tile, pedal)) }
}

test "a pair counts once, however often it's tried" {
  active = tiles.active_tiles(Unicycle {})
  var census = Census.new()
  for pedal in [Pedal.coast, Pedal.forward, Pedal.coast] { record_step(edit census, active, pedal) }

  roomy = census.crowding_in(tiles.max_slots)
  expect roomy.pairs == 16 and roomy.colliding_pairs() == 0 and roomy.worst == 1

  cramped = census.crowding_in(1)
  expect cramped
    == Crowding { pairs: 16, empty_slots: 0, private_slots: 0, shared_slots: 1, worst: 16 }
  expect cramped.colliding_pairs() == 16 and cramped.pairs_per_slot() == 16.0
}

type FewSlots = Int where 1 <= it <= 300

test "it counts the slots that the rider really uses" (
  tries: List<(Unicycle, Pedal)>,
  slot_count: FewSlots,
) {
  var census = Census.new(), occupants = Map<u32, Set<(u32, Pedal)>>()
  for (state, pedal) in tries {
    active = tiles.active_tiles(state)
    record_step(edit census, active, pedal)
    for grid, slot in tiles.slots_of(active, pedal, :hashed(slot_count)) {
      occupants.get_or_insert(slot, Set()).add((active[grid], pedal))
    }
  }

  loads = occupants.values().map(pairs => pairs.size)
  result = census.crowding_in(slot_count)
  expect result.pairs == loads.sum() and result.worst == (loads.max() else 0)
  expect result.empty_slots == slot_count - loads.size and result.slot_count() == slot_count
  expect result.shared_slots == loads.count(load => load > 1)
  expect result.colliding_pairs() == loads.filter(load => load > 1).sum()
}
