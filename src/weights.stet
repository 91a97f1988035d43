// The one table that holds all that the rider knows.
//
// Weights are fixed-point integers. Their sums don't depend on the order of the additions, so an
// update equals the slow calculation exactly. A crowded table can make learning diverge, and then a
// weight stops at the end of its range.
import ./tiles { SlotCount, Slots }
import ./trail { Age, Trail }

pub const bytes_per_slot = 4

// Each step's share of an update is three quarters of the next one's. These are in 16,384ths.
const eligibility = [16_384, 12_288, 9216, 6912, 5184, 3888, 2916, 2187]

pub type Weights { values: List<i32> } where 1 <= values.size <= tiles.max_slots

pub fn Weights.new(slot_count: SlotCount) -> Weights {
  claim result.slot_count() == slot_count

  Weights { values: List.filled(slot_count, i32(0)) }
}

pub inline fn Weights.slot_count(self) -> SlotCount { @values.size }

pub spec fn Weights.covers(self, slots: Slots) -> Bool {
  every slot in slots { slot < @values.size }
}

pub spec fn Weights.covers_trail(self, recent: Trail) -> Bool {
  every age in 0..recent.size { @covers(recent.at(age)) }
}

// A slot that's listed twice counts twice.
pub inline fn Weights.sum(self, slots: Slots) -> Int {
  proved require @covers(slots)

  var total = 0
  for slot in slots { total += @values[slot] }
  total
}

// Adds `change` to the weight of each of the latest step's tiles, and less to those of older steps.
// A slot gets a share for every tile that's in it.
pub inline fn Weights.update(edit self, recent: Trail, change: i32) {
  proved require @covers_trail(recent)
  claim @values.size == old @values.size

  // Only the weights of recently active tiles change.
  claim every slot in 0..@values.size {
    if every age in 0..recent.size { not recent.at(age).has(u32(slot)) } {
      @values[slot] == (old @values)[slot]
    }
  }

  // Every weight ends up as the slow calculation says.
  claim every slot in 0..@values.size {
    @values[slot] == within_range((old @values)[slot] + owed(recent, recent.size, slot, change))
  }

  for age in 0..recent.size {
    invariant every slot in 0..@values.size {
      @values[slot] == within_range((old @values)[slot] + owed(recent, age, slot, change))
    }

    add_to_each(edit @values, recent.at(age), share(change, age))
  }
}

// Rounds toward 0, so all of an update's shares pull the same way. That's why stopping at the end
// of the range after each addition is the same as stopping there after all of them.
inline fn share(change: i32, age: Age) -> i32 {
  claim result == faded(change, age)

  i32(Int(change) * eligibility[age] / 16_384)
}

// These additions have to be made one at a time. A vector's would all read the weights first, and
// then lose all but one of the writes to a shared slot.
inline fn add_to_each(edit values: [i32], slots: Slots, amount: i32) {
  claim every slot in 0..values.size {
    values[slot] == within_range((old values)[slot] + tiles_in(slots, slot) * amount)
  }

  for at, slot in slots {
    invariant every other in 0..values.size {
      values[other] == within_range((old values)[other] + tiles_in(slots[..at], other) * amount)
    }

    values[slot] = values[slot].saturating_add(amount)
  }
}

// The slow, obvious calculation: what one slot is owed by the latest steps of the trail.
spec fn owed(recent: Trail, steps: Int, slot: Int, change: Int) -> Int {
  claim if change >= 0 { result >= 0 } else { result <= 0 }

  if steps <= 0 or steps > recent.size { return 0 }
  age = steps - 1
  owed(recent, age, slot, change) + tiles_in(recent.at(age), slot) * faded(change, age)
}

spec fn tiles_in(slots: [u32], slot: Int) -> Int { slots.count(other => other == slot) }

spec fn faded(change: Int, age: Age) -> Int { change * 3.pow(age) / 4.pow(age) }

spec fn within_range(total: Int) -> Int { min(max(total, i32.min_value()), i32.max_value()) }
