// How the rider decides. The value of an action in a state is the sum of the weights in its slots.
import ./tiles { Slots, Tiles }
import ./unicycle { Pedal }
import ./weights { Weights }

pub data Choice { active: Tiles, pedal: Pedal, slots: Slots, value: Int }

pub inline fn weigh(learned: Weights, active: Tiles, pedal: Pedal) -> Choice {
  slots = tiles.slots_of(active, pedal, learned.slot_count())
  Choice { active, pedal, slots, value: learned.sum(slots) }
}

// A tie goes to the earlier action, so a rider that knows nothing coasts.
pub inline fn best(learned: Weights, active: Tiles) -> Choice {
  var choice = weigh(learned, active, :coast)
  for pedal in [Pedal.backward, Pedal.forward] {
    other = weigh(learned, active, pedal)
    if other.value > choice.value { choice = other }
  }

  choice
}
