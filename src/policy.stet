// How the rider decides.
import ./unicycle { Pedal }
import ./weights { Values }

pub data Choice { pedal: Pedal, value: Int }

pub inline fn weigh(values: Values, pedal: Pedal) -> Choice {
  value = match pedal {
    :coast => values[0]
    :backward => values[1]
    :forward => values[2]
  }

  Choice { pedal, value }
}

// A tie goes to the earlier action, so a rider that knows nothing coasts.
pub inline fn best(values: Values) -> Choice {
  first: Pedal = if values[1] > values[0] { :backward } else { :coast }
  value = max(values[0], values[1])
  Choice { pedal: if values[2] > value { :forward } else { first }, value: max(value, values[2]) }
}
