// How the rider decides.
import ./unicycle { Pedal }
import ./weights { Values }

pub data Choice { pedal: Pedal, value: Int }

pub inline fn weigh(values: Values, pedal: Pedal) -> Choice {
  claim result == Choice { pedal, value: values[Int(pedal)] }

  value = match pedal {
    :coast => values[0]
    :backward => values[1]
    :forward => values[2]
  }

  Choice { pedal, value }
}

// A tie goes to the earlier action, so a rider that knows nothing coasts.
pub inline fn best(values: Values) -> Choice {
  claim result.value == values[Int(result.pedal)]
  claim every other: Pedal { values[Int(other)] <= result.value }

  first: Pedal = if values[1] > values[0] { :backward } else { :coast }
  value = max(values[0], values[1])
  Choice { pedal: if values[2] > value { :forward } else { first }, value: max(value, values[2]) }
}
