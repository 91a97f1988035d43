// Quicker forms of two of Rng's draws. They use the same random numbers and give the same answers,
// but do less of the work in floats.
import random { Rng }

// Rng.float is the top 53 bits of a draw, as a fraction of this.
const float_steps = 1 << 53
const unused_bits = 11

// A probability, as the number of 64-bit draws that count as a success.
pub type Odds { limit: u64 }

pub fn Odds.of(probability: F64) -> Odds {
  steps = (probability * F64(float_steps)).ceil().to_int(0, float_steps - 1)
    else panic("a probability is from 0 to just below 1")
  Odds { limit: u64(steps) << unused_bits }
}

// The same as rng.chance(probability).
pub inline fn Odds.happens(self, edit rng: Rng) -> Bool { rng.next() < @limit }

// The same as (2.0 * rng.float() - 1.0) * limit.
pub inline fn within_either_way(edit rng: Rng, limit: F64) -> F64 {
  F64(Int(rng.next() >> unused_bits) - float_steps / 2) * (limit / F64(float_steps / 2))
}
