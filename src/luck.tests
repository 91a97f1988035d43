test "the quick draws give the answers of the plain ones" (seed: u64) {
  var quick = random.new(seed), plain = random.new(seed)
  for _ in 0..100 {
    for probability in [0.0, 0.02, 0.03, 0.5] {
      expect Odds.of(probability).happens(edit quick) == plain.chance(probability)
    }

    for limit in [0.05, 1.0] {
      expect within_either_way(edit quick, limit) == (2.0 * plain.float() - 1.0) * limit
    }
  }

  expect quick.next() == plain.next()
}

// A random probability would almost never be near enough to a draw to show a slip in the rounding.
test "they agree on a probability that's equal to the draw, or a hair from it" (seed: u64) {
  var quick = random.new(seed), plain = random.new(seed), peek = random.new(seed)
  probability = peek.float() * (1.0 + each(-1.0, 0.0, 1.0) * F64.epsilon())
  expect Odds.of(probability).happens(edit quick) == plain.chance(probability)
}
