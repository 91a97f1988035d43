fn after_steps(start: Unicycle, pedal: Pedal, steps: Int) -> Unicycle {
  var unicycle = start
  for _ in 0..steps { unicycle.step(pedal, Lurch {}) }
  unicycle
}

test "a sober rider that's exactly upright stays there" {
  expect after_steps(Unicycle {}, :coast, 1000) == Unicycle {}
}

test "a slight lean grows into a fall within two seconds" {
  lean = each(-0.01, 0.01)
  fallen = after_steps(Unicycle { lean }, :coast, 2 * steps_per_second)
  expect fallen.fall() == :toppled and fallen.lean * lean > 0.0
}

test "pedaling moves the wheel one way and tips the rider the other" {
  forward = after_steps(Unicycle {}, :forward, 3)
  backward = after_steps(Unicycle {}, :backward, 3)
  expect forward.position > 0.0 and forward.lean < 0.0
  expect backward.position == -forward.position and backward.lean == -forward.lean
}

test "a ride ends just past the limits, on either side" {
  side = each(-1.0, 1.0)
  expect Unicycle { lean: side * 0.5, position: side * 4.0 }.fall() is none
  expect Unicycle { lean: side * 0.501 }.fall() == :toppled
  expect Unicycle { position: side * 4.001 }.fall() == :off_stage
}

test "a ride starts at rest, well within the limits" (seed: u64) {
  var rng = random.new(seed)
  start = Unicycle.mount(edit rng)
  expect start.lean.abs() <= 0.05 and start.position.abs() <= 1.0
  expect start.lean_rate == 0.0 and start.speed == 0.0
}

test "about one step in fifty is a hiccup, which is much stronger than a sway" {
  var rng = random.new(1)
  lurches = List.filled_by(10_000, _ => Lurch.draw(edit rng))
  expect 150 < lurches.count(lurch => lurch.is_hiccup) < 250
  expect 4800 < lurches.count(lurch => lurch.jolt < 0.0) < 5200
  for lurch in lurches {
    expect if lurch.is_hiccup { lurch.jolt.abs() >= 0.25 } else { lurch.jolt.abs() <= 0.05 }
  }
}
