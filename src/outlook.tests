import random

test "each action leads where a single step does" (a: i8, b: i8, c: i8, d: i8, seed: u64) {
  state = Unicycle {
    lean: F64(a) / 230.0,
    lean_rate: F64(b) / 50.0,
    position: F64(c) / 30.0,
    speed: F64(d) / 25.0,
  }

  var rng = random.new(seed), outlook = Outlook.new()
  lurch = Lurch.draw(edit rng)
  outlook.look_from(state, lurch)
  for pedal in Pedal.all {
    var next = copy state
    next.step(pedal, lurch)
    expect outlook.state_after(pedal) == next and outlook.place_after(pedal) == tiles.place_of(next)
  }
}
