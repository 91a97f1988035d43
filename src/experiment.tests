import ./solo

test "a sweep gives each size the outcome that it has by itself" {
  outcomes = Experiment { largest: 12, steps: 500, seed: 3 }.sweep()
  expect outcomes.size == 4
  for index, slot_count in [12, 6, 3, 1] {
    expect outcomes[index]
      == solo.run(Settings { mapping: :hashed(slot_count), steps: 500, seed: 3 })
  }
}
