expect halvings(1) == [1]
expect halvings(16) == [16, 8, 4, 2, 1]
expect halvings(100) == [100, 50, 25, 12, 6, 3, 1]

test "a sweep gives each size the outcome that it has by itself" {
  outcomes = sweep(Settings { mapping: :hashed(12), steps: 500, seed: 3 })
  expect outcomes.size == 4
  for index, slot_count in [12, 6, 3, 1] {
    expect outcomes[index] == run(Settings { mapping: :hashed(slot_count), steps: 500, seed: 3 })
  }
}
