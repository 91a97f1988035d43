import ./experiment { Experiment }
import ./plain

test "seeds count up, and 0 comes after the largest" {
  troupe = Troupe { rider_count: 3, first_seed: u64.max_value(), steps: 0 }
  for trial in troupe.try_tables([:collision_free, :hashed(7)]) {
    expect trial.riders.map(rider => rider.seed) == [u64.max_value(), 0, 1]
  }
}

test "a hashed rider gets the sweep's results, however many riders there are" {
  troupe = Troupe { rider_count: each(1, 2, 7), first_seed: 40, steps: 300 }
  trials = troupe.try_tables([:hashed(5), :hashed(2), :hashed(1)])
  expect trials.map(trial => trial.riders.size) == List.filled(3, troupe.rider_count)
  for number in 0..troupe.rider_count {
    seed = u64(40 + number)
    experiment = Experiment { largest: 5, steps: 300, seed }
    for index, swept in experiment.sweep() {
      expect trials[index].mapping == :hashed(swept.crowding.slot_count())
      expect trials[index].riders[number] == Tally {
        seed,
        pairs: swept.crowding.pairs,
        colliding_pairs: swept.crowding.colliding_pairs(),
        finished_rides: swept.score.finished_rides,
        steps_upright: swept.score.steps_upright,
      }
    }
  }
}

test "each rider is a textbook learner, and collides only if its table is hashed" {
  troupe = Troupe { rider_count: 2, first_seed: 8, steps: 2000 }
  for trial in troupe.try_tables([:collision_free, :hashed(98_304)]) {
    for rider in trial.riders {
      expected = plain.train(Settings { mapping: trial.mapping, steps: 2000, seed: rider.seed })
      expect rider.pairs == expected.tried.size
      expect F64(rider.steps_upright) / 20.0 / 100.0 == expected.score(rider.seed).0
      expect (rider.colliding_pairs == 0) == (trial.mapping == :collision_free)
    }
  }
}
