test "an untrained ride ends at its first fall" (seed: u64, number: u8) {
  ride = Ride.record(Weights.new(:hashed(16)), seed, number)
  expect ride.fall() == :toppled and ride.seconds() < 10.0
  expect ride.snapshots.count(snapshot => snapshot.state.fall() is not none) == 1
}

test "a ride depends on its seed and its number" {
  untrained = Weights.new(:hashed(16))
  expect Ride.record(untrained, 1, 0) == Ride.record(untrained, 1, 0)
  expect Ride.record(untrained, 1, 0) != Ride.record(untrained, 2, 0)
  expect Ride.record(untrained, 1, 0) != Ride.record(untrained, 1, 1)
}

test "a score has the mean and the median of a hundred rides" {
  untrained = Weights.new(:hashed(16))
  lengths = List.filled_by(100, number => Ride.record(untrained, 7, number).snapshots.size)
  result = score(untrained, 7)
  expect (result.mean_seconds() - F64(lengths.sum()) * 0.05 / 100.0).abs() < 1e-9
  expect result.finished_rides == 0
  expect lengths.count(length => length < result.median_ride.snapshots.size) <= 50
  expect lengths.count(length => length > result.median_ride.snapshots.size) <= 50
}
