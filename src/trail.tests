test "a trail keeps the last eight steps, newest first" {
  var trail = Trail.new()
  for step in 0..20 {
    trail.push([u32(step); 8])
    expect trail.size == min(step + 1, 8)
    for age in 0..trail.size { expect trail.at(age) == [u32(step - age); 8] }
  }

  trail.clear()
  trail.push([99; 8])
  expect trail.size == 1 and trail.at(0) == [99; 8]
}
