import ./directory { Cell }

fn Trail.push(edit self, step: Int) {
  @upcoming() = [Cell(2 * step); 8]
  @advance()
}

test "a trail keeps the last eight steps, newest first" {
  var trail = Trail.new()
  for step in 0..20 {
    trail.push(step)
    expect trail.size == min(step + 1, 8)
    for age in 0..trail.size { expect trail.at(age) == [Cell(2 * (step - age)); 8] }
  }

  trail.clear()
  trail.push(99)
  expect trail.size == 1 and trail.at(0) == [198; 8]
}

test "a step earns its share of each change, even if they're all the largest" {
  change: Change = each(-max_change, -1001, 3, max_change)
  var trail = Trail.new()
  for step in 0..20 {
    trail.push(step)
    expect trail.earn(change)
    var total = 0
    for age in 0..trail.size {
      share = Int(change) * 3.pow(age) / 4.pow(age)
      total += share
      expect trail.share(trail.seat(age), change) == share
      expect trail.earnings[trail.seat(age)] == total
    }
  }
}
