import ./tiles { Slots, Tile }

// The slow, obvious calculation. For each slot of the whole table, it looks through the last eight
// steps for tiles that are in that slot.
fn plain_update(values: [Int], history: [Slots], change: Int) -> List<Int> {
  List.filled_by(values.size, slot => {
    var total = values[slot]
    for age, active in history.last_items(8).reversed() {
      total += active.count(other => other == slot) * (change * 3.pow(age) / 4.pow(age))
    }

    total.clamp(-2_147_483_648, 2_147_483_647)
  })
}

fn Weights.all(self) -> List<Int> { List.filled_by(@slot_count(), slot => @at(u32(slot))) }

fn Weights.step(edit self, from: Tiles, pedal: Pedal, to: Tiles) -> Values {
  plan = @plan_step(from, pedal, to, _ => {})
  @take_step(plan, to)
}

fn tiles_from(picks: [u8; 8]) -> Tiles {
  var active = [Tile(0); 8]
  for grid, pick in picks { active[grid] = 3 * u32(pick) }
  active
}

// Eight tiles in so few slots often share one.
type FewSlots = Int where 1 <= it <= 20

// Small changes wait in the trail, and large ones don't.
type Event = ride(Pedal, [u8; 8]) | update(i32) | nudge(trail.Change) | fall

fn expect_plain_updates(mapping: Mapping, steps: [Event]) {
  var weights = Weights.new(mapping), active = tiles_from([0; 8])
  var expected = List.filled(mapping.slot_count(), 0), history = List<Slots>()
  _ = weights.start_ride(active)
  for step in steps {
    match step {
      :ride(pedal, picks) => {
        next = tiles_from(picks)
        history.push(tiles.slots_of(active, pedal, mapping))
        expect weights.values(next)[..3] == plain_values(mapping, expected, next)
        values = weights.step(active, pedal, next)
        expect values[..3] == plain_values(mapping, expected, next)
        expect values[taken] == plain_values(mapping, expected, active)[Int(pedal)]
        active = next
      }
      :update(change) => {
        weights.update(change)
        expected = plain_update(expected, history, change)
      }
      :nudge(change) => {
        weights.update(change)
        expected = plain_update(expected, history, change)
      }
      :fall => {
        expect weights.start_ride(active)[..3] == plain_values(mapping, expected, active)
        history.clear()
      }
    }

    expect weights.all() == expected
  }
}

fn plain_values(mapping: Mapping, values: [Int], active: Tiles) -> List<Int> {
  Pedal.all.map(pedal => tiles.slots_of(active, pedal, mapping).sum(slot => values[slot]))
}

test "updates agree with the slow calculation" (slot_count: FewSlots, steps: List<Event>) {
  expect_plain_updates(:hashed(slot_count), steps)
}

test "they agree in the collision-free table, up to the end of the range" {
  first = Event.ride(:coast, [0, 1, 2, 3, 4, 5, 6, 7])
  second = Event.ride(:forward, [4, 5, 6, 7, 8, 9, 10, 11])
  largest = Event.update(i32.max_value())
  expect_plain_updates(:collision_free, [
    first,
    second,
    :nudge(-1000),
    first,
    largest,
    largest,
    :fall,
    second,
    :nudge(-7),
  ])
}

test "small changes stop at the end of the range too, and come back from it" {
  change: trail.Change = each(-trail.max_change, trail.max_change)
  var steps = List<Event>()
  for at in 0..400 {
    steps.extend([:ride(:coast, [0; 8]), :nudge(if at < 300 { change } else { -change })])
  }

  expect_plain_updates(:hashed(each(1, 1000)), steps)
}

test "several updates may follow one step" {
  var steps: List<Event> = [:ride(:coast, [0; 8])]
  steps.grow_by(20, :nudge(trail.max_change))
  expect_plain_updates(:hashed(5), steps)
}

// A table whose trail has steps in these slots.
fn after_steps(slot_count: SlotCount, steps: [Slots]) -> Weights {
  path = steps.map(slots => {
    var active = [Tile(0); 8]
    for grid, slot in slots {
      while tiles.slot_of(Int(active[grid]), :hashed(slot_count)) != slot { active[grid] += 3 }
    }

    active
  })

  var weights = Weights.new(:hashed(slot_count))
  _ = weights.start_ride(path[0])
  for at, active in path {
    _ = weights.step(active, :coast, path.get(at + 1) else active)
  }

  weights
}

test "tiles that share a slot each add their share to it" {
  var weights = after_steps(4, [[0, 0, 0, 0, 0, 0, 0, 1], [1, 1, 1, 1, 1, 2, 2, 2]])
  weights.update(100)
  expect weights.all() == [7 * 75, 75 + 5 * 100, 3 * 100, 0]
}

test "a tile that was active more than eight steps ago is left alone" {
  var weights = after_steps(10, List.filled_by(10, step => [u32(step); 8]))
  weights.update(-2048)
  expect weights.all() == [0, 0, -2184, -2912, -3888, -5184, -6912, -9216, -12_288, -16_384]
}

// Paying every update in at once would meet all the claims, but would make training far too slow.
test "an update as large as an ordinary fall's waits in the trail" {
  before = after_steps(4, [[0; 8], [1; 8]])
  var weights = copy before
  weights.update(-420_000)
  expect weights.all() == [-2_520_000, -3_360_000, 0, 0] and weights.words == before.words
}

test "a weight stops at the end of its range, and doesn't wrap around" {
  change = each(i32.min_value(), i32.max_value())
  var weights = after_steps(1, [[0; 8], [0; 8]])
  weights.update(change)
  expect weights.all() == [Int(change)]
}

test "tables with the same steps and trail are unequal if one stored weight differs" {
  slot = each(0..3)
  var weights = after_steps(3, [[0; 8], [1; 8], [2; 8]])
  weights.update(100)
  var other = copy weights, expected = weights.all()
  expect other == weights

  other.words[other.directory.find(u32(slot))] += 1
  expected[slot] += 1
  expect other.all() == expected
  expect other != weights and weights != other
}
