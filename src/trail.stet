// The cells that were active in the last few steps, and what each of those steps has earned from
// the updates since. This stands in for the textbook's eligibility trace for each weight, which
// would cost a pass over the whole table at every step.
import ./directory { Cells, no_cell }
import ./tiles

pub const max_steps = 8

// How many steps ago something happened. The latest step's age is 0.
pub type Age = Int where 0 <= it < max_steps

// A step keeps one seat for as long as it's in the trail, and then the next step takes it.
pub type Seat = Int where 0 <= it < max_steps

// What a step earns is limited, so that a rider's values can be worked out in 32-bit lanes. An
// ordinary fall makes a change of about 420,000, and a step earns less than four changes in all.
pub const max_change = 1 << 19
pub type Change = i32 where -max_change <= it <= max_change
const max_earnings = 4 * max_change
pub type Earnings = i32 where -max_earnings <= it < max_earnings

// The ring is longer than the trail, so that it can hold the step that's about to join.
const ring_size = 2 * max_steps
type RingIndex = Int where 0 <= it < ring_size

// A new trail's seats are taken by steps that only have no_cell.
pub type Trail {
  steps: [Cells; ring_size] = [[no_cell; tiles.grid_count]; ring_size],
  newest: RingIndex = 0,
  pub readonly earnings: [Earnings; max_steps] = [0; max_steps],
  // How many of the steps are part of this ride. The others earn no more.
  pub readonly size: Size = 0,
} where size <= max_steps

pub fn Trail.new() -> Trail { Trail {} }

pub inline fn Trail.at(self, age: Age) -> read Cells {
  @steps[(@newest + ring_size - age) % ring_size]
}

pub inline fn Trail.seat(self, age: Age) -> Seat { (@newest + ring_size - age) % max_steps }

// The age of the step that's in this seat.
pub spec fn Trail.age_in(self, seat: Seat) -> Age {
  claim @seat(result) == seat

  (@newest + ring_size - seat) % max_steps
}

// How many tiles of the step in this seat are in this cell.
pub spec fn Trail.tiles_in(self, seat: Seat, cell: Int) -> Int {
  claim 0 <= result <= tiles.grid_count

  @at(@age_in(seat)).count(other => other == cell)
}

// Whether the same steps are in the same seats.
pub spec fn Trail.has_steps_of(self, other: Trail) -> Bool {
  @newest == other.newest and every age in 0..max_steps { @at(age) == other.at(age) }
}

// The step that `advance` will add.
pub inline fn Trail.upcoming(self) -> edit Cells { @steps[(@newest + 1) % ring_size] }

// Adds the upcoming step. The oldest drops off, along with its earnings.
pub inline fn Trail.advance(edit self) {
  claim @size == min(old @size + 1, max_steps)
  claim @at(0) == (old self).upcoming()
  claim every age in 1..max_steps { @at(age) == (old self).at(age - 1) }

  // It takes the oldest one's seat with nothing earned, and the others keep what's theirs.
  claim @seat(0) == (old self).seat(max_steps - 1)
  claim every age in 1..max_steps { @seat(age) == (old self).seat(age - 1) }
  claim every seat in 0..max_steps {
    @earnings[seat] == if seat == @seat(0) { 0 } else { (old @earnings)[seat] }
  }

  claim every seat in 0..max_steps {
    @at(@age_in(seat))
      == if seat == @seat(0) {
        (old self).upcoming()
      } else {
        (old self).at((old self).age_in(seat))
      }
  }

  @newest = (@newest + 1) % ring_size
  @size = min(@size + 1, max_steps)
  for seat in 0..max_steps {
    @earnings[seat] = if seat == @seat(0) { 0 } else { @earnings[seat] }
  }
}

// Ends a ride. Its steps keep their seats and their earnings until they drop off.
pub inline fn Trail.clear(edit self) {
  claim self == Trail { ..old self, size: 0 }

  @size = 0
}

// Each step's share of an update is three quarters of the next one's.
pub spec fn faded(change: Int, age: Age) -> Int { change * 3.power(age) / 4.power(age) }

// Only the steps of this ride get a share.
pub spec fn Trail.due(self, age: Age, change: Int) -> Int {
  if age < @size { faded(change, age) } else { 0 }
}

// This has each seat's fraction of an update. A shift divides by the denominator, and rounds a
// negative number toward 0 if the rounding is added first.
type Fading {
  numerators: [Numerator; max_steps],
  shifts: [Shift; max_steps],
  roundings: [Rounding; max_steps],
}

type Numerator = i32 where 0 <= it <= 2187
type Rounding = i32 where 0 <= it < 1 << 14
type Shift = i32 where 0 <= it <= 14

// There's one for each size of trail and seat of the newest step.
const fadings = make_fadings()

fn make_fadings() -> [[Fading; max_steps]; max_steps + 1] {
  none_eligible = Fading {
    numerators: [0; max_steps],
    shifts: [0; max_steps],
    roundings: [0; max_steps],
  }

  var all = [[none_eligible; max_steps]; max_steps + 1]
  for size in 0..=max_steps {
    for newest in 0..max_steps {
      for age in 0..size {
        seat = (newest + max_steps - age) % max_steps
        all[size][newest].numerators[seat] = i32(3.pow(age))
        all[size][newest].shifts[seat] = i32(2 * age)
        all[size][newest].roundings[seat] = i32(4.pow(age) - 1)
      }
    }
  }

  all
}

// A seat's share of a change of any size. It's rounded toward 0, so all the shares pull one way.
pub inline fn Trail.share(self, seat: Seat, change: i32) -> Int {
  claim result == @due(@age_in(seat), change)

  fading = fadings[@size][@seat(0)]
  product = Int(change) * fading.numerators[seat]
  (product + ((product >> 63) & Int(fading.roundings[seat]))) >> fading.shifts[seat]
}

// Adds each seat's share to its earnings, or changes nothing and returns false if there's no room.
pub inline fn Trail.earn(edit self, change: Change) -> Bool {
  claim self == Trail { ..old self, earnings: @earnings }
  claim result or self == old self
  claim every seat in 0..max_steps {
    @earnings[seat] == (old @earnings)[seat] + if result { @due(@age_in(seat), change) } else { 0 }
  }

  fading = fadings[@size][@seat(0)]
  var totals = [i32(0); max_steps]
  for seat in 0..max_steps {
    invariant every done in 0..seat {
      totals[done] == @earnings[done] + @due(@age_in(done), change)
    }

    product = change * fading.numerators[seat]
    rounding = (product >> 31) & fading.roundings[seat]
    prove (product + rounding) >> fading.shifts[seat] == @share(seat, change)
    totals[seat] = @earnings[seat] + ((product + rounding) >> fading.shifts[seat])
  }

  if not totals.all(total => -max_earnings <= total < max_earnings) { return false }
  for seat in 0..max_steps { @earnings[seat] = totals[seat] }
  true
}
