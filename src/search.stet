// The search for how little memory is enough. It halves the table until a size misses the goal, and
// then goes down by eighths from the last size that met, until another misses.
import cores
import ./halving { halvings, is_descending }
import ./tiles { Mapping, SlotCount }
import ./trial { Trial, Troupe }

// The percentage of the collision-free riders' time upright that a size has to keep.
pub type Goal = Int where 1 <= it <= 100

pub type Search {
  pub readonly goal: Goal,
  // The trial of the collision-free table.
  pub readonly yardstick: Trial,
  // Each of these has its largest size first. The upcoming ones are tried until one misses.
  met: List<Trial> = [],
  upcoming: List<SlotCount>,
  missed: List<Trial> = [],
}
  claim every tried in @met { reaches(tried, @goal, @yardstick) }
  claim every tried in @missed { not reaches(tried, @goal, @yardstick) }
  // The sizes that met are above those that missed, and the upcoming ones are in between.
  claim every high in @met {
    every low in @missed { high.slot_count() > low.slot_count() }
  }
  claim every size in @upcoming {
    (every high in @met { high.slot_count() > size })
      and every low in @missed { size > low.slot_count() }
  }
  claim is_descending(@upcoming)
  claim every tried in @met { tried.slot_count() >= @met[@met.size - 1].slot_count() }

// Whether a table's riders were upright for at least this percentage of the yardstick's steps.
spec fn reaches(tried: Trial, percentage: Int, yardstick: Trial) -> Bool {
  100 * tried.riders.sum(rider => rider.steps_upright)
    >= percentage * yardstick.riders.sum(rider => rider.steps_upright)
}

// Every ride has at least one step, so the yardstick's total isn't 0.
pub fn Search.kept(self, tried: Trial) -> Int {
  // It's rounded down.
  claim reaches(tried, result, @yardstick) and not reaches(tried, result + 1, @yardstick)

  100 * tried.steps_upright() / @yardstick.steps_upright()
}

pub fn Search.meets(self, tried: Trial) -> Bool {
  claim result == reaches(tried, @goal, @yardstick)

  @kept(tried) >= @goal
}

// The hashed tables that were tried, largest first.
pub fn Search.trials(self) -> List<Trial> { @met + @missed }

// The smallest size that met the goal, if any did.
pub fn Search.enough(self) -> SlotCount? {
  // The size called enough was tried. It meets the goal, and so does every larger size.
  claim if result is some(size) {
    (any tried in @trials() { tried.slot_count() == size }) and every tried in @trials() {
      if tried.slot_count() >= size { reaches(tried, @goal, @yardstick) }
    }
  }

  // Nobody is told to use more memory than was seen to do, or that a size that met isn't enough.
  claim every tried in @trials() {
    if reaches(tried, @goal, @yardstick) { result is some(size) and size <= tried.slot_count() }
  }

  @met.last()?.slot_count()
}

pub fn run(troupe: Troupe, largest: SlotCount, goal: Goal) -> Search {
  // If one table's riders would leave cores idle, the next sizes are trained ahead.
  sizes_at_once = cores.count().ceil_div(troupe.rider_count)
  run_with(largest, goal, sizes_at_once, mappings => troupe.try_tables(mappings))
}

// The search itself, with any way of trying tables. Tests give it made-up riders.
pub fn run_with(
  largest: SlotCount,
  goal: Goal,
  sizes_at_once: Size,
  try_tables: fn([Mapping]) -> List<Trial>,
) -> Search {
  require sizes_at_once > 0

  upcoming = halvings(largest)
  var first_tables = hashed(upcoming.first_items(sizes_at_once))
  first_tables.insert(0, :collision_free)
  var batch = try_tables(first_tables)
  var search = Search { goal, yardstick: batch.remove(0), upcoming }
  loop {
    for tried in take batch { search.record(tried) }
    if search.upcoming.is_empty() { return search }
    batch = try_tables(hashed(search.upcoming.first_items(sizes_at_once)))
  }
}

fn hashed(sizes: [SlotCount]) -> List<Mapping> { sizes.map(size => Mapping.hashed(size)) }

fn Search.record(edit self, take tried: Trial) {
  // A size that was trained ahead doesn't count if a larger one has missed since.
  if @upcoming.first() != tried.slot_count() { return }

  if @meets(tried) {
    _ = @upcoming.remove(0)
    @met.push(tried)
    return
  }

  @upcoming = if @missed.is_empty() and @enough() is some(high) {
    eighths_between(tried.slot_count(), high)
  } else {
    []
  }

  @missed.insert(0, tried)
}

// The sizes that divide a gap into eighths, largest first. A narrow gap has fewer than seven.
fn eighths_between(low: SlotCount, high: SlotCount) -> List<SlotCount> {
  claim is_descending(result) and every size in result { low < size < high }

  var sizes = List<SlotCount>()
  for eighths in reverse 1..8 {
    size = low + (high - low) * eighths / 8
    if low < size < (sizes.last() else high) { sizes.push(size) }
  }

  sizes
}
