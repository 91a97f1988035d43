// The one table that holds all that the rider knows.
//
// Weights are fixed-point integers. Their sums don't depend on the order of the additions, so an
// update equals the slow calculation exactly. A crowded table can make learning diverge, and then a
// weight stops at the end of its range.
//
// An update reaches 64 tiles, and writing to them all would take most of training's time. So it
// only adds to the earnings of the trail's eight steps, and a step pays those into its cells once,
// as it drops off. Until then, a cell counts how many of each step's tiles are in it:
//
//     weight = what's been paid in + the sum of (count * earnings) over the trail's seats
part proofs/weights

import ./directory { Cell, Cells, Directory, no_cell, words_per_cell }
import ./tiles { Pair, SlotCount, Tiles }
import ./trail { Age, Seat, Trail }
import ./unicycle { Pedal }

pub const bytes_per_slot = 4

// A cell's words, or the sum of up to eight cells'. The first is what's been paid in, in two's
// complement, and the second has a byte for each seat's count. Words are added modulo 2^64, so that
// one vector instruction can pay in a negative amount and lower a count.
type Words = [u64; words_per_cell]

// For each seat, the words that count one tile in it.
const one_tile_in: [Words; trail.max_steps] = [
  [0, 1],
  [0, 1 << 8],
  [0, 1 << 16],
  [0, 1 << 24],
  [0, 1 << 32],
  [0, 1 << 40],
  [0, 1 << 48],
  [0, 1 << 56],
]

// This is no_cell's weight. It's so large that a sum shows whether any of its tiles had no cell.
const missing = 1 << 50

// In a new trail, no_cell stands for every tile of every seat.
const no_cell_words: Words = [missing, tiles.grid_count * 0x0101_0101_0101_0101]

// An update adds less than this many times its change to a weight, even if every tile is there.
const max_gain = 29

// What each action is worth in a state, in the order of Pedal.all, and then the step that led
// there.
pub type Values = [Int; 4]
pub const taken = 3

pub type Weights {
  pub readonly places: Directory,
  words: List<u64>,
  recent: Trail = Trail.new(),
  // Every weight is at least this far from the ends of its range.
  headroom: Size = i32.max_value(),
} where words.size == directory.max_words
  // Each cell's counts agree with the trail.
  claim every cell: Cell { @words[cell + 1] == counts_of(@recent, cell) }
  claim every age in 0..trail.max_steps {
    every cell in @recent.at(age) { cell <= @places.last_cell }
  }
  // A cell is blank until it's given out.
  claim every cell: Cell {
    if cell > @places.last_cell { @words[cell] == 0 }
  }

// A cell's second word.
spec fn counts_of(recent: Trail, cell: Int) -> Int {
  sum_of_eight(seat => recent.tiles_in(seat, cell) << (8 * seat))
}

// Adds up an amount for each seat, age or grid. It's written out so that proofs need no induction.
spec fn sum_of_eight(amount: fn(Seat) -> Int) -> Int {
  amount(0) + amount(1) + amount(2) + amount(3) + amount(4) + amount(5) + amount(6) + amount(7)
}

pub fn Weights.new(slot_count: SlotCount) -> Weights {
  claim result.slot_count() == slot_count

  var words = List.filled(directory.max_words, u64(0))
  words[..words_per_cell].copy_from(no_cell_words)
  Weights { places: Directory.new(slot_count), words }
}

// Makes this the same as a new table. Most of a table's memory is never written, and so costs
// nothing, but a new table in the memory of a dropped one would have to clear all of it.
pub fn Weights.restart(edit self, slot_count: SlotCount) {
  claim @slot_count() == slot_count

  prove every cell: Cell {
    if cell > @places.last_cell { @words[cell + 1] == 0 }
  } by {
    prove every seat in 0..trail.max_steps { @recent.tiles_in(seat, cell) == 0 }
  }

  @words[..@places.last_cell + words_per_cell].fill(0)
  @words[..words_per_cell].copy_from(no_cell_words)
  @places.restart(slot_count)
  @recent = Trail.new()
  @headroom = i32.max_value()

  prove every cell: Cell {
    counts_of(@recent, cell) == if cell == no_cell { no_cell_words[1] } else { 0 }
  } by {
    prove every seat in 0..trail.max_steps {
      @recent.tiles_in(seat, cell) == if cell == no_cell { tiles.grid_count } else { 0 }
    }
  }
}

pub inline fn Weights.slot_count(self) -> SlotCount { @places.slot_count }

pub fn Weights.at(self, slot: u32) -> Int {
  proved require slot < @slot_count()

  cell = @places.find(slot)
  if cell == no_cell { 0 } else { @weight_in(cell) }
}

inline fn Weights.weight_in(self, cell: Cell) -> Int {
  Int.wrap(@words[cell]) + @sum_over_seats(cell, seat => Int(@recent.earnings[seat]))
}

// Adds up a seat's amount for each of its step's tiles that's in this cell.
inline fn Weights.sum_over_seats(self, cell: Cell, amount: fn(Seat) -> Int) -> Int {
  counts = @words[cell + 1]
  if counts == 0 { return 0 }
  var total = 0
  for seat in 0..trail.max_steps { total += Int((counts >> (8 * seat)) & 0xff) * amount(seat) }
  total
}

// The value of an action is the sum of the weights in its slots. A shared slot counts each time.
pub inline fn Weights.values(self, active: Tiles) -> Values {
  values = @values_from_cells(active, [0, 0])
  if values[0] < missing / 2 { values } else { @values_from_slots(active, 0) }
}

// Starts a ride at these tiles. Later updates don't reach the steps before it.
pub inline fn Weights.start_ride(edit self, active: Tiles) -> Values {
  claim @places.keeps_cells_of(old @places)

  @recent.clear()
  @places.add_tiles(active)
  @values_from_cells(active, [0, 0])
}

// A step that has been planned, and is yet to be taken. Its values are wrong if it leads to a tile
// that has no cells.
pub type Plan { values: Values }

// Looks up a step's weights, and tells `on_pair` each of its pairs. The step has to be from the
// tiles that the last one led to, or where the ride started. The caller can do other work before
// `take_step`, which the processor then overlaps with the lookups.
pub inline fn Weights.plan_step(
  edit self,
  from: Tiles,
  pedal: Pedal,
  to: Tiles,
  on_pair: fn(Pair),
) -> Plan {
  claim @places == old @places
  claim every grid, cell in @recent.upcoming() {
    cell == @places.cell_of(tiles.pair_of(from[grid], pedal))
  }

  var sum = [u64(0); words_per_cell]
  for grid in 0..tiles.grid_count {
    pair = tiles.pair_of(from[grid], pedal)
    on_pair(pair)
    cell = @places.cell_of(pair)
    @recent.upcoming()[grid] = cell
    @add_cell_to(edit sum, cell)
  }

  Plan { values: @values_from_cells(to, sum) }
}

// Adds the planned step to the trail, in the oldest one's seat. No weight changes.
pub inline fn Weights.take_step(edit self, plan: Plan, to: Tiles) -> Values {
  proved require every cell in @recent.upcoming() { cell <= @places.last_cell }
  claim @places.keeps_cells_of(old @places)

  @seat_upcoming_step()
  if plan.values[0] < missing / 2 { return plan.values }
  @places.add_tiles(to)
  @values_from_slots(to, plan.values[taken])
}

// Pays in the oldest step's earnings, and gives its seat to the upcoming step.
inline fn Weights.seat_upcoming_step(edit self) {
  proved require every cell in @recent.upcoming() { cell <= @places.last_cell }
  claim @places == old @places

  oldest: Age = trail.max_steps - 1
  seat = @recent.seat(oldest)
  one_tile = one_tile_in[seat]
  var leaving = [u64.wrap(Int(@recent.earnings[seat])), 0]
  for k in 0..words_per_cell { leaving[k] = leaving[k] -% one_tile[k] }
  add_to_each(edit @words, @recent.at(oldest), leaving)
  add_to_each(edit @words, @recent.upcoming(), one_tile)
  @recent.advance()

  prove every cell: Cell { @words[cell + 1] == counts_of(@recent, cell) } by {
    counts_after_reseating(old @recent, @recent, seat, cell)
  }
}

fn Weights.values_from_slots(self, active: Tiles, step_value: Int) -> Values {
  var values = [0, 0, 0, step_value]
  for pedal in Pedal.all {
    for slot in tiles.slots_of(active, pedal, @slot_count()) { values[Int(pedal)] += @at(slot) }
  }

  values
}

inline fn Weights.values_from_cells(self, active: Tiles, step: Words) -> Values {
  var coast = [u64(0); 2], backward = [u64(0); 2], forward = [u64(0); 2]
  for tile in active {
    @add_cell_to(edit coast, @places.cell_of(tiles.pair_of(tile, :coast)))
    @add_cell_to(edit backward, @places.cell_of(tiles.pair_of(tile, :backward)))
    @add_cell_to(edit forward, @places.cell_of(tiles.pair_of(tile, :forward)))
  }

  paid = [coast[0], backward[0], forward[0], step[0]]
  counts = [coast[1], backward[1], forward[1], step[1]]

  // Sum k has lanes k and k + 4, with four seats in each. A count is at most 64, so it has seven
  // bits.
  var halves = [u32(0); 8], unpaid = [i32(0); 8]
  for lane in 0..8 {
    halves[lane] = u32.wrap(counts[lane % 4] >> (32 * (lane / 4)))
  }

  for byte in 0..4 {
    for lane in 0..8 {
      count = i32((halves[lane] >> (8 * byte)) & 0x7f)
      unpaid[lane] += count * @recent.earnings[byte + 4 * (lane / 4)]
    }
  }

  var values = [0; 4]
  for k in 0..4 {
    values[k] = Int.wrap(paid[k] +% u64.wrap(Int(unpaid[k] + unpaid[k + 4])))
  }

  values
}

inline fn Weights.add_cell_to(self, edit sum: Words, cell: Cell) {
  for k in 0..words_per_cell { sum[k] = sum[k] +% @words[Int(cell) + k] }
}

// A word after an amount has been added to it this many times.
spec fn plus_times(word: Int, times: Int, amount: Int) -> Int {
  (word + times * amount) % (1 << 64)
}

inline fn add_to_each(edit words: [u64], cells: Cells, amount: Words) {
  require words.size == directory.max_words
  claim every cell: Cell {
    every k in 0..words_per_cell {
      words[cell + k]
        == plus_times((old words)[cell + k], cells.count(other => other == cell), amount[k])
    }
  }

  for grid, cell in cells {
    invariant every each: Cell {
      every k in 0..words_per_cell {
        words[each + k] == plus_times(
          (old words)[each + k],
          cells[..grid].count(other => other == each),
          amount[k],
        )
      }
    }

    var sum = amount
    for k in 0..words_per_cell { sum[k] = sum[k] +% words[Int(cell) + k] }
    for k in 0..words_per_cell { words[Int(cell) + k] = sum[k] }
  }
}

// Adds `change` to the weight of each of the latest step's tiles, and less to those of older steps.
// A slot gets a share for every tile that's in it.
pub inline fn Weights.update(edit self, change: i32) {
  claim @places == old @places

  // Only the weights of recently active tiles change.
  tested claim every slot in 0..@slot_count() {
    if every age in 0..@recent.size { not @recent.at(age).has(@places.find(u32(slot))) } {
      @at(u32(slot)) == (old self).at(u32(slot))
    }
  }

  // Every weight ends up as the slow calculation says.
  tested claim every slot in 0..@slot_count() {
    @at(u32(slot)) == within_range(
      (old self).at(u32(slot)) + owed(@recent, @recent.size, @places.find(u32(slot)), change)
    )
  }

  size = Int(change).abs()
  if size <= trail.max_change and max_gain * size <= @headroom and @recent.earn(change) {
    @headroom -= max_gain * size
  } else {
    @update_each_cell(change)
  }
}

// Pays an update in at once, and stops each weight at the end of its range. This is for a table
// that may be diverging. Any other comes here once in thousands of steps, to measure its headroom.
fn Weights.update_each_cell(edit self, change: i32) {
  claim @places == old @places and @recent == old @recent

  var largest = 0
  for index in words_per_cell..=Int(@places.last_cell) by words_per_cell {
    cell = Cell(index)
    before = @weight_in(cell)
    after = (before + @sum_over_seats(cell, seat => @recent.share(seat, change))).clamp(
      i32.min_value(),
      i32.max_value(),
    )
    @words[cell] = @words[cell] +% u64.wrap(after - before)
    largest = max(largest, after.abs())
  }

  @headroom = max(i32.max_value() - largest, 0)
}

// The slow, obvious calculation: what one cell is owed by the latest steps of the trail.
spec fn owed(recent: Trail, steps: Int, cell: Cell, change: Int) -> Int {
  claim if change >= 0 { result >= 0 } else { result <= 0 }

  if steps <= 0 or steps > recent.size { return 0 }
  age = steps - 1
  owed(recent, age, cell, change) + tiles_in(recent.at(age), cell) * faded(change, age)
}

spec fn tiles_in(cells: [Cell], cell: Cell) -> Int { cells.count(other => other == cell) }

spec fn faded(change: Int, age: Age) -> Int { change * 3.pow(age) / 4.pow(age) }

spec fn within_range(total: Int) -> Int { min(max(total, i32.min_value()), i32.max_value()) }
