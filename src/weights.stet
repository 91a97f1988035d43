// The one table that holds all that the rider knows.
//
// Weights are fixed-point integers. Their sums don't depend on the order of the additions, so an
// update equals the slow calculation exactly. A crowded table can make learning diverge, and then a
// weight stops at the end of its range.
//
// An update reaches 64 tiles, and writing to them all would take most of training's time. So it
// only adds to the earnings of the trail's eight steps, and a step pays those into its cells once,
// as it drops off. Until then, a cell counts how many of each step's tiles are in it:
//
//     weight = what's been paid in + the sum of (count * earnings) over the trail's seats
part weight_terms, proofs/counts, proofs/values, proofs/updates

import ./directory { Cell, Cells, Directory, max_words, no_cell, number_of, words_per_cell }
import ./tiles { Mapping, Pair, SlotCount, Tiles }
import ./trail { Age, Earnings, Seat, Trail }
import ./unicycle { Pedal }

pub const bytes_per_slot = 4

// A cell's words, or the sum of up to eight cells'. The first is what's been paid in, in two's
// complement, and the second has a byte for each seat's count. Words are added modulo 2^64, so that
// one vector instruction can pay in a negative amount and lower a count.
type Words = [u64; words_per_cell]

// For each seat, the words that count one tile in it.
const one_tile_in: [Words; trail.max_steps] = [
  [0, 1],
  [0, 1 << 8],
  [0, 1 << 16],
  [0, 1 << 24],
  [0, 1 << 32],
  [0, 1 << 40],
  [0, 1 << 48],
  [0, 1 << 56],
]

// This is no_cell's weight. It's so large that a sum shows whether any of its tiles had no cell.
const missing = 1 << 50

// In a new trail, no_cell stands for every tile of every seat.
const no_cell_words: Words = [missing, tiles.grid_count * 0x0101_0101_0101_0101]

// An update adds less than this many times its change to a weight, even if every tile is there.
const max_gain = 29

// What each action is worth in a state, in the order of Pedal.all, and then the step that led
// there.
pub type Values = [Int; 4]
pub const taken = 3

// An action, and the tiles that were active when it was taken.
pub data Step { active: Tiles, pedal: Pedal }

pub type Weights {
  pub readonly directory: Directory,
  words: List<u64>,
  recent: Trail = Trail.new(),
  headroom: Size = i32.max_value(),
  // Every step of this ride, with the latest first, so that a step's index is its age.
  pub readonly ride: ProofOnly<List<Step>> = proof_only([]),
} where words.size == max_words
  // The steps that earn are the latest ones of this ride.
  claim @recent.size == min(@ride.size, trail.max_steps)
  claim every age in 0..@recent.size { @are_cells_of(@ride[age], @recent.at(age)) }
  // Each cell's counts agree with the trail.
  claim every cell: Cell { @words[cell + 1] == counts_of(@recent, cell) }
  claim every age in 0..trail.max_steps {
    every cell in @recent.at(age) { cell <= @directory.last_cell }
  }
  // A cell is blank until it's given out.
  claim every cell: Cell {
    if cell > @directory.last_cell { @words[cell] == 0 }
  }
  // Every weight is at least `headroom` from the ends of its range.
  claim every cell: Cell {
    if cell != no_cell {
      i32.min_value() + @headroom <= @cell_weight(cell) <= i32.max_value() - @headroom
    }
  }
  // No step with no_cell in it ever earns, so no_cell's weight stays `missing`.
  claim @words[no_cell] == missing
  claim every seat in 0..trail.max_steps {
    if @recent.tiles_in(seat, no_cell) > 0 {
      @recent.age_in(seat) >= @recent.size and @recent.earnings[seat] == 0
    }
  }

// This compares all that's stored. Only proofs have the ride.
pub Weights is Equal {
  fn equals(self, other: Weights) -> Bool {
    // Two tables that differ in any weight are never equal.
    claim if result { @has_weights_of(other) }

    @directory == other.directory
      and @words == other.words
      and @recent == other.recent
      and @headroom == other.headroom
  }
}

pub fn Weights.new(mapping: Mapping) -> Weights {
  claim result.mapping() == mapping
  claim every slot in 0..mapping.slot_count() { result.weight(slot) == 0 }

  var words = List.filled(max_words, u64(0))
  words[..words_per_cell].copy_from(no_cell_words)
  Weights { directory: Directory.new(mapping), words }
}

// Makes this the same as a new table. Most of a table's memory is never written, and so costs
// nothing, but a new table in the memory of a dropped one would have to clear all of it.
pub fn Weights.restart(edit self, mapping: Mapping) {
  claim @mapping() == mapping
  claim every slot in 0..mapping.slot_count() { @weight(slot) == 0 }

  proof spare_cells_are_blank(self)
  @words[..@directory.last_cell + words_per_cell].fill(0)
  @words[..words_per_cell].copy_from(no_cell_words)
  @directory.restart(mapping)
  @recent = Trail.new()
  @headroom = i32.max_value()
  @ride = proof_only([])
  proof new_trail_has_only_no_cell(@recent)
}

pub inline fn Weights.mapping(self) -> Mapping { @directory.mapping }

pub inline fn Weights.slot_count(self) -> SlotCount { @directory.slot_count() }

pub fn Weights.at(self, slot: u32) -> Int {
  proved require slot < @slot_count()
  claim result == @weight(slot)

  cell = @directory.find(slot)
  if cell == no_cell { 0 } else { @weight_in(cell) }
}

inline fn Weights.weight_in(self, cell: Cell) -> Int {
  claim result == @cell_weight(cell)

  proof each_byte_is_a_count(@recent, cell, @words[cell + 1])
  Int.wrap(@words[cell]) + @sum_over_seats(cell, seat => Int(@recent.earnings[seat]))
}

// What an update would add to a cell's weight, if the range had no end.
inline fn Weights.gain_in(self, cell: Cell, change: i32) -> Int {
  claim result == due_to(@recent, cell, change)

  proof each_byte_is_a_count(@recent, cell, @words[cell + 1])
  @sum_over_seats(cell, seat => @recent.share(seat, change))
}

// Adds up a seat's amount for each of its step's tiles that's in this cell.
inline fn Weights.sum_over_seats(self, cell: Cell, amount: fn(Seat) -> Int) -> Int {
  counts = @words[cell + 1]
  if counts == 0 { return 0 }
  var total = 0
  for seat in 0..trail.max_steps { total += Int((counts >> (8 * seat)) & 0xff) * amount(seat) }
  total
}

pub inline fn Weights.values(self, active: Tiles) -> Values {
  claim @has_values(active, result)

  values = @values_from_cells(active, [0, 0])
  if has_every_cell(values) { values } else { @values_from_slots(active, 0) }
}

// Whether every tile had its cells when these values were added up from cells. Real weights add up
// to far less than half of `missing`, either way. A tile's pairs get their cells together, so one
// action speaks for all three.
inline fn has_every_cell(values: Values) -> Bool { values[0] < missing / 2 }

// Starts a ride at these tiles. Later updates don't reach the steps before it.
pub inline fn Weights.start_ride(edit self, active: Tiles) -> Values {
  claim @ride.is_empty()
  claim @has_values(active, result) and @directory.has_tiles(active)
  claim @has_weights_of(old self) and @directory.keeps_cells_of(old @directory)

  @end_ride()
  @add_tiles(active)
  @values_from_cells(active, [0, 0])
}

inline fn Weights.end_ride(edit self) {
  claim @directory == old @directory and @ride.is_empty() and @has_weights_of(old self)

  @recent.clear()
  @ride = proof_only([])
  proof same_steps_count_the_same(old @recent, @recent)
}

inline fn Weights.add_tiles(edit self, active: Tiles) {
  claim @directory.has_tiles(active) and @directory.keeps_cells_of(old @directory)
  claim @recent == old @recent and @ride == old @ride and @has_weights_of(old self)

  proof spare_cells_are_blank(self)
  @directory.add_tiles(active)
}

// A step that has been planned, and is yet to be taken. Its values are wrong if it leads to a tile
// that has no cells.
pub type Plan { values: Values, pub readonly step: ProofOnly<Step> }

// Looks up a step's weights, and tells `on_pair` each of its pairs. The step has to be from the
// tiles that the last one led to, or where the ride started. The caller can do other work before
// `take_step`, which the processor then overlaps with the lookups.
pub inline fn Weights.plan_step(
  edit self,
  from: Tiles,
  pedal: Pedal,
  to: Tiles,
  on_pair: fn(Pair),
) -> Plan {
  proved require @directory.has_tiles(from)
  claim @directory == old @directory and @has_weights_of(old self)
  claim @ride == old @ride
  claim result.step == Step { active: from, pedal } and @is_planned(result, to)

  var sum = [u64(0); words_per_cell]
  for grid in 0..tiles.grid_count {
    pair = tiles.pair_of(from[grid], pedal)
    on_pair(pair)
    cell = @directory.cell_of(pair)
    @recent.upcoming()[grid] = cell
    add_cell_to(edit sum, @words, cell)
  }

  proof same_steps_count_the_same(old @recent, @recent)
  proof {
    sum_is_worth_its_cells(self, from, pedal, sum)
    cells_give_the_value(self, from, pedal)
  }

  Plan { values: @values_from_cells(to, sum), step: proof_only(Step { active: from, pedal }) }
}

// Adds the planned step to the trail, in the oldest one's seat. No weight changes.
pub inline fn Weights.take_step(edit self, plan: Plan, to: Tiles) -> Values {
  proved require @is_planned(plan, to)
  claim @ride == [plan.step] + old @ride
  claim @has_values(to, result) and @directory.has_tiles(to)
  claim result[taken] == @value_of(plan.step.active, plan.step.pedal)
  claim @has_weights_of(old self) and @directory.keeps_cells_of(old @directory)

  @seat_upcoming_step(plan.step)
  proof same_weights_give_same_values(old self, self)
  if has_every_cell(plan.values) { return plan.values }
  @add_tiles(to)
  proof same_weights_give_same_values(old self, self)
  @values_from_slots(to, plan.values[taken])
}

// Pays in the oldest step's earnings, and gives its seat to the upcoming step.
inline fn Weights.seat_upcoming_step(edit self, step: ProofOnly<Step>) {
  proved require @are_cells_of(step, @recent.upcoming())
  claim @ride == [step] + old @ride
  claim @directory == old @directory and @has_weights_of(old self)

  prove every cell in @recent.upcoming() { no_cell < cell <= @directory.last_cell }
  oldest: Age = trail.max_steps - 1
  seat = @recent.seat(oldest)
  one_tile = one_tile_in[seat]
  var leaving = [u64.wrap(Int(@recent.earnings[seat])), 0]
  for k in 0..words_per_cell { leaving[k] = leaving[k] -% one_tile[k] }
  add_to_each(edit @words, @recent.at(oldest), leaving)
  add_to_each(edit @words, @recent.upcoming(), one_tile)
  @recent.advance()
  @ride = proof_only([step] + @ride)

  prove one_tile[0] == 0 by { cases seat }
  prove (old @recent).age_in(seat) == oldest and @recent.seat(0) == seat
  prove every cell: Cell {
    (old @recent).tiles_in(seat, cell) == (old @recent).at(oldest).count(other => other == cell)
      and @recent.tiles_in(seat, cell) == (old @recent).upcoming().count(other => other == cell)
  }

  prove every cell: Cell {
    every other in 0..trail.max_steps {
      other == seat or @recent.tiles_in(other, cell) == (old @recent).tiles_in(other, cell)
    }
  }

  prove every cell: Cell { @words[cell + 1] == counts_of(@recent, cell) } by {
    counts_after_reseating(old @recent, @recent, seat, cell)
  }

  prove every cell: Cell {
    if cell != no_cell { @cell_weight(cell) == (old self).cell_weight(cell) }
  } by {
    weight_after_reseating(old @recent, @recent, seat, cell, (old @words)[cell], @words[cell])
  }
}

// Keep this in one piece. With its inner loop in a helper, training ran a fifth more instructions.
fn Weights.values_from_slots(self, active: Tiles, step_value: Int) -> Values {
  claim @has_values(active, result) and result[taken] == step_value

  var values = [0, 0, 0, step_value]
  for pedal in Pedal.all {
    for slot in tiles.slots_of(active, pedal, @mapping()) { values[Int(pedal)] += @at(slot) }
  }

  values
}

inline fn Weights.values_from_cells(self, active: Tiles, step: Words) -> Values {
  claim @has_values_unless_missing(active, result)
  claim result[taken] == worth(step, @recent.earnings)

  var coast = [u64(0); 2], backward = [u64(0); 2], forward = [u64(0); 2]
  for tile in active {
    add_cell_to(edit coast, @words, @directory.cell_of(tiles.pair_of(tile, :coast)))
    add_cell_to(edit backward, @words, @directory.cell_of(tiles.pair_of(tile, :backward)))
    add_cell_to(edit forward, @words, @directory.cell_of(tiles.pair_of(tile, :forward)))
  }

  proof {
    sum_is_worth_its_cells(self, active, :coast, coast)
    sum_is_worth_its_cells(self, active, :backward, backward)
    sum_is_worth_its_cells(self, active, :forward, forward)
    cells_give_the_value(self, active, :coast)
    cells_give_the_value(self, active, :backward)
    cells_give_the_value(self, active, :forward)
  }

  paid = [coast[0], backward[0], forward[0], step[0]]
  counts = [coast[1], backward[1], forward[1], step[1]]
  @worth_of_each(paid, counts)
}

inline fn Weights.worth_of_each(self, paid: [u64; 4], counts: [u64; 4]) -> Values {
  claim every k in 0..4 { result[k] == worth([paid[k], counts[k]], @recent.earnings) }

  // Sum k has lanes k and k + 4, with four seats in each. A count is at most 64, so it has seven
  // bits.
  var halves = [u32(0); 8], unpaid = [i32(0); 8]
  for lane in 0..8 {
    halves[lane] = u32.wrap(counts[lane % 4] >> (32 * (lane / 4)))
  }

  for byte in 0..4 {
    for lane in 0..8 {
      count = i32((halves[lane] >> (8 * byte)) & 0x7f)
      unpaid[lane] += count * @recent.earnings[byte + 4 * (lane / 4)]
    }
  }

  var values = [0; 4]
  for k in 0..4 {
    values[k] = Int.wrap(paid[k] +% u64.wrap(Int(unpaid[k] + unpaid[k + 4])))
  }

  values
}

inline fn add_cell_to(edit sum: Words, words: [u64], cell: Cell) {
  require words.size == max_words

  for k in 0..words_per_cell { sum[k] = sum[k] +% words[Int(cell) + k] }
}

inline fn add_to_each(edit words: [u64], cells: Cells, amount: Words) {
  require words.size == max_words
  claim every cell: Cell {
    every k in 0..words_per_cell {
      words[cell + k]
        == plus_times((old words)[cell + k], cells.count(other => other == cell), amount[k])
    }
  }

  for grid, cell in cells {
    invariant every each: Cell {
      every k in 0..words_per_cell {
        words[each + k] == plus_times(
          (old words)[each + k],
          cells[..grid].count(other => other == each),
          amount[k],
        )
      }
    }

    var sum = amount
    for k in 0..words_per_cell { sum[k] = sum[k] +% words[Int(cell) + k] }
    for k in 0..words_per_cell { words[Int(cell) + k] = sum[k] }
  }
}

// Adds `change` to the weight of each of the latest step's tiles, and less to those of older steps.
// A slot gets a share for every tile that's in it.
pub inline fn Weights.update(edit self, change: i32) {
  // Only the weights of recently active tiles change. The rule says eight steps, so this says 8 and
  // not trail.max_steps: a longer trail has to fail the proof, and not change what's promised.
  claim every slot in 0..@slot_count() {
    if every age in 0..8 { @tiles_in(slot, age) == 0 } { @weight(slot) == (old self).weight(slot) }
  }

  // Every weight ends up as the slow calculation says.
  claim every slot in 0..@slot_count() {
    @weight(slot) == within_range((old self).weight(slot) + @owed(slot, change))
  }

  // However crowded a slot is, a penalty never raises its weight, and a reward never lowers it.
  claim every slot in 0..@slot_count() {
    gain = @weight(slot) - (old self).weight(slot)
    gain == 0 or gain.sign() == Int(change).sign()
  }

  claim @directory == old @directory and @ride == old @ride

  if not @update_later(change) { @update_each_cell(change) }

  prove every slot in 0..@slot_count() {
    @weight(slot) == within_range((old self).weight(slot) + @owed(slot, change))
  } by {
    slot_is_owed_what_its_cell_is_due(old self, self, slot, change)
  }
}

// Lets an update wait in the trail. If it might take a weight to the end of its range, or the trail
// has no room for it, this changes nothing and returns false.
inline fn Weights.update_later(edit self, change: i32) -> Bool {
  claim @directory == old @directory and @ride == old @ride
  claim @recent.has_steps_of(old @recent) and @recent.size == old @recent.size
  claim if result { @is_update_of(old self, change) } else { identical(self, old self) }

  size = Int(change).abs()
  if size > trail.max_change or max_gain * size > @headroom { return false }
  if not @recent.earn(change) { return false }
  @headroom -= max_gain * size

  proof same_steps_count_the_same(old @recent, @recent)
  prove every cell: Cell {
    unpaid_to(@recent, cell) == unpaid_to(old @recent, cell) + due_to(old @recent, cell, change)
      and due_to(old @recent, cell, change).abs() <= max_gain * size
  } by {
    unpaid_after_earning(old @recent, @recent, cell, change)
    gain_is_limited(old @recent, cell, change)
  }

  true
}

// Pays an update in at once, and stops each weight at the end of its range. This is for a table
// that may be diverging. Any other comes here once in thousands of steps, to measure its headroom.
fn Weights.update_each_cell(edit self, change: i32) {
  claim @directory == old @directory and @recent == old @recent and @ride == old @ride
  claim @is_update_of(old self, change)

  proof spare_cells_are_blank(self)

  @headroom = 0  // Nothing more is known until every weight has been seen.
  var largest = 0
  for number in 1..number_of(@directory.last_cell) + 1 {
    invariant every cell: Cell {
      if no_cell < cell < number * words_per_cell {
        @cell_weight(cell)
            == within_range((old self).cell_weight(cell) + due_to(@recent, cell, change))
          and @cell_weight(cell).abs() <= largest
      } else {
        @words[cell] == (old @words)[cell]
      }
    }

    cell = Cell(number * words_per_cell)
    before = @weight_in(cell)
    after = (before + @gain_in(cell, change)).clamp(i32.min_value(), i32.max_value())
    @words[cell] = @words[cell] +% u64.wrap(after - before)
    largest = max(largest, after.abs())
  }

  @headroom = max(i32.max_value() - largest, 0)
}
