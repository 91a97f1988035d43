// Remembers where the hash sends each pair, so that training hashes a pair only once.
//
// A rider reaches only some 30,000 pairs, so nearly all of a large table stays at 0. A slot is
// therefore only stored once a pair has reached it, in the next free cell. That keeps the slots
// that are used together close in memory. Pairs share a cell exactly when they share a slot.
import ./tiles { Mapping, Pair, SlotCount, Tile, Tiles }

// A cell is known by where its words start. Each pair needs at most one, and the first is no_cell.
pub const words_per_cell = 2
pub const max_words = (tiles.pair_count + 1) * words_per_cell
pub type Cell = u32 where it <= max_words - words_per_cell and it % words_per_cell == 0
pub const no_cell = Cell(0)

// Counts the cells from no_cell, which is 0.
pub inline fn number_of(cell: Cell) -> Int { Int(cell) / words_per_cell }

// One cell for each grid.
pub type Cells = [Cell; tiles.grid_count]

// To find a slot's cell, its low bits pick a chain of links, one for each cell. Its high bits tell
// it from the chain's other slots, and fit in a byte. So a link has room for the next cell too:
//
//     link = the next cell in the chain * slots_per_chain + the slot's high bits
const slots_per_chain = 256
const chain_count = tiles.max_slots / slots_per_chain

// This is more than there can be, which saves memory. The allocator clears all of a smaller list,
// but one this large comes straight from the system, and only costs the pages that are written.
const link_room = 3 * tiles.pair_count

pub type Directory {
  pub readonly mapping: Mapping,
  pub readonly last_cell: Cell = no_cell,
  cell_by_pair: List<Cell>,
  chains: List<Cell>,
  links: List<u32>,
} where cell_by_pair.size == tiles.pair_count
  claim @chains.size == chain_count and @links.size == link_room
  claim every first in @chains { first <= @last_cell }
  // Each link leads to an earlier cell, so every chain ends.
  claim every number in 1..=number_of(@last_cell) {
    @links[number] / slots_per_chain < number * words_per_cell
      and @is_in_use(@links[number] / slots_per_chain)
  }
  claim every slot in 0..@slot_count() { @is_in_use(@cell_for(slot)) }
  // No two slots have the same cell.
  claim every slot in 0..@slot_count() {
    every other in 0..@slot_count() {
      if @cell_for(slot) == @cell_for(other) { slot == other or @cell_for(slot) == no_cell }
    }
  }
  // What's remembered for a pair is the cell of its slot.
  claim every pair, cell in @cell_by_pair {
    cell == no_cell or cell == @cell_for(tiles.slot_of(pair, @mapping))
  }
  // A tile's pairs get their cells together.
  claim every pair, cell in @cell_by_pair {
    (cell == no_cell) == (@cell_by_pair[pair - pair % tiles.pedal_count] == no_cell)
  }

// Whether this is no_cell, or one of the cells that have been given out.
pub spec fn Directory.is_in_use(self, cell: Int) -> Bool {
  0 <= cell <= @last_cell and cell % words_per_cell == 0
}

// The cell that a slot is stored in, or no_cell if it hasn't been reached.
pub spec fn Directory.cell_for(self, slot: Int) -> Cell {
  search(@links, @chains.get(slot % chain_count) else no_cell, slot / chain_count)
}

// Whether every pair of these tiles has a cell.
pub spec fn Directory.has_tiles(self, active: Tiles) -> Bool {
  every tile in active { @cell_of(Int(tile)) != no_cell }
}

// Whether every slot and every pair that had a cell still has the same one.
pub spec fn Directory.keeps_cells_of(self, earlier: Directory) -> Bool {
  @mapping == earlier.mapping
    and @last_cell >= earlier.last_cell
    and (every slot in 0..@slot_count() {
      @cell_for(slot) == earlier.cell_for(slot)
        or (earlier.cell_for(slot) == no_cell and @cell_for(slot) > earlier.last_cell)
    })
    and every pair in 0..tiles.pair_count {
      @cell_of(pair) == earlier.cell_of(pair) or earlier.cell_of(pair) == no_cell
    }
}

// Pairs share a cell exactly when they share a slot.
pub proof fn cells_are_shared_as_slots_are(directory: Directory, a: Pair, b: Pair) {
  require directory.cell_of(a) != no_cell, directory.cell_of(b) != no_cell

  claim (directory.cell_of(a) == directory.cell_of(b))
    == (tiles.slot_of(a, directory.mapping) == tiles.slot_of(b, directory.mapping))
}

// In the collision-free table, no two pairs have the same slot, or the same place in memory.
pub proof fn collision_free_pairs_share_nothing(directory: Directory, a: Pair, b: Pair) {
  require directory.mapping == :collision_free, a != b

  claim tiles.slot_of(a, directory.mapping) != tiles.slot_of(b, directory.mapping)
  claim directory.cell_of(a) != directory.cell_of(b) or directory.cell_of(a) == no_cell
}

pub fn Directory.new(mapping: Mapping) -> Directory {
  claim result.mapping == mapping and result.last_cell == no_cell

  Directory {
    mapping,
    cell_by_pair: List.filled(tiles.pair_count, no_cell),
    chains: List.filled(chain_count, no_cell),
    links: List.filled(link_room, u32(0)),
  }
}

// Empties the directory, for another table.
pub fn Directory.restart(edit self, mapping: Mapping) {
  claim @mapping == mapping and @last_cell == no_cell

  @mapping = mapping
  if @last_cell == no_cell { return }
  @last_cell = no_cell
  @cell_by_pair.fill(no_cell)
  @chains.fill(no_cell)
}

pub inline fn Directory.slot_count(self) -> SlotCount { @mapping.slot_count() }

// This is no_cell until the pair's tile has been added.
pub inline fn Directory.cell_of(self, pair: Pair) -> Cell { @cell_by_pair[pair] }

// This is no_cell until the slot has been added.
pub fn Directory.find(self, slot: u32) -> Cell {
  proved require slot < @slot_count()
  claim result == @cell_for(slot)
  claim terminates

  var cell = @chains[slot % chain_count]
  while cell != no_cell {
    // If the slot has a cell, it's in the rest of the chain.
    invariant @is_in_use(cell) and search(@links, cell, slot / chain_count) == @cell_for(slot)
    decreases cell

    link = @links[number_of(cell)]
    if link % slots_per_chain == slot / chain_count { break }
    cell = link / slots_per_chain
  }

  cell
}

// Returns the slot's cell, which is a new one unless it has one already.
fn Directory.add_slot(edit self, slot: u32) -> Cell {
  proved require slot < @slot_count()
  claim result == @cell_for(slot) and result != no_cell
  claim @keeps_cells_of(old self) and @cell_by_pair == old @cell_by_pair

  found = @find(slot)
  if found != no_cell { return found }

  @last_cell += words_per_cell
  @links[number_of(@last_cell)] = @chains[slot % chain_count] * slots_per_chain + slot / chain_count
  @chains[slot % chain_count] = @last_cell

  prove every other in 0..@slot_count() {
    @cell_for(other) == if other == slot { @last_cell } else { (old self).cell_for(other) }
  } by {
    number = number_of(@last_cell)
    first = (old @chains)[other % chain_count]
    search_ignores_later_link(old @links, number, @links[number], first, other / chain_count)
  }

  @last_cell
}

// Gives a cell to each pair of these tiles.
pub fn Directory.add_tiles(edit self, active: Tiles) {
  claim @has_tiles(active) and @keeps_cells_of(old self)

  for tile in active {
    if @cell_by_pair[tile] == no_cell { @add_tile(tile) }
  }
}

fn Directory.add_tile(edit self, tile: Tile) {
  claim @cell_by_pair[tile] != no_cell and @keeps_cells_of(old self)

  var cells = [no_cell; tiles.pedal_count]
  for k in 0..tiles.pedal_count {
    invariant every done in 0..k {
      cells[done] != no_cell and cells[done] == @cell_for(tiles.slot_of(Int(tile) + done, @mapping))
    }

    cells[k] = @add_slot(tiles.slot_of(Int(tile) + k, @mapping))
  }

  for k, cell in cells { @cell_by_pair[Int(tile) + k] = cell }
}

// The first cell, from this one on down its chain, whose slot has these high bits.
spec fn search(links: [u32], cell: Cell, high_bits: Int) -> Cell {
  decreases cell

  if cell == no_cell { return no_cell }
  link = links.get(cell / words_per_cell) else return no_cell
  if link % slots_per_chain == high_bits { return cell }
  next = Cell.of(link / slots_per_chain) else return no_cell
  if next < cell { search(links, next, high_bits) } else { no_cell }
}

// A search only reads the links of earlier cells, so a new cell's link makes no difference to it.
proof fn search_ignores_later_link(
  links: [u32],
  number: Int,
  link: u32,
  cell: Cell,
  high_bits: Int,
) {
  require 0 <= number < links.size, cell < number * words_per_cell

  claim search(links.with_item_at(number, link), cell, high_bits) == search(links, cell, high_bits)
}
