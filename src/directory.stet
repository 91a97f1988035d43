// Remembers where the hash sends each pair, so that training hashes a pair only once.
//
// A rider reaches only some 30,000 pairs, so nearly all of a large table stays at 0. A slot is
// therefore only stored once a pair has reached it, in the next free cell. That keeps the slots
// that are used together close in memory. Pairs share a cell exactly when they share a slot.
import ./tiles { Pair, SlotCount, Tiles }

// A cell is known by where its words start. Each pair needs at most one, and the first is no_cell.
pub const words_per_cell = 2
pub const max_words = (tiles.pair_count + 1) * words_per_cell
pub type Cell = u32 where it <= max_words - words_per_cell
pub const no_cell = Cell(0)

// Counts the cells from no_cell, which is 0.
pub inline fn number_of(cell: Cell) -> Int { Int(cell) / words_per_cell }

// One cell for each grid.
pub type Cells = [Cell; tiles.grid_count]

// To find a slot's cell, its low bits pick a chain of links, one for each cell. A link has the rest
// of the slot in its low byte, and above that the next cell in the chain.
const chain_count = tiles.max_slots / 256

// This is more than there can be, which saves memory. The allocator clears all of a smaller list,
// but one this large comes straight from the system, and only costs the pages that are written.
const link_room = 3 * tiles.pair_count

pub type Directory {
  pub readonly slot_count: SlotCount,
  pub readonly last_cell: Cell = no_cell,
  cell_by_pair: List<Cell>,
  chains: List<Cell>,
  links: List<u32>,
} where cell_by_pair.size == tiles.pair_count

pub fn Directory.new(slot_count: SlotCount) -> Directory {
  Directory {
    slot_count,
    cell_by_pair: List.filled(tiles.pair_count, no_cell),
    chains: List.filled(chain_count, no_cell),
    links: List.filled(link_room, u32(0)),
  }
}

// Empties the directory, for a table of another size.
pub fn Directory.restart(edit self, slot_count: SlotCount) {
  claim @slot_count == slot_count

  @slot_count = slot_count
  if @last_cell == no_cell { return }
  @last_cell = no_cell
  @cell_by_pair.fill(no_cell)
  @chains.fill(no_cell)
}

// This is no_cell until the pair's tile has been added.
pub inline fn Directory.cell_of(self, pair: Pair) -> Cell { @cell_by_pair[pair] }

// This is no_cell until the slot has been added.
pub fn Directory.find(self, slot: u32) -> Cell {
  proved require slot < @slot_count

  var cell = @chains[slot % chain_count]
  while cell != no_cell {
    link = @links[number_of(cell)]
    if link % 256 == slot / chain_count { break }
    cell = link / 256
  }

  cell
}

// Returns the slot's cell, which is a new one unless it has one already.
pub fn Directory.add_slot(edit self, slot: u32) -> Cell {
  proved require slot < @slot_count

  found = @find(slot)
  if found != no_cell { return found }

  @last_cell += words_per_cell
  @links[number_of(@last_cell)] = @chains[slot % chain_count] * 256 + slot / chain_count
  @chains[slot % chain_count] = @last_cell
  @last_cell
}

// Gives a cell to each pair of these tiles.
pub fn Directory.add_tiles(edit self, active: Tiles) {
  for tile in active {
    if @cell_by_pair[tile] != no_cell { continue }
    for pair in tile..tile + tiles.pedal_count {
      @cell_by_pair[pair] = @add_slot(tiles.slot_of(pair, @slot_count))
    }
  }
}
