// Reads the cells around each place of a walk. Each step depends on the one before, so a walk would
// spend half its time finding tiles if this didn't keep the last one.

import ./bitmap { Bitmap }
import ./grid { Cell }
import ./tiles { address_of, column_of, row_at, stride, tile_at, tile_side, word_of }
import ./words { Tile }

// A bit for each of 3 by 3 cells, row by row.
pub type Block = u64 where it < 512

// The last column of a word at which a block's row can start and still fit.
const last_shift = tile_side - 3

// The cell is relative to the block's center.
pub fn block_has(block: Block, cell: Cell) -> Bool {
  require -1 <= cell.x <= 1, -1 <= cell.y <= 1

  claim result == has_bit(block >> (3 * cell.y + 3), cell.x + 1)

  ((block >> (3 * cell.y + cell.x + 4)) & 1) == 1
}

pub spec fn is_block_around(block: Block, cells: Bitmap, center: Cell) -> Bool {
  require cells.grid.has(center)

  starts_row(block, cells, Cell { x: center.x - 1, y: center.y - 1 })
    and starts_row(block >> 3, cells, Cell { x: center.x - 1, y: center.y })
    and starts_row(block >> 6, cells, Cell { x: center.x - 1, y: center.y + 1 })
}

// Whether the lowest three bits are for a cell and the next two in its row.
spec fn starts_row(bits: u64, cells: Bitmap, first: Cell) -> Bool {
  require -1 <= first.x < 65_535

  has_bit(bits, 0) == cells.holds(first)
    and has_bit(bits, 1) == cells.holds(Cell { ..first, x: first.x + 1 })
    and has_bit(bits, 2) == cells.holds(Cell { ..first, x: first.x + 2 })
}

pub type Lens { pub readonly cells: read Bitmap, number: Int, tile: read Tile }
  claim every word: Int {
    if tile_at(word) == @number { @tile[row_at(word)] == @cells.words.value(word) }
  }

pub inline fn Lens.new(cells: Bitmap, near: Cell) -> Lens {
  proved require cells.grid.has(near)

  claim never panics
  claim identical(result.cells, cells)

  number = address_of(near).tile
  Lens { cells, number, tile: cells.words.tile(number) }
}

pub inline fn Lens.block_around(edit self, center: Cell) -> Block {
  proved require @cells.grid.has(center)

  claim never panics
  claim identical(@cells, old @cells) and is_block_around(result, @cells, center)

  address = address_of(center)
  (number, row, shift) = (address.tile, address.row, address.column - 1)
  if number == @number and 1 <= row < tile_side - 1 and 0 <= shift <= last_shift {
    return block_of(@tile[row - 1] >> shift, @tile[row] >> shift, @tile[row + 1] >> shift)
  }

  (@number, @tile) = (number, @cells.words.tile(number))
  block_across_tiles(@cells, center)
}

simd fn block_across_tiles(cells: Bitmap, center: Cell) -> Block {
  proved require cells.grid.has(center)

  claim never panics
  claim is_block_around(result, cells, center)

  left = Cell { x: center.x - 1, y: center.y }
  (word, shift) = (word_of(left), column_of(left.x))
  (above, middle, below) = cells.words.get_three(word)
  if shift <= last_shift {
    return block_of(above >> shift, middle >> shift, below >> shift)
  }

  (next_above, next_middle, next_below) = cells.words.get_three(word + stride)
  block_of(
    joined(above, next_above, shift),
    joined(middle, next_middle, shift),
    joined(below, next_below, shift),
  )
}

// Returns a word's bits from `shift` on, and then those of the word on its right.
inline fn joined(word: u64, next: u64, shift: Int) -> u64 {
  proved require 62 <= shift < 64

  claim never panics
  claim every k in 0..3 {
    has_bit(result, k)
      == if shift + k < 64 { has_bit(word, shift + k) } else { has_bit(next, shift + k - 64) }
  } by bits

  (word >> shift) | (next <<% (tile_side - shift))
}

inline fn block_of(above: u64, middle: u64, below: u64) -> Block {
  claim never panics
  claim every k in 0..3 {
    has_bit(result, k) == has_bit(above, k)
      and has_bit(result >> 3, k) == has_bit(middle, k)
      and has_bit(result >> 6, k) == has_bit(below, k)
  } by bits

  (above & 7) | ((middle & 7) << 3) | ((below & 7) << 6)
}
