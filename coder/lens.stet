// Reads the cells around each place of a walk. Each step depends on the one before, so a walk would
// spend half its time finding tiles if this didn't keep the last one.

import ./bitmap { Bitmap }
import ./grid { Cell }
import ./tiles { stride, word_of }
import ./words { Tile }

// A bit for each of 3 by 3 cells, row by row.
pub type Block = u64 where it < 512

// The cell is relative to the block's center.
pub fn block_has(block: Block, cell: Cell) -> Bool {
  require -1 <= cell.x <= 1, -1 <= cell.y <= 1

  ((block >> (3 * cell.y + cell.x + 4)) & 1) == 1
}

pub type Lens { pub readonly cells: read Bitmap, number: Int, tile: read Tile }

pub inline fn Lens.new(cells: Bitmap, near: Cell) -> Lens {
  number = word_of(near) >> 6
  Lens { cells, number, tile: cells.words.tile(number) }
}

pub inline fn Lens.block_around(edit self, center: Cell) -> Block {
  (number, row, shift) = (word_of(center) >> 6, center.y & 63, (center.x & 63) - 1)
  if number == @number and 1 <= row < 63 and 0 <= shift < 62 {
    return block_of(@tile[row - 1] >> shift, @tile[row] >> shift, @tile[row + 1] >> shift)
  }

  (@number, @tile) = (number, @cells.words.tile(number))
  block_across_tiles(@cells, center)
}

fn block_across_tiles(cells: Bitmap, center: Cell) -> Block {
  block_of(
    three_from(cells, Cell { x: center.x - 1, y: center.y - 1 }),
    three_from(cells, Cell { x: center.x - 1, y: center.y }),
    three_from(cells, Cell { x: center.x - 1, y: center.y + 1 }),
  )
}

// Returns a word whose lowest three bits are for a cell and the next two in its row.
inline fn three_from(cells: Bitmap, first: Cell) -> u64 {
  (word, shift) = (word_of(first), first.x & 63)
  bits = cells.bits_of(word) >> shift
  if shift < 62 { bits } else { bits | (cells.bits_of(word + stride) <<% (64 - shift)) }
}

inline fn block_of(above: u64, middle: u64, below: u64) -> Block {
  (above & 7) | ((middle & 7) << 3) | ((below & 7) << 6)
}
