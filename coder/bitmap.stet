// A set of a grid's cells, with one bit for each.
//
// A word holds 64 cells of a row, with the leftmost in its lowest bit. Words are stored in vertical
// strips, so the word below one comes right after it. A small shape then lies in one or two runs of
// adjacent words, which vector instructions handle several rows at a time.
//
// The grid has an empty margin on every side, so code that works near a cell needn't clip.

import masks
import ./grid { Cell, Grid }

// The margin has this many rows above and below, and one strip on the left and on the right.
const margin_rows = 36

pub type Bitmap {
  pub readonly grid: Grid,
  // How far apart two words are if they're side by side in a row.
  pub readonly stride: u32,
  // Code that edits these must leave the margin empty.
  pub words: List<u64>,
}

pub fn Bitmap.empty(grid: Grid) -> Bitmap {
  stride = grid.height + 2 * margin_rows
  strips = grid.width.ceil_div(64) + 2
  Bitmap { grid, stride: u32(stride), words: List.filled(strips * stride, u64(0)) }
}

// The position of the word that has a cell, which may be in the margin.
pub fn Bitmap.word_of(self, cell: Cell) -> Int {
  ((cell.x >> 6) + 1) * Int(@stride) + cell.y + margin_rows
}

// The leftmost cell of a word.
pub fn Bitmap.first_cell_of(self, word: Int) -> Cell {
  Cell { x: (word / Int(@stride) - 1) * 64, y: word % Int(@stride) - margin_rows }
}

pub fn bit_of(cell: Cell) -> u64 { u64(1) << (cell.x & 63) }

pub fn Bitmap.has(self, cell: Cell) -> Bool { (@words[@word_of(cell)] & bit_of(cell)) != 0 }

pub fn Bitmap.add(edit self, cell: Cell) { @words[@word_of(cell)] |= bit_of(cell) }

pub fn Bitmap.count(self) -> Int { @words.sum(word => word.count_ones()) }

// Returns the cells row by row.
pub fn Bitmap.cells(self) -> List<Cell> {
  var cells = List<Cell>()
  for y in 0..@grid.height {
    for x in 0..@grid.width by 64 {
      first = Cell { x, y }
      for_each_cell(first, @words[@word_of(first)], cell => cells.push(cell))
    }
  }

  cells
}

// Visits the cell of each set bit of a word, whose leftmost cell is `first`.
pub inline fn for_each_cell(first: Cell, bits: u64, visit: fn(Cell)) {
  var rest = bits
  while rest != 0 {
    visit(Cell { x: first.x + masks.first_set_bit(rest), y: first.y })
    rest = masks.clear_first_set_bit(rest)
  }
}
