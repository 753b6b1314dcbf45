// A small pattern of cells that's laid over the words of one strip, such as a disc.

import ./grid { Cell }
import ./tiles { column_at, is_stored, stride, tile_side, word_at }

// A shape is read and removed this many rows at a time, which is one vector. Its blocks line up
// with the tiles' rows, so none crosses a tile's end. That's also for speed, since a load is slow
// if it partly overlaps a store by the previous shape.
pub const block_rows = 4

pub type Shift = Int where 0 <= it < tile_side

// Its rows go in the words that run down from `top`. Each is shifted left and then right. One of
// those shifts is always 0, but having both lets one loop serve a shape and its spill.
pub type Shape {
  pub readonly top: Int,
  pub readonly rows: [u64],
  pub readonly left: Shift,
  pub readonly right: Shift,
}
  claim @top % 4 == 0 and @rows.size % 4 == 0

// Which of two shapes have any of a set's cells.
pub data Overlap { outer: Bool, inner: Bool }

// The bits that it has in a word.
pub spec fn Shape.bits_at(self, word: Int) -> u64 {
  if @top <= word < @top + @rows.size { (@rows[word - @top] <<% @left) >> @right } else { 0 }
}

pub spec fn Shape.has(self, cell: Cell) -> Bool {
  is_stored(cell) and has_bit(@bits_at(word_at(cell)), column_at(cell.x))
}

// Whether the cell is one of those that were shifted out of its words, into the next strip's.
pub spec fn Shape.spill_has(self, cell: Cell) -> Bool {
  row = word_at(cell) - stride - @top
  is_stored(cell)
    and @left > 0
    and 0 <= row < @rows.size
    and has_bit(@rows[row] >> (64 - @left), column_at(cell.x))
}

pub spec fn Shape.is_placed_like(self, other: Shape) -> Bool {
  @top == other.top and @rows.size == other.rows.size
}

// The lowest bit of each row goes in `column`.
pub inline fn Shape.new(top: Int, rows: [u64], column: Shift) -> Shape {
  proved require top % 4 == 0 and rows.size % 4 == 0

  Shape { top, rows, left: column, right: 0 }
}

// The bits that were shifted out of its words, which go in those of the next strip.
pub inline fn Shape.spill(self) -> Shape {
  proved require @left > 0 and @right == 0

  claim every cell: Cell { result.has(cell) == @spill_has(cell) }

  Shape { top: @top + stride, rows: @rows, left: 0, right: tile_side - @left }
}

// The word below its last one.
pub inline fn Shape.bottom(self) -> Int { @top + @rows.size }

// The part of it that's in the words from..to.
pub inline fn Shape.part(self, from: Int, to: Int) -> Shape {
  proved require @top <= from <= to <= @top + @rows.size, from % 4 == 0 and to % 4 == 0

  Shape { top: from, rows: @rows[from - @top..to - @top], left: @left, right: @right }
}

// One of its rows, as it lies in its word.
pub inline fn Shape.row(self, row: Int) -> u64 { (@rows[row] <<% @left) >> @right }
