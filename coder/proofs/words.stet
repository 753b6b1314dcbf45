// What the words start with, and what a search of them finds.

part of words

pub spec fn value_at_start(start: Grid?, word: Int) -> u64 {
  opaque

  claim if start is none { result == 0 }

  grid = start else return 0
  if not (0 <= word < word_count) or not grid.has(first_cell_of(word)) { return 0 }
  columns(0, grid.width - first_cell_of(word).x)
}

pub proof fn starts_with_grid(grid: Grid, cell: Cell) {
  about value_at_start(some(grid), word_at(cell))
  claim if is_stored(cell) {
    has_bit(value_at_start(some(grid), word_at(cell)), column_at(cell.x)) == grid.has(cell)
  }
}

spec fn is_filled(tile: Tile, width: Int, height: Int) -> Bool {
  every row in 0..64 {
    tile[row] == if row < height { columns(0, width) } else { 0 }
  }
}

spec fn are_starting_tiles(unchanged: [Tile], across: Int, down: Int, start: Grid?) -> Bool {
  grid = start else return across == 0
  (columns_left, rows_left) = (grid.width - 64 * (across - 1), grid.height - 64 * (down - 1))
  1 <= columns_left <= 64
    and 1 <= rows_left <= 64
    and unchanged.size == 4
    and is_filled(unchanged[0], 64, 64)
    and is_filled(unchanged[1], 64, rows_left)
    and is_filled(unchanged[2], columns_left, 64)
    and is_filled(unchanged[3], columns_left, rows_left)
}

// The bits that a shape has in a word, if its rows are shifted into those that run down from `top`.
pub spec fn shape_bits(top: Int, rows: [u64], left: Shift, right: Shift, word: Int) -> u64 {
  if top <= word < top + rows.size { (rows[word - top] <<% left) >> right } else { 0 }
}

// Whether they're some earlier words, less a shape.
pub spec fn Words.has_lost(
  self,
  before: Words,
  top: Int,
  rows: [u64],
  left: Shift,
  right: Shift,
) -> Bool {
  every word: Int {
    @value(word) == before.value(word) & ~shape_bits(top, rows, left, right, word)
  }
}

proof fn losses_add_up(
  first: Words,
  second: Words,
  third: Words,
  top: Int,
  rows: [u64],
  done: Int,
  end: Int,
  left: Shift,
  right: Shift,
) {
  require 0 <= done <= end <= rows.size
  require second.has_lost(first, top, rows[..done], left, right)
  require third.has_lost(second, top + done, rows[done..end], left, right)

  claim third.has_lost(first, top, rows[..end], left, right)
}

spec fn matching_bits(first: Words, second: Words, flip: u64, word: Int) -> u64 {
  first.value(word) & (second.value(word) ^ flip)
}

pub spec fn are_matches(pieces: [Piece], first: Words, second: Words, flip: u64) -> Bool {
  every piece in pieces {
    piece.cells != 0 and piece.cells == matching_bits(first, second, flip, piece.word)
  }
}

pub spec fn is_found(pieces: [Piece], first: Words, second: Words, flip: u64, word: Int) -> Bool {
  matching_bits(first, second, flip, word) == 0 or any piece in pieces { piece.word == word }
}

pub spec fn Words.is_within_start(self, word: Word) -> Bool {
  if @start is some(grid) { grid.has(first_cell_of(word)) }
}

// Whether the words have no bit of a shape's first `count` rows.
pub spec fn Words.misses(
  self,
  top: Int,
  rows: [u64],
  left: Shift,
  right: Shift,
  count: Int,
) -> Bool {
  every word in top..top + count { @value(word) & shape_bits(top, rows, left, right, word) == 0 }
}
