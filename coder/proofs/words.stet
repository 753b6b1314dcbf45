// What the words start with, and what a search of them finds.

part of words

pub spec fn value_at_start(start: Grid?, word: Int) -> u64 {
  opaque

  claim if start is none { result == 0 }

  grid = start else return 0
  if not (0 <= word < word_count) or not grid.has(first_cell_of(word)) { return 0 }
  columns(0, grid.width - first_cell_of(word).x)
}

pub proof fn starts_with_grid(grid: Grid, cell: Cell) {
  about value_at_start(some(grid), word_at(cell))
  claim if is_stored(cell) {
    has_bit(value_at_start(some(grid), word_at(cell)), column_at(cell.x)) == grid.has(cell)
  }
}

spec fn is_filled(tile: Tile, width: Int, height: Int) -> Bool {
  every row in 0..64 {
    tile[row] == if row < height { columns(0, width) } else { 0 }
  }
}

spec fn are_starting_tiles(unchanged: [Tile], across: Int, down: Int, start: Grid?) -> Bool {
  grid = start else return across == 0
  (columns_left, rows_left) = (grid.width - 64 * (across - 1), grid.height - 64 * (down - 1))
  1 <= columns_left <= 64
    and 1 <= rows_left <= 64
    and unchanged.size == 4
    and is_filled(unchanged[0], 64, 64)
    and is_filled(unchanged[1], 64, rows_left)
    and is_filled(unchanged[2], columns_left, 64)
    and is_filled(unchanged[3], columns_left, rows_left)
}

// Whether they're some earlier words, less the part of a shape that's above the word `end`.
spec fn Words.has_lost(self, before: Words, shape: Shape, end: Int) -> Bool {
  every word: Int {
    @value(word)
      == if word < end { before.value(word) & ~shape.bits_at(word) } else { before.value(word) }
  }
}

spec fn matching_bits(first: Words, second: Words, search: Search, word: Int) -> u64 {
  match search {
    :shared => first.value(word) & second.value(word)
    :beyond => first.value(word) & ~second.value(word)
  }
}

pub spec fn are_matches(pieces: [Piece], first: Words, second: Words, search: Search) -> Bool {
  every piece in pieces {
    piece.cells != 0 and piece.cells == matching_bits(first, second, search, piece.word)
  }
}

pub spec fn is_found(
  pieces: [Piece],
  first: Words,
  second: Words,
  search: Search,
  word: Int,
) -> Bool {
  matching_bits(first, second, search, word) == 0 or any piece in pieces { piece.word == word }
}

pub spec fn Words.is_within_start(self, word: Word) -> Bool {
  if @start is some(grid) { grid.has(first_cell_of(word)) }
}

// Whether the words have no bit of a shape's first `count` rows.
pub spec fn Words.misses(self, shape: Shape, count: Int) -> Bool {
  every word in shape.top..shape.top + count { @value(word) & shape.bits_at(word) == 0 }
}
