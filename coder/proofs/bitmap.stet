// Where a bitmap keeps each cell.

part of bitmap

pub spec fn stride_of(grid: Grid) -> Int {
  opaque

  claim grid.height + 72 <= result < grid.height + 76 and result % 4 == 0

  (grid.height + 3) / 4 * 4 + 72
}

pub spec fn strip_count(grid: Grid) -> Int { (grid.width + 63) / 64 + 2 }

pub spec fn word_count(grid: Grid) -> Int {
  opaque

  claim 0 < result < 1 << 27

  strip_count(grid) * stride_of(grid)
}

// Whether a cell has a bit. Those in the grid and in the margin do.
pub spec fn is_stored(grid: Grid, cell: Cell) -> Bool {
  -64 <= cell.x < 64 * (strip_count(grid) - 1) and -36 <= cell.y < stride_of(grid) - 36
}

pub spec fn strip_start(grid: Grid, strip: Int) -> Int {
  opaque

  (strip + 1) * stride_of(grid) + 36
}

pub spec fn word_at(grid: Grid, cell: Cell) -> Int { strip_start(grid, cell.x >> 6) + cell.y }

// Whether these bits, as the word at this position, have the cell.
pub spec fn word_has(grid: Grid, word: Int, bits: u64, cell: Cell) -> Bool {
  is_stored(grid, cell) and word_at(grid, cell) == word and has_bit(bits, cell.x & 63)
}

pub spec fn words_have(grid: Grid, words: [u64], cell: Cell) -> Bool {
  word = word_at(grid, cell)
  is_stored(grid, cell) and 0 <= word < words.size and has_bit(words[word], cell.x & 63)
}

// Whether a shape has the cell, if its rows are shifted into the words that run down from `top`.
pub spec fn shape_has(
  grid: Grid,
  top: Int,
  rows: [u64],
  left: Shift,
  right: Shift,
  cell: Cell,
) -> Bool {
  row = word_at(grid, cell) - top
  is_stored(grid, cell)
    and 0 <= row < rows.size
    and has_bit((rows[row] <<% left) >> right, cell.x & 63)
}

// Whether the pieces are what two lists of words have in common before `end`.
spec fn are_matches(pieces: [Piece], first: [u64], second: [u64], flip: u64, end: Int) -> Bool {
  0 <= end <= min(first.size, second.size)
    and (every piece in pieces {
      0 <= piece.word < end and piece.cells == first[piece.word] & (second[piece.word] ^ flip)
    })
    and every word in 0..end {
      first[word] & (second[word] ^ flip) == 0 or any piece in pieces { piece.word == word }
    }
}

// A word's cells are side by side.
pub proof fn cells_of_word(grid: Grid, first: Cell) {
  require is_stored(grid, first), first.x & 63 == 0

  claim every cell: Cell {
    (is_stored(grid, cell) and word_at(grid, cell) == word_at(grid, first))
      == (cell.y == first.y and first.x <= cell.x < first.x + 64)
  }
}

pub proof fn same_cells_are_equal(a: Bitmap, b: Bitmap) {
  require a.grid == b.grid, every cell: Cell { a.holds(cell) == b.holds(cell) }

  claim a == b

  prove every word in 0..a.words.size { a.words[word] == b.words[word] } by {
    first = a.first_cell_of(word)
    prove every bit in 0..64 { has_bit(a.words[word], bit) == has_bit(b.words[word], bit) } by {
      // Each bit is some cell's.
      prove a.holds(Cell { ..first, x: first.x + bit }) == has_bit(a.words[word], bit)
    }

    same_bits_are_equal(a.words[word], b.words[word])
  }
}

proof fn same_bits_are_equal(a: u64, b: u64) {
  claim if every bit in 0..64 { has_bit(a, bit) == has_bit(b, bit) } { a == b } by bits
}

pub proof fn strip_is_stored(grid: Grid, strip: Int) {
  about strip_start(grid, strip)
  claim if -1 <= strip < strip_count(grid) - 1 {
    36 <= strip_start(grid, strip) <= word_count(grid) - stride_of(grid) + 36
  }
}

pub proof fn strips_are_apart(grid: Grid, left: Int, right: Int) {
  about strip_start(grid, left), strip_start(grid, right)
  claim if left < right {
    strip_start(grid, left) + stride_of(grid) <= strip_start(grid, right)
  }

  claim if left + 1 == right {
    strip_start(grid, left) + stride_of(grid) == strip_start(grid, right)
  }
}
