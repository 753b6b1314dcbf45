// Where a bitmap keeps each cell.

part of bitmap

pub spec fn stride_of(grid: Grid) -> Int {
  opaque

  claim grid.height + 72 <= result < grid.height + 76 and result % 4 == 0

  (grid.height + 3) / 4 * 4 + 72
}

pub spec fn strip_count(grid: Grid) -> Int { (grid.width + 63) / 64 + 2 }

pub spec fn word_count(grid: Grid) -> Int {
  opaque

  claim 0 < result < 1 << 27

  strip_count(grid) * stride_of(grid)
}

// Whether a cell has a bit. Those in the grid and in the margin do.
pub spec fn is_stored(grid: Grid, cell: Cell) -> Bool {
  -64 <= cell.x < 64 * (strip_count(grid) - 1) and -36 <= cell.y < stride_of(grid) - 36
}

pub spec fn strip_start(grid: Grid, strip: Int) -> Int {
  opaque

  (strip + 1) * stride_of(grid) + 36
}

pub spec fn word_at(grid: Grid, cell: Cell) -> Int { strip_start(grid, cell.x >> 6) + cell.y }

// Whether these bits, as the word at this position, have the cell.
pub spec fn word_has(grid: Grid, word: Int, bits: u64, cell: Cell) -> Bool {
  is_stored(grid, cell) and word_at(grid, cell) == word and has_bit(bits, cell.x & 63)
}

pub spec fn words_have(grid: Grid, words: [u64], cell: Cell) -> Bool {
  word = word_at(grid, cell)
  is_stored(grid, cell) and 0 <= word < words.size and has_bit(words[word], cell.x & 63)
}

// Whether a shape has the cell, if its rows are shifted into the words that run down from `top`.
pub spec fn shape_has(
  grid: Grid,
  top: Int,
  rows: [u64],
  left: Shift,
  right: Shift,
  cell: Cell,
) -> Bool {
  row = word_at(grid, cell) - top
  is_stored(grid, cell)
    and 0 <= row < rows.size
    and has_bit((rows[row] <<% left) >> right, cell.x & 63)
}

pub proof fn strip_is_stored(grid: Grid, strip: Int) {
  about strip_start(grid, strip)
  claim if -1 <= strip < strip_count(grid) - 1 {
    36 <= strip_start(grid, strip) <= word_count(grid) - stride_of(grid) + 36
  }

  unfold strip_start(grid, strip)
  unfold word_count(grid)
}

pub proof fn strips_are_apart(grid: Grid, left: Int, right: Int) {
  about strip_start(grid, left), strip_start(grid, right)
  claim if left < right {
    strip_start(grid, left) + stride_of(grid) <= strip_start(grid, right)
  }

  claim if left + 1 == right {
    strip_start(grid, left) + stride_of(grid) == strip_start(grid, right)
  }

  unfold strip_start(grid, left)
  unfold strip_start(grid, right)
}
