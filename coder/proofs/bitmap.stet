// Where a bitmap keeps each cell.

part of bitmap

spec fn words_have(words: Words, cell: Cell) -> Bool {
  is_stored(cell) and has_bit(words.value(word_at(cell)), column_at(cell.x))
}

pub spec fn is_in_reach(reaches: [u16], span: Rectangle, cell: Cell) -> Bool {
  rows = (cell.y - span.top).abs()
  rows < reaches.size and span.left - reaches[rows] <= cell.x < span.right + reaches[rows]
}

proof fn words_are_in_grid(cells: Bitmap) {
  claim every word: Word {
    cells.words.value(word) == 0 or cells.grid.has(first_cell_of(word))
  } by {
    first = first_cell_of(word)
    bits = cells.words.value(word)
    prove bits == 0 or cells.holds(Cell { ..first, x: first.x + masks.first_set_bit(bits) })
  }

  claim every word: Word {
    cells.words.value(word) & ~value_at_start(some(cells.grid), word) == 0
  } by {
    first = first_cell_of(word)
    extra = cells.words.value(word) & ~value_at_start(some(cells.grid), word)
    if extra != 0 {
      cell = Cell { ..first, x: first.x + masks.first_set_bit(extra) }
      words.starts_with_grid(cells.grid, cell)
    }
  }
}
