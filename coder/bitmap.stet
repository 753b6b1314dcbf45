// A set of a grid's cells, with one bit for each.
//
// This speaks of cells, and words.stet speaks of the words that hold them. Work on a rectangle goes
// a strip at a time, since the rectangle's words in one strip are a single range.
//
// A set starts empty or full, and only pays for the tiles in which it has changed since.

part proofs/bitmap

import masks
import ./grid { Cell, Grid, Rectangle }
import ./piece { Piece, bit_of, bits_where, columns, for_each_cell, pieces_have, word_has }
import ./shape { Overlap, Shape }
import ./tiles {
  Word, column_at, column_of, first_cell_of, is_stored, left_of, stride, strip_at, strip_beyond,
  strip_of, tile_side, word_at, word_of,
}
import ./words { Words, value_at_start }

pub type Bitmap { pub readonly grid: Grid, pub readonly words: Words }
  claim @words.start is none or @words.start == @grid
  // The margin is empty.
  claim every cell: Cell {
    if words_have(@words, cell) { @grid.has(cell) }
  }

// That's only the same as `has_same_cells` for sets that start empty and never lose a cell.
Bitmap is Equal

// Whether the set has a cell, however far from the grid it is.
pub spec fn Bitmap.holds(self, cell: Cell) -> Bool { words_have(@words, cell) }

pub spec fn Bitmap.has_same_cells(self, other: Bitmap) -> Bool {
  @grid == other.grid and every cell: Cell { @holds(cell) == other.holds(cell) }
}

pub spec fn Bitmap.is_empty(self) -> Bool {
  every cell: Cell { not @holds(cell) }
}

pub spec fn Bitmap.is_apart_from(self, other: Bitmap) -> Bool {
  every cell: Cell { not (@holds(cell) and other.holds(cell)) }
}

pub fn Bitmap.empty(grid: Grid) -> Bitmap {
  claim never panics
  claim result.grid == grid
  claim every cell: Cell { not result.holds(cell) }

  Bitmap { grid, words: Words.empty() }
}

pub fn Bitmap.full(grid: Grid) -> Bitmap {
  claim never panics
  claim result.grid == grid
  claim every cell: Cell { result.holds(cell) == grid.has(cell) }

  Bitmap { grid, words: Words.full(grid) }
}

// Returns the cells that pass a test.
pub simd fn Bitmap.of<E>(grid: Grid, has: fn(Cell) -> Bool fails E) -> Bitmap fails E {
  claim if succeeds {
    result.grid == grid and every cell: Cell {
      if grid.has(cell) {
        result.holds(cell) == (has(cell) catch _ { false })
      }
    }
  }

  var bitmap = Bitmap.empty(grid)
  for y in 0..grid.height {
    invariant every cell: Cell {
      bitmap.holds(cell) == (grid.has(cell) and cell.y < y and (has(cell) catch _ { false }))
    }

    for strip in 0..strip_beyond(grid.width) {
      invariant every cell: Cell {
        is_done = grid.has(cell) and (cell.y < y or (cell.y == y and strip_at(cell.x) < strip))
        bitmap.holds(cell) == (is_done and (has(cell) catch _ { false }))
      }

      left = left_of(strip)

      // A count that's a constant lets a simple test be vectorized.
      bits = if left + tile_side <= grid.width {
        bits_where(left, y, tile_side, has)
      } else {
        bits_where(left, y, grid.width - left, has)
      }

      bitmap.add_piece(Piece { word: word_of(Cell { x: left, y }), cells: bits })
    }
  }

  bitmap
}

pub inline fn Bitmap.bits_of(self, word: Int) -> u64 {
  claim never panics
  claim every cell: Cell {
    word_has(word, result, cell) == (@holds(cell) and word_at(cell) == word)
  }

  @words.get(word)
}

pub inline fn Bitmap.has(self, cell: Cell) -> Bool {
  claim if is_stored(cell) { result == @holds(cell) }

  (@words.get(word_of(cell)) & bit_of(cell)) != 0
}

pub inline fn Bitmap.add(edit self, cell: Cell) {
  require @grid.has(cell)

  claim every other: Cell { @holds(other) == ((old self).holds(other) or other == cell) }

  @words.add(word_of(cell), bit_of(cell))
}

pub inline fn Bitmap.add_piece(edit self, piece: Piece) {
  proved require every cell: Cell {
    if word_has(piece.word, piece.cells, cell) { @grid.has(cell) }
  }

  claim every cell: Cell {
    @holds(cell) == ((old self).holds(cell) or word_has(piece.word, piece.cells, cell))
  }

  @words.add(piece.word, piece.cells)
}

pub fn Bitmap.remove(edit self, cell: Cell) {
  claim every other: Cell {
    if @holds(other) { (old self).holds(other) }
  }

  @remove_bits(word_of(cell), bit_of(cell))
}

pub fn Bitmap.remove_bits(edit self, word: Word, bits: u64) {
  claim every cell: Cell {
    @holds(cell) == ((old self).holds(cell) and not word_has(word, bits, cell))
  }

  @words.remove(word, bits)
}

pub fn Bitmap.remove_pieces(edit self, pieces: [Piece]) {
  claim never panics
  claim every cell: Cell {
    @holds(cell) == ((old self).holds(cell) and not pieces_have(pieces, cell))
  }

  for piece in pieces { @remove_bits(piece.word, piece.cells) }
}

// Adds those of a word's `bits` that another set has.
pub fn Bitmap.add_bits(edit self, from: Bitmap, word: Word, bits: u64) {
  require from.grid == @grid

  claim every cell: Cell {
    @holds(cell) == ((old self).holds(cell) or (from.holds(cell) and word_has(word, bits, cell)))
  }

  @words.add(word, from.words.get(word) & bits)
}

pub inline fn Bitmap.remove_shape(edit self, shape: Shape) {
  claim every cell: Cell {
    @holds(cell) == ((old self).holds(cell) and not shape.has(cell))
  }

  @words.remove_shape(shape)
}

pub fn Bitmap.has_any_of(self, word: Word, bits: u64) -> Bool {
  claim never panics
  claim result == any cell: Cell { @holds(cell) and word_has(word, bits, cell) }

  spec first = first_cell_of(word)
  spec found = Cell { ..first, x: first.x + masks.first_set_bit(@words.get(word) & bits) }
  prove @words.get(word) & bits == 0 or (@holds(found) and word_has(word, bits, found))
  (@words.get(word) & bits) != 0
}

// Says which of two shapes, which lie over the same words, have any of the set's cells.
pub inline fn Bitmap.overlap(self, outer: Shape, inner: Shape) -> Overlap {
  proved require inner.is_placed_like(outer)

  claim every cell: Cell {
    if @holds(cell) {
      (result.outer or not outer.has(cell)) and (result.inner or not inner.has(cell))
    }
  }

  @words.overlap(outer, inner)
}

pub fn Bitmap.count(self) -> Int { @pieces().sum(piece => piece.cells.count_ones()) }

// Whether a cell of the grid shares a side with a cell of the set.
pub spec fn Bitmap.is_beside(self, cell: Cell) -> Bool {
  @grid.has(cell)
    and (@holds(Cell { ..cell, x: cell.x - 1 })
      or @holds(Cell { ..cell, x: cell.x + 1 })
      or @holds(Cell { ..cell, y: cell.y - 1 })
      or @holds(Cell { ..cell, y: cell.y + 1 }))
}

// Returns which cells of a word in the grid share a side with a cell of the set.
pub fn Bitmap.neighbors_of(self, word: Word) -> u64 {
  claim every cell: Cell {
    if @grid.has(cell) and word_at(cell) == word {
      has_bit(result, column_at(cell.x)) == @is_beside(cell)
    }
  }

  (above, here, below) = @words.get_three(word)
  from_left = (here <<% 1) | (@words.get(word - stride) >> 63)
  from_right = (here >> 1) | (@words.get(word + stride) <<% 63)
  from_left | from_right | above | below
}

// Returns which of the set's cells in a word share a side with a cell that it doesn't have.
pub fn Bitmap.boundary_of(self, word: Word) -> u64 {
  (above, here, below) = @words.get_three(word)
  from_left = (here <<% 1) | (@words.get(word - stride) >> 63)
  from_right = (here >> 1) | (@words.get(word + stride) <<% 63)
  here & ~(from_left & from_right & above & below)
}

pub fn Bitmap.pieces(self) -> List<Piece> {
  claim every cell: Cell { pieces_have(result, cell) == @holds(cell) }
  claim every piece in result { piece.cells != 0 }

  @shared_with(self)
}

// Returns the cells that both sets have.
pub fn Bitmap.shared_with(self, other: Bitmap) -> List<Piece> {
  require other.grid == @grid

  claim every cell: Cell {
    pieces_have(result, cell) == (@holds(cell) and other.holds(cell))
  }

  proof words_are_in_grid(self)
  @words.shared_with(other.words)
}

// Returns the cells that this set has and the other doesn't.
pub fn Bitmap.beyond(self, other: Bitmap) -> List<Piece> {
  require other.grid == @grid

  claim never panics
  claim every cell: Cell {
    pieces_have(result, cell) == (@holds(cell) and not other.holds(cell))
  }

  proof words_are_in_grid(self)
  @words.beyond(other.words)
}

pub fn Bitmap.has_any_in(self, box: Rectangle) -> Bool {
  claim if box.fits(@grid) and not result {
    every cell: Cell { not (@holds(cell) and box.has(cell)) }
  }

  for strip in strip_of(box.left)..strip_beyond(box.right) {
    x = left_of(strip)
    mask = columns(box.left - x, box.right - x)
    top = word_of(Cell { x, y: box.top })
    if @words.have_any(top, top + box.bottom - box.top, mask) { return true }
  }

  false
}

pub fn Bitmap.remove_all_in(edit self, box: Rectangle) {
  require box.fits(@grid)

  claim never panics
  claim every cell: Cell {
    @holds(cell) == ((old self).holds(cell) and not box.has(cell))
  }

  for strip in strip_of(box.left)..strip_beyond(box.right) {
    invariant every cell: Cell {
      @holds(cell) == ((old self).holds(cell) and not (box.has(cell) and strip_at(cell.x) < strip))
    }

    x = left_of(strip)
    top = word_of(Cell { x, y: box.top })
    mask = columns(box.left - x, box.right - x)
    @words.remove_each(top, top + box.bottom - box.top, _ => mask)
  }
}

// Removes the cells around a span of one row. They go `reaches[n]` columns beyond each of its ends,
// in the rows that are n away.
pub inline fn Bitmap.remove_around(edit self, span: Rectangle, reaches: [u16]) {
  require span.fits(@grid), 1 <= reaches.size <= 65_536
  proved require span.bottom == span.top + 1, every reach in reaches { reach <= reaches[0] }

  claim every cell: Cell {
    @holds(cell) == ((old self).holds(cell) and not is_in_reach(reaches, span, cell))
  }

  (top, bottom) = (max(span.top - reaches.size + 1, 0), min(span.top + reaches.size, @grid.height))
  (left, right) = (max(span.left - reaches[0], 0), min(span.right + reaches[0], @grid.width))
  for strip in strip_of(left)..strip_beyond(right) {
    invariant every cell: Cell {
      @holds(cell)
        == ((old self).holds(cell)
          and not (is_in_reach(reaches, span, cell) and strip_at(cell.x) < strip))
    }

    x = left_of(strip)
    (middle, from, to) = (word_of(Cell { x, y: span.top }), span.left - x, span.right - x)
    @words.remove_each(middle + top - span.top, middle + bottom - span.top, word => {
      reach: Int = reaches[(word - middle).abs()]
      columns(from - reach, to + reach)
    })
  }
}

pub fn Bitmap.remove_boxes(edit self, boxes: [Rectangle]) {
  require boxes.all(box => box.fits(@grid))

  claim never panics
  claim every cell: Cell {
    @holds(cell) == ((old self).holds(cell) and not any box in boxes { box.has(cell) })
  }

  for box in boxes { @remove_all_in(box) }
}

// Returns the leftmost cell that the set has in the columns left..right of a row.
pub fn Bitmap.first_in_row(self, y: Int, left: Int, right: Int) -> Cell? {
  require 0 <= y <= @grid.height, -1 <= left < right <= @grid.width + 64

  claim if result is some(cell) { @holds(cell) and cell.y == y and left <= cell.x < right }
  claim if result is none {
    every cell: Cell {
      not (@holds(cell) and cell.y == y and left <= cell.x < right)
    }
  }

  for strip in strip_of(left)..strip_beyond(right) {
    x = left_of(strip)
    found = @words.get(word_of(Cell { x, y })) & columns(left - x, right - x)
    if found != 0 { return Cell { x: x + masks.first_set_bit(found), y } }
  }

  none
}

// Returns the unbroken part of a row that has a cell of the set. The margin ends both searches.
pub fn Bitmap.span_around(self, cell: Cell) -> Rectangle {
  proved require @holds(cell)

  claim result.has(cell) and result.top == cell.y and result.bottom == cell.y + 1
  claim result.fits(@grid)
  claim every other: Cell {
    if result.has(other) { @holds(other) }
  }

  Rectangle { left: @span_start(cell), right: @span_end(cell), top: cell.y, bottom: cell.y + 1 }
}

inline fn Bitmap.span_start(self, cell: Cell) -> Int {
  proved require @holds(cell)

  claim 0 <= result <= cell.x
  claim every other: Cell {
    if other.y == cell.y and result <= other.x <= cell.x { @holds(other) }
  }

  var strip = strip_of(cell.x)
  var gaps = ~@words.get(word_of(cell)) & columns(0, column_of(cell.x))
  while gaps == 0 {
    invariant every other: Cell {
      if other.y == cell.y and strip_at(other.x) >= strip and other.x <= cell.x {
        @holds(other) or (strip_at(other.x) == strip and has_bit(gaps, column_at(other.x)))
      }
    }

    invariant strip < strip_at(cell.x) or gaps.bit_width() <= column_at(cell.x)

    strip -= 1
    gaps = ~@words.get(word_of(Cell { ..cell, x: left_of(strip) }))
  }

  prove every bit in gaps.bit_width()..64 { not has_bit(gaps, bit) }
  prove @holds(Cell { ..cell, x: 64 * strip + gaps.bit_width() })
  left_of(strip) + gaps.bit_width()
}

inline fn Bitmap.span_end(self, cell: Cell) -> Int {
  proved require @holds(cell)

  claim cell.x < result <= @grid.width
  claim every other: Cell {
    if other.y == cell.y and cell.x <= other.x < result { @holds(other) }
  }

  var strip = strip_of(cell.x)
  var gaps = ~@words.get(word_of(cell)) & columns(column_of(cell.x), tile_side)
  while gaps == 0 {
    invariant every other: Cell {
      if other.y == cell.y and strip_at(other.x) <= strip and other.x >= cell.x {
        @holds(other) or (strip_at(other.x) == strip and has_bit(gaps, column_at(other.x)))
      }
    }

    invariant strip > strip_at(cell.x) or masks.first_set_bit(gaps) > column_at(cell.x)

    prove @holds(Cell { ..cell, x: 64 * strip + 63 })
    strip += 1
    gaps = ~@words.get(word_of(Cell { ..cell, x: left_of(strip) }))
  }

  prove @holds(Cell { ..cell, x: 64 * strip + masks.first_set_bit(gaps) - 1 })
  left_of(strip) + masks.first_set_bit(gaps)
}

// Returns the cells row by row.
pub fn Bitmap.cells(self) -> List<Cell> {
  var cells = List<Cell>(), pieces = @pieces()
  pieces.sort_by_int(piece => first_cell_of(piece.word).y)
  for piece in pieces {
    for_each_cell(first_cell_of(piece.word), piece.cells, cell => cells.push(cell))
  }

  cells
}
