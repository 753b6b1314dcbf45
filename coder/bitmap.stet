// A set of a grid's cells, with one bit for each.
//
// A word holds 64 cells of a row, with the leftmost in its lowest bit. Words are stored in vertical
// strips, so the word below one comes right after it. A small shape then lies in one or two runs of
// adjacent words, which vector instructions handle several rows at a time.
//
// The grid has an empty margin on every side, so code that works near a cell needn't clip.

part proofs/bitmap

import masks
import ./grid { Cell, Grid, Rectangle, value_at }

// The margin has this many rows above and below, and one strip on the left and on the right.
// That's room for the largest disc, rounded out to whole blocks of four rows.
const margin_rows = 36

pub type Shift = Int where 0 <= it < 64

pub type Bitmap {
  pub readonly grid: Grid,
  // How far apart two words are if they're side by side in a row. It's a multiple of four.
  pub readonly stride: u32,
  pub readonly words: List<u64>,
}
  claim @stride == stride_of(@grid) and @words.size == word_count(@grid)
  // The margin is empty.
  claim every cell: Cell {
    if words_have(@grid, @words, cell) { @grid.has(cell) }
  }

// Whether the set has a cell, however far from the grid it is.
pub spec fn Bitmap.holds(self, cell: Cell) -> Bool { words_have(@grid, @words, cell) }

pub spec fn Bitmap.is_empty(self) -> Bool {
  every cell: Cell { not @holds(cell) }
}

pub spec fn Bitmap.is_apart_from(self, other: Bitmap) -> Bool {
  every cell: Cell { not (@holds(cell) and other.holds(cell)) }
}

pub fn Bitmap.empty(grid: Grid) -> Bitmap {
  claim never panics
  claim result.grid == grid
  claim every word in result.words { word == 0 }
  claim every cell: Cell { not result.holds(cell) }

  stride = grid.height.round_up(4) + 2 * margin_rows
  strips = grid.width.ceil_div(64) + 2
  Bitmap { grid, stride: u32(stride), words: List.filled(strips * stride, u64(0)) }
}

pub fn Bitmap.full(grid: Grid) -> Bitmap {
  claim never panics
  claim result.grid == grid
  claim every cell: Cell { result.holds(cell) == grid.has(cell) }

  var bitmap = Bitmap.empty(grid)
  for strip in 0..grid.width.ceil_div(64) {
    invariant bitmap.grid == grid and bitmap.stride == stride_of(grid)
    invariant bitmap.words.size == word_count(grid)
    invariant every cell: Cell {
      bitmap.holds(cell) == (grid.has(cell) and cell.x < 64 * strip)
    }

    top = bitmap.word_of(Cell { x: 64 * strip, y: 0 })
    bitmap.words[top..top + grid.height].fill(columns(0, grid.width - 64 * strip))
  }

  bitmap
}

// Returns the cells that pass a test.
pub fn Bitmap.of<E>(grid: Grid, has: fn(Cell) -> Bool fails E) -> Bitmap fails E {
  claim if succeeds {
    result.grid == grid and every cell: Cell {
      if grid.has(cell) {
        result.holds(cell) == (has(cell) catch _ { false })
      }
    }
  }

  var bitmap = Bitmap.empty(grid)
  for y in 0..grid.height {
    invariant every cell: Cell {
      if grid.has(cell) and cell.y < y {
        bitmap.holds(cell) == (has(cell) catch _ { false })
      }
    }

    for strip in 0..grid.width.ceil_div(64) {
      invariant every cell: Cell {
        if grid.has(cell) and (cell.y < y or (cell.y == y and cell.x >> 6 < strip)) {
          bitmap.holds(cell) == (has(cell) catch _ { false })
        }
      }

      left = 64 * strip
      var bits = u64(0)
      for offset in 0..min(64, grid.width - left) {
        invariant every k in 0..offset {
          has_bit(bits, k) == (has(Cell { x: left + k, y }) catch _ { false })
        }

        invariant every k in offset..64 { not has_bit(bits, k) }

        bits |= u64(Int(has(Cell { x: left + offset, y }))) << offset
      }

      bitmap.words[bitmap.word_of(Cell { x: left, y })] = bits
    }
  }

  bitmap
}

// Returns the cells whose values, which are given row by row, are at least `least`.
pub simd fn Bitmap.at_least(grid: Grid, values: [u16], least: u16) -> Bitmap {
  require values.size == grid.cell_count()

  claim result.grid == grid
  claim every cell: Cell {
    if grid.has(cell) {
      result.has(cell) == (values[cell.y * grid.width + cell.x] >= least)
    }
  }

  layout = Bitmap.empty(grid)
  words = List.filled_by(layout.words.size, word => {
    word_at_least(layout.first_cell_of(word), grid, values, least)
  })

  Bitmap { grid, stride: layout.stride, words }
}

// Gives one value to all the pieces' cells, among values that are row by row.
pub fn Bitmap.set_values(self, edit values: [u16], pieces: [Piece], value: u16) {
  proved require values.size == @grid.cell_count()
  proved require every piece in pieces { 0 <= piece.word < @words.size }
  proved require every cell: Cell {
    if pieces_have(@grid, pieces, cell) { @grid.has(cell) }
  }

  claim never panics
  claim every cell: Cell {
    if @grid.has(cell) {
      value_at(@grid, values, cell)
        == if pieces_have(@grid, pieces, cell) { value } else { value_at(@grid, old values, cell) }
    }
  }

  for piece in pieces { @set_piece_values(edit values, piece, value) }
}

inline fn Bitmap.set_piece_values(self, edit values: [u16], piece: Piece, value: u16) {
  proved require values.size == @grid.cell_count(), 0 <= piece.word < @words.size
  proved require every cell: Cell {
    if word_has(@grid, piece.word, piece.cells, cell) { @grid.has(cell) }
  }

  claim never panics
  claim every cell: Cell {
    if @grid.has(cell) {
      value_at(@grid, values, cell)
        == if word_has(@grid, piece.word, piece.cells, cell) {
          value
        } else {
          value_at(@grid, old values, cell)
        }
    }
  }

  first = @first_cell_of(piece.word)
  var rest = piece.cells
  while rest != 0 {
    decreases rest
    invariant every bit in 0..64 {
      if has_bit(rest, bit) { has_bit(piece.cells, bit) }
    }

    invariant every cell: Cell {
      if @grid.has(cell) {
        value_at(@grid, values, cell)
          == if word_has(@grid, piece.word, piece.cells, cell) and not has_bit(rest, cell.x & 63) {
            value
          } else {
            value_at(@grid, old values, cell)
          }
      }
    }

    next = Cell { ..first, x: first.x + masks.first_set_bit(rest) }
    prove word_has(@grid, piece.word, piece.cells, next)
    values[@grid.index_of(next)] = value
    rest = masks.clear_first_set_bit(rest)
  }
}

inline fn word_at_least(first: Cell, grid: Grid, values: [u16], least: u16) -> u64 {
  require values.size == grid.cell_count()

  if not grid.has(first) { return 0 }
  start = first.y * grid.width + first.x
  if first.x + 64 <= grid.width {
    row = values[start..start + 64]
    masks.bitmask_x64(k => row[k] >= least)
  } else {
    masks.bitmask_x64(k => first.x + k < grid.width and values[start + k] >= least)
  }
}

// The position of the word that has a cell, which may be in the margin.
pub fn Bitmap.word_of(self, cell: Cell) -> Int {
  claim result == word_at(@grid, cell)

  ((cell.x >> 6) + 1) * Int(@stride) + cell.y + margin_rows
}

// The leftmost cell of a word.
pub fn Bitmap.first_cell_of(self, word: Int) -> Cell {
  require 0 <= word < @words.size

  claim never panics
  claim is_stored(@grid, result) and result.x & 63 == 0 and word_at(@grid, result) == word

  Cell { x: (word / Int(@stride) - 1) * 64, y: word % Int(@stride) - margin_rows }
}

pub fn bit_of(cell: Cell) -> u64 { u64(1) << (cell.x & 63) }

pub fn Bitmap.has(self, cell: Cell) -> Bool {
  claim if is_stored(@grid, cell) { result == @holds(cell) }

  (@words[@word_of(cell)] & bit_of(cell)) != 0
}

pub fn Bitmap.add(edit self, cell: Cell) {
  require @grid.has(cell)

  claim every other: Cell { @holds(other) == ((old self).holds(other) or other == cell) }

  @words[@word_of(cell)] |= bit_of(cell)
}

pub fn Bitmap.remove(edit self, cell: Cell) {
  claim every other: Cell {
    if @holds(other) { (old self).holds(other) }
  }

  @remove_bits(@word_of(cell), bit_of(cell))
}

pub fn Bitmap.remove_bits(edit self, word: Int, bits: u64) {
  claim @words == (old @words).with_item_at(word, (old @words)[word] & ~bits)
  claim every cell: Cell {
    @holds(cell) == ((old self).holds(cell) and not word_has(@grid, word, bits, cell))
  }

  @words[word] &= ~bits
}

pub fn Bitmap.remove_pieces(edit self, pieces: [Piece]) {
  proved require every piece in pieces { 0 <= piece.word < @words.size }

  claim never panics
  claim every cell: Cell {
    @holds(cell) == ((old self).holds(cell) and not pieces_have(@grid, pieces, cell))
  }

  for piece in pieces { @remove_bits(piece.word, piece.cells) }
}

// Adds those of a word's `bits` that another set has.
pub fn Bitmap.add_bits(edit self, from: Bitmap, word: Int, bits: u64) {
  require from.grid == @grid

  claim every cell: Cell {
    @holds(cell)
      == ((old self).holds(cell) or (from.holds(cell) and word_has(@grid, word, bits, cell)))
  }

  @words[word] |= from.words[word] & bits
}

// Removes a shape from the words that run down from `top`. Its rows come in blocks of four, and are
// shifted left and then right.
pub inline fn Bitmap.remove_shape(edit self, top: Int, rows: [u64], left: Shift, right: Shift) {
  proved require rows.size % 4 == 0

  claim every cell: Cell {
    @holds(cell) == ((old self).holds(cell) and not shape_has(@grid, top, rows, left, right, cell))
  }

  edit words = @words[top..top + rows.size]
  spec before = words
  var row: Size = 0
  while row + 4 <= rows.size {
    invariant row % 4 == 0 and row <= rows.size
    invariant every k in 0..row { words[k] == before[k] & ~((rows[k] <<% left) >> right) }
    invariant every k in row..rows.size { words[k] == before[k] }

    var block = [u64(0); 4]
    for k in 0..4 {
      block[k] = words[row + k] & ~((rows[row + k] <<% left) >> right)
    }

    for k in 0..4 { words[row + k] = block[k] }
    row += 4
  }
}

pub fn Bitmap.has_any_of(self, word: Int, bits: u64) -> Bool {
  require 0 <= word < @words.size

  claim never panics
  claim result == any cell: Cell { @holds(cell) and word_has(@grid, word, bits, cell) }

  spec first = @first_cell_of(word)
  spec found = Cell { ..first, x: first.x + masks.first_set_bit(@words[word] & bits) }
  prove @words[word] & bits == 0 or (@holds(found) and word_has(@grid, word, bits, found))
  (@words[word] & bits) != 0
}

// Whether the set has any cell of a shape, which is given as it is to `remove_shape`.
pub inline fn Bitmap.has_any_of_shape(
  self,
  top: Int,
  rows: [u64],
  left: Shift,
  right: Shift,
) -> Bool {
  claim if not result and rows.size % 4 == 0 {
    every cell: Cell {
      not (@holds(cell) and shape_has(@grid, top, rows, left, right, cell))
    }
  }

  words = @words[top..top + rows.size]
  var found = [u64(0); 4], row: Size = 0
  while row + 4 <= rows.size {
    invariant row % 4 == 0 and row <= rows.size
    invariant if found[0] | found[1] | found[2] | found[3] == 0 {
      every k in 0..row { words[k] & ((rows[k] <<% left) >> right) == 0 }
    }

    for k in 0..4 {
      found[k] |= words[row + k] & ((rows[row + k] <<% left) >> right)
    }

    row += 4
  }

  var any_found = u64(0)
  for k in 0..4 { any_found |= found[k] }
  any_found != 0
}

pub fn Bitmap.count(self) -> Int { @words.sum(word => word.count_ones()) }

// Whether a cell of the grid shares a side with a cell of the set.
pub spec fn Bitmap.is_beside(self, cell: Cell) -> Bool {
  @grid.has(cell)
    and (@holds(Cell { ..cell, x: cell.x - 1 })
      or @holds(Cell { ..cell, x: cell.x + 1 })
      or @holds(Cell { ..cell, y: cell.y - 1 })
      or @holds(Cell { ..cell, y: cell.y + 1 }))
}

// Returns which cells of a word in the grid share a side with a cell of the set.
pub fn Bitmap.neighbors_of(self, word: Int) -> u64 {
  claim every cell: Cell {
    if @grid.has(cell) and word_at(@grid, cell) == word {
      has_bit(result, cell.x & 63) == @is_beside(cell)
    }
  }

  from_left = (@words[word] <<% 1) | (@words[word - Int(@stride)] >> 63)
  from_right = (@words[word] >> 1) | (@words[word + Int(@stride)] <<% 63)
  from_left | from_right | @words[word - 1] | @words[word + 1]
}

// Returns which of the set's cells in a word share a side with a cell that it doesn't have.
pub fn Bitmap.boundary_of(self, word: Int) -> u64 {
  from_left = (@words[word] <<% 1) | (@words[word - Int(@stride)] >> 63)
  from_right = (@words[word] >> 1) | (@words[word + Int(@stride)] <<% 63)
  @words[word] & ~(from_left & from_right & @words[word - 1] & @words[word + 1])
}

// Some cells of one word.
pub data Piece { word: Int, cells: u64 }

pub spec fn pieces_have(grid: Grid, pieces: [Piece], cell: Cell) -> Bool {
  any piece in pieces { word_has(grid, piece.word, piece.cells, cell) }
}

// Returns the cells that both sets have.
pub fn Bitmap.shared_with(self, other: Bitmap) -> List<Piece> {
  require other.grid == @grid

  claim every piece in result { 0 <= piece.word < @words.size }
  claim every cell: Cell {
    pieces_have(@grid, result, cell) == (@holds(cell) and other.holds(cell))
  }

  matching_pieces(@words, other.words, 0)
}

// Returns the cells that this set has and the other doesn't.
pub fn Bitmap.beyond(self, other: Bitmap) -> List<Piece> {
  require other.grid == @grid

  claim never panics
  claim every piece in result { 0 <= piece.word < @words.size }
  claim every cell: Cell {
    pieces_have(@grid, result, cell) == (@holds(cell) and not other.holds(cell))
  }

  matching_pieces(@words, other.words, u64.max_value())
}

// Few words match, so this tests a block of them at once before it looks at any one.
simd fn matching_pieces(first: [u64], second: [u64], flip: u64) -> List<Piece> {
  require first.size == second.size

  claim never panics
  claim are_matches(result, first, second, flip, first.size)

  var found = List<Piece>(), start: Size = 0
  while start + 16 <= first.size {
    var any_match = u64(0)
    for k in 0..16 {
      invariant if any_match == 0 {
        every at in start..start + k { first[at] & (second[at] ^ flip) == 0 }
      }

      any_match |= first[start + k] & (second[start + k] ^ flip)
    }

    if any_match != 0 {
      add_matches(edit found, first, second, flip, start, start + 16)
    }

    start += 16
  }

  add_matches(edit found, first, second, flip, start, first.size)
  found
}

inline fn add_matches(
  edit found: List<Piece>,
  first: [u64],
  second: [u64],
  flip: u64,
  from: Size,
  to: Size,
) {
  proved require from <= to <= first.size,
    first.size == second.size,
    are_matches(found, first, second, flip, from)

  claim are_matches(found, first, second, flip, to)

  for word in from..to {
    cells = first[word] & (second[word] ^ flip)
    if cells != 0 { found.push(Piece { word, cells }) }
  }
}

pub fn Bitmap.has_any_in(self, box: Rectangle) -> Bool {
  claim if box.fits(@grid) and not result {
    every cell: Cell { not (@holds(cell) and box.has(cell)) }
  }

  for strip in box.left >> 6..(box.right + 63) >> 6 {
    x = 64 * strip
    mask = columns(box.left - x, box.right - x)
    top = @word_of(Cell { x, y: box.top })
    if @words[top..top + box.bottom - box.top].any(word => (word & mask) != 0) { return true }
  }

  false
}

pub fn Bitmap.remove_all_in(edit self, box: Rectangle) {
  require box.fits(@grid)

  claim never panics
  claim every cell: Cell {
    @holds(cell) == ((old self).holds(cell) and not box.has(cell))
  }

  for strip in box.left >> 6..(box.right + 63) >> 6 {
    invariant every cell: Cell {
      @holds(cell) == ((old self).holds(cell) and not (box.has(cell) and cell.x >> 6 < strip))
    }

    x = 64 * strip
    top = @word_of(Cell { x, y: box.top })
    remove_from_each(
      edit @words[top..top + box.bottom - box.top],
      columns(box.left - x, box.right - x),
    )
  }
}

pub fn Bitmap.remove_boxes(edit self, boxes: [Rectangle]) {
  require boxes.all(box => box.fits(@grid))

  claim never panics
  claim every cell: Cell {
    @holds(cell) == ((old self).holds(cell) and not any box in boxes { box.has(cell) })
  }

  for box in boxes { @remove_all_in(box) }
}

inline fn remove_from_each(edit words: [u64], bits: u64) {
  claim every at in 0..words.size { words[at] == (old words)[at] & ~bits }

  for edit word in words { word &= ~bits }
}

// Returns the leftmost cell that the set has in the columns left..right of a row.
pub fn Bitmap.first_in_row(self, y: Int, left: Int, right: Int) -> Cell? {
  require 0 <= y <= @grid.height, -1 <= left < right <= @grid.width + 64

  claim if result is some(cell) { @holds(cell) and cell.y == y and left <= cell.x < right }
  claim if result is none {
    every cell: Cell {
      not (@holds(cell) and cell.y == y and left <= cell.x < right)
    }
  }

  for strip in left >> 6..(right + 63) >> 6 {
    invariant every cell: Cell {
      not (@holds(cell) and cell.y == y and left <= cell.x < right and cell.x >> 6 < strip)
    }

    x = 64 * strip
    found = @words[@word_of(Cell { x, y })] & columns(left - x, right - x)
    if found != 0 { return Cell { x: x + masks.first_set_bit(found), y } }
  }

  none
}

// Returns the unbroken part of a row that has a cell of the set. The margin ends both searches.
pub fn Bitmap.span_around(self, cell: Cell) -> Rectangle {
  proved require @holds(cell)

  claim result.has(cell) and result.top == cell.y and result.bottom == cell.y + 1
  claim result.fits(@grid)
  claim every other: Cell {
    if result.has(other) { @holds(other) }
  }

  Rectangle { left: @span_start(cell), right: @span_end(cell), top: cell.y, bottom: cell.y + 1 }
}

inline fn Bitmap.span_start(self, cell: Cell) -> Int {
  proved require @holds(cell)

  claim 0 <= result <= cell.x
  claim every other: Cell {
    if other.y == cell.y and result <= other.x <= cell.x { @holds(other) }
  }

  var strip = cell.x >> 6
  var gaps = ~@words[@word_of(cell)] & columns(0, cell.x & 63)
  while gaps == 0 {
    invariant every other: Cell {
      if other.y == cell.y and other.x >> 6 >= strip and other.x <= cell.x {
        @holds(other) or (other.x >> 6 == strip and has_bit(gaps, other.x & 63))
      }
    }

    invariant strip < cell.x >> 6 or gaps.bit_width() <= cell.x & 63

    strip -= 1
    gaps = ~@words[@word_of(Cell { ..cell, x: 64 * strip })]
  }

  prove every bit in gaps.bit_width()..64 { not has_bit(gaps, bit) }
  prove @holds(Cell { ..cell, x: 64 * strip + gaps.bit_width() })
  64 * strip + gaps.bit_width()
}

inline fn Bitmap.span_end(self, cell: Cell) -> Int {
  proved require @holds(cell)

  claim cell.x < result <= @grid.width
  claim every other: Cell {
    if other.y == cell.y and cell.x <= other.x < result { @holds(other) }
  }

  var strip = cell.x >> 6
  var gaps = ~@words[@word_of(cell)] & columns(cell.x & 63, 64)
  while gaps == 0 {
    invariant every other: Cell {
      if other.y == cell.y and other.x >> 6 <= strip and other.x >= cell.x {
        @holds(other) or (other.x >> 6 == strip and has_bit(gaps, other.x & 63))
      }
    }

    invariant strip > cell.x >> 6 or masks.first_set_bit(gaps) > cell.x & 63

    prove @holds(Cell { ..cell, x: 64 * strip + 63 })
    strip += 1
    gaps = ~@words[@word_of(Cell { ..cell, x: 64 * strip })]
  }

  prove @holds(Cell { ..cell, x: 64 * strip + masks.first_set_bit(gaps) - 1 })
  64 * strip + masks.first_set_bit(gaps)
}

// Returns the cells row by row.
pub fn Bitmap.cells(self) -> List<Cell> {
  var cells = List<Cell>()
  for y in 0..@grid.height {
    for x in 0..@grid.width by 64 {
      first = Cell { x, y }
      for_each_cell(first, @words[@word_of(first)], cell => cells.push(cell))
    }
  }

  cells
}

// Visits the cell of each set bit of a word, whose leftmost cell is `first`.
pub inline fn for_each_cell(first: Cell, bits: u64, visit: fn(Cell)) {
  var rest = bits
  while rest != 0 {
    visit(Cell { x: first.x + masks.first_set_bit(rest), y: first.y })
    rest = masks.clear_first_set_bit(rest)
  }
}

// Clears the lowest unbroken run of set bits, and returns where it starts and ends.
pub inline fn take_span(edit bits: u64) -> (Int, Int) {
  require bits != 0

  claim 0 <= result.0 < result.1 <= 64
  claim every bit in 0..result.1 { has_bit(old bits, bit) == (bit >= result.0) }
  claim every bit in 0..64 {
    has_bit(bits, bit) == (has_bit(old bits, bit) and bit >= result.1)
  }

  carried = bits +% (bits & (0 -% bits))
  span = (masks.first_set_bit(bits), masks.first_set_bit(carried))
  bits &= carried
  span
}

// The bits of a word that are in from..to. Either end may be outside the word.
pub fn columns(from: Int, to: Int) -> u64 {
  claim every bit in 0..64 { has_bit(result, bit) == (from <= bit < to) } by bits

  bits_below(to) & ~bits_below(from)
}

fn bits_below(end: Int) -> u64 {
  if end >= 64 { u64.max_value() } else { (u64(1) << max(end, 0)) - 1 }
}
