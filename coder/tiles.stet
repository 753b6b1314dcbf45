// How a grid is cut into tiles, and a table that keeps something for just some of them.
//
// A *strip* is 64 columns of the grid, from top to bottom. A *word* is one row of a strip, and a
// *tile* is 64 words of a strip, so it's square. Within its tile, a cell has a *row*, which says
// which word it's in, and a *column*, which says which bit.
//
// Words and tiles are numbered down each strip in turn, so the word below one comes right after it.
// The numbers are the same on every grid. They leave a margin of one tile all around, so code that
// works near a cell needn't clip.

import ./grid { Cell, Grid, Rectangle }

// A tile is as wide as a u64 has bits.
const side_bits = 6
pub const tile_side = 1 << side_bits

// That's enough for the tallest grid and its margin. It's a power of two so that finding a tile
// takes no division.
const strip_bits = 11
const tiles_in_strip = 1 << strip_bits

// How far apart two words are if they're side by side in a row.
pub const stride = tiles_in_strip * tile_side

const strip_count = 65_536 / tile_side + 2
pub const word_count = strip_count * stride

pub type Word = Int where 0 <= it < word_count
pub type TileNumber = Int where 0 <= it < word_count / tile_side

// The claims state the layout in these terms, apart from the code below. So `word_at` is for
// claims, `word_of` is for code, and likewise for the others.

// Whether a cell is in a word. Those of any grid and its margin are.
pub spec fn is_stored(cell: Cell) -> Bool { -64 <= cell.x < 65_600 and -64 <= cell.y < stride - 64 }

pub spec fn strip_at(x: Int) -> Int { x >> 6 }

pub spec fn column_at(x: Int) -> Int { x & 63 }

pub spec fn word_at(cell: Cell) -> Int { (strip_at(cell.x) + 1) * stride + cell.y + 64 }

pub spec fn tile_at(word: Int) -> Int { word >> 6 }

pub spec fn row_at(word: Int) -> Int { word & 63 }

// The grid's first strip is 0, and the margin on its left is -1.
pub inline fn strip_of(x: Int) -> Int { x >> side_bits }

// The first strip that has none of the columns before `right`.
pub inline fn strip_beyond(right: Int) -> Int { strip_of(right + (tile_side - 1)) }

// The x of a strip's first column.
pub inline fn left_of(strip: Int) -> Int { strip * tile_side }

pub inline fn column_of(x: Int) -> Int { x & (tile_side - 1) }

pub inline fn word_of(cell: Cell) -> Int {
  claim result == word_at(cell)

  (strip_of(cell.x) + 1) * stride + cell.y + tile_side
}

// The leftmost cell of a word.
pub inline fn first_cell_of(word: Word) -> Cell {
  claim never panics
  claim is_stored(result) and column_at(result.x) == 0 and word_at(result) == word

  Cell { x: left_of(word / stride - 1), y: word % stride - tile_side }
}

pub inline fn tile_of(word: Int) -> Int { word >> side_bits }

pub inline fn row_of(word: Int) -> Int { word & (tile_side - 1) }

// The word that's in a row of a tile.
pub inline fn word_in(tile: Int, row: Int) -> Int { tile * tile_side + row }

// Cuts the words from..to at the end of their first tile, and returns where that part ends.
pub inline fn end_in_tile(from: Int, to: Int) -> Int { min(to, word_in(tile_of(from) + 1, 0)) }

// How many tiles across and down a tile is, counting the margin. So the grid's first is at (1, 1).
pub inline fn across_and_down(tile: Int) -> (Int, Int) {
  (tile >> strip_bits, tile & (tiles_in_strip - 1))
}

inline fn tile_numbered(across: Int, down: Int) -> Int { across * tiles_in_strip + down }

// Where a cell is kept.
pub data Address { tile: Int, row: Int, column: Int }

pub inline fn address_of(cell: Cell) -> Address {
  // Going by y gives the same row as `row_of`, and needn't wait for the word to be worked out.
  Address { tile: tile_of(word_of(cell)), row: cell.y & (tile_side - 1), column: column_of(cell.x) }
}

// The top left cell of the tile that a cell is in.
pub inline fn corner_of(cell: Cell) -> Cell {
  Cell { x: cell.x & -tile_side, y: cell.y & -tile_side }
}

// The columns and rows that a box has in the tile with this corner.
pub inline fn part_in_tile(box: Rectangle, corner: Cell) -> Rectangle {
  Rectangle {
    left: max(box.left - corner.x, 0),
    right: min(box.right - corner.x, tile_side),
    top: max(box.top - corner.y, 0),
    bottom: min(box.bottom - corner.y, tile_side),
  }
}

// Returns the tiles that have a grid's cells, in order.
pub fn covering(grid: Grid) -> List<TileNumber> {
  claim never panics
  claim every word: Word {
    if grid.has(first_cell_of(word)) { result.has(tile_at(word)) }
  }

  var numbers = List<TileNumber>()
  (last_across, last_down) = (grid.width.ceil_div(tile_side), grid.height.ceil_div(tile_side))
  for across in 1..last_across + 1 {
    invariant every number: TileNumber {
      if 1 <= number / tiles_in_strip < across and 1 <= number % tiles_in_strip <= last_down {
        numbers.has(number)
      }
    }

    for down in 1..last_down + 1 { numbers.push(tile_numbered(across, down)) }
  }

  numbers
}

// A value for each of some tiles. A strip's list stops at its last tile that has one, so tables
// with the same values are equal, however they were made.
pub type Tiles<T: Owned> { strips: List<List<Box<T>?>> }
  claim @strips.size <= strip_count and every strip in @strips { strip.size <= tiles_in_strip }

Tiles is Equal

pub fn Tiles.new() -> Tiles<T> { Tiles { strips: [] } }

pub fn Tiles.get(self, number: Int) -> edit T? {
  (across, down) = across_and_down(number)
  if edit (try (try @strips.get(across)).get(down)) is some(tile) { tile } else { none }
}

pub fn Tiles.put(edit self, number: TileNumber, take value: T) {
  claim never panics
  claim identical(@get(number), some(old value))
  claim every other: Int {
    other == number or identical(@get(other), (old self).get(other))
  }

  (across, down) = across_and_down(number)
  while @strips.size <= across { @strips.push([]) }
  edit strip = @strips[across]
  while strip.size <= down { strip.push(none) }
  strip[down] = Box.of(value)
}

pub fn Tiles.get_or_put(edit self, number: TileNumber, make: fn() -> T) -> edit T {
  if edit @get(number) is some(tile) { return tile }
  @put(number, make())
  @get(number) else panic("the tile was just put")
}

// Returns the tiles that have a value, in order.
pub fn Tiles.numbers(self) -> List<TileNumber> {
  claim never panics
  claim every number in result { @get(number) is not none }
  claim every number: Int {
    @get(number) is none or any found in result { found == number }
  }

  claim every later in 0..result.size {
    every earlier in 0..later { result[earlier] < result[later] }
  }

  var numbers = List<TileNumber>()
  for across, strip in @strips {
    for down, tile in strip {
      invariant @lists(numbers, across * tiles_in_strip + down)

      if tile is not none { numbers.push(tile_numbered(across, down)) }
    }
  }

  numbers
}

// Whether these are the tiles before `end` that have a value, in order.
spec fn Tiles.lists(self, numbers: [TileNumber], end: Int) -> Bool {
  (every number in numbers { number < end and @get(number) is not none })
    and (every number: Int {
      number >= end or @get(number) is none or any found in numbers { found == number }
    })
    and every later in 0..numbers.size {
      every earlier in 0..later { numbers[earlier] < numbers[later] }
    }
}
