// Keeps something for just those parts of a grid that a fire has reached.
//
// A word is 64 cells of a row. Words are numbered down vertical strips, so the word below one comes
// right after it, and each 64 of them are a square tile. The numbers are the same on every grid.
// They leave a margin of one tile all around, so code that works near a cell needn't clip.

import ./grid { Cell, Grid }

// How far apart two words are if they're side by side in a row.
pub const stride = 1 << 17

const tiles_in_strip = stride / 64
const strip_count = 65_536 / 64 + 2
pub const word_count = strip_count * stride

pub type Word = Int where 0 <= it < word_count
pub type TileNumber = Int where 0 <= it < word_count / 64

// Whether a cell is in a word. Those of any grid and its margin are.
pub spec fn is_stored(cell: Cell) -> Bool { -64 <= cell.x < 65_600 and -64 <= cell.y < stride - 64 }

pub spec fn word_at(cell: Cell) -> Int { ((cell.x >> 6) + 1) * stride + cell.y + 64 }

pub inline fn word_of(cell: Cell) -> Int {
  claim result == word_at(cell)

  ((cell.x >> 6) + 1) * stride + cell.y + 64
}

// The leftmost cell of a word.
pub inline fn first_cell_of(word: Word) -> Cell {
  claim never panics
  claim is_stored(result) and result.x & 63 == 0 and word_at(result) == word

  Cell { x: (word / stride - 1) * 64, y: word % stride - 64 }
}

// Returns the tiles that have a grid's cells, in order.
pub fn covering(grid: Grid) -> List<TileNumber> {
  claim never panics
  claim every word: Word {
    if grid.has(first_cell_of(word)) { result.has(word >> 6) }
  }

  var numbers = List<TileNumber>()
  (last_across, last_down) = (grid.width.ceil_div(64), grid.height.ceil_div(64))
  for across in 1..last_across + 1 {
    invariant every number: TileNumber {
      if 1 <= number >> 11 < across and 1 <= number & 2047 <= last_down { numbers.has(number) }
    }

    for down in 1..last_down + 1 { numbers.push(across * tiles_in_strip + down) }
  }

  numbers
}

// A value for each of some tiles. A strip's list stops at its last tile that has one, so tables
// with the same values are equal, however they were made.
pub type Tiles<T: Owned> { strips: List<List<Box<T>?>> }
  claim @strips.size <= strip_count and every strip in @strips { strip.size <= tiles_in_strip }

Tiles is Equal

pub fn Tiles.new() -> Tiles<T> { Tiles { strips: [] } }

pub fn Tiles.get(self, number: Int) -> edit T? {
  if edit (try (try @strips.get(number >> 11)).get(number & 2047)) is some(tile) {
    tile
  } else {
    none
  }
}

pub fn Tiles.put(edit self, number: TileNumber, take value: T) {
  claim never panics
  claim identical(@get(number), some(old value))
  claim every other: Int {
    other == number or identical(@get(other), (old self).get(other))
  }

  (across, down) = (number >> 11, number & 2047)
  while @strips.size <= across { @strips.push([]) }
  edit strip = @strips[across]
  while strip.size <= down { strip.push(none) }
  strip[down] = Box.of(value)
}

pub fn Tiles.get_or_put(edit self, number: TileNumber, make: fn() -> T) -> edit T {
  if edit @get(number) is some(tile) { return tile }
  @put(number, make())
  @get(number) else panic("the tile was just put")
}

// Returns the tiles that have a value, in order.
pub fn Tiles.numbers(self) -> List<TileNumber> {
  claim never panics
  claim every number in result { @get(number) is not none }
  claim every number: Int {
    @get(number) is none or any found in result { found == number }
  }

  claim every later in 0..result.size {
    every earlier in 0..later { result[earlier] < result[later] }
  }

  var numbers = List<TileNumber>()
  for across, strip in @strips {
    for down, tile in strip {
      invariant @lists(numbers, across * tiles_in_strip + down)

      if tile is not none { numbers.push(across * tiles_in_strip + down) }
    }
  }

  numbers
}

// Whether these are the tiles before `end` that have a value, in order.
spec fn Tiles.lists(self, numbers: [TileNumber], end: Int) -> Bool {
  (every number in numbers { number < end and @get(number) is not none })
    and (every number: Int {
      number >= end or @get(number) is none or any found in numbers { found == number }
    })
    and every later in 0..numbers.size {
      every earlier in 0..later { numbers[earlier] < numbers[later] }
    }
}
