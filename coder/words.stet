// A bitmap's words. Only the tiles that have been changed take any memory, or any time to search.
//
// Finding a tile costs more than working on a word. So work on a range of words is cut at each
// tile's end by `end_in_tile`, and finds each tile once.

part proofs/words

import ./grid { Cell, Grid }
import ./piece { Piece, columns }
import ./shape { Overlap, Shape, block_rows }
import ./tiles {
  TileNumber, Tiles, Word, across_and_down, address_of, column_at, end_in_tile, first_cell_of,
  is_stored, row_at, row_of, tile_at, tile_of, tile_side, word_at, word_count, word_in,
}

pub type Tile = [u64; tile_side]

const empty_tile: Tile = [0; tile_side]

pub type Words {
  // At first, the bits that are set are those of this grid's cells, or there are none.
  pub readonly start: Grid?,
  tiles_across: Int = 0,
  tiles_down: Int = 0,
  // What an unchanged tile of that grid has: in the middle, the last row, the last strip, or both.
  unchanged: List<Tile>,
  changed: Tiles<Tile> = Tiles<Tile>.new(),
}
  claim are_starting_tiles(@unchanged, @tiles_across, @tiles_down, @start)

Words is Equal

pub spec fn Words.value(self, word: Int) -> u64 {
  opaque

  if @changed.get(tile_at(word)) is some(tile) {
    tile[row_at(word)]
  } else {
    value_at_start(@start, word)
  }
}

pub fn Words.empty() -> Words {
  claim result.start is none and every word: Int { result.value(word) == 0 }

  Words { start: none, unchanged: [] }
}

pub fn Words.full(grid: Grid) -> Words {
  claim never panics
  claim result.start == grid
  claim every word: Int { result.value(word) == value_at_start(some(grid), word) }

  last = address_of(Cell { x: grid.width - 1, y: grid.height - 1 })
  (columns_left, rows_left) = (last.column + 1, last.row + 1)
  unchanged = [
    filled_tile(tile_side, tile_side),
    filled_tile(tile_side, rows_left),
    filled_tile(columns_left, tile_side),
    filled_tile(columns_left, rows_left),
  ]

  Words {
    start: grid,
    tiles_across: grid.width.ceil_div(tile_side),
    tiles_down: grid.height.ceil_div(tile_side),
    unchanged,
  }
}

fn filled_tile(width: Int, height: Int) -> Tile {
  proved require 1 <= height <= 64

  claim is_filled(result, width, height)

  var tile = empty_tile
  tile[..height].fill(columns(0, width))
  tile
}

pub inline fn Words.tile(self, number: Int) -> read Tile {
  claim never panics
  claim every word: Int {
    if tile_at(word) == number { result[row_at(word)] == @value(word) }
  }

  if @changed.get(number) is some(tile) { tile } else { @unchanged_tile(number) }
}

inline fn Words.unchanged_tile(self, number: Int) -> read Tile {
  claim never panics
  claim every word: Int {
    if tile_at(word) == number { result[row_at(word)] == value_at_start(@start, word) }
  }

  (across, down) = across_and_down(number)
  if not (1 <= across <= @tiles_across and 1 <= down <= @tiles_down) { return empty_tile }
  @unchanged[2 * Int(across == @tiles_across) + Int(down == @tiles_down)]
}

// Returns a tile to change. The first time, that's a copy of what it started as.
fn Words.own_tile(edit self, number: TileNumber) -> edit Tile {
  if edit @changed.get(number) is some(tile) { return tile }
  @copy_tile(number)
  @changed.get(number) else panic("the tile was just copied")
}

fn Words.copy_tile(edit self, number: TileNumber) {
  proved require @changed.get(number) is none

  claim never panics
  claim @changed.get(number) is not none
  claim every word: Int { @value(word) == (old self).value(word) }

  @changed.put(number, @unchanged_tile(number))
}

pub inline fn Words.get(self, word: Int) -> u64 {
  claim never panics
  claim result == @value(word)

  @tile(tile_of(word))[row_of(word)]
}

// Returns a word, between the ones above and below it. That usually finds just one tile.
pub inline fn Words.get_three(self, word: Int) -> (u64, u64, u64) {
  claim result == (@value(word - 1), @value(word), @value(word + 1))

  row = row_of(word)
  if row == 0 or row == tile_side - 1 { return (@get(word - 1), @get(word), @get(word + 1)) }

  tile = @tile(tile_of(word))
  (tile[row - 1], tile[row], tile[row + 1])
}

// Adding no bits takes no memory. So sets that start empty and only grow are equal if their bits
// are.
pub inline fn Words.add(edit self, word: Word, bits: u64) {
  claim never panics
  claim every other: Int {
    @value(other) == (old self).value(other) | (if other == word { bits } else { 0 })
  }

  if bits != 0 { @own_tile(tile_of(word))[row_of(word)] |= bits }
}

pub inline fn Words.remove(edit self, word: Word, bits: u64) {
  claim never panics
  claim every other: Int {
    @value(other) == (old self).value(other) & ~(if other == word { bits } else { 0 })
  }

  @own_tile(tile_of(word))[row_of(word)] &= ~bits
}

// Removes some bits from each of the words in from..to.
pub inline fn Words.remove_each(edit self, from: Int, to: Int, bits_of: fn(Int) -> u64) {
  claim every word: Int {
    @value(word)
      == if from <= word < to {
        (old self).value(word) & ~bits_of(word)
      } else {
        (old self).value(word)
      }
  }

  var start = from
  while start < to {
    decreases to - start
    invariant from <= start and (start <= to or start == from)
    invariant every word: Int {
      @value(word)
        == if from <= word < start {
          (old self).value(word) & ~bits_of(word)
        } else {
          (old self).value(word)
        }
    }

    end = end_in_tile(start, to)
    remove_in_tile(edit @own_tile(tile_of(start)), start, end, bits_of)
    start = end
  }
}

// This is apart from `remove_each` so that its loop's proof is about one tile alone.
inline fn remove_in_tile(edit tile: Tile, from: Int, to: Int, bits_of: fn(Int) -> u64) {
  proved require from < to and tile_at(to - 1) == tile_at(from)

  claim every word: Int {
    if tile_at(word) == tile_at(from) {
      tile[row_at(word)]
        == if from <= word < to {
          (old tile)[row_at(word)] & ~bits_of(word)
        } else {
          (old tile)[row_at(word)]
        }
    }
  }

  for next in from..to {
    invariant every word: Int {
      if tile_at(word) == tile_at(from) {
        tile[row_at(word)]
          == if from <= word < next {
            (old tile)[row_at(word)] & ~bits_of(word)
          } else {
            (old tile)[row_at(word)]
          }
      }
    }

    tile[row_of(next)] &= ~bits_of(next)
  }
}

// Returns the words in from..to, which are all in one tile.
inline fn Words.range_in_tile(self, from: Int, to: Int) -> [u64] {
  proved require from < to and tile_at(to - 1) == tile_at(from)

  claim result.size == to - from and every word in from..to { result[word - from] == @value(word) }

  @tile(tile_of(from))[row_of(from)..row_of(from) + to - from]
}

// Whether any of the words in from..to has any of the bits.
pub inline fn Words.have_any(self, from: Int, to: Int, bits: u64) -> Bool {
  claim result or every word in from..to { @value(word) & bits == 0 }

  var start = from
  while start < to {
    end = end_in_tile(start, to)
    if @range_in_tile(start, end).any(word => (word & bits) != 0) { return true }
    start = end
  }

  false
}

// This does what `remove_each` would, but a block at a time, since painting discs has to be fast.
pub inline fn Words.remove_shape(edit self, shape: Shape) {
  claim every word: Int {
    @value(word) == (old self).value(word) & ~shape.bits_at(word)
  }

  // Most shapes are in one tile, and testing at the loop's end saves them a test.
  var start = shape.top
  loop {
    decreases shape.top + shape.rows.size - start
    invariant shape.top <= start <= shape.top + shape.rows.size and start % 4 == 0
    invariant @has_lost(old self, shape, start)

    end = end_in_tile(start, shape.bottom())
    @remove_part(shape.part(start, end))
    if end == shape.bottom() { break }
    start = end
  }
}

// This and the next two are apart for the proof's sake. They have the claim for all the words, for
// one tile and for a slice of it.
inline fn Words.remove_part(edit self, part: Shape) {
  proved require row_at(part.top) + part.rows.size <= 64

  claim every word: Int { @value(word) == (old self).value(word) & ~part.bits_at(word) }

  remove_part_in_tile(edit @own_tile(tile_of(part.top)), part)
}

inline fn remove_part_in_tile(edit tile: Tile, part: Shape) {
  proved require row_at(part.top) + part.rows.size <= 64

  claim every word: Int {
    if tile_at(word) == tile_at(part.top) {
      tile[row_at(word)] == (old tile)[row_at(word)] & ~part.bits_at(word)
    } else {
      part.bits_at(word) == 0
    }
  }

  remove_rows(edit tile[row_of(part.top)..row_of(part.top) + part.rows.size], part)
}

inline fn remove_rows(edit words: [u64], shape: Shape) {
  proved require words.size == shape.rows.size

  claim every k in 0..words.size { words[k] == (old words)[k] & ~shape.bits_at(shape.top + k) }

  var row: Size = 0
  while row + block_rows <= shape.rows.size {
    invariant row % 4 == 0 and row <= shape.rows.size

    for k in 0..block_rows { words[row + k] &= ~shape.row(row + k) }
    row += block_rows
  }
}

// Says which of two shapes have any of the words' bits. It's much quicker to ask of both at once,
// since that finds each tile and loads each word once.
pub inline fn Words.overlap(self, outer: Shape, inner: Shape) -> Overlap {
  proved require inner.is_placed_like(outer)

  claim result.outer or @misses(outer, outer.rows.size)
  claim result.inner or @misses(inner, inner.rows.size)

  // What's found is gathered in a vector, which is only tested at the end.
  var in_outer = [u64(0); block_rows], in_inner = [u64(0); block_rows], row: Size = 0
  while row + block_rows <= outer.rows.size {
    invariant has_any_bit(in_outer) or @misses(outer, row)
    invariant has_any_bit(in_inner) or @misses(inner, row)

    spec number = tile_at(outer.top + row)
    tile = @tile(tile_of(outer.top + row))
    end = end_in_tile(outer.top + row, outer.bottom()) - outer.top
    loop {
      invariant row % 4 == 0 and row + 4 <= outer.rows.size and tile_at(outer.top + row) == number
      invariant has_any_bit(in_outer) or @misses(outer, row)
      invariant has_any_bit(in_inner) or @misses(inner, row)

      at = row_of(outer.top + row)
      for k in 0..block_rows {
        in_outer[k] |= tile[at + k] & outer.row(row + k)
        in_inner[k] |= tile[at + k] & inner.row(row + k)
      }

      row += block_rows
      if row + block_rows > end { break }
    }
  }

  Overlap { outer: has_any_bit(in_outer), inner: has_any_bit(in_inner) }
}

inline fn has_any_bit(block: [u64; block_rows]) -> Bool {
  var all = u64(0)
  for k in 0..block_rows { all |= block[k] }
  all != 0
}

// A search is for the bits of some words that some others have too, or else for those that they
// lack. The others' bits are first XORed with `flip`, so one loop with no branch serves both.
pub table Search | flip: u64 {
  shared         | 0
  beyond         | u64.max_value()
}

// Returns the bits that both have, in order.
pub fn Words.shared_with(self, other: Words) -> List<Piece> {
  claim never panics
  claim are_matches(result, self, other, :shared)
  claim every word: Word {
    if @is_within_start(word) { is_found(result, self, other, :shared, word) }
  }

  matching_pieces(self, other, :shared, @tiles_with_bits())
}

// Returns the bits that these have and the others don't, in order. If the others started with a
// grid's cells, these mustn't have any outside it.
pub fn Words.beyond(self, other: Words) -> List<Piece> {
  claim never panics
  claim are_matches(result, self, other, :beyond)
  claim every word: Word {
    if @is_within_start(word)
        and (other.start is none or @value(word) & ~value_at_start(other.start, word) == 0) {
      is_found(result, self, other, :beyond, word)
    }
  }

  numbers = if other.start is none { @tiles_with_bits() } else { other.changed.numbers() }
  matching_pieces(self, other, :beyond, numbers)
}

// Returns, in order, some tiles that have all the bits that are set within the grid.
fn Words.tiles_with_bits(self) -> List<TileNumber> {
  claim never panics
  claim every word: Word {
    if @is_within_start(word) and @value(word) != 0 { result.has(tile_at(word)) }
  }

  if @start is some(grid) { tiles.covering(grid) } else { @changed.numbers() }
}

// Searches just the given tiles.
simd fn matching_pieces(
  first: Words,
  second: Words,
  search: Search,
  numbers: [TileNumber],
) -> List<Piece> {
  claim never panics
  claim are_matches(result, first, second, search)
  claim every word: Int {
    (every number in numbers { number != tile_at(word) })
      or is_found(result, first, second, search, word)
  }

  var found = List<Piece>()
  for number in numbers { add_matches(edit found, first, second, search, number) }

  found
}

// Few words match, so this tests a quarter of the tile at once before it looks at any one.
inline fn add_matches(
  edit found: List<Piece>,
  first: Words,
  second: Words,
  search: Search,
  number: TileNumber,
) {
  proved require are_matches(found, first, second, search)

  claim are_matches(found, first, second, search) and (old found).is_prefix_of(found)
  claim every word: Int {
    tile_at(word) != number or is_found(found, first, second, search, word)
  }

  ours = first.tile(number)
  theirs = second.tile(number)
  for quarter in 0..4 {
    invariant are_matches(found, first, second, search) and (old found).is_prefix_of(found)

    var any_match = u64(0)
    for k in 0..16 {
      invariant if any_match == 0 {
        every word in 64 * number + 16 * quarter..64 * number + 16 * quarter + k {
          matching_bits(first, second, search, word) == 0
        }
      }

      any_match |= ours[16 * quarter + k] & (theirs[16 * quarter + k] ^ search.flip)
    }

    if any_match == 0 { continue }
    for row in 16 * quarter..16 * quarter + 16 {
      invariant every word in 64 * number..64 * number + row {
        is_found(found, first, second, search, word)
      }

      cells = ours[row] & (theirs[row] ^ search.flip)
      prove cells == matching_bits(first, second, search, 64 * number + row)
      if cells != 0 { found.push(Piece { word: word_in(number, row), cells }) }
    }
  }
}
