// A number for each cell of a grid. They start at 0, and only the tiles where one is set take
// memory.

import masks
import ./bitmap { Bitmap }
import ./grid { Cell, Grid }
import ./piece { Piece, bit_of, pieces_have, word_has }
import ./tiles {
  Tiles, address_of, column_at, is_stored, row_at, row_of, tile_at, tile_of, tile_side, word_at,
  word_in, word_of,
}

// A tile's numbers, row by row.
pub type RasterTile = [[u16; tile_side]; tile_side]

pub type Raster { pub readonly grid: Grid, pub readonly tiles: Tiles<RasterTile> }
  claim every cell: Cell { value_in(@tiles, cell) == 0 or @grid.has(cell) }

pub spec fn Raster.value(self, cell: Cell) -> Int { value_in(@tiles, cell) }

spec fn value_in(values: Tiles<RasterTile>, cell: Cell) -> Int {
  opaque

  claim 0 <= result <= 65_535

  if not is_stored(cell) { return 0 }
  tile = values.get(tile_at(word_at(cell))) else return 0
  tile[row_at(word_at(cell))][column_at(cell.x)]
}

pub fn Raster.new(grid: Grid) -> Raster {
  claim result.grid == grid and every cell: Cell { result.value(cell) == 0 }

  Raster { grid, tiles: Tiles.new() }
}

pub inline fn Raster.get(self, cell: Cell) -> u16 {
  require @grid.has(cell)

  claim never panics
  claim result == @value(cell)

  address = address_of(cell)
  tile = @tiles.get(address.tile) else return 0
  tile[address.row][address.column]
}

pub fn Raster.set(edit self, cell: Cell, value: u16) {
  require @grid.has(cell)

  claim never panics
  claim every other: Cell {
    @value(other) == if other == cell { value } else { (old self).value(other) }
  }

  @set_piece(Piece { word: word_of(cell), cells: bit_of(cell) }, value)
}

// Gives one value to all the pieces' cells.
pub simd fn Raster.set_pieces(edit self, pieces: [Piece], value: u16) {
  proved require every cell: Cell {
    if pieces_have(pieces, cell) { @grid.has(cell) }
  }

  claim never panics
  claim every cell: Cell {
    @value(cell) == if pieces_have(pieces, cell) { value } else { (old self).value(cell) }
  }

  for piece in pieces { @set_piece(piece, value) }
}

inline fn Raster.set_piece(edit self, piece: Piece, value: u16) {
  proved require every cell: Cell {
    if word_has(piece.word, piece.cells, cell) { @grid.has(cell) }
  }

  claim never panics
  claim every cell: Cell {
    @value(cell)
      == if word_has(piece.word, piece.cells, cell) { value } else { (old self).value(cell) }
  }

  edit tile = @tiles.get_or_put(tile_of(piece.word), () => [[0; tile_side]; tile_side])
  set_in_row(edit tile[row_of(piece.word)], piece.cells, value)
}

inline fn set_in_row(edit row: [u16; tile_side], bits: u64, value: u16) {
  claim never panics
  claim every x in 0..64 {
    row[x] == if has_bit(bits, x) { value } else { (old row)[x] }
  }

  // A quarter of the row is one vector.
  for quarter in 0..4 {
    cells = u16.wrap(bits >> (16 * quarter))
    var block = [u16(0); 16]
    for k in 0..16 {
      block[k] = if (cells & (u16(1) << k)) != 0 { value } else { row[16 * quarter + k] }
    }

    for k in 0..16 { row[16 * quarter + k] = block[k] }
  }
}

// Returns the cells whose values are at least `least`.
pub simd fn Raster.at_least(self, least: u16) -> Bitmap {
  require least > 0

  claim never panics
  claim result.grid == @grid
  claim every cell: Cell { result.holds(cell) == (@value(cell) >= least) }

  var cells = Bitmap.empty(@grid)
  numbers = @tiles.numbers()
  for done, number in numbers {
    invariant every cell: Cell {
      cells.holds(cell)
        == (@value(cell) >= least
          and any earlier in numbers[..done] { earlier == tile_at(word_at(cell)) })
    }

    spec before = cells
    tile = @tiles.get(number) else panic("the tile was listed")
    for down, row in tile {
      invariant every cell: Cell {
        cells.holds(cell)
          == (before.holds(cell)
            or (@value(cell) >= least and 64 * number <= word_at(cell) < 64 * number + down))
      }

      cells.add_piece(Piece {
        word: word_in(number, down),
        cells: masks.bitmask_x64(k => row[k] >= least),
      })
    }
  }

  cells
}
