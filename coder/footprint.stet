// Roughly where a fire burned, in 16 bytes, so that a question can pass over it without decoding.
//
// It's the rectangle around the fire, cut into 8 by 8 tiles. The rectangle alone would take in much
// that a slanting fire, or one with a distant spot fire, never came near.

import ./bitmap { Bitmap }
import ./grid { Cell, Grid, Rectangle }

// `tiles` has a bit for each tile, row by row, which is set if any of its cells burned.
pub data Footprint { box: Rectangle, tiles: u64 }

// Whether the cell is in a tile that's set.
pub spec fn Footprint.holds(self, cell: Cell) -> Bool {
  @box.has(cell) and has_bit(@tiles, tile_at(cell, @box))
}

// FORMAT.md's number for the tile that a cell is in.
spec fn tile_at(cell: Cell, box: Rectangle) -> Int {
  opaque

  claim 0 <= result < 64

  if not box.has(cell) { return 0 }
  row = 8 * (cell.y - box.top) / (box.bottom - box.top)
  column = 8 * (cell.x - box.left) / (box.right - box.left)
  8 * row + column
}

pub fn Footprint.empty() -> Footprint {
  Footprint { box: Rectangle { left: 0, right: 0, top: 0, bottom: 0 }, tiles: 0 }
}

pub fn Footprint.of(burned: Bitmap) -> Footprint {
  claim result.fits(burned.grid)
  claim every cell: Cell {
    if burned.holds(cell) { result.holds(cell) }
  }

  box = box_around(burned)
  prove every cell: Cell {
    if box.has(cell) { is_in_tile(cell, tile_at(cell, box), box, burned.grid) }
  } by {
    cell_is_in_its_tile(cell, box, burned.grid)
  }

  var tiles = u64(0)
  for tile in 0..64 {
    invariant every cell: Cell {
      if burned.holds(cell) and tile_at(cell, box) < tile { has_bit(tiles, tile_at(cell, box)) }
    }

    cells = cells_of(tile, box)
    if cells.fits(burned.grid) and burned.has_any_in(cells) { tiles |= u64(1) << tile }
  }

  if tiles == 0 { Footprint.empty() } else { Footprint { box, tiles } }
}

pub fn Footprint.fits(self, grid: Grid) -> Bool { @box.fits(grid) or self == Footprint.empty() }

// If this is false, the cell didn't burn.
pub fn Footprint.covers(self, cell: Cell) -> Bool {
  claim result == @holds(cell)

  @box.left <= cell.x < @box.right
    and @box.top <= cell.y < @box.bottom
    and ((@tiles >> tile_of(cell, @box)) & 1) == 1
}

// Starts with the whole grid, and moves each side in until it meets the set or one cell is left.
fn box_around(cells: Bitmap) -> Rectangle {
  claim is_around(result, cells)

  var left = 0, right: Int = cells.grid.width, top = 0, bottom: Int = cells.grid.height
  while top + 1 < bottom and not cells.has_any_in(Rectangle { left, right, top, bottom: top + 1 }) {
    top += 1
  }

  while top + 1 < bottom
      and not cells.has_any_in(Rectangle { left, right, top: bottom - 1, bottom }) {
    bottom -= 1
  }

  while left + 1 < right
      and not cells.has_any_in(Rectangle { left, right: left + 1, top, bottom }) {
    left += 1
  }

  while left + 1 < right
      and not cells.has_any_in(Rectangle { left: right - 1, right, top, bottom }) {
    right -= 1
  }

  Rectangle { left, right, top, bottom }
}

spec fn is_around(box: Rectangle, cells: Bitmap) -> Bool {
  box.fits(cells.grid) and every cell: Cell {
    if cells.holds(cell) { box.has(cell) }
  }
}

fn tile_of(cell: Cell, box: Rectangle) -> Int {
  claim if box.has(cell) { result == tile_at(cell, box) }

  8 * eighth_of(cell.y, box.top, box.bottom) + eighth_of(cell.x, box.left, box.right)
}

// A tile has no cells if the box is too narrow or too short to give it any.
fn cells_of(tile: Int, box: Rectangle) -> Rectangle {
  (row, column) = (tile / 8, tile % 8)
  Rectangle {
    left: start_of(column, box.left, box.right),
    right: start_of(column + 1, box.left, box.right),
    top: start_of(row, box.top, box.bottom),
    bottom: start_of(row + 1, box.top, box.bottom),
  }
}

// Which eighth of from..to a position is in.
fn eighth_of(at: Int, from: Int, to: Int) -> Int { 8 * (at - from) / (to - from) }

fn start_of(eighth: Int, from: Int, to: Int) -> Int { from + (eighth * (to - from)).ceil_div(8) }

spec fn is_in_tile(cell: Cell, tile: Int, box: Rectangle, grid: Grid) -> Bool {
  0 <= tile < 64 and cells_of(tile, box).has(cell) and cells_of(tile, box).fits(grid)
}

proof fn cell_is_in_its_tile(cell: Cell, box: Rectangle, grid: Grid) {
  require box.fits(grid), box.has(cell)

  claim is_in_tile(cell, tile_at(cell, box), box, grid)
}
