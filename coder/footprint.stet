// Roughly where a fire burned, in 16 bytes, so that a question can pass over it without decoding.
//
// It's the rectangle around the fire, cut into 8 by 8 tiles. The rectangle alone would take in much
// that a slanting fire, or one with a distant spot fire, never came near.

import ./bitmap { Bitmap }
import ./grid { Cell, Grid, Rectangle }

// `tiles` has a bit for each tile, row by row, which is set if any of its cells burned.
pub data Footprint { box: Rectangle, tiles: u64 }

pub fn Footprint.empty() -> Footprint {
  Footprint { box: Rectangle { left: 0, right: 0, top: 0, bottom: 0 }, tiles: 0 }
}

pub fn Footprint.of(burned: Bitmap) -> Footprint {
  box = box_around(burned) else return Footprint.empty()
  var tiles = u64(0)
  for tile in 0..64 {
    cells = cells_of(tile, box)
    if cells.fits(burned.grid) and burned.has_any_in(cells) { tiles |= u64(1) << tile }
  }

  Footprint { box, tiles }
}

pub fn Footprint.fits(self, grid: Grid) -> Bool { @box.fits(grid) or self == Footprint.empty() }

// If this is false, the cell didn't burn.
pub fn Footprint.covers(self, cell: Cell) -> Bool {
  @box.left <= cell.x < @box.right
    and @box.top <= cell.y < @box.bottom
    and ((@tiles >> tile_of(cell, @box)) & 1) == 1
}

// Starts with the whole grid, and moves each side in until it meets a cell of the set.
fn box_around(cells: Bitmap) -> Rectangle? {
  var box = Rectangle { left: 0, right: cells.grid.width, top: 0, bottom: cells.grid.height }
  while not cells.has_any_in(Rectangle { ..box, bottom: box.top + 1 }) {
    box.top += 1
    if box.top == box.bottom { return none }
  }

  while not cells.has_any_in(Rectangle { ..box, top: box.bottom - 1 }) { box.bottom -= 1 }
  while not cells.has_any_in(Rectangle { ..box, right: box.left + 1 }) { box.left += 1 }
  while not cells.has_any_in(Rectangle { ..box, left: box.right - 1 }) { box.right -= 1 }
  box
}

fn tile_of(cell: Cell, box: Rectangle) -> Int {
  8 * eighth_of(cell.y, box.top, box.bottom) + eighth_of(cell.x, box.left, box.right)
}

// A tile has no cells if the box is too narrow or too short to give it any.
fn cells_of(tile: Int, box: Rectangle) -> Rectangle {
  (row, column) = (tile / 8, tile % 8)
  Rectangle {
    left: start_of(column, box.left, box.right),
    right: start_of(column + 1, box.left, box.right),
    top: start_of(row, box.top, box.bottom),
    bottom: start_of(row + 1, box.top, box.bottom),
  }
}

// Which eighth of from..to a position is in.
fn eighth_of(at: Int, from: Int, to: Int) -> Int { 8 * (at - from) / (to - from) }

fn start_of(eighth: Int, from: Int, to: Int) -> Int { from + (eighth * (to - from)).ceil_div(8) }
