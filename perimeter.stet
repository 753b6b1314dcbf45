// Stores a growing fire's hourly outlines in very little space.

pub module

part area

import ./coder/bitmap { Bitmap }
import ./coder/grid as grids

pub type Side = grids.Side

pub type Grid = grids.Grid
pub type Cell = grids.Cell

// A call that fails with one of these changes nothing.
pub type InputError = outside_grid(Cell)

InputError is Shown {
  fn text(self) -> Text {
    match self {
      :outside_grid(cell) => "the cell ({cell.x}, {cell.y}) is outside the grid"
    }
  }
}
