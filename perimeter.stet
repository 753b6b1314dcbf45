// Stores a growing fire's hourly outlines in very little space.

pub module

part area, encoder, history, truth
part catalog, catalog_error, catalog_file, entry, merge, risk, risk_map, totals
part proofs/catalog_file, proofs/encoder, proofs/history, proofs/risk

import crc
import cursor { Cursor }
import system
import cursor/low_bits { Writer }
import ./coder/bitmap { Bitmap }
import ./coder/bits { Malformed, Reader, is_padding, written }
import ./coder/canvas { Canvas }
import ./coder/envelope { Header, HourCount, max_hours }
import ./coder/footprint { Footprint }
import ./coder/format { Change, all_corrections_bits, corrections_fit }
import ./coder/grid as grids { Rectangle, is_near }
import ./coder/homes { Correction, Homes }
import ./coder/true_fire { Growth, TrueFire, growth_has }
import ./coder/painter { Painter }
import ./coder/raster { Raster, RasterTile }
import ./coder/story as stories {
  CodedHour, Story, ends_with, is_chain, is_corrected, painted_hour, hours_bits, story_goes_on,
}
import ./coder/tiles {
  TileNumber, Tiles, address_of, column_at, first_cell_of, is_stored, part_in_tile, row_at, tile_at,
  tile_side, word_at, word_in,
}

pub type Side = grids.Side
pub type Grid = grids.Grid
pub type Cell = grids.Cell
pub type Tolerance = envelope.Tolerance
pub type DecodeError = envelope.DecodeError

// A call that fails with one of these changes nothing.
pub type InputError = outside_grid(Cell) | wrong_grid(Grid) | no_such_hour(Int) | too_many_hours

InputError is Shown {
  fn text(self) -> Text {
    match self {
      :outside_grid(cell) => "the cell ({cell.x}, {cell.y}) is outside the grid"
      :wrong_grid(grid) => "the area's grid is {grid.width} by {grid.height}, unlike the fire's"
      :no_such_hour(hour) => "the fire has no hour {hour}"
      :too_many_hours => "a coded fire can't have more than {max_hours} hours"
    }
  }
}
