// Moves the decoded fire out past the true one, an hour at a time.

import ./advances { Planner }
import ./bitmap { Bitmap }
import ./canvas { Canvas }
import ./format { Change }
import ./grid { Cell, Grid }
import ./limits { Growth, growth_has }
import ./patches { Patcher }

pub type Painter { planner: Planner, patcher: Patcher, pub readonly canvas: Canvas }

pub fn Painter.new(grid: Grid) -> Painter {
  Painter { planner: Planner.new(grid), patcher: Patcher.new(grid), canvas: Canvas.new(grid) }
}

// Paints all that has newly burned and nothing forbidden, and returns what a decoder needs in order
// to do the same.
pub fn Painter.paint_hour(edit self, growth: [Growth], forbidden: Bitmap) -> Change {
  spec grid = forbidden.grid

  require @canvas.unburned.grid == forbidden.grid
  proved require every cell: Cell {
    not (growth_has(grid, growth, cell) and forbidden.holds(cell))
  }

  claim every cell: Cell {
    if growth_has(grid, growth, cell) { not @canvas.unburned.holds(cell) }
  }

  stretches = @planner.plan(growth, @canvas.unburned_before, forbidden)
  @canvas.paint_stretches(stretches) catch _ { panic("a planned stretch follows the edge") }
  patches = @patcher.plan(growth, @canvas.unburned, forbidden)
  @canvas.paint_patches(patches)

  // The original fire may be thrown away once it's coded, so a bug in choosing runs or patches has
  // to stop the encoder rather than be stored.
  if growth.any(each => (each.cells & @canvas.unburned.words[each.word]) != 0) {
    panic("every burned cell is painted")
  }

  if @canvas.end_hour().any(piece => (piece.cells & forbidden.words[piece.word]) != 0) {
    panic("every painted cell is within the tolerance")
  }

  Change { stretches, patches }
}
