// Moves the decoded fire out past the true one, an hour at a time.

import ./advances { Planner }
import ./bitmap { Bitmap }
import ./canvas { Canvas }
import ./format { Change }
import ./grid { Cell, Grid }
import ./true_fire { Growth, growth_has, is_painted }
import ./patches { Patcher }
import ./piece { Piece, pieces_have }

pub type Painter { planner: Planner, patcher: Patcher, pub readonly canvas: Canvas }
  claim @canvas.unburned_before.has_same_cells(@canvas.unburned)

pub spec fn Painter.unburned(self) -> Bitmap { @canvas.unburned }

pub fn Painter.new(grid: Grid) -> Painter {
  claim result.unburned().grid == grid
  claim every cell: Cell { result.unburned().holds(cell) == grid.has(cell) }

  Painter { planner: Planner.new(grid), patcher: Patcher.new(grid), canvas: Canvas.new(grid) }
}

// Paints all that has newly burned and nothing forbidden, and returns what a decoder needs in order
// to do the same.
pub fn Painter.paint_hour(edit self, growth: [Growth], forbidden: Bitmap) -> Change {
  require @canvas.unburned.grid == forbidden.grid
  proved require every cell: Cell { not (growth_has(growth, cell) and forbidden.holds(cell)) }

  claim result.leads((old self).unburned(), @unburned())
  claim is_painted(growth, @unburned())

  claim every cell: Cell {
    if forbidden.holds(cell) { @unburned().holds(cell) == (old self).unburned().holds(cell) }
  }

  claim if is_painted(growth, (old self).unburned()) { result.is_empty() }

  stretches = @planner.plan(growth, @canvas.unburned_before, forbidden)
  @canvas.paint_stretches(stretches) catch _ { panic("a planned stretch follows the edge") }
  patches = @patcher.plan(growth, @canvas.unburned, forbidden)
  @canvas.paint_patches(patches)
  painted = @canvas.end_hour()
  check_hour(growth, painted, @canvas.unburned, forbidden)
  change = Change { stretches, patches }
  proof format.leads_from_same_cells(
    change,
    (old @canvas).unburned_before,
    (old @canvas).unburned,
    @canvas.unburned,
  )
  change
}

// The original fire may be thrown away once it's coded, so a bug in choosing runs or patches has to
// stop the encoder rather than be stored. This is proved never to panic, and stays for builds that
// skip the proofs.
fn check_hour(growth: [Growth], painted: [Piece], unburned: Bitmap, forbidden: Bitmap) {
  proved require is_painted(growth, unburned)

  proved require every cell: Cell { not (pieces_have(painted, cell) and forbidden.holds(cell)) }

  claim never panics

  for each in growth {
    if unburned.has_any_of(each.word, each.cells) { panic("every burned cell is painted") }
  }

  for piece in painted {
    if forbidden.has_any_of(piece.word, piece.cells) {
      panic("every painted cell is within the tolerance")
    }
  }
}
