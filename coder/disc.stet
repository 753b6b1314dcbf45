// The round shape that an advance paints at each place along the edge.
//
// A disc of depth d reaches d cells out from the edge, counting the one that it's centered on. Fire
// spreads in much the same way, and discs fill in the notches that earlier hours left, which keeps
// the decoded edge smooth and its runs long.

part proofs/disc

import ./bitmap { Bitmap, shape_has }
import ./grid { Cell, Grid }
import ./tiles { column_at, column_of, stride, strip_at, word_at, word_count, word_of }
import ./words { Shift }

// The deepest disc is 63 cells across, so that each of its rows fits in a word.
pub const max_depth = 32

// A depth of 0 paints nothing.
pub type Depth = Int where 0 <= it <= max_depth

// FORMAT.md's disc: the cells that are less than depth - 1/2 from the center.
pub spec fn disc_has(center: Cell, depth: Int, cell: Cell) -> Bool {
  is_in_disc(cell.x - center.x, cell.y - center.y, depth)
}

// A disc has the cells whose squared distance from its center is at most this.
pub fn squared_reach(depth: Depth) -> Int {
  if depth == 0 { -1 } else { depth * (depth - 1) }
}

// Returns the least depth at which a disc has a cell that's this far from its center. Some disc
// must.
pub fn depth_to_reach(squared_distance: Int) -> Depth { least_depths[squared_distance] }

const least_depths: List<Depth> = List.filled_by(squared_reach(max_depth) + 1, squared => {
  var depth: Depth = 1
  while squared_reach(depth) < squared { depth += 1 }
  depth
})

// Each depth has a word for each row of its disc, with the leftmost column in the lowest bit. There
// are empty rows above and below, so that it can be read four rows at a time from any offset.
const blank_rows = 3
const stencil_size = 72

type Inset = Int where 0 <= it <= 1

// `inner_rows` has the disc that's one shallower, drawn around the same center.
type Stencils { rows: List<u64>, inner_rows: List<u64> }
  claim are_stencils(@rows, 0) and are_stencils(@inner_rows, 1)

const stencils = Stencils.new()

fn Stencils.new() -> Stencils {
  Stencils { rows: stencil_rows(0), inner_rows: stencil_rows(1) }
}

fn stencil_rows(inset: Inset) -> List<u64> {
  claim are_stencils(result, inset)

  List.filled_by((max_depth + 1) * stencil_size, at => {
    stencil_row(at / stencil_size, inset, at % stencil_size - blank_rows)
  })
}

fn stencil_row(depth: Depth, inset: Inset, row: Int) -> u64 {
  claim is_stencil_row(result, depth, inset, row)

  var bits = u64(0)
  for column in 0..2 * depth - 1 {
    (dx, dy) = (column - (depth - 1), row - (depth - 1))
    if dx * dx + dy * dy <= squared_reach(depth - inset) { bits |= u64(1) << column }
  }

  bits
}

// Removes a disc around each of the centers.
pub simd fn remove_discs(edit cells: Bitmap, centers: [Cell], depth: Depth) {
  require centers.all(center => cells.grid.has(center))

  claim never panics
  claim every cell: Cell {
    cells.holds(cell)
      == ((old cells).holds(cell) and not any center in centers { disc_has(center, depth, cell) })
  }

  for center in centers { remove_disc(edit cells, center, depth) }
}

inline fn remove_disc(edit cells: Bitmap, center: Cell, depth: Depth) {
  proved require cells.grid.has(center)

  claim never panics
  claim every cell: Cell {
    cells.holds(cell) == ((old cells).holds(cell) and not disc_has(center, depth, cell))
  }

  disc = placed(center, depth, cells)
  rows = disc.rows()
  cells.remove_shape(disc.top, rows, disc.shift, 0)
  if disc.spills {
    cells.remove_shape(disc.top + stride, rows, 0, 64 - disc.shift)
  }
}

// Whether a disc has any of the cells, and whether the one that's a step shallower does. It's much
// quicker to ask both at once.
pub inline fn overlaps(center: Cell, depth: Depth, cells: Bitmap) -> (Bool, Bool) {
  claim if cells.grid.has(center) {
    every cell: Cell {
      if cells.holds(cell) {
        (result.0 or not disc_has(center, depth, cell))
          and (result.1 or not disc_has(center, depth - 1, cell))
      }
    }
  }

  disc = placed(center, depth, cells)
  (rows, inner_rows) = (disc.rows(), stencils.inner_rows[disc.start..disc.end])
  here = cells.has_any_of_shapes(disc.top, rows, inner_rows, disc.shift, 0)
  if not disc.spills { return here }
  beside = cells.has_any_of_shapes(disc.top + stride, rows, inner_rows, 0, 64 - disc.shift)
  (here.0 | beside.0, here.1 | beside.1)
}

// Where a disc lies in a bitmap. Its rows are those of `stencils` in start..end, shifted left into
// the words that run down from `top`. If it spills, the rest of them goes in the next strip.
data Placed { top: Int, start: Int, end: Int, shift: Shift, spills: Bool }

inline fn Placed.rows(self) -> [u64] { stencils.rows[@start..@end] }

// The rows come in aligned blocks of four, since a load is slow if it partly overlaps a store by
// the previous disc.
inline fn placed(center: Cell, depth: Depth, cells: Bitmap) -> Placed {
  claim if cells.grid.has(center) { result.is_disc(cells.grid, center, depth) }

  corner = Cell { x: center.x - depth + 1, y: center.y - depth + 1 }
  (top, shift, size) = (word_of(corner), column_of(corner.x), 2 * depth - 1)
  lead = top & 3
  start = depth * stencil_size + blank_rows - lead
  disc = Placed {
    top: top - lead,
    start,
    end: start + ((lead + size + 3) & ~3),
    shift,
    spills: shift + size > 64,
  }

  prove every cell: Cell {
    if cells.grid.has(center) and cells.grid.has(cell) { disc.agrees_at(center, depth, cell) }
  } by {
    placed_has_cell(disc, stencils.rows, 0, cells.grid, center, depth, cell)
    placed_has_cell(disc, stencils.inner_rows, 1, cells.grid, center, depth, cell)
  }

  disc
}
