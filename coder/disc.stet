// The round shape that an advance paints at each place along the edge.
//
// A disc of depth d reaches d cells out from the edge, counting the one that it's centered on. Fire
// spreads in much the same way, and discs fill in the notches that earlier hours left, which keeps
// the decoded edge smooth and its runs long.

part proofs/disc

import ./bitmap { Bitmap }
import ./grid { Cell, Grid }
import ./shape { Overlap, Shape, block_rows }
import ./tiles { column_at, column_of, strip_at, tile_side, word_at, word_of }

// The deepest disc is 63 cells across, so that each of its rows fits in a word.
pub const max_depth = 32

// A depth of 0 paints nothing.
pub type Depth = Int where 0 <= it <= max_depth

// FORMAT.md's disc: the cells that are less than depth - 1/2 from the center.
pub spec fn disc_has(center: Cell, depth: Int, cell: Cell) -> Bool {
  is_in_disc(cell.x - center.x, cell.y - center.y, depth)
}

// A disc has the cells whose squared distance from its center is at most this.
pub fn squared_reach(depth: Depth) -> Int {
  if depth == 0 { -1 } else { depth * (depth - 1) }
}

// Returns the least depth at which a disc has a cell that's this far from its center. Some disc
// must.
pub fn depth_to_reach(squared_distance: Int) -> Depth { least_depths[squared_distance] }

const least_depths: List<Depth> = List.filled_by(squared_reach(max_depth) + 1, squared => {
  var depth: Depth = 1
  while squared_reach(depth) < squared { depth += 1 }
  depth
})

// Each depth has a word for each row of its disc, with the leftmost column in the lowest bit. There
// are empty rows above and below, so that it can be read in whole blocks from any offset.
const blank_rows = block_rows - 1
const stencil_size = 72

type Inset = Int where 0 <= it <= 1

// `inner_rows` has the disc that's one shallower, drawn around the same center.
type Stencils { rows: List<u64>, inner_rows: List<u64> }
  claim are_stencils(@rows, 0) and are_stencils(@inner_rows, 1)

const stencils = Stencils.new()

fn Stencils.new() -> Stencils {
  Stencils { rows: stencil_rows(0), inner_rows: stencil_rows(1) }
}

fn stencil_rows(inset: Inset) -> List<u64> {
  claim are_stencils(result, inset)

  List.filled_by((max_depth + 1) * stencil_size, at => {
    stencil_row(at / stencil_size, inset, at % stencil_size - blank_rows)
  })
}

fn stencil_row(depth: Depth, inset: Inset, row: Int) -> u64 {
  claim is_stencil_row(result, depth, inset, row)

  var bits = u64(0)
  for column in 0..2 * depth - 1 {
    (dx, dy) = (column - (depth - 1), row - (depth - 1))
    if dx * dx + dy * dy <= squared_reach(depth - inset) { bits |= u64(1) << column }
  }

  bits
}

// Removes a disc around each of the centers.
pub simd fn remove_discs(edit cells: Bitmap, centers: [Cell], depth: Depth) {
  require centers.all(center => cells.grid.has(center))

  claim never panics
  claim every cell: Cell {
    cells.holds(cell)
      == ((old cells).holds(cell) and not any center in centers { disc_has(center, depth, cell) })
  }

  for center in centers { remove_disc(edit cells, center, depth) }
}

inline fn remove_disc(edit cells: Bitmap, center: Cell, depth: Depth) {
  proved require cells.grid.has(center)

  claim never panics
  claim every cell: Cell {
    cells.holds(cell) == ((old cells).holds(cell) and not disc_has(center, depth, cell))
  }

  disc = placed(stencils.rows, center, depth)
  proof placed_is_disc(disc, stencils.rows, 0, cells.grid, center, depth)
  cells.remove_shape(disc)
  if spills(disc, depth) { cells.remove_shape(disc.spill()) }
}

// Says whether a disc has any of the cells, and whether the `inner` one does, which is shallower by
// one.
pub inline fn overlap(center: Cell, depth: Depth, cells: Bitmap) -> Overlap {
  claim if cells.grid.has(center) {
    every cell: Cell {
      if cells.holds(cell) {
        (result.outer or not disc_has(center, depth, cell))
          and (result.inner or not disc_has(center, depth - 1, cell))
      }
    }
  }

  (outer, inner) =
    (placed(stencils.rows, center, depth), placed(stencils.inner_rows, center, depth))
  proof if cells.grid.has(center) {
    placed_is_disc(outer, stencils.rows, 0, cells.grid, center, depth)
    placed_is_disc(inner, stencils.inner_rows, 1, cells.grid, center, depth)
  }

  here = cells.overlap(outer, inner)
  if not spills(outer, depth) { return here }
  beside = cells.overlap(outer.spill(), inner.spill())
  Overlap { outer: here.outer | beside.outer, inner: here.inner | beside.inner }
}

// Returns a depth's stencil, laid over the strip that has the disc's left side. It takes in enough
// of the blank rows above and below to be whole blocks.
inline fn placed(rows: [u64], center: Cell, depth: Depth) -> Shape {
  proved require rows.size == (max_depth + 1) * stencil_size

  claim is_placed(result, rows, center, depth)

  corner = Cell { x: center.x - depth + 1, y: center.y - depth + 1 }
  top = word_of(corner)
  lead = top & (block_rows - 1)
  start = depth * stencil_size + blank_rows - lead
  size = (lead + width_of(depth) + block_rows - 1) & -block_rows
  Shape.new(top - lead, rows[start..start + size], column_of(corner.x))
}

// Whether a disc that's been placed goes on into the next strip.
inline fn spills(disc: Shape, depth: Depth) -> Bool { disc.left + width_of(depth) > tile_side }

inline fn width_of(depth: Depth) -> Int { 2 * depth - 1 }
