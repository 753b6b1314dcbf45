// The round shape that an advance paints at each place along the edge.
//
// A disc of depth d reaches d cells out from the edge, counting the one that it's centered on. Fire
// spreads in much the same way, and discs fill in the notches that earlier hours left, which keeps
// the decoded edge smooth and its runs long.

import ./bitmap { Bitmap, Shift }
import ./grid { Cell }

// The deepest disc is 63 cells across, so that each of its rows fits in a word.
pub const max_depth = 32

// A depth of 0 paints nothing.
pub type Depth = Int where 0 <= it <= max_depth

// A disc has the cells whose squared distance from its center is at most this.
pub fn squared_reach(depth: Depth) -> Int {
  if depth == 0 { -1 } else { depth * (depth - 1) }
}

// Returns the least depth at which a disc has a cell. Some disc must have it.
pub fn depth_to_reach(center: Cell, cell: Cell) -> Depth {
  (dx, dy) = (cell.x - center.x, cell.y - center.y)
  least_depths[dx * dx + dy * dy]
}

const least_depths: List<Depth> = List.filled_by(squared_reach(max_depth) + 1, squared => {
  var depth: Depth = 1
  while squared_reach(depth) < squared { depth += 1 }
  depth
})

// Each depth has a word for each row of its disc, with the leftmost column in the lowest bit. There
// are empty rows above and below, so that it can be read four rows at a time from any offset.
const blank_rows = 3
const stencil_size = 72

const stencils: List<u64> = List.filled_by((max_depth + 1) * stencil_size, at => {
  stencil_row(at / stencil_size, at % stencil_size - blank_rows)
})

fn stencil_row(depth: Depth, row: Int) -> u64 {
  var bits = u64(0)
  for column in 0..2 * depth - 1 {
    (dx, dy) = (column - (depth - 1), row - (depth - 1))
    if dx * dx + dy * dy <= squared_reach(depth) { bits |= u64(1) << column }
  }

  bits
}

// Removes a disc around each of the centers, which must be in the grid.
pub simd fn remove_discs(edit cells: Bitmap, centers: [Cell], depth: Depth) {
  stride = cells.stride
  for center in centers {
    for_each_part(center, depth, stride, (top, stencil, left, right) => {
      cells.remove_shape(top, stencil, left, right)
    })
  }
}

// Whether a disc has any of the cells. Its center must be in the grid.
pub inline fn overlaps(center: Cell, depth: Depth, cells: Bitmap) -> Bool {
  var found = [u64(0); 4]
  for_each_part(center, depth, cells.stride, (top, stencil, left, right) => {
    words = cells.words[top..top + stencil.size]
    var row: Size = 0
    while row + 4 <= stencil.size {
      for k in 0..4 {
        found[k] |= words[row + k] & ((stencil[row + k] <<% left) >> right)
      }

      row += 4
    }
  })

  var any_found = u64(0)
  for k in 0..4 { any_found |= found[k] }
  any_found != 0
}

// Visits the part of a disc in each strip that it touches, with the position of its top word, its
// rows, and how far to shift those left and right. The rows come in aligned blocks of four, since a
// load is slow if it partly overlaps a store by the previous disc.
inline fn for_each_part(
  center: Cell,
  depth: Depth,
  stride: u32,
  visit: fn(Int, [u64], Shift, Shift),
) {
  corner = Cell { x: center.x - depth + 1, y: center.y - depth + 1 }
  (top, shift, size) = (bitmap.word_of(corner, stride), corner.x & 63, 2 * depth - 1)
  lead = top & 3
  start = depth * stencil_size + blank_rows - lead
  stencil = stencils[start..start + ((lead + size + 3) & ~3)]
  visit(top - lead, stencil, shift, 0)
  if shift + size > 64 { visit(top - lead + Int(stride), stencil, 0, 64 - shift) }
}
