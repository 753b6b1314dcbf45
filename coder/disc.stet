// The round shape that an advance paints at each place along the edge.
//
// A disc of depth d reaches d cells out from the edge, counting the one that it's centered on. Fire
// spreads in much the same way, and discs fill in the notches that earlier hours left, which keeps
// the decoded edge smooth and its runs long.

import ./bitmap { Bitmap }
import ./grid { Cell }

// The deepest disc is 63 cells across, so that each of its rows fits in a word.
pub const max_depth = 32

// A depth of 0 paints nothing.
pub type Depth = Int where 0 <= it <= max_depth

// A disc has the cells whose squared distance from its center is at most this.
pub fn squared_reach(depth: Depth) -> Int {
  if depth == 0 { -1 } else { depth * (depth - 1) }
}

// Returns the least depth at which a disc has a cell. Some disc must have it.
pub fn depth_to_reach(center: Cell, cell: Cell) -> Depth {
  (dx, dy) = (cell.x - center.x, cell.y - center.y)
  least_depths[dx * dx + dy * dy]
}

const least_depths: List<Depth> = List.filled_by(squared_reach(max_depth) + 1, squared => {
  var depth: Depth = 1
  while squared_reach(depth) < squared { depth += 1 }
  depth
})

// Each depth has a word for each row of its disc, with the leftmost column in the lowest bit. There
// are empty rows above and below, so that it can be read four rows at a time from any offset.
const blank_rows = 3
const stencil_size = 72

const stencils: List<u64> = List.filled_by((max_depth + 1) * stencil_size, at => {
  stencil_row(at / stencil_size, at % stencil_size - blank_rows)
})

fn stencil_row(depth: Depth, row: Int) -> u64 {
  var bits = u64(0)
  for column in 0..2 * depth - 1 {
    (dx, dy) = (column - (depth - 1), row - (depth - 1))
    if dx * dx + dy * dy <= squared_reach(depth) { bits |= u64(1) << column }
  }

  bits
}

// Removes a disc around each of the centers, which must be in the grid.
pub simd fn remove_discs(edit cells: Bitmap, centers: [Cell], depth: Depth) {
  for center in centers {
    footprint = footprint_of(center, depth, cells)
    for_each_block(footprint, (word, rows) => {
      edit block = cells.words[word..word + 4]
      for k in 0..4 { block[k] &= ~rows[k] }
    })
  }
}

// Whether a disc has any of the cells. Its center must be in the grid.
pub inline fn overlaps(center: Cell, depth: Depth, cells: Bitmap) -> Bool {
  var found = [u64(0); 4]
  for_each_block(footprint_of(center, depth, cells), (word, rows) => {
    block = cells.words[word..word + 4]
    for k in 0..4 { found[k] |= block[k] & rows[k] }
  })

  (found[0] | found[1] | found[2] | found[3]) != 0
}

// Where a disc lies in a bitmap's words.
data Footprint { depth: Depth, top_word: Int, shift: Int, stride: Int } where 0 <= shift < 64

inline fn footprint_of(center: Cell, depth: Depth, cells: Bitmap) -> Footprint {
  corner = Cell { x: center.x - depth + 1, y: center.y - depth + 1 }
  Footprint { depth, top_word: cells.word_of(corner), shift: corner.x & 63, stride: cells.stride }
}

// Visits the disc four rows at a time, with the position of the first one's word. Blocks start at
// multiples of four, since a load is slow if it partly overlaps a store by the previous disc.
inline fn for_each_block(footprint: Footprint, visit: fn(Int, [u64; 4])) {
  Footprint { depth, top_word, shift, stride } = footprint
  lead = top_word & 3
  size = 2 * depth - 1
  stencil = stencils[depth * stencil_size + blank_rows - lead..]
  for row in 0..lead + size by 4 {
    source = stencil[row..row + 4]
    var rows = [u64(0); 4]
    for k in 0..4 { rows[k] = source[k] <<% shift }
    visit(top_word - lead + row, rows)
    if shift + size > 64 {
      for k in 0..4 { rows[k] = source[k] >> (64 - shift) }
      visit(top_word - lead + row + stride, rows)
    }
  }
}
