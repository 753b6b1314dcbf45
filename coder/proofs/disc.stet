// Why the stencils are the discs of FORMAT.md.

part of disc

spec fn is_in_disc(dx: Int, dy: Int, depth: Int) -> Bool {
  opaque

  claim if result { -depth < dx < depth and -depth < dy < depth }

  depth > 0 and 4 * (dx * dx + dy * dy) < (2 * depth - 1) * (2 * depth - 1)
}

spec fn are_stencils(rows: [u64], inset: Int) -> Bool {
  rows.size == (max_depth + 1) * stencil_size and every at in 0..rows.size {
    is_stencil_row(rows[at], at / stencil_size, inset, at % stencil_size - blank_rows)
  }
}

spec fn is_stencil_row(bits: u64, depth: Int, inset: Int, row: Int) -> Bool {
  every column in 0..64 {
    has_bit(bits, column) == is_in_disc(column - (depth - 1), row - (depth - 1), depth - inset)
  }
}

// A stencil's row, shifted into the strip of the disc's left side or into the next, has the cells
// that the disc has there.
proof fn shifted_row(bits: u64, depth: Depth, inset: Inset, center: Cell, cell: Cell) {
  spec left = center.x - depth + 1

  require is_stencil_row(bits, depth, inset, cell.y - center.y + depth - 1)

  claim if strip_at(cell.x) == strip_at(left) {
    has_bit((bits <<% column_at(left)) >> 0, column_at(cell.x))
      == disc_has(center, depth - inset, cell)
  }

  claim if strip_at(cell.x) == strip_at(left) + 1 and column_at(left) > 0 {
    has_bit((bits <<% 0) >> (64 - column_at(left)), column_at(cell.x))
      == disc_has(center, depth - inset, cell)
  }
}

// Whether a shape is a depth's stencil at the disc's left side, with up to three blank rows above
// it and below.
spec fn is_placed(disc: Shape, rows: [u64], center: Cell, depth: Depth) -> Bool {
  corner = Cell { x: center.x - depth + 1, y: center.y - depth + 1 }
  lead = word_at(corner) - disc.top
  start = depth * stencil_size + blank_rows - lead
  0 <= lead <= 3
    and lead + 2 * depth - 1 <= disc.rows.size <= lead + 2 * depth + 2
    and start + disc.rows.size <= rows.size
    and disc.rows == rows[start..start + disc.rows.size]
    and disc.left == column_at(corner.x)
    and disc.right == 0
}

// Whether a placed disc or its spill has a cell.
spec fn placed_has(disc: Shape, depth: Depth, cell: Cell) -> Bool {
  disc.has(cell) or (disc.left + 2 * depth - 1 > 64 and disc.spill_has(cell))
}

proof fn placed_is_disc(
  disc: Shape,
  rows: [u64],
  inset: Inset,
  grid: Grid,
  center: Cell,
  depth: Depth,
) {
  require are_stencils(rows, inset), grid.has(center), is_placed(disc, rows, center, depth)

  claim every cell: Cell {
    if grid.has(cell) {
      placed_has(disc, depth, cell) == disc_has(center, depth - inset, cell)
    }
  } by {
    if grid.has(cell) {
      placed_has_cell(disc, rows, inset, grid, center, depth, cell)
    }
  }
}

proof fn placed_has_cell(
  disc: Shape,
  rows: [u64],
  inset: Inset,
  grid: Grid,
  center: Cell,
  depth: Depth,
  cell: Cell,
) {
  require are_stencils(rows, inset), grid.has(center), grid.has(cell)
  require is_placed(disc, rows, center, depth)

  claim placed_has(disc, depth, cell) == disc_has(center, depth - inset, cell)

  corner = Cell { x: center.x - depth + 1, y: center.y - depth + 1 }
  row = cell.y - corner.y
  at = word_at(corner) - disc.top + row
  if 0 <= at < disc.rows.size { shifted_row(disc.rows[at], depth, inset, center, cell) }
}
