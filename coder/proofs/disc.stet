// Why the stencils are the discs of FORMAT.md.

part of disc

spec fn is_in_disc(dx: Int, dy: Int, depth: Int) -> Bool {
  opaque

  claim if result { -depth < dx < depth and -depth < dy < depth }

  depth > 0 and 4 * (dx * dx + dy * dy) < (2 * depth - 1) * (2 * depth - 1)
}

spec fn are_stencils(rows: [u64], inset: Int) -> Bool {
  rows.size == (max_depth + 1) * stencil_size and every at in 0..rows.size {
    is_stencil_row(rows[at], at / stencil_size, inset, at % stencil_size - blank_rows)
  }
}

spec fn is_stencil_row(bits: u64, depth: Int, inset: Int, row: Int) -> Bool {
  every column in 0..64 {
    has_bit(bits, column) == is_in_disc(column - (depth - 1), row - (depth - 1), depth - inset)
  }
}

// A stencil's row, shifted into the strip of the disc's left side or into the next, has the cells
// that the disc has there.
proof fn shifted_row(bits: u64, depth: Depth, inset: Inset, center: Cell, cell: Cell) {
  spec left = center.x - depth + 1

  require is_stencil_row(bits, depth, inset, cell.y - center.y + depth - 1)

  claim if strip_at(cell.x) == strip_at(left) {
    has_bit((bits <<% column_at(left)) >> 0, column_at(cell.x))
      == disc_has(center, depth - inset, cell)
  }

  claim if strip_at(cell.x) == strip_at(left) + 1 and column_at(left) > 0 {
    has_bit((bits <<% 0) >> (64 - column_at(left)), column_at(cell.x))
      == disc_has(center, depth - inset, cell)
  }
}

proof fn placed_has_cell(
  disc: Placed,
  rows: [u64],
  inset: Inset,
  grid: Grid,
  center: Cell,
  depth: Depth,
  cell: Cell,
) {
  spec left = center.x - depth + 1
  spec first_row = center.y - depth + 1
  spec lead = word_at(Cell { x: left, y: first_row }) - disc.top

  require are_stencils(rows, inset), grid.has(center), grid.has(cell), 0 <= lead <= 3
  require disc.start == depth * stencil_size + blank_rows - lead
  require disc.start <= disc.end,
    lead + 2 * depth - 1 <= disc.end - disc.start <= lead + 2 * depth + 2
  require disc.shift == column_at(left), disc.spills == (disc.shift + 2 * depth - 1 > 64)

  claim disc.has(rows, cell) == disc_has(center, depth - inset, cell)

  row = cell.y - first_row
  if -lead <= row < disc.end - disc.start - lead {
    at = disc.start + lead + row
    shifted_row(rows[at], depth, inset, center, cell)
  }
}

spec fn Placed.has(self, all_rows: [u64], cell: Cell) -> Bool {
  require 0 <= @start <= @end <= all_rows.size, @shift > 0 or not @spills

  rows = all_rows[@start..@end]
  shape_has(@top, rows, @shift, 0, cell)
    or (@spills and shape_has(@top + stride, rows, 0, 64 - @shift, cell))
}

spec fn Placed.agrees_at(self, center: Cell, depth: Int, cell: Cell) -> Bool {
  require 0 <= @start <= @end <= stencils.rows.size, @shift > 0 or not @spills

  @has(stencils.rows, cell) == disc_has(center, depth, cell)
    and @has(stencils.inner_rows, cell) == disc_has(center, depth - 1, cell)
}

// Whether this is within the bitmap's words, and has just the disc's cells.
spec fn Placed.is_disc(self, grid: Grid, center: Cell, depth: Int) -> Bool {
  next_top = @top + stride
  0 <= @start <= @end <= stencils.rows.size
    and (@end - @start) % 4 == 0
    and 0 <= @top
    and @top % 4 == 0
    and (if @spills { next_top } else { @top }) + @end - @start <= word_count
    and (@shift > 0 or not @spills)
    and every cell: Cell {
      if grid.has(cell) { @agrees_at(center, depth, cell) }
    }
}
