// The rectangle of square cells that a fire burns on.

// The format stores a width or a height in 16 bits.
pub type Side = Int where 1 <= it <= 65_535

pub data Grid { width: Side, height: Side }

// x counts columns from the left, and y counts rows from the top. Both start at 0.
pub data Cell { x: Int, y: Int }

// Whether two cells' centers are at most this far apart, in a straight line.
pub spec fn is_near(a: Cell, b: Cell, distance: Int) -> Bool {
  opaque

  claim if a == b { result }

  (a.x - b.x) * (a.x - b.x) + (a.y - b.y) * (a.y - b.y) <= distance * distance
}

pub proof fn nearer_is_near(shorter: Int, longer: Int) {
  require 0 <= shorter <= longer

  claim every a: Cell {
    every b: Cell {
      if is_near(a, b, shorter) { is_near(a, b, longer) }
    }
  }
}

pub fn Grid.has(self, cell: Cell) -> Bool { 0 <= cell.x < @width and 0 <= cell.y < @height }

pub fn Grid.cell_count(self) -> Size { @width * @height }

// The cell's position when the grid is read row by row.
pub fn Grid.index_of(self, cell: Cell) -> Size {
  require @has(cell)

  claim result == position_of(self, cell)

  cell.y * @width + cell.x
}

pub fn Grid.cell_at(self, index: Size) -> Cell {
  require index < @cell_count()

  claim @has(result) and position_of(self, result) == index

  Cell { x: index % @width, y: index / @width }
}

pub spec fn position_of(grid: Grid, cell: Cell) -> Int {
  opaque

  claim if grid.has(cell) { 0 <= result < grid.cell_count() }

  cell.y * grid.width + cell.x
}

pub proof fn positions_differ(grid: Grid, a: Cell, b: Cell) {
  about position_of(grid, a), position_of(grid, b)
  claim if grid.has(a) and grid.has(b) and position_of(grid, a) == position_of(grid, b) { a == b }
}

// The cells in the columns left..right of the rows top..bottom. The right and bottom are excluded.
pub data Rectangle { left: Int, right: Int, top: Int, bottom: Int }

// Whether the rectangle has at least one cell, and all of them are in the grid.
pub fn Rectangle.fits(self, grid: Grid) -> Bool {
  0 <= @left < @right <= grid.width and 0 <= @top < @bottom <= grid.height
}

pub spec fn Rectangle.has(self, cell: Cell) -> Bool {
  @left <= cell.x < @right and @top <= cell.y < @bottom
}
