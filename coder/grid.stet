// The rectangle of square cells that a fire burns on.

// The format stores a width or a height in 16 bits.
pub type Side = Int where 1 <= it <= 65_535

pub data Grid { width: Side, height: Side }

// x counts columns from the left, and y counts rows from the top. Both start at 0.
pub data Cell { x: Int, y: Int }

pub fn Grid.has(self, cell: Cell) -> Bool { 0 <= cell.x < @width and 0 <= cell.y < @height }

pub fn Grid.cell_count(self) -> Size { @width * @height }

// The cell's position when the grid is read row by row.
pub fn Grid.index_of(self, cell: Cell) -> Size {
  require @has(cell)

  cell.y * @width + cell.x
}

// The cells in the columns left..right of the rows top..bottom. The right and bottom are excluded.
pub data Rectangle { left: Int, right: Int, top: Int, bottom: Int }

// Whether the rectangle has at least one cell, and all of them are in the grid.
pub fn Rectangle.fits(self, grid: Grid) -> Bool {
  0 <= @left < @right <= grid.width and 0 <= @top < @bottom <= grid.height
}

pub spec fn Rectangle.has(self, cell: Cell) -> Bool {
  @left <= cell.x < @right and @top <= cell.y < @bottom
}
