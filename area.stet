part of perimeter

// A set of burned cells. It takes memory only near them, however large its grid is.
pub type Area { bits: Bitmap }

Area is Equal

// Returns an area in which nothing has burned.
pub fn Area.new(grid: Grid) -> Area {
  claim result.grid() == grid
  claim every cell: Cell { not result.has(cell) }

  Area { bits: Bitmap.empty(grid) }
}

// Returns the area of the cells that pass a test, such as a lookup in a simulator's raster.
pub fn Area.of<E>(grid: Grid, is_burned: fn(Cell) -> Bool fails E) -> Area fails E {
  claim if succeeds {
    result.grid() == grid and every cell: Cell {
      result.has(cell) == (grid.has(cell) and (is_burned(cell) catch _ { false }))
    }
  }

  Area { bits: Bitmap.of(grid, is_burned) }
}

pub inline fn Area.burn(edit self, cell: Cell) fails InputError {
  claim fails == not (old self).grid().has(cell)
  claim @grid() == (old self).grid()
  claim every other: Cell {
    @has(other) == ((old self).has(other) or (succeeds and other == cell))
  }

  if not @grid().has(cell) { fail :outside_grid(cell) }
  @bits.add(cell)
}

pub fn Area.grid(self) -> Grid { @bits.grid }

// No area has a cell that's outside its grid.
pub fn Area.has(self, cell: Cell) -> Bool {
  claim never panics
  claim result == @bits.holds(cell)

  @grid().has(cell) and @bits.has(cell)
}

pub fn Area.cell_count(self) -> Int { @bits.count() }

// Returns the burned cells, row by row.
pub fn Area.cells(self) -> List<Cell> { @bits.cells() }
