part of perimeter

// A set of burned cells. It takes about one bit for each cell of its grid.
pub type Area { bits: Bitmap }

Area is Equal

// Returns an area in which nothing has burned.
pub fn Area.new(grid: Grid) -> Area { Area { bits: Bitmap.empty(grid) } }

// Returns the area of the cells that pass a test, such as a lookup in a simulator's raster.
pub fn Area.of<E>(grid: Grid, is_burned: fn(Cell) -> Bool fails E) -> Area fails E {
  var bits = Bitmap.empty(grid)
  for y in 0..grid.height {
    for left in 0..grid.width by 64 {
      var word = u64(0)
      for offset in 0..min(64, grid.width - left) {
        word |= u64(Int(is_burned(Cell { x: left + offset, y }))) << offset
      }

      bits.words[bits.word_of(Cell { x: left, y })] = word
    }
  }

  Area { bits }
}

pub fn Area.burn(edit self, cell: Cell) fails InputError {
  claim fails == not (old self).grid().has(cell)

  if not @grid().has(cell) { fail :outside_grid(cell) }
  @bits.add(cell)
}

pub fn Area.grid(self) -> Grid { @bits.grid }

// No area has a cell that's outside its grid.
pub fn Area.has(self, cell: Cell) -> Bool { @grid().has(cell) and @bits.has(cell) }

pub fn Area.cell_count(self) -> Int { @bits.count() }

// Returns the burned cells, row by row.
pub fn Area.cells(self) -> List<Cell> { @bits.cells() }
