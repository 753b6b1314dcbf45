// How a map keeps the risk at each cell, and adds a fire to it.

part of perimeter

// The risk at every cell. It takes ten bytes for each cell of the tiles, 64 cells square, that any
// fire reaches.
pub type RiskMap { grid: Grid, tiles: Tiles<RiskTile> }

// Both are row by row. A cell's hour only counts if its weight isn't 0.
data RiskTile {
  weights: [[Size; tile_side]; tile_side] = [[0; tile_side]; tile_side],
  hours: [[u16; tile_side]; tile_side] = [[0; tile_side]; tile_side],
}

spec fn RiskMap.risk_of(self, cell: Cell) -> Risk {
  if not @grid.has(cell) { return Risk { weight: 0, earliest: none } }
  tile = @tiles.get(tile_at(word_at(cell))) else return Risk { weight: 0, earliest: none }
  tile.risk_of(column_at(cell.x), row_at(word_at(cell)))
}

spec fn RiskTile.risk_of(self, x: Int, y: Int) -> Risk {
  opaque

  if not (0 <= x < 64 and 0 <= y < 64) or @weights[y][x] == 0 {
    return Risk { weight: 0, earliest: none }
  }

  Risk { weight: @weights[y][x], earliest: Int(@hours[y][x]) }
}

fn RiskMap.empty(grid: Grid) -> RiskMap { RiskMap { grid, tiles: Tiles.new() } }

pub fn RiskMap.grid(self) -> Grid { @grid }

pub fn RiskMap.at(self, cell: Cell) -> Risk fails CatalogError {
  claim succeeds == @grid.has(cell)
  claim if succeeds { result == @risk_of(cell) }

  if not @grid.has(cell) { fail :outside_grid(cell) }
  address = address_of(cell)
  tile = @tiles.get(address.tile) else return Risk { weight: 0, earliest: none }
  tile.at(address.column, address.row)
}

// Adds the cells of a box that a fire burns.
fn RiskMap.add_fire(edit self, history: History, box: Rectangle, weight: Weight, deadline: Int?) {
  claim @grid == old @grid
  claim every cell: Cell {
    if @grid.has(cell) {
      @has_added(
        old self,
        cell,
        weight,
        if box.has(cell) { history.hour_by(cell, deadline) } else { none },
      )
    }
  }

  numbers = history.tile_numbers()
  for done, number in numbers {
    invariant every cell: Cell {
      if @grid.has(cell) {
        is_done = any earlier in numbers[..done] { earlier == tile_at(word_at(cell)) }
        @has_added(
          old self,
          cell,
          weight,
          if is_done and box.has(cell) { history.hour_by(cell, deadline) } else { none },
        )
      }
    }

    @add_tile(history.tile(number), box, weight, deadline)
  }
}

// Does the same for one of the fire's tiles.
fn RiskMap.add_tile(edit self, fire: HistoryTile, box: Rectangle, weight: Weight, deadline: Int?) {
  claim @grid == old @grid
  claim every cell: Cell {
    if @grid.has(cell) {
      @has_added(
        old self,
        cell,
        weight,
        if box.has(cell) { fire.hour_by(cell, deadline) } else { none },
      )
    }
  }

  edit tile = @tiles.get_or_put(fire.number, () => RiskTile {})
  prove every cell: Cell {
    if @grid.has(cell) and tile_at(word_at(cell)) == fire.number {
      (old self).risk_of(cell) == tile.risk_of(column_at(cell.x), row_at(word_at(cell)))
    }
  }

  part = part_in_tile(box, first_cell_of(word_in(fire.number, 0)))
  tile.add_cells(fire, part, weight, deadline)
}

// The part's columns and rows are the tile's own.
fn RiskTile.add_cells(
  edit self,
  fire: HistoryTile,
  part: Rectangle,
  weight: Weight,
  deadline: Int?,
) {
  claim every y in 0..64 {
    every x in 0..64 {
      hour = if part.has(Cell { x, y }) { fire.hour_at(x, y, deadline) } else { none }
      @risk_of(x, y).has_added((old self).risk_of(x, y), weight, hour)
    }
  }

  for row in part.top..part.bottom {
    for column in part.left..part.right {
      invariant every y in 0..64 {
        every x in 0..64 {
          is_done = part.has(Cell { x, y }) and (y < row or (y == row and x < column))
          hour = if is_done { fire.hour_at(x, y, deadline) } else { none }
          @risk_of(x, y).has_added((old self).risk_of(x, y), weight, hour)
        }
      }

      if fire.burned_by(column, row, deadline) is some(hour) { @add(column, row, weight, hour) }
    }
  }
}

inline fn RiskTile.add(edit self, x: Int, y: Int, weight: Weight, hour: Int) {
  claim every row in 0..64 {
    every column in 0..64 {
      @risk_of(column, row).has_added(
        (old self).risk_of(column, row),
        weight,
        if column == x and row == y { hour } else { none },
      )
    }
  }

  if @weights[y][x] == 0 or hour < @hours[y][x] { @hours[y][x] = u16(hour) }
  @weights[y][x] += weight
}

fn RiskTile.at(self, x: Int, y: Int) -> Risk {
  Risk {
    weight: @weights[y][x],
    earliest: if @weights[y][x] == 0 { none } else { Int(@hours[y][x]) },
  }
}
