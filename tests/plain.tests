// A plain version of a fire, and the rules of SPEC.md checked against it one cell at a time.

import perimeter { Area, Cell, Encoder, Grid, History }

// The true hour in which each cell first burned, row by row.
pub data Truth { grid: Grid, hour_count: Int, first_hours: List<Int?> }

// A cell whose hour comes after the fire's last one never burns.
pub fn truth_of(grid: Grid, hour_count: Int, first_hour: fn(Cell) -> Int?) -> Truth {
  first_hours = all_cells(grid).map(cell => {
    if first_hour(cell) is some(hour) and hour < hour_count { hour } else { none }
  })

  Truth { grid, hour_count, first_hours }
}

pub fn all_cells(grid: Grid) -> List<Cell> {
  List.filled_by(grid.width * grid.height, at => Cell { x: at % grid.width, y: at / grid.width })
}

pub fn Truth.first_hour(self, cell: Cell) -> Int? { @first_hours[cell.y * @grid.width + cell.x] }

pub fn Truth.is_burned(self, cell: Cell, hour: Int) -> Bool {
  @first_hour(cell) is some(first) and first <= hour
}

pub fn Truth.encoded(self) -> List<u8> {
  var encoder = Encoder.new(@grid)
  for hour in 0..@hour_count {
    encoder.add_hour(Area.of(@grid, cell => @is_burned(cell, hour)))
  }

  encoder.finish()
}

pub fn expect_rules(truth: Truth, history: History) {
  expect history.grid() == truth.grid and history.hour_count() == truth.hour_count
  areas = List.filled_by(truth.hour_count, hour => history.restore(hour))
  for cell in all_cells(truth.grid) {
    shown = history.first_burned(cell)
    expect shown == truth.first_hour(cell)

    // Areas only grow, and agree with first_burned.
    for hour, area in areas {
      expect area.has(cell) == (shown is some(first) and first <= hour)
    }
  }
}
