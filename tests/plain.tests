// A plain version of a fire, and the rules of SPEC.md checked against it one cell at a time.

import crc
import perimeter { Area, Cell, Encoder, Grid, Tolerance }
import ./plain_decoder

// The true hour in which each cell first burned, row by row.
pub data Truth { grid: Grid, hour_count: Int, first_hours: List<Int?> }

// A cell whose hour comes after the fire's last one never burns.
pub fn truth_of(grid: Grid, hour_count: Int, first_hour: fn(Cell) -> Int?) -> Truth {
  first_hours = all_cells(grid).map(cell => {
    if first_hour(cell) is some(hour) and hour < hour_count { hour } else { none }
  })

  Truth { grid, hour_count, first_hours }
}

pub fn all_cells(grid: Grid) -> List<Cell> {
  List.filled_by(grid.width * grid.height, at => Cell { x: at % grid.width, y: at / grid.width })
}

pub fn Truth.first_hour(self, cell: Cell) -> Int? { @first_hours[cell.y * @grid.width + cell.x] }

pub fn Truth.is_burned(self, cell: Cell, hour: Int) -> Bool {
  @first_hour(cell) is some(first) and first <= hour
}

pub fn Truth.encoded(self, tolerance: Tolerance = 0, homes: [Cell] = []) -> List<u8> {
  var encoder = Encoder.new(@grid, tolerance, homes)
  for hour in 0..@hour_count {
    encoder.add_hour(Area.of(@grid, cell => @is_burned(cell, hour)))
  }

  encoder.finish()
}

fn Truth.is_near_fire(self, cell: Cell, hour: Int, tolerance: Int) -> Bool {
  for y in max(cell.y - tolerance, 0)..min(cell.y + tolerance + 1, @grid.height) {
    for x in max(cell.x - tolerance, 0)..min(cell.x + tolerance + 1, @grid.width) {
      is_near = (x - cell.x).pow(2) + (y - cell.y).pow(2) <= tolerance.pow(2)
      if is_near and @is_burned(Cell { x, y }, hour) { return true }
    }
  }

  false
}

// Codes and decodes a fire, and checks all that comes back.
pub fn expect_rules(truth: Truth, tolerance: Tolerance, homes: [Cell] = []) {
  bytes = truth.encoded(tolerance, homes)
  history = perimeter.decode(bytes)
  expect all_cells(truth.grid).map(cell => history.first_burned(cell))
    == plain_decoder.first_hours(bytes)
  expect history.tolerance() == tolerance
  expect history.grid() == truth.grid and history.hour_count() == truth.hour_count
  for home in homes { expect history.first_burned(home) == truth.first_hour(home) }

  areas = List.filled_by(truth.hour_count, hour => history.restore(hour))
  for cell in all_cells(truth.grid) {
    shown = history.first_burned(cell)

    // No burned cell is left out, and no added cell is too far from the true area.
    if truth.first_hour(cell) is some(true_hour) {
      expect shown is some(hour) and hour <= true_hour
    }

    if shown is some(hour) { expect truth.is_near_fire(cell, hour, tolerance) }

    // Areas only grow, and agree with first_burned.
    for hour, area in areas {
      expect area.has(cell) == (shown is some(first) and first <= hour)
    }
  }
}

pub fn with_checksum(bytes: [u8]) -> List<u8> { concat([bytes, crc.crc32(0, bytes).le_bytes()]) }
