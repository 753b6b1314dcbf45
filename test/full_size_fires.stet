// Checks the rules on fires of a real size, on the longest sides that the format allows, and on the
// worst shapes for an outline.

import perimeter { Area, Cell, Encoder, Grid }
import random
import /examples/wildfire

const never_burned = 1 << 20

fn main() {
  square = Grid { width: 1024, height: 1024 }
  var simulated = List.filled(square.cell_count(), never_burned)
  for hour, cells in wildfire.simulate(square, 72, 1) {
    for cell in cells { simulated[square.index_of(cell)] = hour }
  }

  // Patches cover whatever the runs miss, so a slip in choosing runs only shows in the size. These
  // limits are 2% over what each takes.
  for (tolerance, most_bytes) in [(0, 86_300), (2, 22_600), (5, 13_650)] {
    size = check_fire("simulated", square, 72, tolerance, cell => simulated[square.index_of(cell)])
    if size > most_bytes {
      panic("simulated, tolerance {tolerance}: over {most_bytes} bytes")
    }
  }

  _ = check_fire("widest", Grid { width: 65_535, height: 20 }, 4, 2, cell => wave(cell.y, cell.x))
  _ = check_fire("tallest", Grid { width: 20, height: 65_535 }, 4, 2, cell => wave(cell.x, cell.y))
  _ = check_fire("checkered", square, 3, 0, cell => (cell.x + cell.y) % 2 * (1 + cell.x % 3))
  _ = check_fire("combed", square, 4, 1, cell => if cell.y == 0 { 0 } else { cell.x % 8 })
}

fn wave(across: Int, along: Int) -> Int { (across + (along % 14 - 7).abs()) / 6 }

// Returns the coded fire's size.
fn check_fire(
  name: Str,
  grid: Grid,
  hour_count: Int,
  tolerance: Int,
  truth: fn(Cell) -> Int,
) -> Int {
  var rng = random.new(1)
  homes = List.filled_by(5000, _ => Cell { x: rng.below(grid.width), y: rng.below(grid.height) })
  var encoder = Encoder.new(grid, tolerance, homes)
  for hour in 0..hour_count { encoder.add_hour(Area.of(grid, cell => truth(cell) <= hour)) }
  bytes = encoder.finish()
  history = perimeter.decode(bytes)

  // An hour after the last one stands for never.
  for home in homes {
    if (history.first_burned(home) else hour_count) != min(truth(home), hour_count) {
      panic("{name}: the home at {home} has the wrong hour")
    }
  }

  middle = history.restore(hour_count / 2)
  for y in 0..grid.height {
    for x in 0..grid.width {
      cell = Cell { x, y }
      shown = history.first_burned(cell) else hour_count
      if shown > truth(cell) { panic("{name}: {cell} is left out") }
      if middle.has(cell) != (shown <= hour_count / 2) { panic("{name}: {cell} isn't restored") }
      if shown < min(earliest_near(cell, grid, tolerance, truth), hour_count) {
        panic("{name}: {cell} is too far from the fire")
      }
    }
  }

  Console.print("{name}, tolerance {tolerance}: {bytes.size} bytes")
  bytes.size
}

fn earliest_near(cell: Cell, grid: Grid, tolerance: Int, truth: fn(Cell) -> Int) -> Int {
  var earliest = never_burned
  for dy in -tolerance..=tolerance {
    for dx in -tolerance..=tolerance {
      other = Cell { x: cell.x + dx, y: cell.y + dy }
      if dx * dx + dy * dy <= tolerance * tolerance and grid.has(other) {
        earliest = min(earliest, truth(other))
      }
    }
  }

  earliest
}
