// The cells of square fires, for the tests that need many cheap ones.

import perimeter { Area, Cell, Grid }

// Returns the grid's cells that are just this far from the center in x or in y, and no farther in
// the other.
pub fn ring_around(grid: Grid, center: Cell, distance: Int) -> List<Cell> {
  var cells = List<Cell>()
  for dy in -distance..=distance {
    is_top_or_bottom = dy.abs() == distance
    for dx in -distance..=distance by (if is_top_or_bottom { 1 } else { 2 * distance }) {
      cell = Cell { x: center.x + dx, y: center.y + dy }
      if grid.has(cell) { cells.push(cell) }
    }
  }

  cells
}

// Returns the grid's cells that are up to this far from the center in both x and y.
pub fn square_around(grid: Grid, center: Cell, distance: Int) -> List<Cell> {
  var cells = List<Cell>()
  for ring in 0..=distance { cells.extend(ring_around(grid, center, ring)) }
  cells
}

pub fn burn_all(edit area: Area, cells: [Cell]) {
  for cell in cells { area.burn(cell) }
}

test "a square has each of its cells once, and none outside the grid" {
  grid = Grid { width: 9, height: 6 }
  (center, distance) = (each(Cell { x: 0, y: 5 }, Cell { x: 4, y: 3 }), each(0..6))
  square =
    Area.of(grid, cell => max((cell.x - center.x).abs(), (cell.y - center.y).abs()) <= distance)
  expect square_around(grid, center, distance).sorted_by(cell => (cell.y, cell.x)) == square.cells()
}
