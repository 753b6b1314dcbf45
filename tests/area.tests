import perimeter { Area, Cell, Encoder, Grid }

test "an area agrees with a plain set of cells" (places: List<(u8, u8)>) {
  grid = Grid { width: 130, height: 70 }
  var area = Area.new(grid), model = Set<Cell>()
  for (x, y) in places {
    cell = Cell { x: Int(x) % 130, y: Int(y) % 70 }
    area.burn(cell)
    model.add(cell)
  }

  expect area.cells() == model.keys().sorted_by(cell => (cell.y, cell.x))
  expect area.cell_count() == model.size
  expect area == Area.of(grid, cell => model.has(cell))
  expect area == Area.of(grid, cell => area.has(cell))

  // A later hour burns the rest, so the history has tiles in which this hour has nothing.
  var encoder = Encoder.new(grid, 0)
  encoder.add_hour(area)
  encoder.add_hour(Area.of(grid, _ => true))
  expect area == perimeter.decode(encoder.finish()).restore(0)
}

test "a cell outside the grid is refused" {
  var area = Area.of(Grid { width: 64, height: 2 }, _ => true)
  (x, y) = each((-1, 0), (64, 0), (0, -1), (0, 2), (Int.max_value(), Int.min_value()))
  expect area.burn(Cell { x, y }) fails :outside_grid(_)
  expect not area.has(Cell { x, y })
  expect area.cell_count() == 128
}

data Unreadable { cell: Cell }

test "if the test for an area's cells fails, so does making it, with the same reason" {
  expect Area.of(Grid { width: 100, height: 3 }, cell => {
    if cell == (Cell { x: 70, y: 2 }) { fail Unreadable { cell } }
    true
  }) fails Unreadable { cell: Cell { x: 70, y: 2 } }
}
