import random
import ./grid { Grid, Rectangle }

fn loop_from(start: Place, way: Way, unburned: Bitmap) -> List<Cell> {
  var cells = [start.cell].list(), walk = Walk.new(start, way, unburned)
  while walk.advance() { cells.push(walk.place.cell) }
  cells
}

test "a walk goes once around a fire, with the fire on its left" {
  var unburned = Bitmap.full(Grid { width: 6, height: 5 })
  unburned.remove_all_in(Rectangle { left: 2, right: 4, top: 2, bottom: 3 })
  cells = loop_from(Place { cell: Cell { x: 1, y: 2 }, wall: 0 }, :forward, unburned)
  expect cells.map(cell => (cell.x, cell.y)) == [(1, 2), (2, 3), (3, 3), (4, 2), (3, 1), (2, 1)]
}

test "an island of one cell is a loop of one place" {
  cell = Cell { x: 0, y: 0 }
  unburned = Bitmap.full(Grid { width: 1, height: 1 })
  expect loop_from(Place { cell, wall: each(0, 1, 2, 3) }, :forward, unburned) == [cell]
}

test "from any place, a walk stays on the edge, and going backward retraces it" (seed: Int) {
  var rng = random.new(seed), unburned = Bitmap.empty(Grid { width: 70, height: 4 })
  for cell in Bitmap.full(unburned.grid).cells() {
    if rng.chance(0.65) { unburned.add(cell) }
  }

  for start in unburned.cells().filter_map(cell => place_at(cell, unburned)) {
    cells = loop_from(start, :forward, unburned)
    expect cells.all(cell => place_at(cell, unburned) is not none)
    expect loop_from(start, :backward, unburned)[1..] == cells[1..].reversed()
  }
}
