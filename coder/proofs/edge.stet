// The places along an edge, as FORMAT.md defines them.

part of edge

spec fn toward(cell: Cell, direction: Int) -> Cell {
  require -2 <= cell.x < 1 << 17, -2 <= cell.y < 1 << 17

  match direction % 4 {
    0 => Cell { ..cell, x: cell.x + 1 }
    1 => Cell { ..cell, y: cell.y + 1 }
    2 => Cell { ..cell, x: cell.x - 1 }
    else => Cell { ..cell, y: cell.y - 1 }
  }
}

// Whether this is a place on the edge.
pub spec fn Place.borders(self, unburned: Bitmap) -> Bool {
  unburned.holds(@cell) and not unburned.holds(toward(@cell, @wall))
}

// Steps from a cell, along the wall.
spec fn step_along(cell: Cell, wall: Int, ahead: Int, unburned: Bitmap) -> Place {
  require unburned.holds(cell), 0 <= wall, 0 <= ahead

  beside = toward(cell, ahead)
  corner = toward(beside, wall)
  if unburned.holds(corner) {
    Place { cell: corner, wall: (ahead + 2) % 4 }
  } else {
    Place { cell: beside, wall: wall % 4 }
  }
}

spec fn next_place(place: Place, way: Way, unburned: Bitmap) -> Place {
  opaque

  claim if place.borders(unburned) { result.borders(unburned) }

  if not place.borders(unburned) { return place }
  (cell, wall) = (place.cell, place.wall)
  (first, second, third) = if way is :forward {
    (wall + 1, wall + 2, wall + 3)
  } else {
    (wall + 3, wall + 2, wall + 1)
  }

  if unburned.holds(toward(cell, first)) { return step_along(cell, wall, first, unburned) }
  if unburned.holds(toward(cell, second)) { return step_along(cell, first, second, unburned) }
  if unburned.holds(toward(cell, third)) { return step_along(cell, second, third, unburned) }
  place
}

pub spec fn place_after(start: Place, way: Way, steps: Int, unburned: Bitmap) -> Place {
  decreases max(steps, 0)
  claim if start.borders(unburned) { result.borders(unburned) }

  if steps <= 0 {
    start
  } else {
    next_place(place_after(start, way, steps - 1, unburned), way, unburned)
  }
}

// Whether the loop through `start` has at least this many places.
pub spec fn loop_has(start: Place, count: Int, unburned: Bitmap) -> Bool {
  every steps in 2..count + 1 {
    place_after(start, :forward, steps, unburned) != place_after(start, :forward, 1, unburned)
  }
}
