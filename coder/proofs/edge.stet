// The places along an edge, as FORMAT.md defines them.

part of edge

spec fn toward(cell: Cell, direction: Int) -> Cell {
  require -2 <= cell.x < 1 << 17, -2 <= cell.y < 1 << 17

  match direction % 4 {
    0 => Cell { ..cell, x: cell.x + 1 }
    1 => Cell { ..cell, y: cell.y + 1 }
    2 => Cell { ..cell, x: cell.x - 1 }
    else => Cell { ..cell, y: cell.y - 1 }
  }
}

// Whether this is a place on the edge.
pub spec fn Place.borders(self, unburned: Bitmap) -> Bool {
  unburned.holds(@cell) and not unburned.holds(toward(@cell, @wall))
}

// Steps from a cell, along the wall.
spec fn step_along(cell: Cell, wall: Int, ahead: Int, unburned: Bitmap) -> Place {
  require unburned.holds(cell), 0 <= wall, 0 <= ahead

  beside = toward(cell, ahead)
  corner = toward(beside, wall)
  if unburned.holds(corner) {
    Place { cell: corner, wall: (ahead + 2) % 4 }
  } else {
    Place { cell: beside, wall: wall % 4 }
  }
}

spec fn next_place(place: Place, way: Way, unburned: Bitmap) -> Place {
  opaque

  claim if place.borders(unburned) { result.borders(unburned) }

  if not place.borders(unburned) { return place }
  (cell, wall) = (place.cell, place.wall)
  (first, second, third) = if way is :forward {
    (wall + 1, wall + 2, wall + 3)
  } else {
    (wall + 3, wall + 2, wall + 1)
  }

  if unburned.holds(toward(cell, first)) { return step_along(cell, wall, first, unburned) }
  if unburned.holds(toward(cell, second)) { return step_along(cell, first, second, unburned) }
  if unburned.holds(toward(cell, third)) { return step_along(cell, second, third, unburned) }
  place
}

pub spec fn place_after(start: Place, way: Way, steps: Int, unburned: Bitmap) -> Place {
  decreases max(steps, 0)
  claim if start.borders(unburned) { result.borders(unburned) }

  if steps <= 0 {
    start
  } else {
    next_place(place_after(start, way, steps - 1, unburned), way, unburned)
  }
}

// Whether the loop through `start` has at least this many places.
pub spec fn loop_has(start: Place, count: Int, unburned: Bitmap) -> Bool {
  every steps in 2..count + 1 {
    place_after(start, :forward, steps, unburned) != place_after(start, :forward, 1, unburned)
  }
}

// Going backward may meet a cell at another of its walls than going forward does. The two places
// are alike, since the same one follows both.
spec fn are_alike(a: Place, b: Place, unburned: Bitmap) -> Bool {
  a.cell == b.cell and next_place(a, :forward, unburned) == next_place(b, :forward, unburned)
}

// Whether a forward walk from any of the places would visit the cells of the rest in turn.
pub spec fn is_path(places: [Place], unburned: Bitmap) -> Bool {
  (every place in places { place.borders(unburned) }) and every at in 1..places.size {
    are_alike(next_place(places[at - 1], :forward, unburned), places[at], unburned)
  }
}

// Whether a place is the same as one that's relative to an origin.
spec fn is_at(place: Place, relative: Place, origin: Cell) -> Bool {
  place.cell.x == origin.x + relative.cell.x
    and place.cell.y == origin.y + relative.cell.y
    and place.wall == relative.wall
}

proof fn block_has_next(block: Block, place: Place, way: Way, unburned: Bitmap) {
  require place.borders(unburned), is_block_around(block, unburned, place.cell)

  claim is_at(next_place(place, way, unburned), next_in_block(block, place.wall, way), place.cell)

  (first, second, third) = if way is :forward {
    (place.wall + 1, place.wall + 2, place.wall + 3)
  } else {
    (place.wall + 3, place.wall + 2, place.wall + 1)
  }

  prove (place.wall + way.turn) & 3 == first % 4
    and place.wall ^ 2 == second % 4
    and (place.wall + 3 * way.turn) & 3 == third % 4
  block_has_step(block, place.cell, place.wall, first, unburned)
  block_has_step(block, place.cell, first, second, unburned)
  block_has_step(block, place.cell, second, third, unburned)
}

proof fn block_has_step(block: Block, cell: Cell, wall: Int, ahead: Int, unburned: Bitmap) {
  require unburned.holds(cell), is_block_around(block, unburned, cell)
  require 0 <= wall < 7, 0 <= ahead < 7, ahead == wall + 1 or ahead == wall - 1 or ahead == wall + 3

  claim block_has(block, moved(center, ahead % 4)) == unburned.holds(toward(cell, ahead))

  claim is_at(step_along(cell, wall, ahead, unburned), along(block, wall % 4, ahead % 4), cell)
}

proof fn forward_undoes_backward(place: Place, unburned: Bitmap) {
  spec before = next_place(place, :backward, unburned)

  require place.borders(unburned)

  claim are_alike(next_place(before, :forward, unburned), place, unburned)

  unfold next_place(place, :backward, unburned)
}

pub proof fn backward_walk_is_path(start: Place, places: [Place], unburned: Bitmap) {
  require start.borders(unburned)
  require every at in 0..places.size { places[at] == place_after(start, :backward, at, unburned) }

  claim is_path(places.reversed(), unburned)

  prove every at in 1..places.size {
    are_alike(next_place(places[at], :forward, unburned), places[at - 1], unburned)
  } by {
    forward_undoes_backward(places[at - 1], unburned)
  }
}

pub proof fn walk_follows_path(places: [Place], first: Int, steps: Int, unburned: Bitmap) {
  require is_path(places, unburned), 0 <= first, 0 <= steps, first + steps < places.size
  decreases steps

  claim are_alike(
    place_after(places[first], :forward, steps, unburned),
    places[first + steps],
    unburned,
  )

  if steps > 0 { walk_follows_path(places, first, steps - 1, unburned) }
}

// Two bitmaps with the same cells may have changed different tiles, and so not be equal.
pub proof fn walks_are_alike(start: Place, steps: Int, a: Bitmap, b: Bitmap) {
  require a.has_same_cells(b)
  decreases max(steps, 0)

  claim place_after(start, :forward, steps, a) == place_after(start, :forward, steps, b)

  if steps > 0 {
    walks_are_alike(start, steps - 1, a, b)
    place = place_after(start, :forward, steps - 1, a)
    unfold next_place(place, :forward, a)
    unfold next_place(place, :forward, b)
  }
}
