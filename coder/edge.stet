// Walks along the edge of a burned area, on the unburned cells just outside it.
//
// Each outline, whether of a fire or of an unburned island, is a closed loop. The grid's border
// counts as burned, so a walk never leaves the grid.

import ./bitmap { Bitmap }
import ./grid { Cell }

// 0 is toward greater x, 1 toward greater y, 2 toward lesser x, and 3 toward lesser y.
pub type Direction = Int where 0 <= it < 4

// An unburned cell, and the direction of a burned one beside it. A cell between two fronts is on
// the edge twice, and `wall` says which front is meant.
pub data Place { cell: Cell, wall: Direction }

// Going forward, the fire is on the left. Walkers turn this many quarters from the wall to go on.
pub table Way | turn: Direction {
  forward     | 1
  backward    | 3
}

fn moved(cell: Cell, direction: Direction) -> Cell {
  Cell { x: cell.x + [1, 0, -1, 0][direction], y: cell.y + [0, 1, 0, -1][direction] }
}

pub fn is_on_edge(place: Place, unburned: Bitmap) -> Bool {
  unburned.has(place.cell) and not unburned.has(moved(place.cell, place.wall))
}

// Returns a place on the edge at this cell, if there is one.
pub fn place_at(cell: Cell, unburned: Bitmap) -> Place? {
  for wall in 0..4 {
    if is_on_edge(Place { cell, wall }, unburned) { return Place { cell, wall } }
  }

  none
}

// Visits `start`, which must be on the edge, and then each place after it, until `visit` returns
// false or the loop is complete.
pub inline fn walk(start: Place, way: Way, unburned: Bitmap, visit: fn(Place) -> Bool) {
  // A walk may come back to the first cell facing another of its walls, so the end of the loop is
  // known by the second place.
  second = next(start, way, unburned)
  var place = start, following = second
  while visit(place) {
    place = following
    following = next(place, way, unburned)
    if following == second { return }
  }
}

inline fn next(place: Place, way: Way, unburned: Bitmap) -> Place {
  var wall = place.wall
  for _ in 0..4 {
    ahead: Direction = (wall + way.turn) & 3
    beside = moved(place.cell, ahead)
    if unburned.has(beside) {
      around_corner = moved(beside, wall)
      if unburned.has(around_corner) { return Place { cell: around_corner, wall: ahead ^ 2 } }
      return Place { cell: beside, wall }
    }

    wall = ahead
  }

  place  // It's an island of one cell.
}
