// Walks along the edge of a burned area, on the unburned cells just outside it.
//
// Each outline, whether of a fire or of an unburned island, is a closed loop. The grid's border
// counts as burned, so a walk never leaves the grid.

part proofs/edge

import ./bitmap { Bitmap }
import ./grid { Cell }

// 0 is toward greater x, 1 toward greater y, 2 toward lesser x, and 3 toward lesser y.
pub type Direction = Int where 0 <= it < 4

// An unburned cell, and the direction of a burned one beside it. A cell between two fronts is on
// the edge twice, and `wall` says which front is meant.
pub data Place { cell: Cell, wall: Direction }

// Going forward, the fire is on the left. Walkers turn this many quarters from the wall to go on.
pub table Way | turn: Direction {
  forward     | 1
  backward    | 3
}

fn moved(cell: Cell, direction: Direction) -> Cell {
  Cell { x: cell.x + [1, 0, -1, 0][direction], y: cell.y + [0, 1, 0, -1][direction] }
}

pub fn is_on_edge(place: Place, unburned: Bitmap) -> Bool {
  require unburned.grid.has(place.cell)

  claim never panics
  claim result == place.borders(unburned)

  unburned.has(place.cell) and not unburned.has(moved(place.cell, place.wall))
}

// Returns a place on the edge at this cell, if there is one.
pub fn place_at(cell: Cell, unburned: Bitmap) -> Place? {
  claim if result is some(place) { place.borders(unburned) }

  for wall in 0..4 {
    if is_on_edge(Place { cell, wall }, unburned) { return Place { cell, wall } }
  }

  none
}

// A walk around one loop of the edge.
pub type Walk { pub readonly place: Place, way: Way, following: Place, second: Place }

pub spec fn Walk.is_on(self, unburned: Bitmap) -> Bool { @following.borders(unburned) }

pub spec fn Walk.has_gone(self, start: Place, way: Way, steps: Int, unburned: Bitmap) -> Bool {
  @way == way
    and @place == place_after(start, way, steps, unburned)
    and @following == place_after(start, way, steps + 1, unburned)
    and @second == place_after(start, way, 1, unburned)
}

pub inline fn Walk.new(start: Place, way: Way, unburned: Bitmap) -> Walk {
  proved require start.borders(unburned)

  claim never panics
  claim result.has_gone(start, way, 0, unburned)

  second = next(start, way, unburned)
  Walk { place: start, way, following: second, second }
}

// Moves to the next place, and returns false if that has completed the loop. A walk may come back
// to the first cell facing another of its walls, so the end of the loop is known by the second
// place.
pub inline fn Walk.advance(edit self, unburned: Bitmap) -> Bool {
  proved require @is_on(unburned)

  claim never panics

  @place = @following
  @following = next(@place, @way, unburned)
  @following != @second
}

// Returns the cells of the first `count` places from `start`, unless its loop has fewer.
pub fn cells_from(start: Place, count: Size, unburned: Bitmap) -> List<Cell>? {
  require 1 <= count <= 4 * unburned.grid.cell_count()
  proved require start.borders(unburned)

  claim never panics
  claim (result is not none) == loop_has(start, count, unburned)
  claim if result is some(cells) {
    cells.size == count
      and every at in 0..count { cells[at] == place_after(start, :forward, at, unburned).cell }
  }

  var cells = [start.cell].list(), walk = Walk.new(start, :forward, unburned)
  for steps in 1..count {
    invariant walk.has_gone(start, :forward, steps - 1, unburned)
      and loop_has(start, steps, unburned)
    invariant cells.size == steps

    prove place_after(start, :forward, steps + 1, unburned)
      == next_place(walk.following, :forward, unburned)
    if not walk.advance(unburned) { return none }
    cells.push(walk.place.cell)
  }

  cells
}

inline fn next(place: Place, way: Way, unburned: Bitmap) -> Place {
  proved require place.borders(unburned)

  claim never panics
  claim result == next_place(place, way, unburned)

  var wall = place.wall
  for _ in 0..4 {
    ahead: Direction = (wall + way.turn) & 3
    beside = moved(place.cell, ahead)
    if unburned.has(beside) {
      around_corner = moved(beside, wall)
      if unburned.has(around_corner) { return Place { cell: around_corner, wall: ahead ^ 2 } }
      return Place { cell: beside, wall }
    }

    wall = ahead
  }

  place  // It's an island of one cell.
}
