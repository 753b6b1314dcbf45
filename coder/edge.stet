// Walks along the edge of a burned area, on the unburned cells just outside it.
//
// Each outline, whether of a fire or of an unburned island, is a closed loop. The grid's border
// counts as burned, so a walk never leaves the grid.

part proofs/edge

import ./bitmap { Bitmap }
import ./grid { Cell }
import ./lens { Block, Lens, block_has, is_block_around }

// 0 is toward greater x, 1 toward greater y, 2 toward lesser x, and 3 toward lesser y.
pub type Direction = Int where 0 <= it < 4

// An unburned cell, and the direction of a burned one beside it. A cell between two fronts is on
// the edge twice, and `wall` says which front is meant.
pub data Place { cell: Cell, wall: Direction }

// Going forward, the fire is on the left. Walkers turn this many quarters from the wall to go on.
pub table Way | turn: Direction {
  forward     | 1
  backward    | 3
}

fn moved(cell: Cell, direction: Direction) -> Cell {
  Cell { x: cell.x + [1, 0, -1, 0][direction], y: cell.y + [0, 1, 0, -1][direction] }
}

pub fn is_on_edge(place: Place, unburned: Bitmap) -> Bool {
  require unburned.grid.has(place.cell)

  claim never panics
  claim result == place.borders(unburned)

  unburned.has(place.cell) and not unburned.has(moved(place.cell, place.wall))
}

// Returns a place on the edge at this cell, if there is one.
pub fn place_at(cell: Cell, unburned: Bitmap) -> Place? {
  claim if result is some(place) { place.borders(unburned) }

  for wall in 0..4 {
    if is_on_edge(Place { cell, wall }, unburned) { return Place { cell, wall } }
  }

  none
}

// A walk around one loop of the edge.
pub type Walk { pub readonly place: Place, way: Way, following: Place, second: Place, lens: Lens }

pub spec fn Walk.is_on_edge(self) -> Bool { @following.borders(@lens.cells) }

pub spec fn Walk.has_gone(self, start: Place, way: Way, steps: Int, unburned: Bitmap) -> Bool {
  @way == way
    and identical(@lens.cells, unburned)
    and @place == place_after(start, way, steps, unburned)
    and @following == place_after(start, way, steps + 1, unburned)
    and @second == place_after(start, way, 1, unburned)
}

pub inline fn Walk.new(start: Place, way: Way, unburned: Bitmap) -> Walk {
  proved require start.borders(unburned)

  claim never panics
  claim result.has_gone(start, way, 0, unburned)

  var lens = Lens.new(unburned, start.cell)
  second = next(start, way, edit lens)
  Walk { place: start, way, following: second, second, lens }
}

// Moves to the next place, and returns false if that has completed the loop. A walk may come back
// to the first cell facing another of its walls, so the end of the loop is known by the second
// place.
pub inline fn Walk.advance(edit self) -> Bool {
  proved require @is_on_edge()

  claim never panics

  @place = @following
  @following = next(@place, @way, edit @lens)
  @following != @second
}

// Returns the cells of the first `count` places from `start`, unless its loop has fewer.
pub simd fn cells_from(start: Place, count: Size, unburned: Bitmap) -> List<Cell>? {
  require 1 <= count <= 4 * unburned.grid.cell_count()
  proved require start.borders(unburned)

  claim never panics
  claim (result is not none) == loop_has(start, count, unburned)
  claim if result is some(cells) {
    cells.size == count
      and every at in 0..count { cells[at] == place_after(start, :forward, at, unburned).cell }
  }

  var cells = [start.cell].list(), walk = Walk.new(start, :forward, unburned)
  for steps in 1..count {
    invariant walk.has_gone(start, :forward, steps - 1, unburned)
      and loop_has(start, steps, unburned)
    invariant cells.size == steps

    prove place_after(start, :forward, steps + 1, unburned)
      == next_place(walk.following, :forward, unburned)
    if not walk.advance() { return none }
    cells.push(walk.place.cell)
  }

  cells
}

// The turns of a ragged edge can't be predicted, so this looks its step up rather than branch.
inline fn next(place: Place, way: Way, edit lens: Lens) -> Place {
  proved require place.borders(lens.cells)

  claim never panics
  claim identical(lens.cells, (old lens).cells)
  claim result == next_place(place, way, lens.cells)

  block = lens.block_around(place.cell)
  step = step_table.steps[(4 * Int(way) + place.wall) * 512 + Int(block)]
  prove Place { cell: Cell { x: step.x, y: step.y }, wall: step.wall }
    == next_in_block(block, place.wall, way)
  proof block_has_next(block, place, way, lens.cells)
  Place { cell: Cell { x: place.cell.x + step.x, y: place.cell.y + step.y }, wall: step.wall }
}

// A place that's relative to the one before it.
data Step { x: i8, y: i8, wall: u8 } where wall < 4

// The step for each way, wall and block of unburned cells.
type StepTable { steps: List<Step> }
  claim @steps.size == 2 * 4 * 512 and every at in 0..@steps.size { @steps[at] == step_at(at) }

const step_table = StepTable.new()

fn StepTable.new() -> StepTable {
  StepTable { steps: List.filled_by(2 * 4 * 512, at => step_at(at)) }
}

fn step_at(at: Int) -> Step {
  require 0 <= at < 2 * 4 * 512

  place =
    next_in_block(u64(at % 512), at / 512 % 4, if at < 4 * 512 { :forward } else { :backward })
  Step { x: i8(place.cell.x), y: i8(place.cell.y), wall: u8(place.wall) }
}

const center = Cell { x: 0, y: 0 }

// Returns the place after the one at the center of a block of unburned cells.
fn next_in_block(block: Block, wall: Direction, way: Way) -> Place {
  (ahead, away, back) = ((wall + way.turn) & 3, wall ^ 2, (wall + 3 * way.turn) & 3)
  if block_has(block, moved(center, ahead)) { return along(block, wall, ahead) }
  if block_has(block, moved(center, away)) { return along(block, ahead, away) }
  if block_has(block, moved(center, back)) { return along(block, away, back) }
  Place { cell: center, wall }  // It's an island of one cell.
}

// Steps ahead from the center, and around the corner if the wall ends there.
fn along(block: Block, wall: Direction, ahead: Direction) -> Place {
  beside = moved(center, ahead)
  corner = moved(beside, wall)
  if block_has(block, corner) {
    Place { cell: corner, wall: ahead ^ 2 }
  } else {
    Place { cell: beside, wall }
  }
}
