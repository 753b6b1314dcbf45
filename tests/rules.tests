// The rules in NOTES.md, on generated fires.

import crc
import perimeter { Cell, Grid }
import random
import ./plain { Truth, expect_rules, truth_of }

// The widths cross the 64 and 128 cell marks, where a row goes on to another word.
type Width = Int where 1 <= it <= 135
type Height = Int where 1 <= it <= 45
type Slack = Int where 0 <= it <= 6

// Fires that start at different times, spread at different speeds, merge and leave ragged edges and
// unburned islands.
fn spreading_fire(grid: Grid, seed: Int) -> Truth {
  var rng = random.new(seed)
  place = List.filled_by(8, _ => Cell { x: rng.below(grid.width), y: rng.below(grid.height) })
  sparks =
    place[..1 + rng.below(4)].map(cell => (cell, rng.below(5), 1 + rng.below(30).pow(2) / 20))
  islands = place[4..].map(cell => (cell, rng.below(9)))
  raggedness = 1 + rng.below(5)
  truth_of(grid, 10, cell => {
    if islands.any(((center, radius)) => distance(cell, center) < radius) { return none }
    lag = rng.below(raggedness)
    sparks.map(((origin, start, speed)) => start + (distance(cell, origin) + lag) / speed).min()
  })
}

fn distance(a: Cell, b: Cell) -> Int { ((a.x - b.x).pow(2) + (a.y - b.y).pow(2)).isqrt() }

// They're in no order, and some are repeated.
fn homes_on(grid: Grid, seed: Int) -> List<Cell> {
  var rng = random.stream(seed, 1)
  List.filled_by(rng.below(200), _ => Cell { x: rng.below(grid.width), y: rng.below(grid.height) })
}

test "spreading fires keep the rules" (width: Width, height: Height, slack: Slack, seed: Int) {
  truth = spreading_fire(Grid { width, height }, seed)
  expect_rules(truth, slack, homes_on(truth.grid, seed))
}

// These sides cross the marks where a tile of 64 by 64 cells ends.
type LongSide = Int where 60 <= it <= 135

test "fires that spread over several tiles keep the rules" (
  width: LongSide,
  height: LongSide,
  slack: Slack,
  seed: Int,
) {
  truth = spreading_fire(Grid { width, height }, seed)
  expect_rules(truth, slack, homes_on(truth.grid, seed))
}

// The checksum is from before bitmaps were kept in tiles.
test "fires with a tolerance of up to 32 are coded as the same bytes as they always were" {
  var checksum = u32(0)
  for tolerance in 0..=32 {
    truth = spreading_fire(Grid { width: 100 + tolerance, height: 132 - tolerance }, tolerance)
    checksum = crc.crc32c(checksum, truth.encoded(tolerance, homes_on(truth.grid, tolerance)))
  }

  expect checksum == 1_952_871_117
}

test "cells that burn at random keep the rules" (
  width: Width,
  height: Height,
  slack: Slack,
  seed: Int,
) {
  var rng = random.new(seed)
  rarity = 1 + rng.below(12).pow(2)
  truth = truth_of(Grid { width, height }, 5, _ => rng.below(rarity))
  expect_rules(truth, slack, homes_on(truth.grid, seed))
}

test "a tolerance may be wider than a word, or than the grid" {
  expect_rules(spreading_fire(Grid { width: 100, height: 12 }, 1), each(31, 32, 70, 65_535))
}

type WideTolerance = Int where 32 < it <= 65_535

test "a tolerance over 32 keeps the rules, and takes no more room than 32" (
  tolerance: WideTolerance,
  seed: Int,
) {
  truth = spreading_fire(Grid { width: 135, height: 45 }, seed)
  homes = homes_on(truth.grid, seed)
  expect truth.encoded(tolerance, homes).size <= truth.encoded(32, homes).size
  expect_rules(truth, tolerance, homes)
}

test "if every cell is a home, the fire is kept exactly" (slack: Slack, seed: Int) {
  truth = spreading_fire(Grid { width: 70, height: 20 }, seed)
  expect_rules(truth, slack, plain.all_cells(truth.grid))
}

test "a home that survives inside the fire is never shown as burned, though its neighbor is" {
  home = Cell { x: 10, y: 5 }
  neighbor = Cell { x: 11, y: 5 }
  truth = truth_of(Grid { width: 30, height: 11 }, 8, cell => {
    if cell == home or cell == neighbor { none } else { cell.x / 4 }
  })

  history = perimeter.decode(truth.encoded(3, [home]))
  expect history.first_burned(home) is none
  expect history.first_burned(neighbor) is not none
}

// The proofs don't show that the encoder finishes. It would panic if a stretch went more than once
// around its loop, which is likeliest where a stopped part is about as long as may be skipped.
// A wide tolerance lets a run spread over the stopped part too.
test "a loop that moves in all but one part is coded, whatever that part's length" {
  (stopped, side) = (each(254..260), each(-1, 1))
  truth = truth_of(Grid { width: 280, height: 7 }, 2, cell => {
    is_stopped = side * (cell.y - 3) >= 0 and cell.x < 2 + stopped
    if cell.y == 3 and 3 <= cell.x < 277 { 0 } else if is_stopped { none } else { 1 }
  })

  expect_rules(truth, each(0, 40))
}

type Rarity = Int where 1 <= it <= 300

test "a long, ragged edge that moves in only a few places is coded" (rarity: Rarity, seed: Int) {
  var rng = random.new(seed)
  truth = truth_of(Grid { width: 150, height: 9 }, 4, cell => {
    is_ragged = (cell.y - 4).abs() <= 2 and rng.chance(0.5)
    if 2 <= cell.x < 148 and (cell.y == 4 or is_ragged) { 0 } else { 1 + rng.below(3 * rarity) }
  })

  expect_rules(truth, 0)
}
