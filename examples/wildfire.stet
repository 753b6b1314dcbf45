// A toy fire simulator, to give the demo and the benchmark something realistic to store. It has
// patchy fuel, ground that can't burn, a shifting wind, slow nights, and embers that start spot
// fires.

import math { tau }
import perimeter { Cell, Grid }
import random

const ember_chance = 0.0001

// A fire's speed follows an ellipse that points downwind.
const eccentricity = 0.7

data Arrival { time: F64, cell: Cell }

// Returns the cells that first burn in each hour. The fire's speed is scaled to the grid, so that
// it crosses most of it in the time given.
pub fn simulate(grid: Grid, hour_count: Size, seed: Int) -> List<List<Cell>> {
  var rng = random.new(seed)
  fuel = fuel_map(grid, edit rng)
  speed = 0.25 * F64(grid.width) / F64(hour_count)
  var origin = Cell { x: grid.width / 4, y: grid.height / 2 }
  while origin.x < grid.width - 1 and fuel[grid.index_of(origin)] == 0.0 { origin.x += 1 }

  var hours = List.filled(hour_count, List<Cell>())
  var earliest = List.filled(grid.cell_count(), F64(hour_count))
  var queue = Heap.of([Arrival { time: 0.0, cell: origin }], is_sooner)
  earliest[grid.index_of(origin)] = 0.0
  while queue.pop(is_sooner) is some(Arrival { time, cell }) {
    if time > earliest[grid.index_of(cell)] { continue }
    hours[time.to_int() else panic("only times within the fire are queued")].push(cell)

    heading = 0.8 * (time / 11.0 + F64(seed)).sin()
    (wind_x, wind_y) = (heading.cos(), heading.sin())
    pace = speed * (0.6 + 0.5 * (time * tau / 24.0).sin())
    for dy in -2..=2 {
      for dx in -2..=2 {
        next = Cell { x: cell.x + dx, y: cell.y + dy }
        if (dx % 2 == 0 and dy % 2 == 0) or not grid.has(next) { continue }
        at = grid.index_of(next)
        if fuel[at] == 0.0 or earliest[at] <= time { continue }
        effort =
          F64(dx * dx + dy * dy).sqrt() - eccentricity * (F64(dx) * wind_x + F64(dy) * wind_y)
        offer(edit queue, edit earliest[at], next, time + effort / (pace * fuel[at]))
      }
    }

    if rng.chance(ember_chance) {
      flight = F64(grid.width) / 16.0
      x = (F64(cell.x) + flight * wind_x).to_int_clamped(0, grid.width - 1)
      y = (F64(cell.y) + flight * wind_y).to_int_clamped(0, grid.height - 1)
      at = grid.index_of(Cell { x, y })
      if fuel[at] > 0.0 {
        offer(edit queue, edit earliest[at], Cell { x, y }, time + 0.3)
      }
    }
  }

  hours
}

fn is_sooner(a: Arrival, b: Arrival) -> Bool { a.time < b.time }

fn offer(edit queue: Heap<Arrival>, edit earliest: F64, cell: Cell, time: F64) {
  if time >= earliest { return }
  earliest = time
  queue.push(Arrival { time, cell }, is_sooner)
}

// How readily each cell burns. About a tenth of the ground doesn't.
fn fuel_map(grid: Grid, edit rng: random.Rng) -> List<F64> {
  var richness = List.filled(grid.cell_count(), 0.0)
  add_noise(edit richness, grid, 90, 0.6, edit rng)
  add_noise(edit richness, grid, 25, 0.3, edit rng)
  add_noise(edit richness, grid, 7, 0.1, edit rng)
  richness.map(rich => if rich < 0.33 {
    0.0
  } else {
    6.0 * rich * rich * (0.75 + 0.5 * rng.float())
  })
}

// Adds random values that are `spacing` cells apart, and blends between them.
fn add_noise(edit values: [F64], grid: Grid, spacing: Int, weight: F64, edit rng: random.Rng) {
  columns = grid.width / spacing + 2
  knots = List.filled_by(columns * (grid.height / spacing + 2), _ => weight * rng.float())
  for y in 0..grid.height {
    for x in 0..grid.width {
      at = y / spacing * columns + x / spacing
      across = F64(x % spacing) / F64(spacing)
      above = blend(knots[at], knots[at + 1], across)
      below = blend(knots[at + columns], knots[at + columns + 1], across)
      values[y * grid.width + x] += blend(above, below, F64(y % spacing) / F64(spacing))
    }
  }
}

fn blend(from: F64, to: F64, part: F64) -> F64 { from + (to - from) * part }
