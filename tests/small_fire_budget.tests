// A fire costs what it burns, and not what its grid has. These have the largest grid that the
// format allows, where one bit for each cell would take 512 MB, and one look at each would take
// seconds.

import perimeter { Area, Catalog, Cell, Encoder, Grid, Risk }
import random
import tasks
import /support/squares { burn_all, square_around }

const largest = Grid { width: 65_535, height: 65_535 }
const hour_count = 6
const budget = tasks.Limits { cpu: :total(3s), memory: 16 << 20 }

// A third of them are near each end.
fn any_position(edit rng: random.Rng) -> Int {
  [rng.below(9), rng.below(65_535), 65_534 - rng.below(9)][rng.below(3)]
}

fn any_cell(edit rng: random.Rng) -> Cell {
  Cell { x: any_position(edit rng), y: any_position(edit rng) }
}

// A square grows from each spark by two cells an hour.
fn true_hour(sparks: [Cell], cell: Cell) -> Int? {
  hour = try sparks
    .map(spark => max((cell.x - spark.x).abs(), (cell.y - spark.y).abs()).ceil_div(2))
    .min()
  if hour < hour_count { hour } else { none }
}

fn expect_every_job(sparks: [Cell], tolerance: Int, homes: [Cell]) {
  var made = Catalog.new(largest, tolerance, homes)
  var fire = made.new_fire()
  for hour in 0..hour_count {
    var burned = Area.new(largest)
    for spark in sparks {
      burn_all(edit burned, square_around(largest, spark, 2 * hour))
    }

    fire.add_hour(burned)
  }

  made.add("fire", 3, fire)
  catalog = Catalog.open(made.save())
  hours = catalog.homes().map(home => true_hour(sparks, home))
  expect catalog.home_risks().map(risk => risk.earliest) == hours
  expect catalog.worst_fires()[0].home_count == hours.count(hour => hour is not none)
  expect catalog.risk_at(sparks[0]).fires[0].hour == 0

  history = perimeter.decode(catalog.copy_out("fire"))
  (last, map) = (history.restore(hour_count - 1), catalog.risk_map())
  near = Set.of(sparks.flat_map(spark => square_around(largest, spark, 2 * hour_count + tolerance)))
  expect last.cells()
    == near.keys().filter(cell => last.has(cell)).sorted_by(cell => (cell.y, cell.x))
  expect last.cell_count() == last.cells().size
  for cell in near {
    (shown, truth) = (history.first_burned(cell), true_hour(sparks, cell))
    expect (shown else hour_count) <= (truth else hour_count) and (tolerance > 0 or shown == truth)
    expect last.has(cell) == (shown is not none)
    expect map.at(cell) == Risk { weight: if shown is none { 0 } else { 3 }, earliest: shown }
  }
}

type Slack = Int where 0 <= it <= 4

test "every job on a small fire is cheap, wherever its parts and the homes lie" (
  slack: Slack,
  seed: Int,
) {
  var rng = random.new(seed)
  sparks = List.filled_by(1 + rng.below(4), _ => any_cell(edit rng))
  homes = List.filled_by(40, _ => any_cell(edit rng)) + square_around(largest, sparks[0], 3)
  tasks.isolated(limits: budget, () => expect_every_job(sparks, slack, homes))
}

test "a fire may burn the middle of a large grid, and then two opposite corners" {
  grid = Grid { width: 8192, height: 8192 }
  cells = [Cell { x: 4000, y: 4000 }, Cell { x: 8191, y: 8191 }, Cell { x: 0, y: 0 }]
  var encoder = Encoder.new(grid, 0), burned = Area.new(grid)
  for cell in cells {
    burned.burn(cell)
    encoder.add_hour(burned)
  }

  history = perimeter.decode(encoder.finish())
  for hour, cell in cells {
    expect history.restore(hour).cell_count() == hour + 1 and history.first_burned(cell) == hour
  }

  expect history.first_burned(Cell { x: 8191, y: 0 }) is none
  expect history.first_burned(Cell { x: 8192, y: 0 }) fails :outside_grid(_)
}
