// The questions that a catalog answers, on cases that were worked out by hand.

import perimeter { Area, Catalog, Cell, Grid, Risk }
import ./plain { all_cells }
import ./strip {
  at, east, fire_for, four_fires, location, saved_alone, strip, strip_homes, west, worst,
}

test "a location has the fires that burn it, soonest first" {
  catalog = four_fires(0)
  expect location(catalog, 3) == "west in 2, east in 2, weight 7, exact"
  expect location(catalog, 6) == "spot in 0, east in 1, west in 3, weight 8, exact"
  expect location(catalog, 6, 1) == "spot in 0, east in 1, weight 3, exact"
  expect location(catalog, 6, 0) == "spot in 0, weight 1, exact"
  expect location(catalog, 6, Int.max_value()) == location(catalog, 6)
  expect location(catalog, 9) == "weight 0, exact"
  expect location(catalog, 7) == "east in 1, weight 2, exact"
}

test "with a tolerance, a location is exact only if it's a home" {
  catalog = four_fires(2)
  expect location(catalog, 6) == "spot in 0, east in 1, west in 3, weight 8, exact"
  expect location(catalog, 6, 1) == "spot in 0, east in 1, weight 3, exact"

  risk = catalog.risk_at(at(7))
  expect not risk.is_exact and risk.fires.any(fire => fire.name == "east" and 0 <= fire.hour <= 1)
}

test "a tie goes to the fire that was added first" {
  var catalog = four_fires(2)
  catalog.remove("west")
  catalog.add("west", 1, fire_for(catalog, west))
  expect location(catalog, 3) == "east in 2, west in 2, weight 3, exact"
  expect worst(catalog) == ["east burns 2", "west burns 2", "spot burns 1"]
}

test "a fire that was saved alone is exact at the homes" {
  var catalog = Catalog.new(strip, 2, strip_homes())
  catalog.add_saved("east", 2, saved_alone(east, 0))
  expect location(catalog, 3) == "east in 2, weight 2, exact"
  expect catalog.home_risks()[0] == Risk { weight: 2, earliest: 2 }
}

test "a location off the grid or a negative deadline is refused, even with no fires" {
  catalog = each(four_fires(0), Catalog.new(strip, 0))
  for cell in [at(10), at(-1), Cell { x: 0, y: 1 }] {
    expect catalog.risk_at(cell) fails :outside_grid(_)
    expect catalog.risk_map().at(cell) fails :outside_grid(_)
  }

  expect catalog.risk_at(at(3), -1) fails :negative_deadline(-1)
  expect catalog.risk_map(-1) fails :negative_deadline(-1)
  expect catalog.home_risks(-1) fails :negative_deadline(-1)
  expect catalog.worst_fires(-1) fails :negative_deadline(-1)
}

fn mapped(catalog: Catalog, deadline: Int? = none) -> List<Risk> {
  map = catalog.risk_map(deadline)
  expect map.grid() == strip
  List.filled_by(strip.width, x => map.at(at(x)))
}

test "a map counts what has burned by its deadline" {
  risks = mapped(four_fires(0), 1)
  expect risks.map(risk => risk.weight) == [5, 5, 5, 0, 0, 0, 3, 2, 2, 0]
  expect risks.map(risk => risk.earliest) == [0, 1, 1, none, none, none, 0, 1, 0, none]
}

test "on a map, a fire that ended before the deadline counts as it ended" {
  risks = mapped(four_fires(0), each(some(100_000), none))
  expect risks.map(risk => risk.weight) == [5, 5, 5, 7, 7, 7, 8, 2, 2, 0]
  expect risks.map(risk => risk.earliest) == [0, 1, 1, 2, 2, 2, 0, 1, 0, none]
}

test "the homes have their true figures whatever the tolerance, and the map agrees" {
  catalog = four_fires(2)
  expect catalog.home_risks() == [
    Risk { weight: 7, earliest: 2 },
    Risk { weight: 8, earliest: 0 },
    Risk { weight: 0, earliest: none },
  ]

  expect catalog.home_risks() == [3, 6, 9].map(x => mapped(catalog)[x])
  expect catalog.home_risks(1).map(risk => risk.weight) == [0, 3, 0]
}

test "the worst fires are those that burn any homes, most first" {
  catalog = four_fires(2)
  expect worst(catalog) == ["west burns 2", "east burns 2", "spot burns 1"]
  expect worst(catalog, 2) == ["east burns 2", "west burns 1", "spot burns 1"]
  expect worst(catalog, 0) == ["spot burns 1"]
}

// Each fire burns one cell an hour, on either side of where four tiles meet.
fn fires_at_tile_corners() -> Catalog {
  grid = Grid { width: 129, height: 129 }
  var catalog = Catalog.new(grid, 0, [Cell { x: 64, y: 64 }, Cell { x: 128, y: 128 }])
  fires: List<(Text, Int, List<(Int, Int)>)> = [
    ("a", 3, [(63, 63), (64, 63), (63, 64), (64, 64)]),
    ("b", 4, [(128, 128), (64, 64), (63, 63)]),
  ]

  for (name, weight, cells) in fires {
    var fire = catalog.new_fire()
    for (x, y) in cells { fire.add_hour(Area.of(grid, cell => cell == Cell { x, y })) }
    catalog.add(name, weight, fire)
  }

  catalog
}

// Lists each cell of the map that has any risk, row by row.
fn cells_at_risk(catalog: Catalog, deadline: Int?) -> List<Text> {
  map = catalog.risk_map(deadline)
  all_cells(map.grid()).filter_map(cell => {
    risk = map.at(cell)
    expect (risk.weight == 0) == (risk.earliest is none)
    risk.earliest.map(hour => "({cell.x}, {cell.y}): {risk.weight}, hour {hour}")
  })
}

test "fires that cross the corners of tiles are added up in just their own cells" {
  catalog = fires_at_tile_corners()
  expect cells_at_risk(catalog, none) == [
    "(63, 63): 7, hour 0",
    "(64, 63): 3, hour 1",
    "(63, 64): 3, hour 2",
    "(64, 64): 7, hour 1",
    "(128, 128): 4, hour 0",
  ]

  expect cells_at_risk(catalog, 1) == [
    "(63, 63): 3, hour 0",
    "(64, 63): 3, hour 1",
    "(64, 64): 4, hour 1",
    "(128, 128): 4, hour 0",
  ]

  expect worst(catalog) == ["b burns 2", "a burns 1"]
  expect worst(catalog, 1) == ["b burns 2"]
}
