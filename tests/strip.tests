// A small district for the catalog's tests. Its grid is 10 by 1, so a cell is named by its x.

import perimeter { Area, Catalog, Cell, Encoder, Grid, NewFire, Tolerance }

pub const strip = Grid { width: 10, height: 1 }

// The first and last cell that have burned so far, in each hour.
pub const west: List<(Int, Int)> = [(0, 0), (0, 2), (0, 4), (0, 6)]
pub const east: List<(Int, Int)> = [(8, 8), (6, 8), (3, 8)]
pub const spot: List<(Int, Int)> = [(6, 6)]

pub fn at(x: Int) -> Cell { Cell { x, y: 0 } }

pub fn strip_homes() -> List<Cell> { [at(9), at(6), at(3), at(6)] }

fn span(grid: Grid, ends: (Int, Int)) -> Area { Area.of(grid, cell => ends.0 <= cell.x <= ends.1) }

pub fn fire_for(catalog: Catalog, hours: [(Int, Int)]) -> NewFire {
  var fire = catalog.new_fire()
  for ends in hours { fire.add_hour(span(catalog.grid(), ends)) }
  fire
}

pub fn saved_alone(
  hours: [(Int, Int)],
  tolerance: Tolerance,
  homes: [Cell] = [],
  grid: Grid = strip,
) -> List<u8> {
  var encoder = Encoder.new(grid, tolerance, homes)
  for ends in hours { encoder.add_hour(span(grid, ends)) }
  encoder.finish()
}

// Each fire is given as its name, its weight and its hours.
pub fn catalog_with(
  fires: [(Str, Int, [(Int, Int)])],
  tolerance: Tolerance = 2,
  homes: [Cell] = strip_homes(),
) -> Catalog {
  var catalog = Catalog.new(strip, tolerance, homes)
  for (name, weight, hours) in fires { catalog.add(name, weight, fire_for(catalog, hours)) }
  catalog
}

pub fn four_fires(tolerance: Tolerance) -> Catalog {
  catalog_with([("west", 5, west), ("east", 2, east), ("spot", 1, spot), ("dud", 4, [])], tolerance)
}

pub fn location(catalog: Catalog, x: Int, deadline: Int? = none) -> Text {
  risk = catalog.risk_at(at(x), deadline)
  fires = risk.fires.map(fire => "{fire.name} in {fire.hour}, ").join("")
  "{fires}weight {risk.weight}, {if risk.is_exact { "exact" } else { "not exact" }}"
}

pub fn worst(catalog: Catalog, deadline: Int? = none) -> List<Text> {
  catalog.worst_fires(deadline).map(fire => "{fire.name} burns {fire.home_count}")
}
