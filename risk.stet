// The questions that a catalog answers.
//
// Each may have a deadline, and then counts what has burned by that hour, inclusive. Each goes
// through the fires once, decodes those that it needs, and drops one before it decodes the next.

part of perimeter

// A fire, and the hour in which it first burns some location.
pub data Arrival { name: Text, hour: Int }

// The fires come soonest first. Unless it's exact, one that came within the tolerance may be shown
// early, or be there though it never burned the location.
pub data LocationRisk { fires: List<Arrival>, weight: Int, is_exact: Bool }

// Returns the fires that burn a location, and their summed weight.
pub fn Catalog.risk_at(self, cell: Cell, deadline: Int? = none) -> LocationRisk fails CatalogError {
  check_deadline(deadline)
  if not @grid.has(cell) { fail :outside_grid(cell) }

  var fires = List<Arrival>(), weight = 0
  for entry in @entries {
    if not entry.footprint.covers(cell) { continue }
    hour = @decode_fire(entry).burned_by(cell, deadline) else continue
    fires.push(Arrival { name: entry.name, hour })
    weight += entry.weight
  }

  // The sort is stable, so a tie goes to the fire that was added first.
  fires.sort_by_int(fire => fire.hour)
  LocationRisk { fires, weight, is_exact: @tolerance == 0 or @homes.has(cell) }
}

// The summed weight of the fires that burn a cell, and the earliest hour in which one does.
pub data Risk { weight: Int, earliest: Int? }

// The risk at every cell. It takes ten bytes for each.
pub type RiskMap {
  grid: Grid,
  // Both are row by row. A cell's hour only counts if its weight isn't 0.
  weights: List<Int>,
  hours: List<u16>,
} where weights.size == grid.cell_count() and hours.size == grid.cell_count()

pub fn Catalog.risk_map(self, deadline: Int? = none) -> RiskMap fails CatalogError {
  check_deadline(deadline)

  size = @grid.cell_count()
  var map = RiskMap { grid: @grid, weights: List.filled(size, 0), hours: List.filled(size, u16(0)) }
  for entry in @entries {
    history = @decode_fire(entry)
    box = entry.footprint.box
    for y in box.top..box.bottom {
      for x in box.left..box.right {
        cell = Cell { x, y }
        if history.burned_by(cell, deadline) is some(hour) { map.add(cell, entry.weight, hour) }
      }
    }
  }

  map
}

fn RiskMap.add(edit self, cell: Cell, weight: Weight, hour: Int) {
  at = @grid.index_of(cell)
  if @weights[at] == 0 or hour < @hours[at] { @hours[at] = u16(hour) }
  @weights[at] += weight
}

pub fn RiskMap.grid(self) -> Grid { @grid }

pub fn RiskMap.at(self, cell: Cell) -> Risk fails CatalogError {
  if not @grid.has(cell) { fail :outside_grid(cell) }
  at = @grid.index_of(cell)
  Risk { weight: @weights[at], earliest: if @weights[at] == 0 { none } else { Int(@hours[at]) } }
}

fn check_deadline(deadline: Int?) fails CatalogError {
  if deadline is some(hour) and hour < 0 { fail :negative_deadline(hour) }
}

// This fails only for a fire that came from a forged catalog.
fn Catalog.decode_fire(self, entry: Entry) -> History fails CatalogError {
  decode(entry.bytes, @grid.cell_count()) catch _ { fail :damaged_fire(entry.name) }
}

// Returns the hour in which a cell first burned, unless that's after the deadline.
fn History.burned_by(self, cell: Cell, deadline: Int?) -> Int? {
  hour = try (@first_burned(cell) catch _ { panic("the cell is on the catalog's grid") })
  if deadline is some(last) and hour > last { none } else { hour }
}
