// The questions that a catalog answers.
//
// Each may have a deadline, and then counts what has burned by that hour, inclusive. Each goes
// through the fires once, decodes those that it needs, and drops one before it decodes the next.

part of perimeter

// A fire, and the hour in which it first burns some location.
pub data Arrival { name: Text, hour: Int }

// The fires come soonest first. Unless it's exact, one that came within the tolerance may be shown
// early, or be there though it never burned the location.
pub data LocationRisk { fires: List<Arrival>, weight: Int, is_exact: Bool }

// Returns the fires that burn a location, and their summed weight.
pub fn Catalog.risk_at(self, cell: Cell, deadline: Int? = none) -> LocationRisk fails CatalogError {
  check_deadline(deadline)
  if not @grid.has(cell) { fail :outside_grid(cell) }

  var fires = List<Arrival>(), weight = 0
  for entry in @entries {
    if not entry.footprint.covers(cell) { continue }
    hour = @decode_fire(entry).burned_by(cell, deadline) else continue
    fires.push(Arrival { name: entry.name, hour })
    weight += entry.weight
  }

  // The sort is stable, so a tie goes to the fire that was added first.
  fires.sort_by_int(fire => fire.hour)
  LocationRisk { fires, weight, is_exact: @tolerance == 0 or @homes.has(cell) }
}

fn check_deadline(deadline: Int?) fails CatalogError {
  if deadline is some(hour) and hour < 0 { fail :negative_deadline(hour) }
}

// This fails only for a fire that came from a forged catalog.
fn Catalog.decode_fire(self, entry: Entry) -> History fails CatalogError {
  decode(entry.bytes, @grid.cell_count()) catch _ { fail :damaged_fire(entry.name) }
}

// Returns the hour in which a cell first burned, unless that's after the deadline.
fn History.burned_by(self, cell: Cell, deadline: Int?) -> Int? {
  hour = try (@first_burned(cell) catch _ { panic("the cell is on the catalog's grid") })
  if deadline is some(last) and hour > last { none } else { hour }
}
