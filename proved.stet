// Rules that compare several calls.

import ./coder/grid { is_near }
import ./perimeter { Area, Catalog, Cell, Encoder, Grid, History, LocationRisk, Tolerance, Truth }

// This holds for any file that decodes, whoever wrote it.
pub proof fn areas_only_grow(history: History, earlier: Int, later: Int, cell: Cell) {
  require 0 <= earlier <= later < history.hour_count()

  claim if history.restore(earlier).has(cell) { history.restore(later).has(cell) }
}

// So does this. A cell has no hour of first burning if no restored hour has it.
pub proof fn first_burned_is_first_restored(history: History, cell: Cell) {
  require history.grid().has(cell)

  claim if history.first_burned(cell) is some(first) {
    history.restore(first).has(cell)
      and every hour in 0..first { not history.restore(hour).has(cell) }
  } else {
    every hour in 0..history.hour_count() { not history.restore(hour).has(cell) }
  }
}

// Codes a fire and reads it back. The claims are SPEC.md's promises, written with only the calls
// that a user has, so that they don't rest on the terms that the other claims define.
pub fn round_trip(grid: Grid, tolerance: Tolerance, homes: [Cell], hours: [Area]) -> History {
  // Only a home or an area that's off the grid is refused, or too many hours.
  claim succeeds
    == (hours.size <= 65_535
      and (every home in homes { 0 <= home.x < grid.width and 0 <= home.y < grid.height })
      and every area in hours { area.grid() == grid })

  claim if succeeds {
    result.grid() == grid and result.tolerance() == tolerance and result.hour_count() == hours.size
  }

  // No burned cell is left out.
  claim if succeeds {
    every hour in 0..hours.size {
      every cell: Cell {
        if has_burned(hours, hour, cell) { result.restore(hour).has(cell) }
      }
    }
  }

  // No added cell is farther than the tolerance from one that had truly burned.
  claim if succeeds {
    every hour in 0..hours.size {
      every cell: Cell {
        if result.restore(hour).has(cell) {
          any burned: Cell {
            has_burned(hours, hour, burned)
              and squared_distance(burned, cell) <= tolerance * tolerance
          }
        }
      }
    }
  }

  // A home is shown as burned in just the hours by which it truly had.
  claim if succeeds {
    every hour in 0..hours.size {
      every home in homes {
        result.restore(hour).has(home) == has_burned(hours, hour, home)
      }
    }
  }

  // Its hour of first burning is exact, and it has none if it never burned.
  claim if succeeds {
    every home in homes {
      result.first_burned(home) == hours.find_where(area => area.has(home))
    }
  }

  var encoder = Encoder.new(grid, tolerance, homes)
  for done, area in hours {
    invariant encoder.truth == Truth { grid, tolerance, homes, hours: hours[..done] }

    encoder.add_hour(area)
  }

  spec truth = encoder.truth
  history = perimeter.decode(encoder.finish())
  proof in_plain_terms(history, truth)
  proof first_hours_are_found(truth)
  history
}

// How a fire gets into a catalog. One that's saved alone, or that's merged in with its own catalog,
// may have had any tolerance and homes.
pub type Way = by_hours | saved_alone(Tolerance, List<Cell>) | merged(Tolerance, List<Cell>)

// Adds a fire to a catalog, saves and reopens that, and asks about a location. Like those of
// `round_trip`, the claims go from the areas that went in to the answer that comes back.
pub fn catalog_round_trip(
  start: Catalog,
  name: Str,
  weight: Int,
  hours: [Area],
  way: Way,
  cell: Cell,
  deadline: Int?,
) -> LocationRisk {
  spec first = hours.find_where(area => area.has(cell))

  // If the fire truly burned the location in time, it isn't missed or shown late.
  claim if start.is_sound() and succeeds and first is some(hour) and hour <= (deadline else hour) {
    any fire in result.fires { fire.name == name and fire.hour <= hour }
  }

  // At a home, or with no tolerance, it's only there if it truly did, and has its true hour.
  claim if start.is_sound() and succeeds and (start.homes().has(cell) or start.tolerance() == 0) {
    every fire in result.fires {
      if fire.name == name {
        first == fire.hour and fire.hour <= (deadline else fire.hour)
      }
    }
  }

  var catalog = copy start
  truth = add_fire(edit catalog, name, weight, hours, way)
  reopened = Catalog.open(catalog.save())
  answer = reopened.risk_at(cell, deadline)
  proof if start.is_sound() {
    perimeter.location_is_true(reopened, name, truth, cell, deadline)
    first_hours_are_found(truth)
  }

  answer
}

// Sets a fire aside in a file, removes it, and merges it back.
pub fn set_aside_and_put_back(edit catalog: Catalog, name: Str) {
  // A backup is never refused, whatever the fire's tolerance and however it got in.
  claim if (old catalog).is_sound() { succeeds == (old catalog).has_fire(name) }

  backup = catalog.copy_as_catalog(name).save()
  catalog.remove(name)
  catalog.merge(Catalog.open(backup))
}

fn add_fire(
  edit catalog: Catalog,
  name: Str,
  weight: Int,
  hours: [Area],
  way: Way,
) -> ProofOnly<Truth> {
  claim if succeeds { result.hours == hours and catalog.keeps(name, result) }
  claim catalog.homes() == (old catalog).homes()
    and catalog.tolerance() == (old catalog).tolerance()
  claim if (old catalog).is_sound() { catalog.is_sound() }

  match way {
    :by_hours => add_by_hours(edit catalog, name, weight, hours)
    :saved_alone(tolerance, homes) => {
      grid = catalog.grid()
      var encoder = Encoder.new(grid, tolerance, homes)
      for done, area in hours {
        invariant encoder.truth == Truth { grid, tolerance, homes, hours: hours[..done] }

        encoder.add_hour(area)
      }

      spec truth = encoder.truth
      catalog.add_saved(name, weight, encoder.finish())
      proof_only(truth)
    }
    :merged(tolerance, homes) => {
      var other = Catalog.new(catalog.grid(), tolerance, homes)
      truth = add_by_hours(edit other, name, weight, hours)
      catalog.merge(other)
      truth
    }
  }
}

fn add_by_hours(edit catalog: Catalog, name: Str, weight: Int, hours: [Area]) -> ProofOnly<Truth> {
  claim if succeeds { result.hours == hours and catalog.keeps(name, result) }
  claim if (old catalog).is_sound() { catalog.is_sound() }

  var fire = catalog.new_fire()
  for area in hours { fire.add_hour(area) }

  spec truth = fire.truth()
  catalog.add(name, weight, fire)
  proof_only(truth)
}

proof fn first_hours_are_found(truth: Truth) {
  claim every cell: Cell {
    first = truth.first_hour(cell)
    if first < truth.hours.size {
      truth.hours.find_where(area => area.has(cell)) == first
    } else {
      truth.hours.find_where(area => area.has(cell)) is none
    }
  }
}

proof fn in_plain_terms(history: History, truth: Truth) {
  spec hours = truth.hours

  require history.is_true_to(truth)

  claim every cell: Cell {
    every hour in 0..hours.size {
      has_burned(hours, hour, cell) == (truth.first_hour(cell) <= hour)
    }
  }

  claim every cell: Cell {
    every hour in 0..hours.size {
      if truth.grid.has(cell) and history.shown_hour(cell) <= hour {
        any burned: Cell {
          has_burned(hours, hour, burned)
            and squared_distance(burned, cell) <= truth.tolerance * truth.tolerance
        }
      }
    }
  }
}

spec fn has_burned(hours: [Area], hour: Int, cell: Cell) -> Bool {
  any earlier in 0..min(hour + 1, hours.size) { hours[earlier].has(cell) }
}

spec fn squared_distance(a: Cell, b: Cell) -> Int {
  (a.x - b.x) * (a.x - b.x) + (a.y - b.y) * (a.y - b.y)
}
