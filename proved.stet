// Rules that compare several calls.

import ./coder/grid { is_near }
import ./perimeter { Area, Cell, Encoder, Grid, History, Tolerance, Truth }

// This holds for any file that decodes, whoever wrote it.
pub proof fn areas_only_grow(history: History, earlier: Int, later: Int, cell: Cell) {
  require 0 <= earlier <= later < history.hour_count()

  claim if history.restore(earlier).has(cell) { history.restore(later).has(cell) }
}

// So does this. A cell has no hour of first burning if no restored hour has it.
pub proof fn first_burned_is_first_restored(history: History, cell: Cell) {
  require history.grid().has(cell)

  claim if history.first_burned(cell) is some(first) {
    history.restore(first).has(cell)
      and every hour in 0..first { not history.restore(hour).has(cell) }
  } else {
    every hour in 0..history.hour_count() { not history.restore(hour).has(cell) }
  }
}

// Codes a fire and reads it back. The claims are SPEC.md's promises, written with only the calls
// that a user has, so that they don't rest on the terms that the other claims define.
pub fn round_trip(grid: Grid, tolerance: Tolerance, homes: [Cell], hours: [Area]) -> History {
  // Only a home or an area that's off the grid is refused, or too many hours.
  claim succeeds
    == (hours.size <= 65_535
      and (every home in homes { 0 <= home.x < grid.width and 0 <= home.y < grid.height })
      and every area in hours { area.grid() == grid })

  claim if succeeds {
    result.grid() == grid and result.tolerance() == tolerance and result.hour_count() == hours.size
  }

  // No burned cell is left out.
  claim if succeeds {
    every hour in 0..hours.size {
      every cell: Cell {
        if has_burned(hours, hour, cell) { result.restore(hour).has(cell) }
      }
    }
  }

  // No added cell is farther than the tolerance from one that had truly burned.
  claim if succeeds {
    every hour in 0..hours.size {
      every cell: Cell {
        if result.restore(hour).has(cell) {
          any burned: Cell {
            has_burned(hours, hour, burned)
              and squared_distance(burned, cell) <= tolerance * tolerance
          }
        }
      }
    }
  }

  // A home is shown as burned in just the hours by which it truly had.
  claim if succeeds {
    every hour in 0..hours.size {
      every home in homes {
        result.restore(hour).has(home) == has_burned(hours, hour, home)
      }
    }
  }

  // Its hour of first burning is exact, and it has none if it never burned.
  claim if succeeds {
    every home in homes {
      result.first_burned(home) == hours.find_where(area => area.has(home))
    }
  }

  var encoder = Encoder.new(grid, tolerance, homes)
  for done, area in hours {
    invariant encoder.truth == Truth { grid, tolerance, homes, hours: hours[..done] }

    encoder.add_hour(area)
  }

  spec truth = encoder.truth
  history = perimeter.decode(encoder.finish())
  proof in_plain_terms(history, truth)
  history
}

proof fn in_plain_terms(history: History, truth: Truth) {
  spec hours = truth.hours

  require history.is_true_to(truth)

  claim every cell: Cell {
    every hour in 0..hours.size {
      has_burned(hours, hour, cell) == (truth.first_hour(cell) <= hour)
    }
  }

  claim every cell: Cell {
    first = truth.first_hour(cell)
    if first < hours.size {
      hours.find_where(area => area.has(cell)) == first
    } else {
      hours.find_where(area => area.has(cell)) is none
    }
  }

  claim every cell: Cell {
    every hour in 0..hours.size {
      if truth.grid.has(cell) and history.shown_hour(cell) <= hour {
        any burned: Cell {
          has_burned(hours, hour, burned)
            and squared_distance(burned, cell) <= truth.tolerance * truth.tolerance
        }
      }
    }
  }
}

spec fn has_burned(hours: [Area], hour: Int, cell: Cell) -> Bool {
  any earlier in 0..min(hour + 1, hours.size) { hours[earlier].has(cell) }
}

spec fn squared_distance(a: Cell, b: Cell) -> Int {
  (a.x - b.x) * (a.x - b.x) + (a.y - b.y) * (a.y - b.y)
}
