// Why a stretch that goes no deeper than its places allow paints no forbidden cell.

part of advances

pub spec fn is_safe(stretch: Stretch, unburned: Bitmap, forbidden: Bitmap) -> Bool {
  (every run in stretch.runs { run.length > 0 and run.depth > 0 }) and every cell: Cell {
    not (forbidden.holds(cell) and stretch.paints(unburned, cell))
  }
}

spec fn is_left_in(overrun: Bitmap, growth: [Growth]) -> Bool {
  every cell: Cell {
    if overrun.holds(cell) { growth_has(growth, cell) }
  }
}

spec fn is_clear(center: Cell, depth: Int, forbidden: Bitmap) -> Bool {
  if forbidden.grid.has(center) {
    every cell: Cell {
      not (forbidden.holds(cell) and disc_has(center, depth, cell))
    }
  }
}

spec fn are_clear(depths: [Depth], places: [Place], forbidden: Bitmap) -> Bool {
  depths.size == places.size
    and every at in 0..places.size { is_clear(places[at].cell, depths[at], forbidden) }
}

// Whether the stretch has these runs, less the places that the first one passes over.
spec fn is_along(stretch: Stretch, places: [Place], moves: [Run]) -> Bool {
  moves.size > 0
    and moves[0].skip < places.size
    and stretch.start == places[moves[0].skip]
    and stretch.runs == [Run { ..moves[0], skip: 0 }] + moves[1..]
}

proof fn shallow_runs_are_safe(
  stretch: Stretch,
  places: [Place],
  moves: [Run],
  most_depths: [Depth],
  unburned: Bitmap,
  forbidden: Bitmap,
) {
  require is_along(stretch, places, moves),
    is_path(places, unburned),
    forbidden.grid == unburned.grid
  require are_shallow_enough(moves, most_depths), are_clear(most_depths, places, forbidden)

  claim is_safe(stretch, unburned, forbidden)

  skipped = moves[0].skip
  prove every run in 0..moves.size {
    every cell: Cell {
      not (forbidden.holds(cell) and stretch.run_paints(run, unburned, cell))
    }
  } by {
    first = first_moved(stretch.runs, run)
    prove run == 0 or stretch.runs[..run] == [stretch.runs[0]] + moves[1..run]
    prove every at in first..first + moves[run].length {
      is_clear(place_after(stretch.start, :forward, at, unburned).cell, moves[run].depth, forbidden)
    } by {
      edge.walk_follows_path(places, skipped, at, unburned)
      shallower_is_clear(
        places[skipped + at].cell,
        moves[run].depth,
        most_depths[skipped + at],
        forbidden,
      )
    }
  }
}

proof fn shallower_is_clear(center: Cell, depth: Int, deeper: Int, forbidden: Bitmap) {
  require depth <= deeper, is_clear(center, deeper, forbidden)

  claim is_clear(center, depth, forbidden)
}
