// Chooses the runs that move the decoded edge out past the true one.
//
// Each place on a moving stretch gets a leeway. Its disc may be as deep as fits without touching a
// forbidden cell, and has to be deep enough for the cells of the new rim that are assigned to it.
// Whatever the runs still miss is left to patches, so only the first of those affects correctness.

part proofs/advances

import ./bitmap { Bitmap }
import ./disc { Depth, disc_has, max_depth }
import ./edge { Place, Walk, Way, is_path, place_after }
import ./grid { Cell, Grid }
import ./true_fire { Growth, growth_has, is_painted }
import ./rim { Rim }
import ./runs { Leeway, Run, Stretch, are_shallow_enough, first_moved }
import ./tiles { first_cell_of }

// A stretch goes on across a stopped part that's up to this long, since skipping it is cheaper than
// saying where a new stretch starts.
const longest_skip = 256

// Scratch space that's kept from hour to hour.
pub type Planner {
  // The cells on the edge that have truly burned, and that no stretch has passed yet.
  overrun: Bitmap,
  rim: Rim,
}
  claim @overrun.is_empty()

pub fn Planner.new(grid: Grid) -> Planner {
  Planner { overrun: Bitmap.empty(grid), rim: Rim.new() }
}

// Returns stretches of the edge of `unburned` that paint no forbidden cell.
pub fn Planner.plan(
  edit self,
  growth: [Growth],
  unburned: Bitmap,
  forbidden: Bitmap,
) -> List<Stretch> {
  require forbidden.grid == unburned.grid

  claim every stretch in result { is_safe(stretch, unburned, forbidden) }
  claim if is_painted(growth, unburned) { result.is_empty() }

  fronts = moving_fronts(edit @overrun, growth, unburned)
  most_depths = fronts.map(places => deepest_discs(places, forbidden))
  needs = @rim.depths_needed(growth, unburned, fronts, most_depths)

  var stretches = List<Stretch>()
  for front, places in fronts {
    (least, most) = (needs[front][..], most_depths[front][..])
    leeways = List.filled_by(places.size, at => Leeway { least: least[at], most: most[at] })

    moves = runs.split(leeways)
    if moves.is_empty() { continue }
    spec planned = moves
    stretch = stretch_along(places, moves)
    proof shallow_runs_are_safe(stretch, places, planned, most_depths[front], unburned, forbidden)
    stretches.push(stretch)
  }

  stretches
}

// Starts at the first place that moves.
fn stretch_along(places: [Place], take moves: List<Run>) -> Stretch {
  claim is_along(result, places, moves)

  start = places[replace(edit moves[0].skip, 0)]
  Stretch { start, runs: moves }
}

// Returns the parts of the edge that the true fire has passed. The rest of it is never walked.
simd fn moving_fronts(
  edit overrun: Bitmap,
  growth: [Growth],
  unburned: Bitmap,
) -> List<List<Place>> {
  require overrun.grid == unburned.grid
  proved require overrun.is_empty()

  claim overrun.is_empty()
  claim every places in result { is_path(places, unburned) }
  claim if is_painted(growth, unburned) { result.is_empty() }

  for each in growth {
    invariant every cell: Cell {
      if overrun.holds(cell) { growth_has(growth, cell) and unburned.holds(cell) }
    }

    overrun.add_bits(unburned, each.word, each.cells & unburned.boundary_of(each.word))
  }

  var fronts = List<List<Place>>()
  for done, each in growth {
    invariant is_left_in(overrun, growth[done..])
    invariant if is_painted(growth, unburned) { overrun.is_empty() and fronts.is_empty() }

    while overrun.has_any_of(each.word, u64.max_value()) {
      invariant is_left_in(overrun, growth[done..])
      invariant if is_painted(growth, unburned) { overrun.is_empty() and fronts.is_empty() }

      first = first_cell_of(each.word)
      cell = Cell { ..first, x: first.x + overrun.bits_of(each.word).trailing_zeros() }
      seed = edge.place_at(cell, unburned) else panic("an overrun cell is on the edge")
      places = front_through(seed, overrun, unburned)
      for place in places { overrun.remove(place.cell) }

      fronts.push(places)
    }
  }

  fronts
}

// Returns the places on either side of an overrun one, as far as a long stopped part each way.
fn front_through(seed: Place, overrun: Bitmap, unburned: Bitmap) -> List<Place> {
  proved require seed.borders(unburned)

  claim is_path(result, unburned)

  var places = List<Place>()
  has_stopped_part = follow(seed, :backward, overrun, unburned, edit places)
  proof edge.backward_walk_is_path(seed, places, unburned)
  places.reverse()
  if has_stopped_part {
    places.pop()  // The seed is about to be added again.
    _ = follow(seed, :forward, overrun, unburned, edit places)
  }

  places
}

// Adds the places from `start` to the last overrun one before a long stopped part. Returns false if
// it came all the way around without finding such a part.
simd fn follow(
  start: Place,
  way: Way,
  overrun: Bitmap,
  unburned: Bitmap,
  edit places: List<Place>,
) -> Bool {
  proved require start.borders(unburned)

  claim places.size >= (old places).size and places[..(old places).size] == old places
  claim every at in (old places).size..places.size {
    places[at] == place_after(start, way, at - (old places).size, unburned)
  }

  var moving_count = places.size, walk = Walk.new(start, way, unburned)
  loop {
    invariant walk.has_gone(start, way, places.size - (old places).size, unburned)
    invariant every at in (old places).size..places.size {
      places[at] == place_after(start, way, at - (old places).size, unburned)
    }

    places.push(walk.place)
    moving_count = max(moving_count, places.size * Int(overrun.has(walk.place.cell)))
    if places.size - moving_count > longest_skip or not walk.advance() { break }
  }

  stopped_count = places.size - moving_count
  places.truncate(moving_count)
  stopped_count > longest_skip
}

// Neighboring places have nearly the same answer, so each search starts from the one before.
simd fn deepest_discs(places: [Place], forbidden: Bitmap) -> List<Depth> {
  claim are_clear(result, places, forbidden)

  var depths = List<Depth>(), depth: Depth = 0
  for place in places {
    // A fast front is far from any forbidden cell, and asking about one disc is half the work.
    if depth < max_depth or disc.overlap(place.cell, max_depth, forbidden).outer {
      depth = deepest_disc(place.cell, min(depth + 1, max_depth), forbidden)
    }

    depths.push(depth)
  }

  depths
}

// Looks for the shallowest disc that has a forbidden cell, starting from a guess. Each look settles
// two depths.
inline fn deepest_disc(center: Cell, guess: Depth, forbidden: Bitmap) -> Depth {
  require forbidden.grid.has(center), guess > 0

  claim is_clear(center, result, forbidden)

  var depth = guess, clear: Depth = 0, blocked = max_depth + 1
  loop {
    // The answer is at least `clear`, and less than `blocked`. Only the first matters for safety.
    invariant is_clear(center, clear, forbidden)

    overlap = disc.overlap(center, depth, forbidden)
    if overlap.inner {
      (blocked, depth) = (depth - 1, max(depth - 2, 1))
    } else if overlap.outer {
      return depth - 1
    } else {
      (clear, depth) = (depth, min(depth + 2, max_depth))
    }

    if blocked <= clear + 1 { return clear }
  }
}
