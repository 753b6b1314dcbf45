// How far each part of an edge moves outward in an hour.

import ./bitmap { Bitmap }
import ./disc { Depth, disc_has }
import ./edge { Place, loop_has, place_after }
import ./grid { Cell, Grid }

// Passes over `skip` places, and then paints a disc at each of the next `length`.
pub data Run { skip: Size, length: Size, depth: Depth }

// A part of the previous hour's edge that moves. The rest of the edge isn't mentioned at all.
pub data Stretch { start: Place, runs: List<Run> }

// How many places the runs pass over or move.
pub spec fn place_count(runs: [Run]) -> Int { runs.sum(run => run.skip + run.length) }

// The position of the first place that a run moves.
pub spec fn first_moved(runs: [Run], run: Int) -> Int {
  require 0 <= run < runs.size

  place_count(runs[..run]) + runs[run].skip
}

// Whether the format can hold it. No edge has more than four places for each cell.
pub spec fn Stretch.fits(self, grid: Grid) -> Bool {
  grid.has(@start.cell)
    and 1 <= place_count(@runs) <= 4 * grid.cell_count()
    and every run in @runs { run.length > 0 and run.depth > 0 }
}

// Whether it starts on the edge, and goes around it at most once.
pub spec fn Stretch.follows(self, unburned: Bitmap) -> Bool {
  @start.borders(unburned) and loop_has(@start, place_count(@runs), unburned)
}

pub spec fn Stretch.paints(self, unburned: Bitmap, cell: Cell) -> Bool {
  any run in 0..@runs.size { @run_paints(run, unburned, cell) }
}

pub spec fn Stretch.run_paints(self, run: Int, unburned: Bitmap, cell: Cell) -> Bool {
  require 0 <= run < @runs.size

  first = first_moved(@runs, run)
  any at in first..first + @runs[run].length {
    disc_has(place_after(@start, :forward, at, unburned).cell, @runs[run].depth, cell)
  }
}

// The depths that would do at one place. If `least` is 0, the place needn't move.
pub data Leeway { least: Depth, most: Depth } where least <= most

fn Leeway.allows(self, depth: Depth) -> Bool { @least <= depth <= @most }

// Whether each run moves some places, and none of them deeper than it may go.
pub spec fn are_shallow_enough(runs: [Run], most_depths: [Depth]) -> Bool {
  place_count(runs) <= most_depths.size
    and (every run in runs { run.length > 0 and run.depth > 0 })
    and every run in 0..runs.size {
      first = first_moved(runs, run)
      0 <= first
        and first + runs[run].length <= most_depths.size
        and every at in first..first + runs[run].length { runs[run].depth <= most_depths[at] }
    }
}

// Returns a few long runs that give each place a depth within its leeway.
pub fn split(leeways: [Leeway]) -> List<Run> {
  claim are_shallow_enough(result, leeways.map(leeway => leeway.most))

  var runs = List<Run>(), rest = leeways
  while rest.find_where(leeway => leeway.least > 0) is some(first) {
    invariant are_shallow_enough(runs, leeways.map(leeway => leeway.most))
    invariant rest == leeways[place_count(runs)..]

    (length, depth) = longest_run(rest[first..])

    // The run also takes in the resting places on either side that have room for it. That puts off
    // their next move, and often closes the gap to the next run, which then needs no skip.
    var start = first, end = first + length
    while start > 0 and rest[start - 1].allows(depth) {
      invariant every at in start..end { depth <= rest[at].most }

      start -= 1
    }

    while end < rest.size and rest[end].allows(depth) { end += 1 }

    runs.push(Run { skip: start, length: end - start, depth })
    rest = rest[end..]
  }

  runs
}

// Returns the length and depth of a run from the first place. It ends with a place that has to
// move.
fn longest_run(leeways: [Leeway]) -> (Size, Depth) {
  require leeways.size > 0

  claim 1 <= result.0 <= leeways.size
  claim every at in 0..result.0 { leeways[at].least <= result.1 <= leeways[at].most }

  // The depth is rounded up as far as it can go, so that the edge can then rest for longer.
  claim any at in 0..result.0 { leeways[at].most == result.1 }

  var least = leeways[0].least, most = leeways[0].most
  var length: Size = 1, depth = most
  for at in 1..leeways.size {
    invariant every k in 0..at { leeways[k].least <= least and most <= leeways[k].most }
    invariant any k in 0..at { leeways[k].most == most }

    least = max(least, leeways[at].least)
    most = min(most, leeways[at].most)
    if least > most { break }
    if leeways[at].least > 0 { (length, depth) = (at + 1, most) }
  }

  (length, depth)
}
