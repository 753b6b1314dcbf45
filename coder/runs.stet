// How far each part of an edge moves outward in an hour.

import ./disc { Depth }
import ./edge { Place }

// Passes over `skip` places, and then paints a disc at each of the next `length`.
pub data Run { skip: Size, length: Size, depth: Depth }

// A part of the previous hour's edge that moves. The rest of the edge isn't mentioned at all.
pub data Stretch { start: Place, runs: List<Run> }

// The depths that would do at one place. If `least` is 0, the place needn't move.
pub data Leeway { least: Depth, most: Depth } where least <= most

fn Leeway.allows(self, depth: Depth) -> Bool { @least <= depth <= @most }

// Returns a few long runs that give each place a depth within its leeway.
pub fn split(leeways: [Leeway]) -> List<Run> {
  var runs = List<Run>(), rest = leeways
  while rest.find_where(leeway => leeway.least > 0) is some(first) {
    (length, depth) = longest_run(rest[first..])

    // The run also takes in the resting places on either side that have room for it. That puts off
    // their next move, and often closes the gap to the next run, which then needs no skip.
    var start = first, end = first + length
    while start > 0 and rest[start - 1].allows(depth) { start -= 1 }
    while end < rest.size and rest[end].allows(depth) { end += 1 }
    runs.push(Run { skip: start, length: end - start, depth })
    rest = rest[end..]
  }

  runs
}

// Returns the length and depth of a run from the first place. It ends with a place that has to
// move.
fn longest_run(leeways: [Leeway]) -> (Size, Depth) {
  require leeways.size > 0

  claim 1 <= result.0 <= leeways.size
  claim every at in 0..result.0 { leeways[at].least <= result.1 <= leeways[at].most }

  // The depth is rounded up as far as it can go, so that the edge can then rest for longer.
  claim any at in 0..result.0 { leeways[at].most == result.1 }

  var least = leeways[0].least, most = leeways[0].most
  var length: Size = 1, depth = most
  for at in 1..leeways.size {
    invariant every k in 0..at { leeways[k].least <= least and most <= leeways[k].most }
    invariant any k in 0..at { leeways[k].most == most }

    least = max(least, leeways[at].least)
    most = min(most, leeways[at].most)
    if least > most { break }
    if leeways[at].least > 0 { (length, depth) = (at + 1, most) }
  }

  (length, depth)
}
