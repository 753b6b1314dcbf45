// How far each part of an edge moves outward in an hour.

import ./disc { Depth }
import ./edge { Place }

// Passes over `skip` places, and then paints a disc at each of the next `length`.
pub data Run { skip: Size, length: Size, depth: Depth }

// A part of the previous hour's edge that moves. The rest of the edge isn't mentioned at all.
pub data Stretch { start: Place, runs: List<Run> }
