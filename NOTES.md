# Notes

## Open questions about the spec
- **What unit is the tolerance in?** It's taken as a whole number of cells, measured in a straight line between cell centers. A diagonal neighbor is 1.41 away, so a tolerance of 1 doesn't reach it.
- **How can movement be skipped if no burned cell may be left out?** Advances are rounded up, never down. The stored edge runs ahead of the true one by up to the tolerance, and stays put until the fire passes it.
- **What if a cell is burned in one hour's input and missing from a later one?** It stays burned. So an hour's input may be everything burned so far, or just what's new.
- **Does a stopped stretch cost nothing at all?** A long one isn't stored. One of up to 256 cells between two moving parts is passed over with a count, which is cheaper than starting again after it. An hour in which nothing moves takes two bits.

## Rules that must always hold
1. A restored area only grows. What's burned in one hour is burned in every later one.
2. No burned cell is left out. Each restored hour has every cell that had truly burned by then.
3. No added cell is farther than the tolerance from a cell that had truly burned by that hour.
4. A marked home keeps its exact hour of first burning, and one that never burned is never shown as burned.
5. Asking when a location first burned gives the first restored hour that has it.
6. A stretch of edge that has stopped moving costs nothing to store.
7. A damaged or cut-off file is refused, and isn't read as some other fire.

## Other rules
- A cell outside the grid is refused as a home, as a burned cell and in `first_burned`, so a mistaken location never reads as "never burned". `Area.has` just says false.
- Homes may be given in any order, and more than once. They're fixed when the encoder is made, and a file doesn't say which cells were homes.
- An unburned island that's wholly within the tolerance of the fire may be shown as burned, apart from its homes.
- A fire may have no hours, and an hour may have no cells.
