# Notes

## Open questions about the spec
- **What unit is the tolerance in?** It's taken as a whole number of cells, measured in a straight line between cell centers. A diagonal neighbor is 1.41 away, so a tolerance of 1 doesn't reach it.
- **How can movement be skipped if no burned cell may be left out?** Advances are rounded up, never down. The stored edge runs ahead of the true one by up to the tolerance. A part of it stays put until the fire passes it, or a run beside it takes it along.
- **Must small movement be skipped even if that makes files larger?** It's taken that size comes first, so a long, shallow run is chosen over several deep ones, and patches aren't rounded up. Some fronts then never get ahead: with a tolerance of 8, a diagonal one that moves 0.7 cells an hour is stored in 52 of 60 hours, at about 5 bytes each. Making each run use a quarter of its room cuts that to 17 hours, and makes simulated fires 1 to 2% larger. At a tolerance of 4 it takes half the room to help, which makes them 4 to 16% larger.
- **What if a cell is burned in one hour's input and missing from a later one?** It stays burned. So an hour's input may be everything burned so far, or just what's new.
- **Does a stopped stretch cost nothing at all?** A long one isn't stored. One of up to 256 cells between two moving parts is passed over with a count, which is cheaper than starting again after it. An hour in which nothing moves takes two bits.
- **Will anyone use a tolerance of hundreds of cells?** It's taken that they won't. Encoding time grows with about the square of a wide tolerance, and the file stops shrinking. The encoder could work to at most 64 cells, whatever it's given, and would still keep rules 1 to 5.
- **Will files come from anyone who isn't trusted?** It's taken that they won't, so `decode` has no limit on its work, and none on the grid unless it's given one. The alternative is a limit on the places that it walks, which a caller would choose, since a real fire with many hours can walk a great many too.
- **Are homes' locations private?** It's taken that they aren't. A file gives the cell of each home that needed a correction, and one that survived inside the fire shows as a hole. Hiding that would break rule 4.

## Rules that must always hold
1. A restored area only grows. What's burned in one hour is burned in every later one.
2. No burned cell is left out. Each restored hour has every cell that had truly burned by then.
3. No added cell is farther than the tolerance from a cell that had truly burned by that hour.
4. A marked home keeps its exact hour of first burning, and one that never burned is never shown as burned.
5. Asking when a location first burned gives the first restored hour that has it.
6. A stretch of edge that has stopped moving costs nothing to store.
7. A damaged or cut-off file is refused, and isn't read as some other fire.

## Other rules
- A cell outside the grid is refused as a home, as a burned cell and in `first_burned`, so a mistaken location never reads as "never burned". `Area.has` just says false.
- Homes may be given in any order, and more than once. They're fixed when the encoder is made, and a `History` can't list them.
- An unburned island that's wholly within the tolerance of the fire may be shown as burned, apart from its homes.
- A fire may have no hours, and an hour may have no cells.
