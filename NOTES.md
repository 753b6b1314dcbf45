# Notes

## Open questions about the spec
None.

## Rules that must always hold
**One fire**
1. A restored area only grows. What's burned in one hour is burned in every later one.
2. No burned cell is left out. Each restored hour has every cell that had truly burned by then.
3. No added cell is farther than the tolerance from a cell that had truly burned by that hour.
4. A marked home keeps its exact hour of first burning, and one that never burned is never shown as burned.
5. Asking when a location first burned gives the first restored hour that has it.

**A catalog**

6. Every answer is what asking each fire alone and adding up would give. So no fire that truly burned a cell is missed or shown late.
7. At the homes, every weight, hour and count is the true one, however the fires got in. So a merge that could make one untrue is refused.
8. A fire always copies out as the same bytes. It keeps its name, its weight and its place in the order, unless a call renames, reweighs or removes that very fire. So a merge changes no fire of either catalog.
9. A call that's refused gives its reason, and changes nothing. So a merge brings in all of the other catalog's fires, or none.

**Files**

10. Saving and reopening changes no answer, and fires and catalogs that are already saved keep giving the same answers.
11. A damaged or cut-off file is refused, and isn't read as some other fire or catalog.
12. A grid that's over the caller's limit on cells is refused for its size, before any of the fire is decoded or any memory is taken for it.

**Costs**

13. A stretch of edge that has stopped moving costs nothing to store.
14. No tolerance over 32 takes more room than 32 does, or more than three times as long.
15. A job on small fires takes at most five times as long on a grid of 8192 by 8192 as on one of 1024 by 1024, wherever they lie. Only making an area by testing every cell may take the whole grid's time.
16. A question about one location decodes no fire that never came near it. No question holds all the fires decoded at once, or decodes one twice.
17. Beyond its fires' own bytes and names, a saved catalog takes at most 32 bytes a fire, 4 a home and 64 more.

## Other rules
**One fire**
- The tolerance is a whole number of cells, measured between cell centers. A diagonal neighbor is 1.41 away, so a tolerance of 1 doesn't reach it.
- A part of the stored edge stays put until the fire passes it, or a run beside it takes it along.
- Size comes before skipping small movement. A long, shallow run is chosen over several deep ones, and patches aren't rounded up, so some slow fronts are stored in nearly every hour.
- A stopped stretch of up to 256 cells between two moving parts is passed over with a count. An hour in which nothing moves takes two bits.
- A run advances at most 32 cells in an hour, so a faster front is stored as patches, which take more room.
- A fire whose tolerance is over 32 still gives the tolerance that was asked for, and a catalog judges it by that.
- Homes' locations aren't private. A file gives the cell of each home that needed a correction, and one that survived inside the fire shows as a hole.
- A cell outside the grid is refused as a home, as a burned cell and in `first_burned`, so a mistaken location never reads as "never burned". `Area.has` just says false.
- Homes may be given in any order, and more than once. They're fixed when the encoder is made, and a `History` can't list them.
- An unburned island that's wholly within the tolerance of the fire may be shown as burned, apart from its homes.
- A fire may have no hours, and an hour may have no cells.

**A catalog**
- A name's size is counted in bytes of UTF-8.
- A new fire that one catalog started can be added to another only if their grids, tolerances and homes are all the same.
- A saved fire is kept byte for byte, so it's copied out with its own tolerance, which may be narrower than the catalog's.
- If a fire is unknown and its new name or weight is bad too, the reason given is the unknown fire.
- A fire that's removed, and then added again or merged back, goes last, and so loses ties.
- A fire has come near a location in proportion to its size. The rectangle around all that it's shown to burn is cut into 8 by 8 zones, and it's near if it burned a cell of the location's zone.
- Opening a catalog checks the checksums and the catalog's own rules. So a forger who makes the checksums good can hide where a fire burned, or store one that doesn't decode. A question that needs such a fire is refused, and names it.

**Merging**
- A merge that breaks several rules gives the first of these reasons: the grid, the tolerance, a name, a home. If several names are in both catalogs, it gives the first in the other catalog's order.
- A merge decodes a fire only to check a home that the other catalog lacks, and is refused if that fire doesn't decode.
