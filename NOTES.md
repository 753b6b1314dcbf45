# Notes

## Open questions about the spec
None.

## Rules that must always hold
1. A restored area only grows. What's burned in one hour is burned in every later one.
2. No burned cell is left out. Each restored hour has every cell that had truly burned by then.
3. No added cell is farther than the tolerance from a cell that had truly burned by that hour.
4. A marked home keeps its exact hour of first burning, and one that never burned is never shown as burned.
5. Asking when a location first burned gives the first restored hour that has it.
6. A stretch of edge that has stopped moving costs nothing to store.
7. A damaged or cut-off file is refused, and isn't read as some other fire or catalog.
8. A catalog's every answer is what asking each fire alone and adding up would give. So no fire that truly burned a cell is missed or shown late.
9. At a catalog's homes, every weight, hour and count is the true one, however its fires got in.
10. Saving and reopening a catalog changes no answer, and adding or removing a fire changes no other fire.
11. A call that a catalog refuses gives its reason, and changes nothing.
12. A question about one location decodes no fire that never came near it. No question holds all the fires decoded at once, or decodes one twice.
13. Beyond its fires' own bytes and names, a saved catalog takes at most 32 bytes a fire, 4 a home and 64 more.
14. A merge brings in all of the other catalog's fires, or none.
15. Merging changes no fire. Each has the name and weight that it had, and copies out as the same bytes.
16. A merge that could make a home's figures untrue is refused.
17. Renaming, reweighing or setting aside a fire changes no other fire. The fire itself keeps its bytes, and unless it's removed, its place in the order.
18. A job on small fires takes at most five times as long on a grid of 8192 by 8192 as on one of 1024 by 1024, wherever they lie. Only making an area by testing every cell may take the whole grid's time.
19. No tolerance over 32 takes more room than 32 does, or more than three times as long.
20. A grid that's over the caller's limit on cells is refused for its size, before any of the fire is decoded or any memory is taken for it.
21. Fires and catalogs that are already saved give the same answers. With a tolerance of up to 32, a fire is coded as the same bytes as it always was.

## Other rules
**One fire**
- The tolerance is a whole number of cells, measured in a straight line between cell centers. A diagonal neighbor is 1.41 away, so a tolerance of 1 doesn't reach it.
- Advances are rounded up, never down. The stored edge runs ahead of the true one by up to the tolerance. A part of it stays put until the fire passes it, or a run beside it takes it along.
- Size comes before skipping small movement. A long, shallow run is chosen over several deep ones, and patches aren't rounded up, so some slow fronts are stored in nearly every hour.
- A cell that's burned in one hour's input and missing from a later one stays burned. So an hour's input may be everything burned so far, or just what's new.
- A long stopped stretch isn't stored. One of up to 256 cells between two moving parts is passed over with a count. An hour in which nothing moves takes two bits.
- A fire whose tolerance is over 32 is coded just as with 32. It still gives the tolerance that was asked for, and a catalog judges it by that.
- Files are trusted. `decode` has no limit on its work, and none on the grid unless it's given one.
- Homes' locations aren't private. A file gives the cell of each home that needed a correction, and one that survived inside the fire shows as a hole.
- A cell outside the grid is refused as a home, as a burned cell and in `first_burned`, so a mistaken location never reads as "never burned". `Area.has` just says false.
- Homes may be given in any order, and more than once. They're fixed when the encoder is made, and a `History` can't list them.
- An unburned island that's wholly within the tolerance of the fire may be shown as burned, apart from its homes.
- A fire may have no hours, and an hour may have no cells.

**A catalog**
- A name is text, and its size is counted in bytes of UTF-8.
- A new fire that one catalog started can be added to another only if their grids, tolerances and homes are all the same.
- A saved fire is kept byte for byte, so it's copied out with its own tolerance, which may be narrower than the catalog's.
- A fire's plain copy is an ordinary saved fire. So unless its tolerance is 0, a catalog that has homes refuses it, even the one that it came from. Its copy as a catalog can be merged back.
- If a fire is unknown and its new name or weight is bad too, the reason given is the unknown fire.
- A fire that's removed, and then added again or merged back, goes last, and so loses ties.
- An answer away from the homes is called exact only if the catalog's tolerance is 0, even if all its fires happen to be exact.
- A fire has come near a location in proportion to its size. The rectangle around all that it's shown to burn is cut into 8 by 8 tiles, and it's near if it burned a cell of the location's tile.
- Opening a catalog decodes no fire. It checks the checksums and the catalog's own rules. So a forger who makes the checksums good can hide where a fire burned, or store one that doesn't decode. A question that needs such a fire is refused, and names it.

**Merging**
- A merge that breaks several rules gives the first of these reasons: the grid, the tolerance, a name, a home.
- It's the other catalog's tolerance that mustn't be wider, even if all its fires are narrower.
- A catalog doesn't remember the homes of one that was merged into it. So a later merge judges those fires by its homes, and not by the ones that they were coded with.
- A merge trusts the other catalog as opening does, so a forged fire comes in as it is. It decodes a fire only to check a home that the other catalog lacks, and is refused if that fire doesn't decode.
