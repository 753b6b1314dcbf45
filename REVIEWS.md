# Reviews

## 2027-01-09, at e0b7ea4
One bug, which is about speed. I saw no wrong answer, lost data or panic on files that the package wrote.

### Bug: small fires on a large grid take minutes
**Input.** A catalog with tolerance 2 and one home at (130, 130). Fires 0 to 1999 each have weight 1 and 72 hours. Fire k starts at x = 100 + 16 × (k mod 50), y = 100 + 16 × (k div 50), and by hour h has burned the square of cells up to h from there in both x and y. Only the grid changes between runs, and every fire fits in the smallest.

**The right answer.** A map in a few seconds on a grid of 8192 by 8192, which is a district 82 km across at 10 m a cell. The fires, the answers at the home and nearly the saved size are the same as on the small grid, and only the map's own empty cells are more. The README allows 65,535 cells a side, and warns of a large grid's memory but not of its time.

**What it did,** in optimized builds:

| Grid | Saved size | Code and add them | `risk_at` the home, where 49 burn | `risk_map` |
|-|-:|-:|-:|-:|
| 1024 by 1024 | 1.3 MB | 6.4 s | 0.03 s | 1.1 s |
| 8192 by 8192 | 1.4 MB | 393 s | 2.2 s | 92 s |

On 16,384 by 16,384, a map of just the first 20 fires took 5.9 s, so all 2,000 would take about ten minutes.

### Known gaps, for the owner to decide
README.md or NOTES.md names each of these. The first four use the ticket's grid of 10 by 1, tolerance 2, homes 3, 6 and 9, and its fire "east".
1. **A merge can be refused for a reason that the ticket doesn't list.** This is the open question in NOTES.md. East, coded without home 9, can't be merged in. So a district that marks one new home can't bring in an old batch whose inexact fires reach it, except by coding them again from the simulator's output.
2. **Merging in stages can be refused where merging directly works.** Code east with all three homes, and merge it into a catalog with only 6 and 9. Merging that into one with all three is refused for home 3, though east is exact there.
3. **A fire that's removed can't be put back from its copy.** `copy_out`, `remove` and then `add_saved` on the same catalog is refused. Someone who keeps that copy as a backup can no longer count the fire at the homes.
4. **A forged catalog gives wrong answers that are called exact, and a merge passes them on.** Zero east's tiles and make the checksum good. After a merge, home 3 has weight 0 with `is_exact` true and there are no worst fires, while the map gives weight 2 there. Or code east with homes 3, 6 and 8, and change the file's 8 to 9. The merge is accepted, and home 9 burns in hour 0, though it never did.
5. **`max_cells` doesn't limit a forged catalog's time.** One of 14 KB on a grid of 1024 by 1024, whose fire repeats a long stretch 1,200 times, opened and merged in under 1 ms. One `risk_at` then took 48 s.

### What I tried
- About 200,000 generated fires, checked against their true hours: noise, mazes, combs, rings, diagonals, random walks and closing islands, with sides of 1 to 900 and tolerances of 0 to 200. The encoder finished each. Each was saved, reopened and offered to a merge with other homes and tolerances, and the homes' figures were true after every merge that was accepted.
- The limits: 65,535 hours and one more, the far corner of a grid of 65,535 by 65,535, a tolerance of 65,535, noise on 4096 by 4096, the largest deadline, and 20,000 merges of one fire each (7 s).
- Names of 255 and 256 bytes, and ones with a NUL, a byte order mark, a newline, either spelling of é, or a file's own magic.
- A catalog with each bit flipped, cut at each length, written twice over, added as a fire, and merged into itself. All were refused.
- The README's three examples, from a program that added the package.

### What's called proved
In a scratch copy, these two slips left the claims of the changed function proved. The committed code has neither, and README.md now says where those proofs stop.
- `decode` checks `max_cells` only after it has decoded the whole fire. The test of `max_cells` doesn't look at the order either.
- `risk_at` decodes every fire an extra time, by calling `decode` directly.

## 2027-01-09, a second review, at f242d04
I found no new bug. The code hasn't changed since the review above, so its bug and its gaps stand.

### Known gaps, for the owner to decide
1. **Two batches that share a name may be impossible to merge whole.** This is where the rule on names meets gaps 1 and 3 above. Take two catalogs with the ticket's grid, tolerance and homes, each with a fire "east". The merge is refused for the name, as the ticket asks, and no call renames a fire. Adding its copy as "east 2" is refused for its tolerance. Putting the copy in a catalog with no homes and merging that is refused for home 3. So if two machines both number their fires from 0, one batch's inexact fires that reach a home have to be coded again from the simulator's output. A fire's weight can't be changed either.

The owner has already accepted the next three in NOTES.md. These are their sizes.

2. **Small movement is often stored.** A square fire on 512 by 512 grows by one cell an hour for 200 hours, with tolerance 8. Something is stored in 171 of those hours, and the middle of each side moves in 76 to 100, where about 23 would do. The file is still only 1,256 bytes, against 3,588 if it's exact. A straight front across the whole grid does rest for the full tolerance.
3. **A wide tolerance is slower on a patchy fire than README.md's figures suggest.** A round fire of 72 hours on 2048 by 2048 leaves a random 30% of its cells unburned. It takes 0.13 s to encode with tolerance 2, 5 s with 128 and 46 s with 512. The last two files are the same size.
4. **A file can point out a home.** In a fire with tolerance 2 and many unburned cells scattered through it, the one marked home that survived was the only hole left.

### What I tried
- 400,000 generated fires with long edges that move at only a few places, aimed at the 256 cells where a stopped part ends a stretch. They were rings, borders and winding corridors one cell wide. The encoder finished each, no cell was late, and those with tolerance 0 were exact.
- Sizes and times as only the tolerance changes, for 14 shapes on grids of up to 4096 by 4096. They included slanting and creeping fronts, one of 100 cells an hour, stripes, speckle and a fire of 4,000 hours. With a tolerance of up to 64, the slowest took 11 s.
- Catalogs of up to 20,000 fires or about 470,000 homes, with the largest weight. The map, the homes and the worst fires agreed. With about 95,000 homes and 20,000 small fires on 1024 by 1024, `home_risks` took 7 s, where a map of every cell took 2 s.
- Catalogs saved by the version before merging, at be935ad. They open and merge. That version, this one and an unoptimized build all write the same bytes.
- 4,889 torn catalogs, which were part old and part new, or had a block of zeros. All were refused.
- Sixteen batches coded on several threads and merged, 200 questions to one catalog on several threads, and a fire that's added partway through and then continued. Each matched doing it plainly.
- A program that imports the package: `stet prove`, `stet prove deps`, `stet test` and `stet release` all pass, even with a function for `Area.of` that changes a counter. The README's demo runs, and its benchmark gives the sizes in its table.

I didn't go through what README.md calls proved, since this review's issue left that out.
