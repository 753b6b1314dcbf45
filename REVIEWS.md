# Reviews

## 2027-01-09, at e0b7ea4
One bug, which is about speed. I saw no wrong answer, lost data or panic on files that the package wrote.

### Bug: small fires on a large grid take minutes
**Input.** A catalog with tolerance 2 and one home at (130, 130). Fires 0 to 1999 each have weight 1 and 72 hours. Fire k starts at x = 100 + 16 × (k mod 50), y = 100 + 16 × (k div 50), and by hour h has burned the square of cells up to h from there in both x and y. Only the grid changes between runs, and every fire fits in the smallest.

**The right answer.** A map in a few seconds on a grid of 8192 by 8192, which is a district 82 km across at 10 m a cell. The fires, the answers at the home and nearly the saved size are the same as on the small grid, and only the map's own empty cells are more. The README allows 65,535 cells a side, and warns of a large grid's memory but not of its time.

**What it did,** in optimized builds:

| Grid | Saved size | Code and add them | `risk_at` the home, where 49 burn | `risk_map` |
|-|-:|-:|-:|-:|
| 1024 by 1024 | 1.3 MB | 6.4 s | 0.03 s | 1.1 s |
| 8192 by 8192 | 1.4 MB | 393 s | 2.2 s | 92 s |

On 16,384 by 16,384, a map of just the first 20 fires took 5.9 s, so all 2,000 would take about ten minutes.

### Known gaps, for the owner to decide
README.md or NOTES.md names each of these. The first four use the ticket's grid of 10 by 1, tolerance 2, homes 3, 6 and 9, and its fire "east".
1. **A merge can be refused for a reason that the ticket doesn't list.** This is the open question in NOTES.md. East, coded without home 9, can't be merged in. So a district that marks one new home can't bring in an old batch whose inexact fires reach it, except by coding them again from the simulator's output.
2. **Merging in stages can be refused where merging directly works.** Code east with all three homes, and merge it into a catalog with only 6 and 9. Merging that into one with all three is refused for home 3, though east is exact there.
3. **A fire that's removed can't be put back from its copy.** `copy_out`, `remove` and then `add_saved` on the same catalog is refused. Someone who keeps that copy as a backup can no longer count the fire at the homes.
4. **A forged catalog gives wrong answers that are called exact, and a merge passes them on.** Zero east's tiles and make the checksum good. After a merge, home 3 has weight 0 with `is_exact` true and there are no worst fires, while the map gives weight 2 there. Or code east with homes 3, 6 and 8, and change the file's 8 to 9. The merge is accepted, and home 9 burns in hour 0, though it never did.
5. **`max_cells` doesn't limit a forged catalog's time.** One of 14 KB on a grid of 1024 by 1024, whose fire repeats a long stretch 1,200 times, opened and merged in under 1 ms. One `risk_at` then took 48 s.

### What I tried
- About 200,000 generated fires, checked against their true hours: noise, mazes, combs, rings, diagonals, random walks and closing islands, with sides of 1 to 900 and tolerances of 0 to 200. The encoder finished each. Each was saved, reopened and offered to a merge with other homes and tolerances, and the homes' figures were true after every merge that was accepted.
- The limits: 65,535 hours and one more, the far corner of a grid of 65,535 by 65,535, a tolerance of 65,535, noise on 4096 by 4096, the largest deadline, and 20,000 merges of one fire each (7 s).
- Names of 255 and 256 bytes, and ones with a NUL, a byte order mark, a newline, either spelling of é, or a file's own magic.
- A catalog with each bit flipped, cut at each length, written twice over, added as a fire, and merged into itself. All were refused.
- The README's three examples, from a program that added the package.

### What's called proved
In a scratch copy, these two slips left the claims of the changed function proved. The committed code has neither, and README.md now says where those proofs stop.
- `decode` checks `max_cells` only after it has decoded the whole fire. The test of `max_cells` doesn't look at the order either.
- `risk_at` decodes every fire an extra time, by calling `decode` directly.
