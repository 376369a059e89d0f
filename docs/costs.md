# Costs
This page has the measurements behind the limits in [README.md](../README.md#limits). Most come from the programs in bench/, and the memory was measured by hand.

Each value has an index, and a sparse Fisher-Yates shuffle deals the indexes. It stores only those that are out of place: about 100 bytes of memory for each dealt value, which are reused once it's put back, and freed when a round starts. The domain is kept as pieces that share no value. A hole in a range adds at most one piece. `add` visits each piece that it overlaps.

bench/scale.stet and bench/round_costs.stet printed these times on one machine:

| Work | Time |
|-|-|
| A million draws from a trillion values | 0.3 s |
| Saving and restoring those | 0.3 s |
| A new round after a million draws | under 1 ms |
| 10,000 rounds of 100 draws | 0.06 s |
| Cutting 100,000 holes in a range | 0.02 s |
| Cutting 100,000 cells out of a million by a million grid | 0.4 s |
| Putting back 100,000 cells of that grid | 0.4 s |

## Grids that are cheap
A *slice* is a hole that limits one axis alone: on every other axis it covers all that the blocks of that call reach. It may be of any thickness, and reach further than the blocks, so `Range(Int.min_value(), Int.max_value())` always does for its other sides.
- **Slices cost by their number,** on however many axes. They may overlap, repeat and be mixed with other holes.
- **So does adding a block** that names them again, or fills some or all of them. Slices that are named again are only stored once, even if each add reaches or names different ones of them. A piece keeps at most a few dozen for itself.
- **Filling slices takes about as long however many go in a call,** and they may be of several axes.
- **Describing blocks again** takes time by the pieces that they overlap, whether they've grown or have nothing new.
- **Another hole** adds up to two pieces for each axis, if it's alone or each has a stretch of one axis to itself. Slices don't multiply those pieces. Filling the slices may repeat them once for each axis.

These were measured on the same machine. The time and the peak memory are for making the grid, and then saving and restoring it. The first five have a thousand draws too, which are about 12 KB of the save.

| Grid | Time | Memory | Save |
|-|-|-|-|
| 8 axes of 100, with 6 slices each | 1 ms | 1 MB | 12 KB |
| 20 axes of 10, with a slice each | 2 ms | 1 MB | 14 KB |
| 3 axes of a million, with 100 slices each | 1 ms | 1 MB | 15 KB |
| 2 axes of a million, with 2,000 slices each | 2 ms | 1 MB | 39 KB |
| The same, with 100,000 slices each | 80 ms | 29 MB | 1.6 MB |
| The one with 2,000, grown 1,000 times with its slices named again | 0.15 s | 3 MB | 49 KB |
| The one of 8 axes, with its 48 slices filled one at a time | 3 ms | 3 MB | 4 KB |
| The same, around 3 large holes | 0.8 s | 9 MB | 220 KB |

bench/add_costs.stet runs these series of adds, and test/add_costs.sh holds an optimized build of it to limits on their processor time. The memory includes a save and a restore.

| Adds | Time | Memory | Save |
|-|-|-|-|
| A triangle of 20,000 rows, one to a call, after excluding every third column | 0.15 s | 17 MB | 590 KB |
| The same, with those 6,666 columns as holes in each add | 0.5 s | 14 MB | 390 KB |
| A cube that grows 730 times, described again each time | 0.6 s | under 15 MB | 99 KB |
| The same in 8 axes, 200 times | 0.35 s | under 15 MB | 118 KB |
| A triangle of 100,000 rows in one call, for the second time | 0.4 s | 80 MB | 1.8 MB |
| Filling 100,000 rows, with 1, 2, 10 or 1,000 to a call | 0.5 s | 85 MB | 2.8 MB |

Such a triangle is quickest if its columns cover every Int on the other axis, and are the same from one add to the next. Otherwise it's still small, but each add, save and restore goes through every row's columns: with columns that end at the last row, the adds take 5 s and a restore 2 s, in 33 MB.

## Grids that aren't
- **Other holes that cross multiply,** and so do blocks that cross, unless they're slices of all that their call adds. A row that stops one cell short of the edge isn't a slice, and nor is one that misses any block of its call.
- **So do adds that cover the same cells with different slices** on many axes, and strips that are added across each other in turn.

| Grid | Time | Memory | Save |
|-|-|-|-|
| 2 axes, without 500 rows and 500 columns that each stop one cell short | 0.6 s | 140 MB | 5 MB |
| 3 axes, without 100 such planes on each | 4 s | 640 MB | 26 MB |
| 8 axes, with 30 large blocks added at random | 1.6 s | 100 MB | 2 MB |
| 20 axes, added 4 times with another slice on each axis (each time takes 20 times more) | 0.1 s to make | 21 MB | 1.2 MB |
| 2 axes, with 2,000 rows and 2,000 columns filled one at a time, in mixed order | 2 s | 16 MB | 220 KB |

## Exclusions
An exclusion costs nothing by how many values it covers, and draws stay quick however much is excluded. Repeating one, or a part of one of its ranges or blocks, leaves the save as it was. **Each call that takes something out goes through all that's dealt and all of the pieces,** so pass many ranges or blocks at once where you can.

The decks here have a trillion values, and the grids of 2 axes are a million by a million. The time is for the exclusions. The peak memory and the save include the draws.

| Work | Time | Memory | Save |
|-|-|-|-|
| Two million rows in one range | under 1 ms | 2 MB | 88 bytes |
| Two million rows that are all apart | 0.25 s, and 0.4 s for each later call | 320 MB | 40 MB |
| 100,000 ranges in one call, after a million draws | 0.5 s | 210 MB | 13 MB |
| 1,000 calls of one value each, after 10,000 draws | 2 s | 5 MB | 120 KB |
| The same with a grid's cells | 5 s | 6 MB | 180 KB |
| 10 calls of one value or cell each, after a million draws | 4 to 5 s | 210 MB | 11 MB |
| 100,000 cells in one call | 0.9 s | 130 MB | 9 MB |

An excluded slice covers all that the grid reaches at the time, on every axis but one. **Those cost by their number,** together or one to a call. So they do when the grid then grows, **if each ends where the grid did at the time, or covers every Int.** The first three of these come after a thousand draws, and include extending every axis, a save and a restore.

| Grid | Time | Memory | Save |
|-|-|-|-|
| 8 axes of 100, with 6 slices each, one to a call | 50 ms | 2 MB | 23 KB |
| 2 axes, with 2,000 slices each, one to a call | 2.5 s | 4 MB | 120 KB |
| The same, in one call | 20 ms | 4 MB | 120 KB |
| The one of 8 axes, grown a little after each slice, and then past them all | 0.3 s | under 15 MB | 20 KB |
| 2 axes, grown 1,000 times, with a row and a column excluded by every Int each time | 1 s | 3 MB | 110 KB |
| The same 400 times, if they only reach as far as the grid (twice as many take 7 times as long) | 8 s | 2 MB | 46 KB |

**Other exclusions that cross multiply,** as holes do. 500 rows and 500 columns that each stop one cell short take 0.3 s, 80 MB and a save of 5 MB in one call, and 54 s one to a call.

**Slices with unrelated ends multiply too, once the grid grows past those ends.** They count as exclusions that cross. With 6 slices on each of 8 axes of 100, which each end somewhere from 100 to 152 on every other axis, growing the grid to 160 takes 5 s and 1.1 GB, and the save is 54 MB. More slices, or unrelated ends on both sides, can use up all of your memory, and an exclusion can't be undone. **To avoid it, give a slice `Range(Int.min_value(), Int.max_value())` on its other axes.** The same 48 then take under 1 ms, and save in 7 KB. If the values should come back in the cells that you add later, end the slice just where the grid ends now.

## Other slow cases
- With 48 slices in just one of a grid's two blocks of 8 axes, the grid takes gigabytes.
- Growing a deck's range at both ends 40,000 times, by describing all of it each time, takes 85 s.
- A cube that had 300,000 cells of its three missing planes added, and then the rest, is made in 3 s and restored in 3 minutes.
- Rounds don't pile up. 10,000 rounds of 100 draws peak under 1 MB, and twenty rounds of a million draws peak at 100 MB, as one does.
