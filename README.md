# unused
A Stet package that deals numbers from enormous ranges in uniformly random order, without repeats. It never lists the domain, so sampling a trillion rows costs only the rows that you draw.

Add it to a program with `stet add PATH/TO/THIS/FOLDER local/unused`, and then:

```stet
import local/unused { Block, Deck, Grid, Range }

fn main() {
  seed = Random.bytes(8).load_le64(0)  // A fixed seed repeats the same order.

  // A range includes both of its ends.
  var rows = Deck(seed, [Range(1, 1_000_000_000_000)])
  rows.claim(42)
  row = rows.draw() else return  // This is none when every value has been dealt.
  rows.put_back(row)

  // These rows were deleted. One of them is in the sample, and leaves when it's put back.
  exclusion = rows.exclude([Range(40, 139)])
  Console.print("{exclusion.removed} {exclusion.dealt}")  // 99 [42]
  for deleted in exclusion.dealt { rows.put_back(deleted) }

  // The table has grown by 200 rows. The deleted ones stay out.
  var resumed = Deck.restore(rows.save())
  resumed.add([Range(1, 1_000_000_000_200)])
  Console.print("{resumed.remaining()}")  // 1000000000100

  // A new round takes back all that's dealt, and deals the rows in a new order.
  for _ in 0..3 { _ = resumed.draw() }
  Console.print("{resumed.start_round()}")  // 3

  // A block has a range for each axis, and a cell is an array of coordinates.
  side = Range(0, 999_999)
  var plots = Grid(seed, [Block([side, side])], holes: [Block([Range(10, 19), side])])
  [x, y] = plots.draw() else return
  Console.print("{x}, {y}")
}
```

demo/main.stet is a longer example, which `stet run demo/main.stet` runs.

## Calls
A `Deck` deals Ints, and a `Grid<n>` deals cells of type `[Int; n]`. They have the same methods, and a grid takes blocks where a deck takes ranges.

| Call | What it does |
|-|-|
| `Range(first, last)` | Makes a range. It fails with `Backward` if `last` is below `first`. |
| `Block([rows, columns, …])`, `Block.of_cell(cell)` | Make a block. |
| `Deck(seed, ranges, holes: […])` | Makes a deck of what's in any range and in no hole. They may overlap. |
| `draw()` | Deals a random available value, or returns none. |
| `claim(value)` | Deals that value. It fails with `:outside` or `:already_dealt`. |
| `put_back(value)` | Returns a dealt value, which leaves the domain if it's excluded. It fails with `:outside` or `:not_dealt`. |
| `start_round()` | Takes back every dealt value, returns how many there were, and never fails. The whole domain can then be dealt again, in a new order and with no new seed. Added ranges, holes and exclusions stay. **A dealt value that's excluded is counted, and leaves the domain,** as with `put_back`. |
| `add(ranges, holes: […])` | Adds the values that aren't in the domain yet, and returns how many there were. **That includes values of earlier holes,** unless you name those again. It never adds an excluded value. |
| `exclude(ranges)` | Excludes their values for good, even those that aren't in the domain yet, and never fails. Available ones leave the domain, and dealt ones stay dealt until they're put back or a round starts. It returns an `Exclusion`, with how many it `removed`, and all the `dealt` values that it covers in ascending order. |
| `is_excluded(value)` | Says whether any exclusion has covered it, whatever its status. |
| `status(value)` | Says whether it's `:available`, `:dealt` or `:outside` the domain. |
| `remaining()`, `size()` | Count the available values, and all of the domain's, in an i128. |
| `save()`, `Deck.restore(saved)`, `Grid<n>.restore(saved)` | Turn the whole state into checksummed bytes, and back. Restoring fails with `:damaged` or `:invalid`. |

A call that fails changes nothing. A deck can hold every Int. A grid can hold 2^127 - 1 cells, which counts an excluded one only while it's dealt, and making or growing one past that fails with `TooLarge`. Either can be a field of your own type that `is Bytes` (see Limits).

A copy or a restored save deals just what the original would. So keep one in use, and save it before you act on a value that must never come up again. The generator uses 64 bits of the seed and can be predicted from its output, so don't deal secrets with it.

Every earlier version's saves still restore. A grid then deals what it would have, until its next `add` or `exclude`. Versions that don't know exclusions refuse a deck or grid that has any, and no earlier version reads a grid whose pieces leave out long and nearly equal lists of an axis's values, since those are saved once. If your program has recorded a deck or a grid in its saved/ folder, `stet check` asks you to confirm the new form once. Its comparison can take several minutes. In place of `Survey`, name each type of yours that holds one, and leave out the words for a kind that you don't save:

```sh
core=from_deps/local_unused/core
stet accept src/main.stet src/main.Survey:same \
  $core/deck.Deck:same $core/domain.Domain:same \
  $core/numbering.Numbering=$core/domain.Domain $core/range.Range=$core/domain.SavedRange \
  $core/grid.Grid:same $core/grid_domain.GridDomain:same \
  $core/layout.Layout=$core/grid_domain.GridDomain
```

Coming from a version that has exclusions, a deck needs no words, and a grid just these: `src/main.Survey:same $core/grid.Grid:same $core/grid_domain.GridDomain:same`. Coming from the first version, it may ask for more words, and prints them.

## Costs
Each value has an index, and a sparse Fisher-Yates shuffle deals the indexes. It stores only those that are out of place: about 100 bytes of memory for each dealt value, which are reused once it's put back, and freed when a round starts. The domain is kept as pieces that share no value. A hole in a range adds at most one piece. `add` visits each piece that it overlaps.

bench/scale.stet and bench/round_costs.stet printed these times on one machine:

| Work | Time |
|-|-|
| A million draws from a trillion values | 0.3 s |
| Saving and restoring those | 0.3 s |
| A new round after a million draws | under 1 ms |
| 10,000 rounds of 100 draws | 0.06 s |
| Cutting 100,000 holes in a range | 0.02 s |
| Cutting 100,000 cells out of a million by a million grid | 0.4 s |
| Putting back 100,000 cells of that grid | 0.4 s |

### Grids that are cheap
A *slice* is a hole that limits one axis alone: on every other axis it covers all that the blocks of that call reach. It may be of any thickness, and reach further than the blocks, so `Range(Int.min_value(), Int.max_value())` always does for its other sides.
- **Slices cost by their number,** on however many axes. They may overlap, repeat and be mixed with other holes.
- **So does adding a block** that names them again, or fills some or all of them. Slices that are named again are only stored once, even if each add reaches or names different ones of them. A piece keeps at most a few dozen for itself.
- **Filling slices takes about as long however many go in a call,** and they may be of several axes.
- **Describing blocks again** takes time by the pieces that they overlap, whether they've grown or have nothing new.
- **Another hole** adds up to two pieces for each axis, if it's alone or each has a stretch of one axis to itself. Slices don't multiply those pieces. Filling the slices may repeat them once for each axis.

These were measured on the same machine. The time and the peak memory are for making the grid, and then saving and restoring it. The first five have a thousand draws too, which are about 12 KB of the save.

| Grid | Time | Memory | Save |
|-|-|-|-|
| 8 axes of 100, with 6 slices each | 1 ms | 1 MB | 12 KB |
| 20 axes of 10, with a slice each | 2 ms | 1 MB | 14 KB |
| 3 axes of a million, with 100 slices each | 1 ms | 1 MB | 15 KB |
| 2 axes of a million, with 2,000 slices each | 2 ms | 1 MB | 39 KB |
| The same, with 100,000 slices each | 80 ms | 29 MB | 1.6 MB |
| The one with 2,000, grown 1,000 times with its slices named again | 0.15 s | 3 MB | 49 KB |
| The one of 8 axes, with its 48 slices filled one at a time | 3 ms | 3 MB | 4 KB |
| The same, around 3 large holes | 0.8 s | 9 MB | 220 KB |

bench/add_costs.stet runs these series of adds, and test/add_costs.sh holds an optimized build of it to limits on their processor time. The memory was measured by hand, with a save and a restore.

| Adds | Time | Memory | Save |
|-|-|-|-|
| A triangle of 20,000 rows, one to a call, after excluding every third column | 0.15 s | 17 MB | 590 KB |
| The same, with those 6,666 columns as holes in each add | 0.5 s | 14 MB | 390 KB |
| A cube that grows 730 times, described again each time | 0.6 s | under 15 MB | 99 KB |
| The same in 8 axes, 200 times | 0.35 s | under 15 MB | 118 KB |
| A triangle of 100,000 rows in one call, for the second time | 0.4 s | 80 MB | 1.8 MB |
| Filling 100,000 rows, with 1, 2, 10 or 1,000 to a call | 0.5 s | 85 MB | 2.8 MB |

Such a triangle is quickest if its columns cover every Int on the other axis, and are the same from one add to the next. Otherwise it's still small, but each add, save and restore goes through every row's columns: with columns that end at the last row, the adds take 5 s and a restore 2 s, in 33 MB.

### Grids that aren't
- **Other holes that cross multiply,** and so do blocks that cross, unless they're slices of all that their call adds. A row that stops one cell short of the edge isn't a slice, and nor is one that misses any block of its call.
- **So do adds that cover the same cells with different slices** on many axes, and strips that are added across each other in turn.

| Grid | Time | Memory | Save |
|-|-|-|-|
| 2 axes, without 500 rows and 500 columns that each stop one cell short | 0.6 s | 140 MB | 5 MB |
| 3 axes, without 100 such planes on each | 4 s | 640 MB | 26 MB |
| 8 axes, with 30 large blocks added at random | 1.6 s | 100 MB | 2 MB |
| 20 axes, added 4 times with another slice on each axis (each time takes 20 times more) | 0.1 s to make | 21 MB | 1.2 MB |
| 2 axes, with 2,000 rows and 2,000 columns filled one at a time, in mixed order | 2 s | 16 MB | 220 KB |

### Exclusions
An exclusion costs nothing by how many values it covers, and draws stay quick however much is excluded. Repeating one, or a part of one of its ranges or blocks, leaves the save as it was. **Each call that takes something out goes through all that's dealt and all of the pieces,** so pass many ranges or blocks at once where you can.

The decks here have a trillion values, and the grids of 2 axes are a million by a million. The time is for the exclusions. The peak memory and the save include the draws.

| Work | Time | Memory | Save |
|-|-|-|-|
| Two million rows in one range | under 1 ms | 2 MB | 88 bytes |
| Two million rows that are all apart | 0.25 s, and 0.4 s for each later call | 320 MB | 40 MB |
| 100,000 ranges in one call, after a million draws | 0.5 s | 210 MB | 13 MB |
| 1,000 calls of one value each, after 10,000 draws | 2 s | 5 MB | 120 KB |
| The same with a grid's cells | 5 s | 6 MB | 180 KB |
| 10 calls of one value or cell each, after a million draws | 4 to 5 s | 210 MB | 11 MB |
| 100,000 cells in one call | 0.9 s | 130 MB | 9 MB |

An excluded slice covers all that the grid reaches at the time, on every axis but one. **Those cost by their number,** together or one to a call. So they do when the grid then grows, **if each ends where the grid did at the time, or covers every Int.** The first three of these come after a thousand draws, and include extending every axis, a save and a restore.

| Grid | Time | Memory | Save |
|-|-|-|-|
| 8 axes of 100, with 6 slices each, one to a call | 50 ms | 2 MB | 23 KB |
| 2 axes, with 2,000 slices each, one to a call | 2.5 s | 4 MB | 120 KB |
| The same, in one call | 20 ms | 4 MB | 120 KB |
| The one of 8 axes, grown a little after each slice, and then past them all | 0.3 s | under 15 MB | 20 KB |
| 2 axes, grown 1,000 times, with a row and a column excluded by every Int each time | 1 s | 3 MB | 110 KB |
| The same 400 times, if they only reach as far as the grid (twice as many take 7 times as long) | 8 s | 2 MB | 46 KB |

**Other exclusions that cross multiply,** as holes do. 500 rows and 500 columns that each stop one cell short take 0.3 s, 80 MB and a save of 5 MB in one call, and 54 s one to a call.

**Slices with unrelated ends multiply too, once the grid grows past those ends.** They count as exclusions that cross. With 6 slices on each of 8 axes of 100, which each end somewhere from 100 to 152 on every other axis, growing the grid to 160 takes 5 s and 1.1 GB, and the save is 54 MB. More slices, or unrelated ends on both sides, can use up all of your memory, and an exclusion can't be undone. **To avoid it, give a slice `Range(Int.min_value(), Int.max_value())` on its other axes.** The same 48 then take under 1 ms, and save in 7 KB. If the values should come back in the cells that you add later, end the slice just where the grid ends now.

### Limits
- **A deck or grid inside your own saved type has no checksum of its own.** A flipped bit there may make a dealt value available again. Check those bytes yourself, or store what `save()` returns.
- **Slices of just one of a grid's blocks may multiply,** since they aren't slices of the grid. 48 of them in one of two blocks of 8 axes take gigabytes.
- **Excluded slices with unrelated ends may multiply,** as above.
- **Many small calls may take time by the square of their number.** Each exclusion goes through what's kept, and a range or block that's described again goes through a piece for each time that it grew. Growing a deck's range at both ends 40,000 times takes 85 s. Add just what's new, and exclude many at once, where you can.
- **A grid whose missing planes were filled cell by cell may take far longer to restore than to make.** A cube that had 300,000 cells of its three missing planes added, and then the rest, is made in 3 s and restored in 3 minutes.

## What's proved
These hold for a `Deck`, and for a `Grid` of one, two or three dimensions. The prover takes each number of dimensions separately, so for another, put a claim on your own function that calls the grid.
- **A new one** has just the values that are in its ranges and in none of its holes. All are available, and nothing is excluded.
- **No repeats.** A draw or a claim only deals an available value, which stays dealt until it's put back or a round starts. Neither changes any other value, or `size()`.
- **`put_back`** makes its value available, and changes no other. An excluded value leaves the domain instead, so `size()` falls by one and `remaining()` stays.
- **Refusals.** A draw gives none just when nothing is available. A claim succeeds just when its value is available, and `put_back` just when its value is dealt. A refusal gives the right reason, and a call that fails changes nothing.
- **`start_round`** returns how many values were dealt. Afterwards none is, `remaining()` equals `size()`, and every value of the domain is available, except that the excluded ones have left it. The shuffle is reset, and keeps nothing of the last round's order.
- **`add`** makes just its new values that aren't excluded available, and changes no other. `size()` and `remaining()` both grow by the number that it returns.
- **`exclude`** takes just the available values that it covers out of the domain, and changes no other value's status. `size()` and `remaining()` both fall by the number that it reports. It lists just the dealt values that it covers, once each and in ascending order, and it can't fail.
- **Exclusions last.** A value is excluded just if an exclusion has covered it, and is then never available.
- **The remaining count is exact.**
- **Fairness, in part.** Each available value has its own number below `remaining()`, and a draw picks one number and deals that value. The generator starts from your seed, and `claim`, `put_back`, `start_round`, `add` and `exclude` leave it alone. That the picks come from it, and are even and independent, is only tested.
- **Saving, in part.** The domain, the exclusions and the shuffle can be rebuilt from the lists that go into a save, and every value keeps its status and its number. Writing those lists and the generator as bytes, and reading them back, is only tested.
- **Panics.** `start_round` can't panic, and nor can a deck's `status`, `is_excluded`, `draw`, `claim` and `put_back`. In the other calls, no index, sum or conversion of the package's own can fail, whatever bytes are restored, apart from a few sums that are checked at run time.

The proofs take the claims of Stet's libraries as given, and leave out these:
- **Time and memory.** Nothing is proved about what a call costs, or that it ends. It could run out of memory, a grid could run out of stack, and a deck can't have over 2^48 separate ranges. The section above gives the limits that are known.
- **When a grid is too large.** The rules for a new grid and for its `add` are about calls that succeed. That those only fail past the limit is only tested.

## What's only tested
- That picks are even, by chi-squared tests on whole orders, and on small and huge ranges and grids, a small one with slices, and small ones with exclusions.
- That every value is equally likely to come first in a new round, that its order doesn't depend on the last round's, and that a seed repeats both. Chi-squared tests count the pairs of orders of three values, and the first values of one deck's rounds.
- That a new round is quick, and leaves the save that putting each value back would. That memory doesn't pile up was measured by hand: 10,000 rounds of 100 draws peak under 1 MB, and twenty rounds of a million draws peak at 100 MB, as one does.
- That each of a seed's low 64 bits changes what's dealt.
- That a restored deck or grid is the one that was saved, and carries on as it does, and that earlier versions' saves are still read and deal alike, inside a caller's own type and its lists too.
- That a grid fails with `TooLarge` only when it's past its limit, which leaves out excluded cells unless they're dealt.
- Grids of more than three dimensions. Those of one to four are compared with a model that lists every cell, around zero and at both ends of Int.
- How many pieces a grid keeps, for blocks or holes in layers or inside each other, and for a block that grows.
- That slices don't multiply, by the size of the save as a grid is made, used, grown and filled. The same goes for excluded slices.
- That columns which are left out are stored once, for rows of many shapes and orders, and that the series of adds above are quick. Others of their kinds are drawn, and timed against other calls that make the same cells.
- That repeating an exclusion leaves the save as it was.
- That what's saved depends on what's dealt, and not on the size of the domain. Memory itself was only measured by hand.

## What's checked at run time
- Every restore checks the checksum, and that the state is sound, so that no excluded value can be drawn from it.
- A few sums of counts and positions, such as a cell's place in its block, are checked for overflow.
- Making, adding to or excluding from a grid with no dimensions is refused by a `require`.
