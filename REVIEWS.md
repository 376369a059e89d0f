# Reviews
Bugs 1 and 6 below, and what was left for the owner to decide, are now limits that README.md gives. Bugs 2 to 5 are fixed.

## 2027-01-07, at 1c13408
I found no wrong value, count or refusal, no panic and no lost state. I found three bugs in what a grid costs. The times are from `stet build`, on one machine.

### What I tried
- 19,000 random runs of 40 steps on grids of 1, 2, 3, 4 and 6 axes, against a list of every cell, around zero and at both ends of Int. They mixed every call, and a twin that was saved and restored after each step had to deal alike. 20,000 runs compared a deck with such a twin.
- 1,000 saves from each of five earlier commits, which all restored and dealt alike. Those commits either refused today's saves or dealt alike from them, and the ones that don't know exclusions refused every save that had any.
- 60,000 altered saves with their checksums mended. None panicked or hung, and none that was accepted repeated a value in up to 600 draws.
- A grid of exactly 2^127 - 1 cells, through an exclusion, a restore and a new round. A grid of 126 axes, and README.md's example in a new project.
- The time and memory of some 70 shapes and orders of calls, in 2, 8 and 12 axes.
- I didn't try README.md's `stet accept` command.

### Bugs
**1. Excluded slices multiply when the grid grows past them, if their ends differ from axis to axis.**

```stet
var grid = Grid(1, [Block([Range(1, 100); 8])]), slices = List<Block<8>>()
for axis in 0..8 {
  for j in 1..=6 {
    var sides = [Range(1, 100); 8]
    for other in 0..8 {
      reach = (slices.size + 1) * (other + 2) * 7 % 53
      sides[other] = Range(1, 100 + reach)
    }

    sides[axis] = Range(10 * j, 10 * j)
    slices.push(Block(sides))
  }
}

grid.exclude(slices)
grid.add([Block([Range(1, 160); 8])])
```

- **Right:** about what README.md gives for these 48 slices "if each slice ends somewhere else, and it grows past them all": 0.2 s, 22 MB and a save of 460 KB. Each covers all that the grid reached, and README.md says that those cost by their number, also "when the grid then grows past their ends".
- **Seen:** the add takes 6 s and 1.1 GB, and the save is 54 MB. With the sides `Range(1 - reach * reach % 53, 100 + reach)` and an add of -60 to 160, I stopped it at 5 GB, after 57 s. An exclusion can't be undone, so the user can't get around it afterwards.

**2. A grid that's added a row at a time takes memory by its rows times its slices.** This is a triangle, such as the pairs of a growing list, without every third column.

```stet
all = Range(Int.min_value(), Int.max_value())
rows = List.filled_by(20_000, i => Block([Range(i, i), Range(0, i)]))
columns = List.filled_by(6_666, i => Block([all, Range(3 * i, 3 * i)]))
var grid = Grid<2>(1, [])
grid.exclude(columns)
for row in rows { grid.add([row]) }
```

- **Right:** about 15 MB and a save of 590 KB, which is what the same grid takes if the `exclude` comes last. No two adds overlap or cross. Rule 8 in NOTES.md rules out a product, and README.md says that "slices that are named again are only stored once".
- **Seen:** 15 s, 1.7 GB and a save of 133 MB. Half as many rows and columns take a quarter of that. With no exclusion and `grid.add([row], holes: columns)`, the memory and the save are the same.

**3. Adding the same blocks again can take minutes.**

```stet
rows = List.filled_by(100_000, i => Block([Range(i, i), Range(0, i)]))
var grid = Grid<2>(1, [])
grid.add(rows)
grid.add(rows)
```

- **Right:** 0, in about a second at most. The first add takes 0.15 s, and adding the rows again one to a call takes 0.09 s. Each block overlaps just one piece. Describing a whole domain again is how README.md's example grows one.
- **Seen:** 0, after 498 s. 20,000 rows take 15 s, and 40,000 take 60 s.

### For the owner to decide
README.md or NOTES.md allows each of these, but they could hurt a user.
- **A deck inside a caller's own saved type has no checksum.** I drew 20 of 1 to 100, and flipped each of the 1,064 bits in turn. 83 of the flips were read without complaint, and made a dealt value available again.
- **A slice of just one of a grid's blocks isn't a slice.** Make a grid of two blocks of 8 axes, from 1 to 100 and from 1,001 to 1,100. Exclude 10, 20, … 60 on each axis, covering 1 to 100 on the others. I stopped that at 3 GB, after 20 s. Without the second block it's instant.
- **Many small calls take time by the square of their number, even with nothing dealt.** Excluding 40,000 scattered rows from a deck, one to a call, takes 82 s. Growing a square grid by a row and a column 4,000 times takes 32 s.

## 2027-01-07, a second review, at 7ccbb12
The code is as it was in the review above, so its three bugs are still open. I found no wrong value or count, no bias, no panic and no lost state. I found three more bugs, each of which takes minutes where seconds would do. The times are from `stet build`, with up to four runs at once on four cores.

### What I tried
- README.md's `stet accept` command, in programs that had saved a deck and a grid with the first version and with the last one before exclusions, and in one that saves a deck beside its own `Range`s. All three then read their old bytes and dealt alike. It took up to 5 minutes, and the first version asked for one more word, as README.md warns.
- Fairness, by chi-squared tests: first draws over neighboring seeds, domains of about 2^63, 2^64 and up to 2^127 values, and the next two draws after 12 mixed histories of claims, returns, adds, exclusions and restores.
- A million claims at strides of up to 2^40, 20 million draws and returns, a whole deck of 10 million, a window that moves a million times, and the demo.
- Saves that are doubled, padded or of another kind. All were refused, except that an empty `Grid<2>` restores as an empty `Grid<3>`, which is harmless.
- Some 60 shapes and orders of calls, in 1 to 16 axes. I timed lookups, the save and the restore apart from the making, and varied how many blocks go in a call.
- I didn't try a JavaScript or WebAssembly build, or sharing a deck between tasks.

### Bugs
**4. Filling slices a few to a call takes minutes.**

```stet
side = Range(1, 1_000_000)
var rows = List.filled_by(100_000, i => Block([Range(10 * i + 5, 10 * i + 5), side]))
var grid = Grid(1, [Block([side, side])], holes: rows), rng = random.new(1)
rng.shuffle(edit rows)
for batch in rows.chunks(10) { grid.add(batch) }
```

- **Right:** under a second. The same rows take 0.7 s one to a call, and 0.3 s all in one call, with a save of the same size. A deck takes 0.09 s for the same batches. Nothing crosses, and README.md lists filling "some or all" of the slices as cheap.
- **Seen:** 300 s. 20,000 rows take 11 s, and 40,000 take 47 s. Two to a call is worse: 20,000 take 21 s, against 0.1 s one to a call.

**5. Growing a plain grid of three or more axes can take time by the cube of the number of adds.** It has no holes and no exclusions, and nothing is dealt.

```stet
var grid = Grid<3>(1, [])
for i in 0..730 { grid.add([Block([Range(-i, i); 3])]) }
```

- **Right:** about a second at most. Adding just the six new faces at each step takes 14 ms in all, and gives the same size and a save of the same 99 KB. No blocks cross, and describing the whole domain again is how README.md's example grows one.
- **Seen:** 237 s, and 26 s for half as many adds. With 8 axes, 200 adds take 89 s, against 21 ms by faces. If those 8 axes only grow at their high ends, 200 adds take 18 s, and 100 take 2 s. The review above saw only the square, in two axes.
- One call can be slow too. After 2,000 steps by faces in 8 axes, which take 0.3 s, adding the whole block returns 0 after 51 s.

**6. A grid that's made in 3 s takes 3 minutes to restore.** It's a cube without one plane on each axis. Some cells of those planes are added, and then the rest.

```stet
cube = Block([Range(1, 1_000_000); 3])
var rng = random.new(1), planes = [cube; 3], cells = List<Block<3>>()
for axis in 0..3 { planes[axis].sides[axis] = Range(10, 10) }
for i in 0..300_000 {
  var cell = [0; 3]
  for axis in 0..3 { cell[axis] = 1 + rng.below(1_000_000) }
  cell[i % 3] = 10
  cells.push(Block.of_cell(cell))
}

var grid = Grid(1, [cube], holes: planes)
grid.add(cells)
grid.add([cube])
grid = Grid<3>.restore(grid.save())
```

- **Right:** a few seconds. The two adds take 2.9 s, and the save is 29 MB. If the cells are holes anywhere in the cube, and are filled in the same way, the save is 52 MB and restores in 4.6 s.
- **Seen:** the restore takes 182 s, and 20 s with 100,000 cells. Nothing is slow until then, and a program would pay it each time that it starts.

### For the owner to decide
README.md allows this, since "`add` visits each piece that it overlaps", but it could hurt a user.
- **A domain that's one range or one block may keep a piece for every add.** So growing it as README.md's example does takes time by the square of the adds, in a deck too. Adding `Range(-i, i)` to a deck 40,000 times takes 85 s, and saves that one range in 479 KB. A table of 1,000 columns that grows by a row 20,000 times takes 43 s.
