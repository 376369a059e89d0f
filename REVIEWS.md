# Reviews

## 2027-01-07, at 1c13408
I found no wrong value, count or refusal, no panic and no lost state. I found three bugs in what a grid costs. The times are from `stet build`, on one machine.

### What I tried
- 19,000 random runs of 40 steps on grids of 1, 2, 3, 4 and 6 axes, against a list of every cell, around zero and at both ends of Int. They mixed every call, and a twin that was saved and restored after each step had to deal alike. 20,000 runs compared a deck with such a twin.
- 1,000 saves from each of five earlier commits, which all restored and dealt alike. Those commits either refused today's saves or dealt alike from them, and the ones that don't know exclusions refused every save that had any.
- 60,000 altered saves with their checksums mended. None panicked or hung, and none that was accepted repeated a value in up to 600 draws.
- A grid of exactly 2^127 - 1 cells, through an exclusion, a restore and a new round. A grid of 126 axes, and README.md's example in a new project.
- The time and memory of some 70 shapes and orders of calls, in 2, 8 and 12 axes.
- I didn't try README.md's `stet accept` command.

### Bugs
**1. Excluded slices multiply when the grid grows past them, if their ends differ from axis to axis.**

```stet
var grid = Grid(1, [Block([Range(1, 100); 8])]), slices = List<Block<8>>()
for axis in 0..8 {
  for j in 1..=6 {
    var sides = [Range(1, 100); 8]
    for other in 0..8 {
      reach = (slices.size + 1) * (other + 2) * 7 % 53
      sides[other] = Range(1, 100 + reach)
    }

    sides[axis] = Range(10 * j, 10 * j)
    slices.push(Block(sides))
  }
}

grid.exclude(slices)
grid.add([Block([Range(1, 160); 8])])
```

- **Right:** about what README.md gives for these 48 slices "if each slice ends somewhere else, and it grows past them all": 0.2 s, 22 MB and a save of 460 KB. Each covers all that the grid reached, and README.md says that those cost by their number, also "when the grid then grows past their ends".
- **Seen:** the add takes 6 s and 1.1 GB, and the save is 54 MB. With the sides `Range(1 - reach * reach % 53, 100 + reach)` and an add of -60 to 160, I stopped it at 5 GB, after 57 s. An exclusion can't be undone, so the user can't get around it afterwards.

**2. A grid that's added a row at a time takes memory by its rows times its slices.** This is a triangle, such as the pairs of a growing list, without every third column.

```stet
all = Range(Int.min_value(), Int.max_value())
rows = List.filled_by(20_000, i => Block([Range(i, i), Range(0, i)]))
columns = List.filled_by(6_666, i => Block([all, Range(3 * i, 3 * i)]))
var grid = Grid<2>(1, [])
grid.exclude(columns)
for row in rows { grid.add([row]) }
```

- **Right:** about 15 MB and a save of 590 KB, which is what the same grid takes if the `exclude` comes last. No two adds overlap or cross. Rule 8 in NOTES.md rules out a product, and README.md says that "slices that are named again are only stored once".
- **Seen:** 15 s, 1.7 GB and a save of 133 MB. Half as many rows and columns take a quarter of that. With no exclusion and `grid.add([row], holes: columns)`, the memory and the save are the same.

**3. Adding the same blocks again can take minutes.**

```stet
rows = List.filled_by(100_000, i => Block([Range(i, i), Range(0, i)]))
var grid = Grid<2>(1, [])
grid.add(rows)
grid.add(rows)
```

- **Right:** 0, in about a second at most. The first add takes 0.15 s, and adding the rows again one to a call takes 0.09 s. Each block overlaps just one piece. Describing a whole domain again is how README.md's example grows one.
- **Seen:** 0, after 498 s. 20,000 rows take 15 s, and 40,000 take 60 s.

### For the owner to decide
README.md or NOTES.md allows each of these, but they could hurt a user.
- **A deck inside a caller's own saved type has no checksum.** I drew 20 of 1 to 100, and flipped each of the 1,064 bits in turn. 83 of the flips were read without complaint, and made a dealt value available again.
- **A slice of just one of a grid's blocks isn't a slice.** Make a grid of two blocks of 8 axes, from 1 to 100 and from 1,001 to 1,100. Exclude 10, 20, … 60 on each axis, covering 1 to 100 on the others. I stopped that at 3 GB, after 20 s. Without the second block it's instant.
- **Many small calls take time by the square of their number, even with nothing dealt.** Excluding 40,000 scattered rows from a deck, one to a call, takes 82 s. Growing a square grid by a row and a column 4,000 times takes 32 s.
