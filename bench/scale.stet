// Runs the package at full size, checks its counts, and prints how long each part took.

import random { Rng }
import unused { Block, Count, Deck, Grid, Range }
import /tests/dealing { draw_cells, draw_values }
import /tests/shapes { cube, everything, million, slices, trillion }
import ./checks { check, timed }

const changes = 100_000

fn large_sample() {
  var deck = Deck(1, [Range(1, trillion)]), rows = List<Int>()
  timed("a million draws from a trillion", () => {
    for _ in 0..million { rows.push(deck.draw() else panic("the deck ran out")) }
  })

  check(Set.of(rows).size == million, "no row is dealt twice")

  timed("saving and restoring them", () => deck = Deck.restore(deck.save()))
  check(deck.remaining() == trillion - million, "the count is exact")
  check(deck.save().size < 16 * million, "a save takes a few bytes for each draw")

  timed("putting them back", () => for row in rows { deck.put_back(row) })
  check(deck.save().size < 200, "nothing is kept of values that were put back")
}

fn many_ranges() {
  var rng = random.new(2), holes = Set<Int>()
  while holes.size < changes { holes.add(rng.below(trillion)) }
  var deck = Deck(2, [])
  timed("cutting 100,000 holes in a range", () => {
    deck.add([Range(0, trillion)], holes.map(hole => Range(hole, hole)))
  })

  check(deck.remaining() == trillion + 1 - changes, "each hole takes one value")

  timed(
    "filling them, one add at a time",
    () => for hole in holes {
      check(deck.add([Range(hole, hole)]) == 1, "a hole's value is new")
    },
  )
  check(deck.remaining() == trillion + 1, "every hole is filled once")
}

fn many_cells() {
  var rng = random.new(3), holes = Set<[Int; 2]>()
  while holes.size < changes { holes.add([rng.below(million), rng.below(million)]) }
  var grid = Grid<2>(3, [])
  timed("cutting 100,000 cells out of a million by a million", () => {
    grid.add([Block([Range(0, million - 1); 2])], holes.map(cell => Block.of_cell(cell)))
  })

  check(grid.remaining() == trillion - changes, "each hole takes one cell")

  timed(
    "filling them, one add at a time",
    () => for cell in holes {
      check(grid.add([Block.of_cell(cell)]) == 1, "a hole's cell is new")
    },
  )
  exercise(edit grid)
}

fn random_range(edit rng: Rng) -> Range {
  first = rng.below(million)
  Range(first, first + rng.below(million / 10))
}

fn overlapping_blocks() {
  var rng = random.new(4), holes = List<Block<3>>()
  for _ in 0..2_000 {
    holes.push(Block([random_range(edit rng), random_range(edit rng), random_range(edit rng)]))
  }

  var grid = Grid<3>(4, [])
  timed("cutting 2,000 large blocks out of a cube", () => {
    grid.add([Block([Range(0, million - 1); 3])], holes)
  })

  exercise(edit grid)
}

fn crossing_strips() {
  side = Range(0, million - 1)
  var holes = List<Block<2>>()
  for at in 500..million by 2_000 {
    holes.extend([Block([Range(at, at), side]), Block([side, Range(at, at)])])
  }

  var grid = Grid<2>(5, [])
  timed("cutting out 500 rows and 500 columns", () => grid.add([Block([side, side])], holes))
  check(grid.remaining() == (million - 500) * (million - 500), "a crossing is only taken once")
  exercise(edit grid)
}

// Times making a grid, a thousand draws, a save and a restore, and then the filling of its slices.
fn sliced<n>(title: Str, whole: Block<n>, holes: [Block<n>], size: Count) {
  var grid = Grid<n>(7, [])
  timed(title, () => {
    grid.add([whole], holes)
    for _ in 0..1_000 { _ = grid.draw() }
    grid = Grid<n>.restore(grid.save())
  })

  check(grid.size() == size and grid.remaining() == size - 1_000, "the count is exact")
  check(grid.save().size < 10_000 + 1_000 * 25 + 20 * holes.size, "slices don't multiply")
  Console.print("  {grid.save().size} bytes saved")

  timed("  filling them, saving and restoring", () => {
    grid.add([whole])
    grid = Grid<n>.restore(grid.save())
  })

  check(grid.size() == Grid(7, [whole]).size(), "every slice is filled once")
  check(grid.save().size < 50_000 + 40 * holes.size, "filled slices don't multiply")
}

fn many_slices() {
  sliced("8 axes with 6 slices each", cube<8>(1, 100), slices(everything<8>(), 10, 60), 94.pow(8))
  sliced(
    "20 axes with a slice each",
    cube<20>(1, 10),
    slices(everything<20>(), 5, 5),
    i128(9.pow(10)) * 9.pow(10),
  )
  plane = cube<2>(1, million)
  sliced(
    "2 axes with 2,000 slices each",
    plane,
    slices(everything<2>(), 100, 200_000),
    998_000.pow(2),
  )
  sliced(
    "2 axes with 100,000 slices each",
    plane,
    slices(everything<2>(), 10, million),
    900_000.pow(2),
  )
  sliced(
    "3 axes with 100 slices each",
    cube<3>(1, million),
    slices(everything<3>(), 100, 10_000),
    999_900.pow(3),
  )

  holes = slices(everything<2>(), 100, 200_000)
  var grid = Grid(8, [plane], holes)
  timed("growing a grid 1,000 times, with its 4,000 slices named again", () => {
    for last in million + 1..=million + 1_000 {
      check(
        grid.add([Block([Range(1, last), Range(1, million)])], holes) == 998_000,
        "a row is new",
      )
    }
  })

  check(grid.save().size < 100_000, "slices that are named again are only kept once")
}

fn slices_among_many_holes() {
  var rng = random.new(9), holes = slices(everything<2>(), 100, 200_000), grid = Grid<2>(9, [])
  for _ in 0..changes {
    holes.push(Block.of_cell([1 + rng.below(million), 1 + rng.below(million)]))
  }

  timed("cutting out 100,000 cells and 4,000 slices", () => grid.add([cube<2>(1, million)], holes))
  timed("filling them all", () => grid.add([cube<2>(1, million)]))
  check(grid.size() == trillion and grid.save().size < 150 * changes, "they don't multiply")
  exercise(edit grid)
}

fn many_dimensions() {
  whole = Block([Range(0, 1_000); 12])
  nested = List.filled_by(500, i => Block([Range(i, 1_000 - i); 12]))
  var grid = Grid<12>(6, [])
  timed("joining 500 nested blocks in 12 dimensions", () => grid.add(nested))
  check(grid.save() == Grid(6, [whole]).save(), "they're kept as one block")

  // Each hole lies along one face of those before it, so a clean cut only ever takes off a few.
  var holes = List<Block<12>>(), wrapped = Block.of_cell([0; 12])
  for i in 0..2_400 {
    last = 2 * (i / 12 + 1)
    var hole = copy wrapped
    hole.sides[i % 12] = Range(last, last)
    holes.push(hole)
    wrapped.sides[i % 12] = Range(0, last)
  }

  timed("cutting out 2,400 holes that wrap each other", () => grid = Grid(6, [whole], holes))
  check(grid.save().size < 1_000 * holes.size, "each takes a few pieces")
  exercise(edit grid)
}

fn large_exclusions() {
  var deck = Deck(10, [Range(1, trillion)])
  rows = draw_values(edit deck, million)
  ranges = List.filled_by(changes, i => Range((i + 1) * million, (i + 1) * million + 999))
  timed("excluding 100,000 ranges after a million draws", () => {
    exclusion = deck.exclude(ranges)
    check(exclusion.removed + exclusion.dealt.size == 100 * million, "each value is counted once")
  })

  timed("  excluding all but ten values", () => {
    check(
      deck.exclude([Range(11, trillion)]).dealt == rows.filter(row => row > 10).sorted(),
      "the dealt rows are listed",
    )
  })

  timed("  saving and restoring", () => deck = Deck.restore(deck.save()))
  left = [1, 2, 3, 4, 5, 6, 7, 8, 9, 10].filter(row => not rows.has(row))
  check(
    draw_values(edit deck, left.size).sorted() == left and deck.draw() is none,
    "just those are left",
  )
}

fn deleted_rows() {
  var deck = Deck(11, [Range(1, trillion)])
  deleted = List.filled_by(2 * million, i => Range(1 + 1_000 * i, 1 + 1_000 * i))
  timed("excluding two million scattered rows", () => deck.exclude(deleted))
  timed("  adding the whole table again", () => {
    check(deck.add([Range(1, trillion + 5)]) == 5, "deleted rows stay out")
  })

  check(deck.size() == trillion + 5 - 2 * million, "deleted rows aren't counted")
}

fn small_exclusions(drawn: Int, calls: Int) {
  // With the same seed, it would pick the values that were drawn.
  var rng = random.new(-12), deck = Deck(12, [Range(1, trillion)])
  var grid = Grid(12, [cube<2>(1, million)])
  _ = draw_values(edit deck, drawn)
  timed(
    "{calls} calls that each exclude a value, after {drawn} draws",
    () => for _ in 0..calls {
      row = 1 + rng.below(trillion)
      deck.exclude([Range(row, row)])
    },
  )

  check(deck.size() == trillion - calls and deck.size() - deck.remaining() == drawn, "it's exact")

  for _ in 0..drawn { _ = grid.draw() }
  timed(
    "  the same for a grid's cells",
    () => for _ in 0..calls {
      grid.exclude([Block.of_cell([1 + rng.below(million), 1 + rng.below(million)])])
    },
  )

  check(grid.size() == trillion - calls and grid.size() - grid.remaining() == drawn, "it's exact")
}

// Times a thousand draws, a call for each slice, an add that extends every axis, a save and a
// restore.
fn excluded_slices<n>(title: Str, last: Int, holes: [Block<n>]) {
  var grid = Grid(13, [cube<n>(1, last)]), mixed = copy holes, rng = random.new(13)
  rng.shuffle(edit mixed)
  timed(title, () => {
    cells = draw_cells(edit grid, 1_000)
    for slice in mixed { grid.exclude([slice]) }
    for cell in cells { grid.put_back(cell) }
    grid.add([cube<n>(1, last + 1)])
    grid = Grid<n>.restore(grid.save())
  })

  check(grid.remaining() == Grid(13, [cube<n>(1, last + 1)], holes).size(), "the count is exact")
  check(grid.save().size < 5_000 + 30 * n * holes.size, "excluded slices don't multiply")
  Console.print("  {grid.save().size} bytes saved")
}

fn many_excluded_cells() {
  var rng = random.new(14), cells = Set<[Int; 2]>(), grid = Grid(14, [cube<2>(1, million)])
  while cells.size < changes { cells.add([1 + rng.below(million), 1 + rng.below(million)]) }
  timed("excluding 100,000 cells at once", () => {
    check(grid.exclude(cells.map(cell => Block.of_cell(cell))).removed == changes, "each is taken")
  })

  timed("  and then 4,000 slices", () => grid.exclude(slices(everything<2>(), 100, 200_000)))
  timed("  adding the whole grid again, with one more row", () => {
    check(grid.add([Block([Range(0, million), Range(1, million)])]) == 998_000, "a row is new")
  })

  check(grid.save().size < 150 * changes, "they don't multiply")
  exercise(edit grid)
}

fn exercise<n>(edit grid: Grid<n>) {
  var cells = List<[Int; n]>()
  timed(
    "  100,000 draws",
    () => for _ in 0..changes { cells.push(grid.draw() else panic("the grid ran out")) },
  )
  timed("  saving and restoring", () => grid = Grid<n>.restore(grid.save()))
  timed("  putting them back", () => for cell in cells { grid.put_back(cell) })
  check(grid.remaining() == grid.size(), "every cell is back")
}

fn main() {
  large_sample()
  many_ranges()
  many_cells()
  overlapping_blocks()
  crossing_strips()
  many_slices()
  slices_among_many_holes()
  many_dimensions()
  large_exclusions()
  deleted_rows()
  small_exclusions(10_000, 1_000)
  small_exclusions(million, 3)
  excluded_slices("excluding 6 slices on each of 8 axes", 100, slices(everything<8>(), 10, 60))
  excluded_slices(
    "excluding 2,000 slices on each of 2 axes",
    million,
    slices(everything<2>(), 100, 200_000),
  )
  many_excluded_cells()
}
