// Runs the package at full size, checks its counts, and prints how long each part took.

import random { Rng }
import unused { Block, Deck, Grid, Range }

const trillion = 1_000_000_000_000
const million = 1_000_000
const changes = 100_000

fn check(is_true: Bool, rule: Str) {
  if not is_true { panic("it should be true that {rule}") }
}

fn timed<E>(title: Str, work: fn() fails E) fails E {
  start = Clock.monotonic()
  work()
  Console.print("{(Clock.monotonic() - start).ms()} ms: {title}")
}

fn large_sample() {
  var deck = Deck(1, [Range(1, trillion)]), rows = List<Int>()
  timed("a million draws from a trillion", () => {
    for _ in 0..million { rows.push(deck.draw() else panic("the deck ran out")) }
  })

  check(Set.of(rows).size == million, "no row is dealt twice")

  timed("saving and restoring them", () => deck = Deck.restore(deck.save()))
  check(deck.remaining() == trillion - million, "the count is exact")
  check(deck.save().size < 16 * million, "a save takes a few bytes for each draw")

  timed("putting them back", () => for row in rows { deck.put_back(row) })
  check(deck.save().size < 200, "nothing is kept of values that were put back")
}

fn many_ranges() {
  var rng = random.new(2), holes = Set<Int>()
  while holes.size < changes { holes.add(rng.below(trillion)) }
  var deck = Deck(2, [])
  timed("cutting 100,000 holes in a range", () => {
    deck.add([Range(0, trillion)], holes.map(hole => Range(hole, hole)))
  })

  check(deck.remaining() == trillion + 1 - changes, "each hole takes one value")

  timed(
    "filling them, one add at a time",
    () => for hole in holes {
      check(deck.add([Range(hole, hole)]) == 1, "a hole's value is new")
    },
  )
  check(deck.remaining() == trillion + 1, "every hole is filled once")
}

fn many_cells() {
  var rng = random.new(3), holes = Set<[Int; 2]>()
  while holes.size < changes { holes.add([rng.below(million), rng.below(million)]) }
  var grid = Grid<2>(3, [])
  timed("cutting 100,000 cells out of a million by a million", () => {
    grid.add([Block([Range(0, million - 1); 2])], holes.map(cell => Block.of_cell(cell)))
  })

  check(grid.remaining() == trillion - changes, "each hole takes one cell")

  timed(
    "filling them, one add at a time",
    () => for cell in holes {
      check(grid.add([Block.of_cell(cell)]) == 1, "a hole's cell is new")
    },
  )
  exercise(edit grid)
}

fn random_range(edit rng: Rng) -> Range {
  first = rng.below(million)
  Range(first, first + rng.below(million / 10))
}

fn overlapping_blocks() {
  var rng = random.new(4), holes = List<Block<3>>()
  for _ in 0..2_000 {
    holes.push(Block([random_range(edit rng), random_range(edit rng), random_range(edit rng)]))
  }

  var grid = Grid<3>(4, [])
  timed("cutting 2,000 large blocks out of a cube", () => {
    grid.add([Block([Range(0, million - 1); 3])], holes)
  })

  exercise(edit grid)
}

fn crossing_strips() {
  side = Range(0, million - 1)
  var holes = List<Block<2>>()
  for at in 500..million by 2_000 {
    holes.extend([Block([Range(at, at), side]), Block([side, Range(at, at)])])
  }

  var grid = Grid<2>(5, [])
  timed("cutting out 500 rows and 500 columns", () => grid.add([Block([side, side])], holes))
  check(grid.remaining() == (million - 500) * (million - 500), "a crossing is only taken once")
  exercise(edit grid)
}

fn many_dimensions() {
  whole = Block([Range(0, 1_000); 12])
  nested = List.filled_by(500, i => Block([Range(i, 1_000 - i); 12]))
  var grid = Grid<12>(6, [])
  timed("joining 500 nested blocks in 12 dimensions", () => grid.add(nested))
  check(grid.save() == Grid(6, [whole]).save(), "they're kept as one block")

  // Each hole lies along one face of those before it, so a clean cut only ever takes off a few.
  var holes = List<Block<12>>(), wrapped = Block.of_cell([0; 12])
  for i in 0..2_400 {
    last = 2 * (i / 12 + 1)
    var hole = copy wrapped
    hole.sides[i % 12] = Range(last, last)
    holes.push(hole)
    wrapped.sides[i % 12] = Range(0, last)
  }

  timed("cutting out 2,400 holes that wrap each other", () => grid = Grid(6, [whole], holes))
  check(grid.save().size < 1_000 * holes.size, "each takes a few pieces")
  exercise(edit grid)
}

fn exercise<n>(edit grid: Grid<n>) {
  var cells = List<[Int; n]>()
  timed(
    "  100,000 draws",
    () => for _ in 0..changes { cells.push(grid.draw() else panic("the grid ran out")) },
  )
  timed("  saving and restoring", () => grid = Grid<n>.restore(grid.save()))
  timed("  putting them back", () => for cell in cells { grid.put_back(cell) })
  check(grid.remaining() == grid.size(), "every cell is back")
}

fn main() {
  large_sample()
  many_ranges()
  many_cells()
  overlapping_blocks()
  crossing_strips()
  many_dimensions()
}
