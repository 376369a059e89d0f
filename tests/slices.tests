// Grids that leave out some values of each axis. bench/scale.stet times the large ones.

import unused { Block, Grid, Range, TooLarge }
import ./dealing { draw_cells }
import ./shapes { cube, everything, million, slice, slices }
import ./statistics { is_even }

// Draws a thousand cells, checks that the grid is then small and restores, and returns the cells.
fn sample<n>(grid: Grid<n>) -> List<[Int; n]> {
  var used = copy grid
  cells = draw_cells(edit used, 1_000)
  expect Set.of(cells).size == 1_000 and used.save().size < 100_000

  var restored = Grid<n>.restore(used.save())
  expect restored.remaining() == grid.remaining() - 1_000
  expect cells.all(cell => restored.status(cell) == :dealt) and restored.draw() == used.draw()
  cells
}

test "eight axes, without six values of each" {
  holes = slices(cube<8>(1, 100), 10, 60)
  grid = Grid(1, [cube<8>(1, 100)], holes)
  expect grid.size() == 6_095_689_385_410_816
  expect sample(grid).all(cell => cell.all(at => 1 <= at <= 100 and (at % 10 != 0 or at > 60)))

  cells = [1, 2, 3, 4, 5, 10].map(at => Block.of_cell([at; 8]))
  pitted = Grid(1, [cube<8>(1, 100)], cells + holes)
  expect pitted.size() == 6_095_689_385_410_811 and pitted.status([3; 8]) == :outside
  _ = sample(pitted)
}

test "twenty axes, without one value of each" {
  grid = Grid(1, [cube<20>(1, 10)], slices(cube<20>(1, 10), 5, 5))
  expect "{grid.size()}" == "12157665459056928801"
  expect sample(grid).all(cell => not cell.has(5))
}

test "a million by a million, without 2,000 rows and 2,000 columns" {
  var grid = Grid(1, [cube<2>(1, million)], slices(cube<2>(1, million), 100, 200_000))
  expect grid.size() == 996_004_000_000
  expect grid.claim([100, 1]) fails :outside
  grid.claim([101, 1])
  _ = sample(grid)
}

test "a sliced cube grows with its slices named again, and then has them filled" {
  whole = cube<3>(1, million)
  holes = slices(everything<3>(), 100, 10_000)
  var grid = Grid(1, [whole], holes)
  expect grid.size() == 999_700_029_999_000_000
  grid.claim([1, 1, 1])

  longer = Block([Range(1, 1_001_000), Range(1, million), Range(1, million)])
  expect grid.add([longer], holes) == 999_800_010_000_000
  expect grid.add([whole]) == 299_970_001_000_000
  expect grid.status([1, 1, 1]) == :dealt and grid.status([100, 100, 100]) == :available
  expect grid.status([1_000_001, 100, 1]) == :outside
  expect grid.remaining() == 1_000_999_800_009_999_999
  _ = sample(grid)
}

test "slices that are filled one at a time, around other holes, stay small" {
  whole = cube<6>(1, 100)
  others = [cube<6>(10, 10), cube<6>(3, 3), cube<6>(19, 22)]
  var grid = Grid(1, [whole], slices(whole, 10, 60) + others)
  for strip in slices(whole, 10, 60) { grid.add([strip], others) }
  expect grid.size() == 100.pow(6) - 2 - 4.pow(6) and grid.save().size < 10_000
}

test "slices that are filled one at a time, across an earlier block, stay small" {
  whole = cube<6>(1, 100)
  var grid = Grid(1, [whole], slices(whole, 10, 60))
  grid.add([cube<6>(15, 45)])
  for step in 10..=60 by 10 {
    for axis in 0..6 { grid.add([slice(whole, axis, step)]) }
  }

  expect grid.size() == 100.pow(6) and grid.save().size < 40_000
}

test "a small grid with slices deals just its cells, and each is as likely to come first" {
  square = cube<2>(1, 5)
  holes = [slice(square, 0, 2), Block.of_cell([1, 1]), slice(square, 1, 3), slice(square, 0, 4)]
  var tally = Map<[Int; 2], Int>()
  for seed in 0..3_300 {
    var grid = Grid(seed, [square], holes), cells = List<[Int; 2]>()
    while grid.draw() is some(cell) { cells.push(cell) }
    tally.increment(cells[0])
    expect cells.sorted().map(([row, column]) => 10 * row + column)
      == [12, 14, 15, 31, 32, 34, 35, 51, 52, 54, 55]
  }

  expect tally.size == 11 and is_even(tally.values())
}

test "a hole that goes right through one block isn't a slice of another" {
  rows = Range(1, 3)
  blocks = [Block([rows, Range(1, 3)]), Block([rows, Range(5, 6)])]
  grid = Grid(1, blocks, holes: [Block([Range(2, 2), Range(1, 3)])])
  expect grid.size() == 12 and grid.status([2, 3]) == :outside and grid.status([2, 5]) == :available
}

test "the limit on a grid's size counts what's left after its slices" {
  all = Range(Int.min_value(), Int.max_value())
  negative_rows = Block([Range(Int.min_value(), -1), all])
  expect Grid(1, [everything<2>()], [negative_rows]) fails TooLarge {}

  var grid = Grid(1, [everything<2>()], [negative_rows, slice(everything<2>(), 1, 0)])
  expect grid.size() == i128.max_value() - (i128(1) << 63) + 1
  expect sample(grid).all(([row, column]) => row >= 0 and column != 0)

  saved = grid.save()
  expect grid.add([everything<2>()], [negative_rows]) fails TooLarge {}
  expect grid.save() == saved
}

test "many holes only limit the adds that name them" {
  columns = List.filled_by(100, i => slice(everything<2>(), 1, 3 * i))
  rows = List.filled_by(7, i => slice(cube<2>(0, 299), 0, i))
  var grid = Grid<2>(1, [])
  for row in rows[..3] { expect grid.add([row], columns) == 200 }
  expect grid.add([rows[3]], columns[..60]) == 240
  grid.exclude([slice(everything<2>(), 1, 1)])
  expect grid.add([rows[4]], columns[..60]) == 239

  // What an add keeps for the next one isn't saved, and makes no difference.
  var restored = Grid<2>.restore(grid.save())
  expect grid.add([rows[5]], columns[..60]) == 239 and restored.add([rows[5]], columns[..60]) == 239
  expect grid.save() == restored.save()
  expect grid.add([rows[6]]) == 299 and grid.add([rows[0]]) == 100
}
