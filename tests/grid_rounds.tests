import unused { Block, Grid, Range, TooLarge }
import ./dealing { draw_cells }
import ./shapes { every_int, square }
import ./statistics { is_even }

test "a restored grid starts a round, and a save of that deals alike" (seed: Int) {
  var grid = Grid(seed, [square(1, 3)], holes: [Block.of_cell([2, 2])])
  grid.claim([1, 1])
  _ = draw_cells(edit grid, 3)
  grid = Grid<2>.restore(grid.save())
  expect grid.start_round() == 4 and grid.remaining() == 8
  expect grid.status([1, 1]) == :available and grid.status([2, 2]) == :outside

  var restored = Grid<2>.restore(grid.save())
  order = draw_cells(edit grid, 8)
  expect draw_cells(edit restored, 8) == order and restored.draw() is none
  expect order.sorted() == [[1, 1], [1, 2], [1, 3], [2, 1], [2, 3], [3, 1], [3, 2], [3, 3]]
}

test "every pair of orders is equally likely" {
  var tally = Map<(List<[Int; 2]>, List<[Int; 2]>), Int>()
  for seed in 0..3_600 {
    var grid = Grid(seed, [square(1, 2)], holes: [Block.of_cell([2, 2])])
    first = draw_cells(edit grid, 3)
    grid.start_round()
    tally.increment((first, draw_cells(edit grid, 3)))
  }

  expect tally.size == 36 and is_even(tally.values())
}

test "an empty grid's new round is empty" {
  var grid = Grid<2>(1, [])
  expect grid.start_round() == 0 and grid.draw() is none
}

test "a new round leaves the save that putting each cell back would" (seed: Int, count: u8) {
  var grid = Grid(seed, [square(1, 20)])
  cells = draw_cells(edit grid, count)
  if each(false, true) { grid.exclude([square(5, 14)]) }
  var by_hand = copy grid
  for cell in cells { by_hand.put_back(cell) }
  expect grid.start_round() == count and grid.save() == by_hand.save()
}

test "a dealt cell that's excluded leaves a full grid when a round starts, and makes room" {
  var grid = Grid(1, [Block([Range(0, Int.max_value()), every_int])], [Block.of_cell([0, 0])])
  for cell in [[5, 5], [6, 6]] { grid.claim(cell) }
  grid.exclude([Block.of_cell([5, 5])])
  expect grid.add([Block.of_cell([0, 0])]) fails TooLarge {}

  expect grid.start_round() == 2 and grid.remaining() == i128.max_value() - 1
  expect grid.status([5, 5]) == :outside and grid.status([6, 6]) == :available
  expect grid.add([square(0, 9)]) == 1 and grid.size() == i128.max_value()
}
