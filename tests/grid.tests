import unused { Block, Grid, Range, TooLarge }
import ./dealing { draw_all_cells, draw_cells }
import ./shapes { square }
import ./statistics { is_even }

test "a hole can take nearly all of a huge grid" (seed: Int) {
  side = Range(0, 1 << 50)
  inner = Range(1, (1 << 50) - 1)
  var grid = Grid(seed, [Block([side, side])], holes: [Block([side, inner]), Block([inner, side])])
  expect draw_all_cells(edit grid).sorted()
    == [[0, 0], [0, 1 << 50], [1 << 50, 0], [1 << 50, 1 << 50]]
}

test "an added block gives only its new cells" (seed: Int) {
  var grid = Grid(seed, [square(0, 1)])
  _ = draw_all_cells(edit grid)
  expect grid.add([square(1, 2)]) == 3
  expect draw_all_cells(edit grid).sorted() == [[1, 2], [2, 1], [2, 2]]
}

test "a grid can have more cells than an Int can count" {
  side = Range(1, 1_000_000)
  var grid = Grid(1, [Block([side; 6])], holes: [Block.of_cell([7; 6])])
  cell = grid.draw() else panic("the grid is full")
  expect grid.status(cell) == :dealt and grid.status([7; 6]) == :outside
  expect "{grid.remaining()}" == "9".repeat(35) + "8"
}

test "the limit on a grid's size counts only what's left after its holes" {
  all = Range(Int.min_value(), Int.max_value())
  half = Block([all, Range(0, Int.max_value())])
  expect Grid(1, [half]) fails TooLarge {}

  var grid = Grid(1, [half], holes: [Block.of_cell([0, 0])])
  expect grid.size() == i128.max_value()
  expect grid.add([Block.of_cell([0, 0])]) fails TooLarge {}
  expect grid.status([0, 0]) == :outside and grid.remaining() == i128.max_value()
  expect grid.draw() is some(cell) and grid.status(cell) == :dealt
}

test "the limit on a grid's size counts a cell once, however often it's described" {
  all = Range(Int.min_value(), Int.max_value())
  blocks = [Block([all, Range(1, Int.max_value() - 1)]), Block([all, Range(2, Int.max_value())])]
  var grid = Grid(1, blocks)
  expect grid.size() == i128(Int.max_value()) << 64
  expect grid.add(blocks) == 0

  // This has all of the grid's cells, and just as many more as there's room for.
  half = Block([all, Range(0, Int.max_value())])
  expect grid.add([half], holes: [Block.of_cell([0, 0])]) == (i128(1) << 64) - 1
  expect grid.size() == i128.max_value()
}

test "every available cell is equally likely, whatever piece it's in" {
  var grid = Grid(1, [square(0, 3)], holes: [square(1, 2)]), tally = Map<[Int; 2], Int>()
  grid.claim([0, 0])
  grid.add([square(3, 4)])
  for _ in 0..7_000 {
    cell = grid.draw() else panic("every cell is put back")
    tally.increment(cell)
    grid.put_back(cell)
  }

  expect tally.size == 14 and is_even(tally.values())
}

test "what a grid stores grows with its draws, and not with its size" {
  var grid = Grid(1, [square(1, 1 << each(10, 30, 62))], holes: [square(5, 9)])
  unused_size = grid.save().size
  expect unused_size < 400

  cells = draw_cells(edit grid, 100)
  expect grid.save().size < unused_size + 40 * cells.size

  for cell in cells { grid.put_back(cell) }
  expect grid.save().size < unused_size + 10  // The generator's state may take other sizes.
}
