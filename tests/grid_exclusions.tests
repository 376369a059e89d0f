import bytes { Bytes }
import random
import unused { Block, Exclusion, Grid, Range, TooLarge }
import ./dealing { draw_cells }
import ./shapes { cube, every_int, slices }
import ./statistics { is_even }

fn row(at: Int) -> Block<2> { Block([Range(at, at), every_int]) }

test "an exclusion lists dealt cells in order, and an add goes around it" {
  is_saved = each(false, true)
  var firsts = Map<[Int; 2], Int>()
  for seed in 0..1_700 {
    var grid = Grid(seed, [cube<2>(1, 4)])
    for cell in [[2, 3], [1, 4], [2, 1]] { grid.claim(cell) }
    exclusion = grid.exclude([row(2), Block([Range(1, 4), Range(4, 4)])])
    expect exclusion.removed == 4 and exclusion.dealt == [[1, 4], [2, 1], [2, 3]]
    if is_saved { grid = Grid<2>.restore(grid.save()) }
    expect grid.size() == 12 and grid.remaining() == 9
    expect grid.add([cube<2>(1, 5)]) == 8
    expect grid.status([5, 4]) == :available and grid.status([2, 5]) == :outside
    firsts.increment(grid.draw() else panic("the grid ran out"))
  }

  expect firsts.size == 17 and is_even(firsts.values())
}

// Returns 10, 20 and so on up to 60 on each of eight axes, in mixed order.
fn mixed_slices(other_sides: Range) -> List<Block<8>> {
  var all = slices(Block([other_sides; 8]), 10, 60), rng = random.new(6)
  rng.shuffle(edit all)
  all
}

test "slices that are excluded one to a call stay small, and so does extending the block" {
  (other_sides, added) = each((Range(1, 100), 100.pow(7)), (every_int, 64_847_759_419_264))
  var block = cube<8>(1, 100), grid = Grid(1, [block])
  cells = draw_cells(edit grid, 1_000)
  for slice in mixed_slices(other_sides) { grid.exclude([slice]) }
  expect grid.size() - grid.remaining() == 1_000 and grid.save().size < 30_000
  grid = Grid<8>.restore(grid.save())
  for cell in cells { grid.put_back(cell) }
  expect grid.size() == 6_095_689_385_410_816 and grid.remaining() == grid.size()

  block.sides[0] = Range(1, 101)
  expect grid.add([block]) == added and grid.save().size < 10_000
}

test "slices stay small when a block reaches past their ends, even in an empty grid" {
  var grid = each(Grid<8>(1, []), Grid(1, [cube<8>(1, 70)]))
  grid.exclude(mixed_slices(Range(1, 100)))
  grid.add([cube<8>(0, 101)])
  expect grid.size() == 102.pow(8) - 100.pow(8) + 94.pow(8) and grid.save().size < 10_000
}

test "excluded cells don't count toward the limit" {
  var grid = Grid<2>(1, [])
  grid.exclude([Block([Range(Int.min_value(), -1), every_int])])
  saved = grid.save()
  expect grid.add([Block([every_int; 2])]) fails TooLarge {}
  expect grid.save() == saved

  grid.exclude([Block([every_int, Range(0, 0)])])
  expect grid.add([Block([every_int; 2])]) == i128.max_value() - Int.max_value()
}

test "an excluded cell that's dealt counts toward the limit until it's put back" {
  var grid = Grid(1, [Block([Range(0, Int.max_value()), every_int])], [Block.of_cell([0, 0])])
  grid.claim([5, 5])
  grid.exclude([Block.of_cell([5, 5])])
  saved = grid.save()
  expect grid.size() == i128.max_value()
  expect grid.add([Block.of_cell([0, 0])]) fails TooLarge {}
  expect grid.save() == saved

  grid.put_back([5, 5])
  expect grid.add([Block.of_cell([0, 0])]) == 1 and grid.size() == i128.max_value()
}

test "an exclusion may cover more cells than a grid can hold" {
  var grid = Grid(1, [cube<3>(1, 2)])
  expect grid.exclude([Block([every_int; 3])]).removed == 8
  grid = Grid<3>.restore(grid.save())
  expect grid.draw() is none and grid.add([Block([every_int; 3])]) == 0
}

test "repeating an exclusion, or a part of it, leaves the save as it was" (seed: Int) {
  blocks = [row(3), cube<2>(5, 7), cube<2>(6, 12), Block.of_cell([1, 9]), cube<2>(50, 60)]
  var grid = Grid(seed, [cube<2>(1, 9)])
  for _ in 0..20 { _ = grid.draw() }
  first = grid.exclude(blocks)
  saved = grid.save()
  expect grid.exclude(blocks.reversed()) == Exclusion { removed: 0, dealt: first.dealt }
  grid.exclude([cube<2>(7, 8), Block.of_cell([3, 99])])
  expect grid.exclude([]) == Exclusion<[Int; 2]> { removed: 0, dealt: [] }
  expect grid.save() == saved
}

data Survey is Bytes { maps: List<Grid<2>> }

test "a copy keeps the exclusions, and so does a caller's own type" {
  var grid = Grid(1, [cube<2>(1, 2)])
  grid.claim([2, 2])
  grid.exclude([row(2), row(3)])
  saved = bytes.encode(Survey { maps: [grid] })
  survey = bytes.try_decode<Survey>(saved) else panic("it was just written")
  var other = each(copy grid, copy survey.maps[0])
  other.put_back([2, 2])
  expect other.add([cube<2>(1, 3)]) == 1 and other.size() == 3 and other.remaining() == 3
}

test "wide rows go around many columns, and around those that are excluded between adds" {
  var grid = Grid<2>(1, [])
  grid.exclude(List.filled_by(100, i => Block([every_int, Range(3 * i, 3 * i)])))
  grid.exclude([Block.of_cell([1, 1])])
  expect grid.add([Block([Range(0, 0), Range(0, 299)])]) == 200
  expect grid.add([Block([Range(1, 1), Range(0, 299)])]) == 199

  grid.exclude([Block([every_int, Range(2, 2)]), Block.of_cell([2, 4]), row(3)])
  expect grid.add([Block([Range(2, 3), Range(0, 299)])]) == 198

  // What an add keeps for the next one isn't saved, and makes no difference.
  var restored = Grid<2>.restore(grid.save())
  expect grid.add([cube<2>(0, 150)]) == restored.add([cube<2>(0, 150)])
  expect grid.save() == restored.save()
}

test "the holes of an earlier add make no difference to how a restored grid grows" {
  var grid = Grid<2>(1, [])
  grid.exclude(List.filled_by(200, i => Block([every_int, Range(3 * i, 3 * i)])))
  grid.exclude(List.filled_by(50, i => Block.of_cell([-1, 3 * i + 1])))
  grid.add([Block([Range(0, 0), Range(0, 599)])], List.filled_by(1_000, i => row(-2 - i)))

  var restored = Grid<2>.restore(grid.save())
  shorter = Block([Range(1, 1), Range(0, 299)])
  expect grid.add([shorter]) == 200 and restored.add([shorter]) == 200
  expect grid.save() == restored.save()
}
