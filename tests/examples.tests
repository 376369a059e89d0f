// Short histories with their exact answers. Those with a seed fix its order and its save, which a
// change to how the domain is divided into pieces would alter.

import codec
import unused { Block, Deck, Exclusion, Grid, Range }
import ./shapes { cube, every_int, square }

test "a range includes both of its ends" {
  five = Range(5, 5)
  expect five.size() == 1 and five.has(5) and not five.has(4) and not five.has(6)
  expect every_int.size() == 18_446_744_073_709_551_616
}

test "an add's hole removes no value, and brings back no dealt one" {
  var deck = Deck(1, [Range(1, 10)])
  deck.claim(4)
  expect deck.add([Range(1, 12)], holes: [Range(3, 11)]) == 1
  expect deck.status(4) == :dealt and deck.status(5) == :available and deck.status(11) == :outside
  expect deck.size() == 11 and deck.remaining() == 10
}

test "changing a copy leaves the original as it was" {
  deck = Deck(1, [Range(1, 10)])
  var other = copy deck
  other.claim(2)
  other.exclude([Range(1, 5)])
  expect other.remaining() == 5
  expect deck.remaining() == 10 and deck.status(2) == :available and not deck.is_excluded(3)
}

test "a block that two earlier exclusions cover removes nothing, and lists its dealt cell again" {
  var grid = Grid(1, [square(1, 4)])
  grid.claim([2, 2])
  columns = Range(1, 2)
  expect grid.exclude([Block([Range(1, 2), columns])]) == Exclusion { removed: 3, dealt: [[2, 2]] }
  expect grid.exclude([Block([Range(3, 4), columns])])
    == Exclusion<[Int; 2]> { removed: 4, dealt: [] }
  expect grid.exclude([Block([Range(2, 3), columns])]) == Exclusion { removed: 0, dealt: [[2, 2]] }
  expect grid.size() == 9 and grid.remaining() == 8
  grid.put_back([2, 2])
  expect grid.size() == 8 and grid.remaining() == 8
}

test "a seed fixes a deck's order, through an exclusion, an add and a new round" {
  var deck = Deck(2027, [Range(1, 1_000)], holes: [Range(100, 199)])
  for value in [574, 63] { expect deck.draw() == value }
  expect deck.exclude([Range(500, 599)]) == Exclusion { removed: 99, dealt: [574] }
  expect deck.add([Range(1, 1_100)]) == 200
  for value in [1_100, 935] { expect deck.draw() == value }
  expect deck.start_round() == 4
  for value in [843, 909] { expect deck.draw() == value }
  expect deck.size() == 1_000 and deck.remaining() == 998
}

test "a seed fixes the order and the save of a triangle without every third column" {
  var grid = Grid<2>(2027, [])
  grid.exclude(List.filled_by(100, i => Block([every_int, Range(3 * i, 3 * i)])))
  for i in 0..300 { grid.add([Block([Range(i, i), Range(0, i)])]) }
  expect grid.size() == 30_000
  for cell in [[217, 115], [78, 35], [299, 290]] { expect grid.draw() == cell }

  saved = grid.save()
  expect saved.size == 9_996 and codec.hex(saved.last_items(4)) == "69e34b1a"
  grid = Grid<2>.restore(saved)
  for cell in [[257, 10], [240, 109]] { expect grid.draw() == cell }
}

test "a seed fixes the order of a cube that grows around an excluded plane" {
  var grid = Grid<3>(2027, [])
  for i in 0..20 { grid.add([cube<3>(-i, i)]) }
  expect grid.exclude([Block([Range(0, 0), every_int, every_int])]).removed == 1_521
  expect grid.add([cube<3>(-25, 25)]) == 72_252 and grid.size() == 130_050
  for cell in [[-21, -22, -7], [-11, -8, -10], [19, 15, 21]] { expect grid.draw() == cell }
}
