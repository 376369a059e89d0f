// The seeds are fixed, so these tests can't fail by bad luck on some runs and not others.

import unused { Block, Deck, Grid, Range }
import ./statistics { is_even }

fn drawn(edit deck: Deck) -> Int { deck.draw() else panic("the deck ran out") }

test "every order of four values is equally likely" {
  var tally = Map<[Int; 4], Int>()
  for seed in 0..12_000 {
    var deck = Deck(seed, [Range(1, 5)], holes: [Range(3, 3)])
    tally.increment([drawn(edit deck), drawn(edit deck), drawn(edit deck), drawn(edit deck)])
  }

  expect tally.size == 24 and is_even(tally.values())
}

test "returned and added values are as likely as the rest" {
  var tally = Map<Int, Int>()
  for seed in 0..6_000 {
    var deck = Deck(seed, [Range(1, 8)])
    for value in [7, 1, 4, 8] { deck.claim(value) }
    deck.add([Range(6, 12), Range(100, 100)])
    for value in [1, 7] { deck.put_back(value) }
    tally.increment(drawn(edit deck))
  }

  expect tally.keys().sorted() == [1, 2, 3, 5, 6, 7, 9, 10, 11, 12, 100]
  expect is_even(tally.values())
}

test "draws are spread evenly over all of the Ints" {
  var deck = Deck(1, [Range(Int.min_value(), Int.max_value())]), tally = Map<Int, Int>()
  for _ in 0..8_000 { tally.increment(drawn(edit deck) >> 60) }
  expect tally.size == 16 and is_even(tally.values())
}

// Checks that each coordinate's high and low digits are even, and that the first axis says nothing
// about the last. A sixteenth of each side has to be a whole number.
fn expect_even_draws<n>(side: Range) {
  var grid = Grid(1, [Block([side; n])])
  var high = [[0; 16]; n], low = [[0; 16]; n], both_ends = [0; 16]
  for _ in 0..4_000 {
    cell = grid.draw() else panic("the grid ran out")
    for axis, at in cell {
      high[axis][part_of(side, at, 16)] += 1
      low[axis][at.floor_mod(16)] += 1
    }

    both_ends[4 * part_of(side, cell[0], 4) + part_of(side, cell[n - 1], 4)] += 1
  }

  for axis in 0..n { expect is_even(high[axis]) and is_even(low[axis]) }
  expect n == 1 or is_even(both_ends)
}

// Says which of some equal parts of the side a coordinate is in.
fn part_of(side: Range, at: Int, parts: Int) -> Int {
  Int((i128(at) - side.first) / (side.size() / parts))
}

test "draws are spread evenly over a large grid" {
  expect_even_draws<1>(Range(Int.min_value(), Int.max_value()))
  expect_even_draws<2>(Range(1, 1_000_000))
  expect_even_draws<2>(Range(-1 << 62, (1 << 62) - 1))
  expect_even_draws<3>(Range(-3_000_000_000, 2_999_999_999))
  expect_even_draws<6>(Range(1, 1_000_000))
}

test "a large grid's pieces are drawn from in proportion to their sizes" {
  // This is a 4 x 4 board of huge tiles. Its middle is cut out, and one tile of that is added back.
  tile = 1 << 40
  var grid = Grid(1, [Block([Range(0, 4 * tile - 1); 2])], [Block([Range(tile, 3 * tile - 1); 2])])
  grid.add([Block([Range(0, 2 * tile - 1); 2])])

  var tally = Map<[Int; 2], Int>()
  for _ in 0..6_500 {
    [x, y] = grid.draw() else panic("the grid ran out")
    tally.increment([x / tile, y / tile])
  }

  expect tally.size == 13 and is_even(tally.values())
}

test "every order of four cells is equally likely" {
  var tally = Map<List<[Int; 2]>, Int>()
  for seed in 0..2_400 {
    var grid = Grid(seed, [Block([Range(0, 1); 2])]), order = List<[Int; 2]>()
    while grid.draw() is some(cell) { order.push(cell) }
    tally.increment(order)
  }

  expect tally.size == 24 and is_even(tally.values())
}
