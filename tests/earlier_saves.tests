// Reads the saves in earlier/, which earlier versions wrote. Those files must never change.

import bytes { Bytes }
import unused { Block, Deck, Exclusion, Grid, Range }
import ./dealing { draw_all_values }
import ./shapes { every_int }

// These were saved by the first version. Every later one has to carry on from them in the same way.
const first_deck: [u8] = embed "earlier/first_deck.saved"
const first_grid: [u8] = embed "earlier/first_grid.saved"

test "a deck is still written as the first version wrote it" {
  expect Deck.restore(first_deck).save() == first_deck
}

test "the first version's saves are still read" {
  var deck = Deck.restore(first_deck)
  for value in [1, 7, 2, 6, 9, 3] { expect deck.draw() == value }
  expect deck.remaining() == 0 and deck.status(8) == :dealt

  var grid = Grid<2>.restore(first_grid)
  for cell in [[1, 1], [0, 2], [0, 0], [1, 0]] { expect grid.draw() == cell }
  expect grid.remaining() == 0 and grid.status([1, 2]) == :dealt
}

// A grid of 1 to 3 by 1 to 3, without its middle row and column.
const first_corners_grid: [u8] = embed "earlier/first_corners_grid.saved"

test "a first version's grid with crossing holes deals what it would have" {
  var grid = Grid<2>.restore(first_corners_grid)
  if each(false, true) { grid = Grid<2>.restore(grid.save()) }
  expect grid.size() == 4 and grid.remaining() == 3 and grid.status([3, 1]) == :dealt
  for cell in [[1, 3], [3, 3], [1, 1]] { expect grid.draw() == cell }
  expect grid.draw() is none
}

data Experiment is Bytes { title: Text, settings: Grid<2>, spare: Grid<3> }

const first_experiment: [u8] = embed "earlier/first_experiment.saved"

test "the first version's grids are still read inside a caller's own type" {
  var experiment = bytes.try_decode<Experiment>(first_experiment) else panic("it should be read")
  expect experiment.title == "yeast" and experiment.spare.size() == 0
  expect experiment.settings.size() == 14 and experiment.settings.status([2, 3]) == :dealt

  var order = ""
  while experiment.settings.draw() is some([row, column]) { order.add("{row}{column} ") }
  expect order == "41 22 12 32 31 51 11 55 45 42 15 35 "
}

// This was saved by the first version that kept gaps. Its later pieces refer to earlier ones' gaps.
const grid_with_gaps: [u8] = embed "earlier/grid_with_gaps.saved"

test "a grid with gaps is still read and written as it first was" {
  var grid = Grid<2>.restore(grid_with_gaps)
  expect grid.save() == grid_with_gaps and grid.size() == 9 and grid.status([2, 2]) == :dealt
  for cell in [[3, 3], [2, 3], [3, 1], [4, 1], [4, 3], [1, 3], [1, 1]] {
    expect grid.draw() == cell
  }

  expect grid.draw() is none
}

// This was saved by the last version without exclusions.
const deck_before_exclusions: [u8] = embed "earlier/deck_before_exclusions.saved"

test "a deck from before exclusions restores with nothing excluded" {
  var deck = Deck.restore(deck_before_exclusions)
  for value in 0..=7 { expect not deck.is_excluded(value) }
  expect deck.status(2) == :dealt and draw_all_values(edit deck) == [5, 3, 6, 1]

  deck = Deck.restore(deck_before_exclusions)
  expect deck.add([Range(1, 6)]) == 1
}

// This was saved by the last version without exclusions.
const grid_before_exclusions: [u8] = embed "earlier/grid_before_exclusions.saved"

test "a grid from before exclusions restores with nothing excluded" {
  var grid = Grid<2>.restore(grid_before_exclusions)
  for at in 0..9 { expect not grid.is_excluded([1 + at / 3, 1 + at % 3]) }
  expect grid.status([3, 1]) == :dealt
  for cell in [[3, 3], [1, 1], [1, 3]] { expect grid.draw() == cell }
  expect grid.draw() is none

  grid = Grid<2>.restore(grid_before_exclusions)
  expect grid.exclude([Block([Range(3, 3), every_int])])
    == Exclusion { removed: 1, dealt: [[3, 1]] }
}

data Season is Bytes { decks: List<Deck>, grids: List<Grid<2>> }

// This was saved by the last version without exclusions. A list of records is written as a table,
// which a deck or a grid couldn't read if it had a stand-in of its own.
const season: [u8] = embed "earlier/season.saved"

test "lists of decks and grids are still read and written inside a caller's own type" {
  var read_back = bytes.try_decode<Season>(season) else panic("it should be read")
  expect bytes.encode(read_back) == season
  for value in [4, 1, 3] { expect read_back.decks[0].draw() == value }
  for cell in [[3, 2], [1, 2], [1, 3], [1, 1], [3, 3]] { expect read_back.grids[0].draw() == cell }
  expect read_back.decks[1].size() == 0 and read_back.grids[1].size() == 0
}

// These were saved by the first version that had exclusions. Each holds an excluded value.
const deck_with_exclusions: [u8] = embed "earlier/deck_with_exclusions.saved"
const grid_with_exclusions: [u8] = embed "earlier/grid_with_exclusions.saved"

test "a deck with exclusions is still read and written as it first was" {
  var deck = Deck.restore(deck_with_exclusions)
  expect deck.save() == deck_with_exclusions and deck.size() == 4 and deck.status(5) == :dealt
  for value in 0..=10 { expect deck.is_excluded(value) == (4 <= value <= 9) }
  for value in [3, 1] { expect deck.draw() == value }
  expect deck.draw() is none
}

test "a grid with exclusions is still read and written as it first was" {
  var grid = Grid<2>.restore(grid_with_exclusions)
  expect grid.save() == grid_with_exclusions and grid.size() == 7 and grid.status([3, 1]) == :dealt
  expect grid.is_excluded([4, 9]) and not grid.is_excluded([1, 2])
  for cell in [[2, 2], [1, 1], [1, 3], [2, 1], [2, 3]] { expect grid.draw() == cell }
  expect grid.draw() is none
}

test "a flipped bit is noticed in exclusions too" {
  for bit in 0..deck_with_exclusions.size * 8 {
    expect Deck.restore(flipped(deck_with_exclusions, bit)) fails :damaged
  }

  for bit in 0..grid_with_exclusions.size * 8 {
    expect Grid<2>.restore(flipped(grid_with_exclusions, bit)) fails :damaged
  }
}

fn flipped(take saved: List<u8>, bit: Int) -> List<u8> {
  saved[bit / 8] ^= u8(1) << (bit % 8)
  saved
}

// These grids were saved after fifty draws, by the last version that listed each row's gaps in
// full. Beside each save are its counts, and the next hundred cells that that version dealt. The
// triangles leave out every third column.
const cube_saved: [u8] = embed "earlier/cube_100.saved"
const cube_dealt: [u8] = embed "earlier/cube_100.txt"
const triangle_saved: [u8] = embed "earlier/triangle_100.saved"
const triangle_dealt: [u8] = embed "earlier/triangle_100.txt"
const long_triangle_saved: [u8] = embed "earlier/triangle_200.saved"
const long_triangle_dealt: [u8] = embed "earlier/triangle_200.txt"

fn expect_deals_as_it_did<n>(saved: [u8], dealt: [u8]) {
  var grid = Grid<n>.restore(saved)
  if each(false, true) { grid = Grid<n>.restore(grid.save()) }
  var found = "{grid.size()} {grid.remaining()}\n"
  for _ in 0..100 { found.add("{grid.draw() else panic("the grid ran out")}\n") }
  expect found == dealt.utf8()
}

test "a cube that an earlier version grew deals what it would have" {
  expect_deals_as_it_did<3>(cube_saved, cube_dealt)
}

test "a triangle that an earlier version added a row at a time deals what it would have" {
  expect_deals_as_it_did<2>(triangle_saved, triangle_dealt)
  expect_deals_as_it_did<2>(long_triangle_saved, long_triangle_dealt)
}
