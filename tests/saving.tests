import bytes { Bytes }
import codec
import unused { Block, Deck, Grid, Range }

fn deck_in_use() -> Deck {
  var deck = Deck(1, [Range(Int.min_value(), Int.max_value())], holes: [Range(-9, 9)])
  for _ in 0..3 { _ = deck.draw() }
  deck.claim(Int.max_value())
  deck.add([Range(0, 1)])
  deck
}

test "a restored deck carries on as the original does" {
  var deck = deck_in_use(), restored = Deck.restore(deck.save())
  expect restored.remaining() == deck.remaining()
  expect restored.status(Int.max_value()) == :dealt and restored.status(5) == :outside
  for _ in 0..50 { expect restored.draw() == deck.draw() }
}

test "any flipped bit is noticed" {
  saved = deck_in_use().save()
  for bit in 0..saved.size * 8 {
    var damaged = copy saved
    damaged[bit / 8] ^= u8(1) << (bit % 8)
    expect Deck.restore(damaged) fails :damaged
  }
}

test "a save that's cut short is refused" {
  saved = deck_in_use().save()
  expect Deck.restore([]) fails :damaged
  for size in 1..saved.size { expect Deck.restore(saved[..size]) fails :damaged }
}

data Survey is Bytes { title: Text, rows: Deck }

test "a deck can be saved inside a caller's own type" {
  var survey = Survey { title: "birds", rows: deck_in_use() }
  var read_back = bytes.try_decode<Survey>(bytes.encode(survey)) else panic("it was just written")
  expect read_back.rows.draw() == survey.rows.draw()
}

test "a save is only restored as its own kind, with its own number of dimensions" {
  saved = Grid(1, [Block([Range(1, 9), Range(1, 9)])]).save()
  expect Grid<2>.restore(saved).remaining() == 81
  expect Grid<1>.restore(saved) fails :invalid
  expect Grid<3>.restore(saved) fails :invalid
  expect Deck.restore(saved) fails :invalid
  expect Grid<1>.restore(deck_in_use().save()) fails :invalid
}

// These were saved by the first version. Every later one has to carry on from them in the same way.
const first_deck =
  "83a20d4250e05d641fc15c0289ec2d0a911f67ec8e65a18debbe1f5e5532fbeea293f81f0bc942ee"
    + "9086c171831c74fcbefcfa016162000507a202c090f8bb0103060923df11f9"

const first_grid =
  "83a20d42503eb6641fc15c0289ec2d0a911f67ec8e65a18debbe1f5e5532fbeea293f81f0bc942ee"
    + "9086c171831c74fcbefcfa016162000405a301b5c7a202c090f8bb00000000a202c090f8bb00000202a202c090f8"
    + "bb0101000286e02137"

test "a deck is still written as the first version wrote it" {
  deck = codec.from_hex(first_deck) else panic("it's hex")
  expect Deck.restore(deck).save() == deck
}

test "the first version's saves are still read" {
  var deck = Deck.restore(codec.from_hex(first_deck) else panic("it's hex"))
  for value in [1, 7, 2, 6, 9, 3] { expect deck.draw() == value }
  expect deck.remaining() == 0 and deck.status(8) == :dealt

  var grid = Grid<2>.restore(codec.from_hex(first_grid) else panic("it's hex"))
  for cell in [[1, 1], [0, 2], [0, 0], [1, 0]] { expect grid.draw() == cell }
  expect grid.remaining() == 0 and grid.status([1, 2]) == :dealt
}

// A grid of 1 to 3 by 1 to 3, without its middle row and column.
const corners_grid =
  "83a20d42503eb6641f004230ca4336bdf21fc941bf17b39d1f811fd527bb2f1c49fcfc1f60f2f4da2ef2fa49831c74"
    + "fcbefcfa016162000204a401b5c7a202c090f8bb01010101a202c090f8bb01010303a202c090f8bb03030101a202"
    + "c090f8bb0303030390258d7b"

test "a first version's grid with crossing holes deals what it would have" {
  var grid = Grid<2>.restore(codec.from_hex(corners_grid) else panic("it's hex"))
  if each(false, true) { grid = Grid<2>.restore(grid.save()) }
  expect grid.size() == 4 and grid.remaining() == 3 and grid.status([3, 1]) == :dealt
  for cell in [[1, 3], [3, 3], [1, 1]] { expect grid.draw() == cell }
  expect grid.draw() is none
}

data Experiment is Bytes { title: Text, settings: Grid<2>, spare: Grid<3> }

const first_experiment =
  "830e136c2d4f3a83a20d42503eb6641f004230ca4336bdf21fc941bf17b39d1f811fd527bb2f1c49fcfc1f60f2f4da"
    + "2ef2fa49831c74fcbefcfa026262000862010d0ea501b5c7a202c090f8bb01010102a202c090f8bb01010505a202"
    + "c090f8bb03050102a202c090f8bb03050505a202c090f8bb0202020345796561737483a20d42503eb6641fc15c02"
    + "89ec2d0a911f67ec8e65a18debbe1f5e5532fbeea293f81f0bc942ee9086c171831c74fcbefcfa00600060"

test "the first version's grids are still read inside a caller's own type" {
  saved = codec.from_hex(first_experiment) else panic("it's hex")
  var experiment = bytes.try_decode<Experiment>(saved) else panic("it should be read")
  expect experiment.title == "yeast" and experiment.spare.size() == 0
  expect experiment.settings.size() == 14 and experiment.settings.status([2, 3]) == :dealt

  var order = ""
  while experiment.settings.draw() is some([row, column]) { order.add("{row}{column} ") }
  expect order == "41 22 12 32 31 51 11 55 45 42 15 35 "
}

// This was saved by the first version that kept gaps. Its later pieces refer to earlier ones' gaps.
const grid_with_gaps =
  "83a20d42503eb6641f004230ca4336bdf21fc941bf17b39d1f811fd527bb2f1c49fcfc1f60f2f4da2ef2fa49831c74"
    + "fcbefcfa026262000662010709a3029e22b5c762c123c1a102c090f8bb0202c123c1a102c090f8bb0202a202c090"
    + "f8bb0103010362c123c160c13a1100a202c090f8bb0404010362c13a1101c123c160a202c090f8bb020201033144"
    + "8fb0"

test "a grid with gaps is still read and written as it first was" {
  saved = codec.from_hex(grid_with_gaps) else panic("it's hex")
  var grid = Grid<2>.restore(saved)
  expect grid.save() == saved and grid.size() == 9 and grid.status([2, 2]) == :dealt
  for cell in [[3, 3], [2, 3], [3, 1], [4, 1], [4, 3], [1, 3], [1, 1]] {
    expect grid.draw() == cell
  }

  expect grid.draw() is none
}

data Season is Bytes { decks: List<Deck>, grids: List<Grid<2>> }

// This was saved by the last version without exclusions. A list of records is written as a table,
// which a deck or a grid couldn't read if it had a stand-in of its own.
const season =
  "82e53d6962a203a20d4250e05d641fc15c0289ec2d0a911f67ec8e65a18debbe1f5e5532fbeea293f81f0bc942ee90"
    + "86c171831c74fcbefcfa016162000104a102c090f8bb0104641fce56971cde3558971f421efc0b1046c8bf1f2f53"
    + "7eddbfbc7b981f64f6e7ff7a82f2c3831c74fcbefcfa00600060a203a20d42503eb6641fc15c0289ec2d0a911f67"
    + "ec8e65a18debbe1f5e5532fbeea293f81f0bc942ee9086c171831c74fcbefcfa016162000306a1029e22b5c762c1"
    + "23c1a102c090f8bb0202c123c160a202c090f8bb01030103641fce56971cde3558971f421efc0b1046c8bf1f2f53"
    + "7eddbfbc7b981f64f6e7ff7a82f2c3831c74fcbefcfa00600060"

test "lists of decks and grids are still read and written inside a caller's own type" {
  saved = codec.from_hex(season) else panic("it's hex")
  var read_back = bytes.try_decode<Season>(saved) else panic("it should be read")
  expect bytes.encode(read_back) == saved
  for value in [4, 1, 3] { expect read_back.decks[0].draw() == value }
  for cell in [[3, 2], [1, 2], [1, 3], [1, 1], [3, 3]] { expect read_back.grids[0].draw() == cell }
  expect read_back.decks[1].size() == 0 and read_back.grids[1].size() == 0
}

// These were saved by the first version that had exclusions. Each holds an excluded value.
const deck_with_exclusions =
  "83a20d4250e05d641fc15c0289ec2d0a911f67ec8e65a18debbe1f5e5532fbeea293f81f0bc942ee9086c171831c74"
    + "fcbefcfa016162000103a502c090f8bb01030100040901000505a845cb50"

const grid_with_exclusions =
  "83a20d42503eb6641fc15c0289ec2d0a911f67ec8e65a18debbe1f5e5532fbeea293f81f0bc942ee9086c171831c74"
    + "fcbefcfa016162000106a5029e22b5c762c123c1a102c090f8bb0303c123c160a202c090f8bb0102010362c0967f"
    + "c0967fa202c090f8bb00000000e0a202c090f8bb0304000962c0967fc0967fa202c090f8bb00000000e0a202c090"
    + "f8bb03030101abd7238a"

test "a deck with exclusions is still read and written as it first was" {
  saved = codec.from_hex(deck_with_exclusions) else panic("it's hex")
  var deck = Deck.restore(saved)
  expect deck.save() == saved and deck.size() == 4 and deck.status(5) == :dealt
  for value in 0..=10 { expect deck.is_excluded(value) == (4 <= value <= 9) }
  for value in [3, 1] { expect deck.draw() == value }
  expect deck.draw() is none
}

test "a grid with exclusions is still read and written as it first was" {
  saved = codec.from_hex(grid_with_exclusions) else panic("it's hex")
  var grid = Grid<2>.restore(saved)
  expect grid.save() == saved and grid.size() == 7 and grid.status([3, 1]) == :dealt
  expect grid.is_excluded([4, 9]) and not grid.is_excluded([1, 2])
  for cell in [[2, 2], [1, 1], [1, 3], [2, 1], [2, 3]] { expect grid.draw() == cell }
  expect grid.draw() is none
}

test "a flipped bit is noticed in exclusions too" {
  deck = codec.from_hex(deck_with_exclusions) else panic("it's hex")
  grid = codec.from_hex(grid_with_exclusions) else panic("it's hex")
  for bit in 0..deck.size * 8 { expect Deck.restore(flipped(deck, bit)) fails :damaged }
  for bit in 0..grid.size * 8 { expect Grid<2>.restore(flipped(grid, bit)) fails :damaged }
}

fn flipped(take saved: List<u8>, bit: Int) -> List<u8> {
  saved[bit / 8] ^= u8(1) << (bit % 8)
  saved
}

// These grids were saved after fifty draws, by the last version that listed each row's gaps in
// full. Beside each save are its counts, and the next hundred cells that that version dealt.
const cube_saved: [u8] = embed "earlier/cube_100.saved"
const cube_dealt: [u8] = embed "earlier/cube_100.txt"
const triangle_saved: [u8] = embed "earlier/triangle_100.saved"
const triangle_dealt: [u8] = embed "earlier/triangle_100.txt"
const long_triangle_saved: [u8] = embed "earlier/triangle_200.saved"
const long_triangle_dealt: [u8] = embed "earlier/triangle_200.txt"

fn expect_deals_as_it_did<n>(saved: [u8], dealt: [u8]) {
  var grid = Grid<n>.restore(saved)
  if each(false, true) { grid = Grid<n>.restore(grid.save()) }
  var found = "{grid.size()} {grid.remaining()}\n"
  for _ in 0..100 { found.add("{grid.draw() else panic("the grid ran out")}\n") }
  expect found == dealt.utf8()
}

test "a cube that an earlier version grew deals what it would have" {
  expect_deals_as_it_did<3>(cube_saved, cube_dealt)
}

test "so does a triangle that it added a row at a time, without every third column" {
  expect_deals_as_it_did<2>(triangle_saved, triangle_dealt)
  expect_deals_as_it_did<2>(long_triangle_saved, long_triangle_dealt)
}
