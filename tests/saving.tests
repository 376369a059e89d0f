import bytes { Bytes }
import unused { Block, Deck, Grid, Range }

fn deck_in_use() -> Deck {
  var deck = Deck(1, [Range(Int.min_value(), Int.max_value())], holes: [Range(-9, 9)])
  for _ in 0..3 { _ = deck.draw() }
  deck.claim(Int.max_value())
  deck.add([Range(0, 1)])
  deck
}

test "a restored deck carries on as the original does" {
  var deck = deck_in_use(), restored = Deck.restore(deck.save())
  expect restored.remaining() == deck.remaining()
  expect restored.status(Int.max_value()) == :dealt and restored.status(5) == :outside
  for _ in 0..50 { expect restored.draw() == deck.draw() }
}

test "any flipped bit is noticed" {
  saved = deck_in_use().save()
  for bit in 0..saved.size * 8 {
    var damaged = copy saved
    damaged[bit / 8] ^= u8(1) << (bit % 8)
    expect Deck.restore(damaged) fails :damaged
  }
}

test "a save that's cut short is refused" {
  saved = deck_in_use().save()
  expect Deck.restore([]) fails :damaged
  for size in 1..saved.size { expect Deck.restore(saved[..size]) fails :damaged }
}

data Survey is Bytes { title: Text, rows: Deck }

test "a deck can be saved inside a caller's own type" {
  var survey = Survey { title: "birds", rows: deck_in_use() }
  var read_back = bytes.try_decode<Survey>(bytes.encode(survey)) else panic("it was just written")
  expect read_back.rows.draw() == survey.rows.draw()
}

test "a save is only restored as its own kind, with its own number of dimensions" {
  saved = Grid(1, [Block([Range(1, 9), Range(1, 9)])]).save()
  expect Grid<2>.restore(saved).remaining() == 81
  expect Grid<1>.restore(saved) fails :invalid
  expect Grid<3>.restore(saved) fails :invalid
  expect Deck.restore(saved) fails :invalid
  expect Grid<1>.restore(deck_in_use().save()) fails :invalid
}
