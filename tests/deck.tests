import unused { Deck, Range }
import ./dealing { draw_all_values }
import ./shapes { trillion }

test "overlapping ranges are dealt once each, without their holes" (seed: Int) {
  var deck = Deck(seed, [Range(4, 9), Range(-2, 5)], holes: [Range(0, 3), Range(8, 20)])
  expect deck.remaining() == 6
  expect draw_all_values(edit deck).sorted() == [-2, -1, 4, 5, 6, 7]
  expect deck.remaining() == 0 and deck.size() == 6
}

test "an empty domain deals nothing" {
  var deck = each(Deck(1, []), Deck(1, [Range(1, 5)], holes: [Range(1, 5)]))
  expect deck.draw() is none
}

test "a hole can take nearly all of a huge range" (seed: Int) {
  var deck = Deck(seed, [Range(0, trillion)], holes: [Range(1, trillion - 1)])
  expect draw_all_values(edit deck).sorted() == [0, trillion]
}

test "all of the Ints are counted exactly" {
  var deck = Deck(1, [Range(Int.min_value(), Int.max_value())])
  value = deck.draw() else panic("the deck is full")
  expect deck.status(value) == :dealt
  expect deck.remaining() == (i128(1) << 64) - 1
}

test "an added range gives only its new values" (seed: Int) {
  var deck = Deck(seed, [Range(1, 5)])
  _ = draw_all_values(edit deck)
  expect deck.add([Range(-1, 7)]) == 4
  expect deck.add([Range(-1, 7)]) == 0
  expect draw_all_values(edit deck).sorted() == [-1, 0, 6, 7]
}

test "an added range fills a hole, unless the hole is named again" {
  var deck = Deck(1, [Range(1, 10)], holes: [Range(4, 6)])
  expect deck.add([Range(1, 12)], holes: [Range(4, 6)]) == 2
  expect deck.status(5) == :outside
  expect deck.add([Range(1, 12)]) == 3
  expect deck.status(5) == :available
}

test "the seed decides the order" {
  var deck = Deck(7, [Range(1, 20)])
  var twin = Deck(7, [Range(1, 20)])
  var other = Deck(8, [Range(1, 20)])
  order = draw_all_values(edit deck)
  expect order == draw_all_values(edit twin) and order != draw_all_values(edit other)
}

test "a claimed value isn't drawn until it's put back" (seed: Int) {
  var deck = Deck(seed, [Range(1, 4)])
  deck.claim(3)
  expect draw_all_values(edit deck).sorted() == [1, 2, 4]
  deck.put_back(3)
  expect draw_all_values(edit deck) == [3]
}

test "a refusal says why, and leaves the count alone" {
  var deck = Deck(1, [Range(1, 9)], holes: [Range(5, 5)])
  deck.claim(1)
  expect deck.claim(1) fails :already_dealt
  expect deck.put_back(2) fails :not_dealt
  expect deck.claim(each(0, 5, 10)) fails :outside
  expect deck.put_back(each(0, 5, 10)) fails :outside
  expect deck.remaining() == 7
}
