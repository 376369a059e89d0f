import unused { Deck, Range }
import ./dealing { draw_values }
import ./shapes { every_int }
import ./statistics { is_even }

test "a new round takes back what was drawn and claimed" (seed: Int) {
  var deck = Deck(seed, [Range(1, 10)])
  deck.claim(3)
  _ = draw_values(edit deck, 4)
  expect deck.start_round() == 5
  expect deck.size() == 10 and deck.remaining() == 10 and deck.status(3) == :available
  expect deck.put_back(3) fails :not_dealt
  expect draw_values(edit deck, 10).sorted() == [1, 2, 3, 4, 5, 6, 7, 8, 9, 10]
    and deck.draw() is none
  expect deck.start_round() == 10
  expect deck.start_round() == 0
}

test "added ranges stay in a new round, and holes stay holes" (seed: Int) {
  var deck = Deck(seed, [Range(1, 20)], holes: [Range(5, 9)])
  deck.add([Range(18, 25)])
  values = draw_values(edit deck, 6)
  deck.put_back(values[2])
  expect deck.start_round() == 5 and deck.remaining() == 20
  expect deck.status(7) == :outside and deck.status(25) == :available
  expect deck.add([Range(1, 25)]) == 5
}

fn two_orders(seed: Int) -> (List<Int>, List<Int>) {
  var deck = Deck(seed, [Range(1, 3)])
  first = draw_values(edit deck, 3)
  deck.start_round()
  (first, draw_values(edit deck, 3))
}

test "every pair of orders is equally likely, and a seed repeats its own" {
  var tally = Map<(List<Int>, List<Int>), Int>()
  for seed in 0..7_200 {
    expect two_orders(seed) == two_orders(seed)
    tally.increment(two_orders(seed))
  }

  expect tally.size == 36 and is_even(tally.values())
}

test "over one deck's rounds, each available value comes first equally often" {
  var deck = Deck(1, [Range(1, 8)], holes: [Range(4, 4)]), firsts = Map<Int, Int>()
  deck.claim(8)
  deck.exclude([Range(7, 8)])
  deck.add([Range(20, 21)])
  for _ in 0..3_500 {
    deck.start_round()
    order = draw_values(edit deck, 3)
    firsts.increment(order[0])
  }

  expect firsts.keys().sorted() == [1, 2, 3, 5, 6, 20, 21] and is_even(firsts.values())
}

test "an empty deck's new round is empty" {
  var deck = Deck(1, [])
  expect deck.start_round() == 0 and deck.draw() is none
}

// bench/round_costs.stet does this with a million draws.
test "the last round takes no room in the save" {
  var deck = Deck(1, [every_int])
  for value in [Int.min_value(), Int.max_value()] { deck.claim(value) }
  _ = draw_values(edit deck, 1_000)
  expect deck.start_round() == 1_002
  expect deck.remaining() == 18_446_744_073_709_551_616 and deck.save().size < 200
}

test "a new round takes back a dealt value that's excluded, and never deals it" (seed: Int) {
  var deck = Deck(seed, [Range(1, 6)])
  for value in [2, 5] { deck.claim(value) }
  deck.exclude([Range(4, 5)])
  if each(false, true) { deck = Deck.restore(deck.save()) }
  expect deck.size() == 5
  expect deck.start_round() == 2 and deck.size() == 4 and deck.remaining() == 4
  expect deck.status(5) == :outside and deck.is_excluded(5)
  expect deck.put_back(5) fails :outside
  expect deck.add([Range(1, 6)]) == 0
  expect draw_values(edit deck, 4).sorted() == [1, 2, 3, 6] and deck.draw() is none
}

test "a new round leaves the save that putting each value back would" (seed: Int, count: u8) {
  var deck = Deck(seed, [Range(1, 300)])
  values = draw_values(edit deck, count)
  if each(false, true) { deck.exclude([Range(100, 199)]) }
  var by_hand = copy deck
  for value in values { by_hand.put_back(value) }
  expect deck.start_round() == count and deck.save() == by_hand.save()
}
