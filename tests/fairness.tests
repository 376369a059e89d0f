// The seeds are fixed, so these tests can't fail by bad luck on some runs and not others.

import unused { Deck, Range }
import ./statistics { is_even }

fn drawn(edit deck: Deck) -> Int { deck.draw() else panic("the deck ran out") }

test "every order of four values is equally likely" {
  var tally = Map<[Int; 4], Int>()
  for seed in 0..12_000 {
    var deck = Deck(seed, [Range(1, 5)], holes: [Range(3, 3)])
    tally.increment([drawn(edit deck), drawn(edit deck), drawn(edit deck), drawn(edit deck)])
  }

  expect tally.size == 24 and is_even(tally.values())
}

test "returned and added values are as likely as the rest" {
  var tally = Map<Int, Int>()
  for seed in 0..6_000 {
    var deck = Deck(seed, [Range(1, 8)])
    for value in [7, 1, 4, 8] { deck.claim(value) }
    deck.add([Range(6, 12), Range(100, 100)])
    for value in [1, 7] { deck.put_back(value) }
    tally.increment(drawn(edit deck))
  }

  expect tally.keys().sorted() == [1, 2, 3, 5, 6, 7, 9, 10, 11, 12, 100]
  expect is_even(tally.values())
}

test "draws are spread evenly over all of the Ints" {
  var deck = Deck(1, [Range(Int.min_value(), Int.max_value())]), tally = Map<Int, Int>()
  for _ in 0..8_000 { tally.increment(drawn(edit deck) >> 60) }
  expect tally.size == 16 and is_even(tally.values())
}
