import bytes { Bytes }
import unused { Deck, Exclusion, Range }
import ./dealing { draw_all_values }
import ./shapes { every_int, trillion }
import ./statistics { is_even }

// Calls `between` after each step, and returns the deck that's left.
fn exclude_around_claims(seed: Int, between: fn(Deck) -> Deck) -> Deck {
  var deck = between(Deck(seed, [Range(1, 10)]))
  for value in [3, 7] {
    deck.claim(value)
    deck = between(deck)
  }

  expect deck.exclude([Range(4, 5), Range(2, 4)]) == Exclusion { removed: 3, dealt: [3] }
  deck = between(deck)
  expect deck.size() == 7 and deck.remaining() == 5
  expect deck.status(4) == :outside and deck.is_excluded(4)
  expect deck.status(3) == :dealt and deck.is_excluded(3) and not deck.is_excluded(7)
  expect deck.claim(4) fails :outside
  expect deck.claim(3) fails :already_dealt

  expect deck.exclude([Range(4, 5), Range(2, 4)]) == Exclusion { removed: 0, dealt: [3] }
  deck = between(deck)
  deck.put_back(3)
  deck = between(deck)
  expect deck.size() == 6 and deck.remaining() == 5
  expect deck.put_back(3) fails :outside
  between(deck)
}

fn resumed(deck: Deck) -> Deck {
  Deck.restore(deck.save()) catch _ { panic("it was just saved") }
}

test "available values leave at once, and a dealt one when it's put back" {
  is_saved = each(false, true)
  var firsts = Map<Int, Int>()
  for seed in 0..1_000 {
    var deck = exclude_around_claims(seed, deck => if is_saved { resumed(deck) } else { copy deck })
    order = draw_all_values(edit deck)
    expect order.sorted() == [1, 6, 8, 9, 10]
    firsts.increment(order[0])
  }

  expect firsts.size == 5 and is_even(firsts.values())
}

test "an add fills holes, and leaves out what's excluded, even if it was never in the domain" {
  var deck = Deck(1, [Range(1, 100)], holes: [Range(10, 19)])
  expect deck.exclude([Range(15, 24), Range(95, 110)]) == Exclusion<Int> { removed: 11, dealt: [] }
  deck = resumed(deck)
  expect deck.add([Range(1, 120)]) == 15 and deck.remaining() == 94
  expect deck.status(12) == :available
  for value in [17, 105] {
    expect deck.status(value) == :outside and deck.is_excluded(value)
  }

  expect deck.status(200) == :outside and not deck.is_excluded(200)
}

test "every Int can be excluded" {
  var deck = Deck(1, [every_int])
  for value in [Int.max_value(), 0, Int.min_value()] { deck.claim(value) }
  exclusion = deck.exclude([every_int])
  expect exclusion.removed == 18_446_744_073_709_551_613
  expect exclusion.dealt == [Int.min_value(), 0, Int.max_value()]
  if each(false, true) { deck = resumed(deck) }
  expect deck.draw() is none and deck.size() == 3 and deck.add([every_int]) == 0
}

test "excluding nearly all of a huge range is cheap, and so is drawing the rest" (seed: Int) {
  var deck = Deck(seed, [Range(1, trillion)])
  deck.claim(4)
  expect deck.exclude([Range(11, trillion)]).removed == trillion - 10
  expect deck.save().size < 150
  expect draw_all_values(edit deck).sorted() == [1, 2, 3, 5, 6, 7, 8, 9, 10]
}

test "repeating an exclusion, or a part of it, leaves the save as it was" (seed: Int) {
  ranges = [Range(-5, 20), Range(40, 45), Range(43, 50), Range(500, 600)]
  var deck = Deck(seed, [Range(1, 100)])
  for _ in 0..30 { _ = deck.draw() }
  first = deck.exclude(ranges)
  saved = deck.save()
  expect deck.exclude(ranges) == Exclusion { removed: 0, dealt: first.dealt }
  deck.exclude([Range(41, 49), Range(550, 550)])
  expect deck.exclude([]) == Exclusion<Int> { removed: 0, dealt: [] }
  expect deck.save() == saved
}

data Survey is Bytes { tables: List<Deck> }

test "a copy keeps the exclusions, and so does a caller's own type" {
  var deck = Deck(1, [Range(1, 5)])
  deck.claim(5)
  deck.exclude([Range(4, 8)])
  saved = bytes.encode(Survey { tables: [deck] })
  survey = bytes.try_decode<Survey>(saved) else panic("it was just written")
  var other = each(copy deck, copy survey.tables[0])
  other.put_back(5)
  expect other.add([Range(1, 9)]) == 1 and draw_all_values(edit other).sorted() == [1, 2, 3, 9]
}
