// A first draw from 2^64 values tells two generators apart, short of a one in 2^64 coincidence.

import unused { Block, Deck, Grid, Range }

type Kind = deck | grid

fn first_draw(kind: Kind, seed: i128) -> Int {
  all = Range(Int.min_value(), Int.max_value())
  match kind {
    :deck => {
      var deck = Deck(seed, [all])
      deck.draw() else panic("the deck is full")
    }
    :grid => {
      var grid = Grid(seed, [Block([all])])
      [value] = grid.draw() else panic("the grid is full")
      value
    }
  }
}

test "each of a seed's low 64 bits changes what's dealt" (seed: u64) {
  kind = each(Kind.all)
  var draws = Set.of([first_draw(kind, seed)])
  for bit in 0..64 { draws.add(first_draw(kind, seed ^ (u64(1) << bit))) }
  expect draws.size == 65
}

test "neighboring seeds deal differently, on both sides of zero" {
  kind = each(Kind.all)
  expect Set.of(List.filled_by(1_000, i => first_draw(kind, i - 500))).size == 1_000
}

test "a seed's low 64 bits are all that decides what's dealt" (seed: Int, high: i32) {
  kind = each(Kind.all)
  expect first_draw(kind, seed) == first_draw(kind, seed + (i128(high) << 64))
}
