// Starts rounds at full size, and checks their counts, their times and their saves.

import unused { Block, Deck, Grid, Range }
import /tests/dealing { draw_values }
import /tests/shapes { cube, every_int, million, trillion }
import ./checks { check, timed, timed_under }

fn large_rounds() {
  var deck = Deck(15, [every_int])
  for value in [Int.min_value(), Int.max_value()] { deck.claim(value) }
  _ = draw_values(edit deck, million)
  timed_under("a new round after a million draws from every Int", 1s, () => {
    check(deck.start_round() == million + 2, "every dealt value is taken back")
  })

  check(deck.remaining() == 18_446_744_073_709_551_616, "every Int remains")
  check(deck.save().size < 200, "nothing is kept of the last round")

  var grid = Grid(15, [cube<2>(1, million)])
  for _ in 0..million { _ = grid.draw() }
  grid.exclude([Block([Range(1, million / 2), Range(1, million)])])
  timed("  the same for a grid, with half of it excluded since", () => {
    check(grid.start_round() == million, "excluded cells are taken back too")
  })

  check(grid.remaining() == trillion / 2 and grid.size() == trillion / 2, "the other half remains")
  check(grid.save().size < 300, "nothing is kept of the grid's last round")
}

fn many_rounds() {
  var deck = Deck(16, [Range(1, trillion)])
  timed_under(
    "10,000 rounds of 100 draws",
    5s,
    () => for _ in 0..10_000 {
      _ = draw_values(edit deck, 100)
      check(deck.start_round() == 100, "a round takes back just its own draws")
    },
  )

  check(deck.remaining() == trillion and deck.save().size < 200, "rounds don't pile up")
}

fn main() {
  large_rounds()
  many_rounds()
}
