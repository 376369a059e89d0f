import random
import ./shuffle { SavedShuffle }

// Has a deck's saved form, and none of its rules.
data Forged is Bytes { numbering: List<Ends>, shuffle: SavedShuffle, rng: Rng }
data Ends { first: Int, last: Int }

fn forge(runs: [(Int, Int)], size: Count, dealt: Count, pairs: [(Count, Count)]) -> List<u8> {
  saving.save(Forged {
    numbering: runs.map(((first, last)) => Ends { first, last }),
    shuffle: SavedShuffle { size, dealt, pairs },
    rng: random.new(1),
  })
}

test "a sound state is accepted, whoever wrote it" {
  deck = Deck.restore(forge([(10, 12), (1, 2)], 5, 2, [(0, 4)]))
  expect [10, 11, 12, 1, 2].filter(value => deck.status(value) == :dealt) == [11, 2]
}

test "a state that breaks a rule is refused, even with a good checksum" {
  saved = each(
    forge([(1, 3), (3, 4)], 5, 0, []),        // A value is in two runs.
    forge([(3, 3), (1, 4)], 5, 0, []),        // One run is inside a later one.
    forge([(5, 1)], 5, 0, []),                // A run is backward.
    forge([(1, 5)], 6, 0, []),                // The sizes differ.
    forge([(1, 5)], 5, 6, []),                // More were dealt than exist.
    forge([(1, 5)], 5, 2, [(0, 5)]),          // A pair reaches past the end.
    forge([(1, 5)], 5, 2, [(0, 1)]),          // A pair is within one part of the row.
    forge([(1, 5)], 5, 2, [(0, 3), (1, 3)]),  // An index has two partners.
  )

  expect Deck.restore(saved) fails :invalid
}

// Comes before the excluded ranges, and again before the held values.
const divider = (1, 0)

test "exclusions are refused unless they agree with the rest" {
  deck = Deck.restore(forge([(1, 2), divider, (3, 5), divider, (4, 4)], 2, 0, []))
  expect deck.size() == 3 and deck.status(4) == :dealt and deck.is_excluded(5)

  saved = each(
    forge([(1, 2), divider, (2, 5), divider], 2, 0, []),                  // 2 could be drawn.
    forge([(1, 2), divider, (3, 5), divider, (2, 2)], 2, 0, []),          // So could a held value.
    forge([(1, 2), divider, (3, 5), divider, (6, 6)], 2, 0, []),          // 6 isn't excluded.
    forge([(1, 2), divider, (3, 5), divider, (4, 4), (4, 4)], 2, 0, []),  // 4 is held twice.
    forge([(1, 2), divider, (3, 5), divider, (4, 5)], 2, 0, []),          // A range is held.
    forge([(1, 2), divider, (3, 5), divider, (4, 4)], 3, 0, []),          // The shuffle counts 4.
    forge([(1, 2), divider, (5, 5), (3, 3), divider], 2, 0, []),          // They're out of order.
    forge([(1, 2), divider, (3, 5)], 2, 0, []),                           // A divider is missing.
    forge([(1, 2), divider, (3, 5), divider, divider], 2, 0, []),         // There's one too many.
  )

  expect Deck.restore(saved) fails :invalid
}
