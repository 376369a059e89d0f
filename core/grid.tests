import random
import ./range { Range }
import ./shuffle { SavedShuffle }

// Has a grid's saved form, and none of its rules.
data Forged is Bytes { layout: List<Block<2>>, shuffle: SavedShuffle, rng: Rng }

fn forge(blocks: [Block<2>], size: Count) -> List<u8> {
  shuffle = SavedShuffle { size, dealt: 0, pairs: [] }
  saving.save(Forged { layout: blocks, shuffle, rng: random.new(1) })
}

fn square(first: Int, last: Int) -> Block<2> { Block([Range(first, last), Range(first, last)]) }

test "a state that breaks a rule is refused, even with a good checksum" {
  expect Grid<2>.restore(forge([square(0, 1), square(2, 3)], 8)).remaining() == 8

  saved = each(
    forge([square(0, 1), square(1, 2)], 8),                // A cell is in two pieces.
    forge([square(0, 1), square(2, 3)], 9),                // The sizes differ.
    forge([square(Int.min_value(), Int.max_value())], 0),  // There are too many cells.
  )

  expect Grid<2>.restore(saved) fails :invalid
}
