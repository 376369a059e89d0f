import random
import ./packing { SavedPiece }
import ./range { Range }
import ./shuffle { SavedShuffle }

// Has a grid's saved form, and none of its rules.
data Forged is Bytes { layout: List<Block<2>>, shuffle: SavedShuffle, rng: Rng }

fn forge(blocks: [Block<2>], size: Count) -> List<u8> {
  shuffle = SavedShuffle { size, dealt: 0, pairs: [] }
  saving.save(Forged { layout: blocks, shuffle, rng: random.new(1) })
}

fn square(first: Int, last: Int) -> Block<2> { Block([Range(first, last), Range(first, last)]) }

test "a state that breaks a rule is refused, even with a good checksum" {
  expect Grid<2>.restore(forge([square(0, 1), square(2, 3)], 8)).remaining() == 8

  saved = each(
    forge([square(0, 1), square(1, 2)], 8),                // A cell is in two pieces.
    forge([square(0, 1), square(2, 3)], 9),                // The sizes differ.
    forge([square(Int.min_value(), Int.max_value())], 0),  // There are too many cells.
  )

  expect Grid<2>.restore(saved) fails :invalid
}

data ForgedWithGaps is Bytes { layout: List<SavedPiece<1>>, shuffle: SavedShuffle, rng: Rng }

// Saves 0 to 4 without 1 and 3, and then 1 to 3 without these gaps.
fn forge_interleaved(gaps: [Range], size: Count) -> List<u8> {
  layout: List<SavedPiece<1>> = [
    SavedPiece { sides: [Range(0, 4)], gaps: [:listed([Range(1, 1), Range(3, 3)])] },
    SavedPiece { sides: [Range(1, 3)], gaps: [:listed(gaps)] },
  ]

  shuffle = SavedShuffle { size, dealt: 0, pairs: [] }
  saving.save(ForgedWithGaps { layout, shuffle, rng: random.new(1) })
}

test "pieces may lie in each other's gaps, and may not share a cell" {
  expect Grid<1>.restore(forge_interleaved([Range(2, 2)], 5)).remaining() == 5

  saved = each(
    forge_interleaved([], 6),             // A cell is in two pieces.
    forge_interleaved([Range(2, 2)], 8),  // The size counts the gaps.
    forge_interleaved([Range(2, 3)], 4),  // A side ends in a gap.
  )

  expect Grid<1>.restore(saved) fails :invalid
}
