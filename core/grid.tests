import random
import /tests/shapes { square }
import ./packing { SavedPiece }
import ./range { Range }
import ./shuffle { SavedShuffle }

// Has a grid's saved form, and none of its rules.
data Forged is Bytes { layout: List<Block<2>>, shuffle: SavedShuffle, rng: Rng }

fn forge(blocks: [Block<2>], size: Count) -> List<u8> {
  shuffle = SavedShuffle { size, dealt: 0, pairs: [] }
  saving.save(Forged { layout: blocks, shuffle, rng: random.new(1) })
}

test "a state that breaks a rule is refused, even with a good checksum" {
  expect Grid<2>.restore(forge([square(0, 1), square(2, 3)], 8)).remaining() == 8

  saved = each(
    forge([square(0, 1), square(1, 2)], 8),                // A cell is in two pieces.
    forge([square(0, 1), square(2, 3)], 9),                // The sizes differ.
    forge([square(Int.min_value(), Int.max_value())], 0),  // There are too many cells.
  )

  expect Grid<2>.restore(saved) fails :invalid
}

data ForgedWithGaps is Bytes { layout: List<SavedPiece<1>>, shuffle: SavedShuffle, rng: Rng }

// Saves 0 to 4 without 1 and 3, and then 1 to 3 without these gaps.
fn forge_interleaved(gaps: [Range], size: Count) -> List<u8> {
  layout: List<SavedPiece<1>> = [
    SavedPiece { sides: [Range(0, 4)], gaps: [:listed([Range(1, 1), Range(3, 3)])] },
    SavedPiece { sides: [Range(1, 3)], gaps: [:listed(gaps)] },
  ]

  shuffle = SavedShuffle { size, dealt: 0, pairs: [] }
  saving.save(ForgedWithGaps { layout, shuffle, rng: random.new(1) })
}

test "pieces may lie in each other's gaps, and may not share a cell" {
  expect Grid<1>.restore(forge_interleaved([Range(2, 2)], 5)).remaining() == 5

  saved = each(
    forge_interleaved([], 6),             // A cell is in two pieces.
    forge_interleaved([Range(2, 2)], 8),  // The size counts the gaps.
    forge_interleaved([Range(2, 3)], 4),  // A side ends in a gap.
  )

  expect Grid<1>.restore(saved) fails :invalid
}

fn span(first: Int, last: Int) -> SavedPiece<1> { SavedPiece { sides: [Range(first, last)] } }

// Saves 1 to 2, and then these.
fn forge_excluding(rest: [SavedPiece<1>], size: Count = 2) -> List<u8> {
  layout = [span(1, 2)][..] + rest
  shuffle = SavedShuffle { size, dealt: 0, pairs: [] }
  saving.save(ForgedWithGaps { layout, shuffle, rng: random.new(1) })
}

test "exclusions are refused unless they agree with the rest" {
  divider = SavedPiece<1>.divider()
  grid = Grid<1>.restore(forge_excluding([divider, span(3, 5), divider, span(4, 4)]))
  expect grid.size() == 3 and grid.status([4]) == :dealt and grid.is_excluded([5])

  gapped = SavedPiece { sides: [Range(3, 5)], gaps: [:listed([Range(4, 4)])] }
  saved = each(
    forge_excluding([divider, span(2, 5), divider]),                          // 2 could be drawn.
    forge_excluding([divider, span(3, 5), divider, span(2, 2)]),              // A held one could.
    forge_excluding([divider, span(3, 5), divider, span(6, 6)]),              // 6 isn't excluded.
    forge_excluding([divider, span(3, 5), divider, span(4, 4), span(4, 4)]),  // 4 is held twice.
    forge_excluding([divider, span(3, 5), divider, span(4, 5)]),              // A block is held.
    forge_excluding([divider, span(3, 5), divider, span(4, 4)], size: 3),     // 4 has an index.
    forge_excluding([divider, gapped, divider]),
    forge_excluding([divider, span(3, 5)]),
    forge_excluding([divider, span(3, 5), divider, divider]),
  )

  expect Grid<1>.restore(saved) fails :invalid
}

data ForgedPlane is Bytes { layout: List<SavedPiece<2>>, shuffle: SavedShuffle, rng: Rng }

test "held cells can't take a restored grid past its limit" {
  // These have 2^127 - 1 cells.
  var layout: List<SavedPiece<2>> = [
    SavedPiece { sides: [Range(1, Int.max_value()), Range(Int.min_value(), Int.max_value())] },
    SavedPiece { sides: [Range(0, 0), Range(Int.min_value() + 1, Int.max_value())] },
  ]

  outside = SavedPiece { sides: [Range(-1, -1); 2] }
  layout.extend([SavedPiece<2>.divider(), outside, SavedPiece<2>.divider()])
  shuffle = SavedShuffle { size: i128.max_value(), dealt: 0, pairs: [] }
  var forged = ForgedPlane { layout, shuffle, rng: random.new(1) }
  expect Grid<2>.restore(saving.save(forged)).size() == i128.max_value()

  forged.layout.push(outside)
  expect Grid<2>.restore(saving.save(forged)) fails :invalid
}
