import /tests/small_blocks { World }
import /tests/small_lattices { Pattern }

test "lattices are unpacked as they were" (world: World<2>, patterns: List<Pattern<2>>) {
  lattices = patterns.filter_map(pattern => pattern.lattice(world))
  expect unpack(pack(lattices + lattices.reversed())) == lattices + lattices.reversed()
}

fn line(first: Int, last: Int, take gaps: SavedGaps) -> SavedPiece<1> {
  SavedPiece { sides: [Range(first, last)], gaps: [gaps] }
}

test "gaps that are used again are only listed once" {
  saved: List<SavedPiece<1>> = [
    SavedPiece { sides: [Range(-9, -1)] },
    line(0, 9, :listed([Range(2, 3), Range(15, 15)])),
    SavedPiece { sides: [Range(10, 19)] },
    line(20, 29, :listed([])),
    line(30, 39, :as_in(1)),
  ]

  lattices = unpack(saved) else panic("it's sound")
  expect lattices.map(lattice => lattice.size()) == [9, 8, 9, 10, 10]
  expect pack(lattices) == saved
}

test "a piece that couldn't have been written is refused" {
  piece = each(
    line(0, 9, :listed([Range(5, 5), Range(2, 2)])),  // The gaps are out of order.
    line(0, 9, :listed([Range(2, 5), Range(5, 6)])),  // They overlap.
    line(0, 9, :listed([Range(2, 4), Range(5, 6)])),  // They touch.
    line(0, 9, :listed([Range(9, 9)])),               // A side ends in one.
    line(0, 9, :listed([Range(0, 9)])),               // There's no cell.
    line(0, 9, :as_in(0)),                            // It refers to itself.
  )

  expect unpack([piece]) is none
}
