import /tests/small_blocks { World }
import /tests/small_lattices { Pattern }

test "lattices are unpacked as they were" (world: World<2>, patterns: List<Pattern<2>>) {
  lattices = patterns.filter_map(pattern => pattern.lattice(world))
  expect unpack(pack(lattices + lattices.reversed())) == lattices + lattices.reversed()
}

fn line(first: Int, last: Int, take gaps: SavedGaps) -> SavedPiece<1> {
  SavedPiece { sides: [Range(first, last)], gaps: [gaps] }
}

test "gaps that are used again are only listed once" {
  saved: List<SavedPiece<1>> = [
    SavedPiece { sides: [Range(-9, -1)] },
    line(0, 9, :listed([Range(2, 3), Range(15, 15)])),
    SavedPiece { sides: [Range(10, 19)] },
    line(20, 29, :listed([])),
    line(30, 39, :as_in(1)),
  ]

  lattices = unpack(saved) else panic("it's sound")
  expect lattices.map(lattice => lattice.size()) == [9, 8, 9, 10, 10]
  expect pack(lattices) == saved
}

test "a piece that couldn't have been written is refused" {
  piece = each(
    line(0, 9, :listed([Range(5, 5), Range(2, 2)])),  // The gaps are out of order.
    line(0, 9, :listed([Range(2, 5), Range(5, 6)])),  // They overlap.
    line(0, 9, :listed([Range(2, 4), Range(5, 6)])),  // They touch.
    line(0, 9, :listed([Range(9, 9)])),               // A side ends in one.
    line(0, 9, :listed([Range(0, 9)])),               // There's no cell.
    line(0, 9, :as_in(0)),                            // It refers to itself.
  )

  expect unpack([piece]) is none
}

fn every_other(first: Int, count: Int) -> List<Range> {
  List.filled_by(count, i => Range(first + 2 * i, first + 2 * i))
}

test "a long list refers to the runs that it has in common with earlier ones" {
  saved = [
    line(0, 99, :listed(every_other(1, 40))),
    line(100, 199, :spliced([:gap(Range(-5, -4)), :run(0, 3, 37), :gap(Range(150, 150))])),
  ]

  lattices = unpack(saved) else panic("it's sound")
  expect lattices[1].sieve.axes[0].ranges()
    == [Range(-5, -4)] + every_other(7, 37) + [Range(150, 150)]
  expect pack(lattices) == saved
}

test "runs that couldn't have been written are refused" {
  splices = each<List<Splice>>(
    [:run(1, 0, 1)],                     // It refers to itself.
    [:run(0, 30, 11)],                   // It goes past the end of the list.
    [:run(0, 0, 40), :run(0, 0, 40)],    // They're out of order.
    [:run(0, 0, 1), :gap(Range(2, 2))],  // They touch.
  )

  expect unpack([line(0, 99, :listed(every_other(1, 40))), line(100, 199, :spliced(splices))])
    is none
}
