// How a layout is saved. README.md, in this folder, says what may change here.

part of layout

// A layout is saved as its pieces, in order of their indexes.
pub Layout<n> is StandIn {
  fn stand_in(self) -> List<SavedPiece<n>> {
    claim is_packed(@lattices(), result)

    pack(@pieces.map(piece => piece.cells))
  }

  fn from_stand_in(take saved: List<SavedPiece<n>>) -> Layout<n>? {
    claim every original: Layout<n> {
      if n > 0 and is_packed(original.lattices(), old saved) {
        result is some(restored) and restored.is_same(original)
      }
    }

    Layout.of(try unpack(saved))
  }
}

// Returns the layout that has these pieces, or none if they break one of its rules.
fn Layout.of<n>(lattices: [Lattice<n>]) -> Layout<n>? {
  claim every original: Layout<n> {
    if n > 0 and original.lattices() == lattices {
      result is some(restored) and restored.is_same(original)
    }
  }

  prove every original: Layout<n> {
    if original.lattices() == lattices { are_placed(original.pieces, lattices, original.size) }
  }

  if n == 0 { return none }  // A grid has at least one axis.
  var shelf = Shelf()
  (pieces, size) = place(shelf.share(lattices), 0) catch TooLarge {} { return none }
  proof filled_is_placed(pieces, lattices, size)
  var finder = Finder<n>.new()
  finder.add(lattices.map(lattice => lattice.block))

  // A piece that overlaps another would have its cells dealt twice.
  if has_overlap(lattices, finder) { return none }
  Layout { size, pieces, finder, shelf }
}
