part of layout

pub proof fn Layout.is_one_to_one<n>(self, a: [Int; n], a_index: Int, b: [Int; n], b_index: Int) {
  about @is_numbered(a, a_index), @is_numbered(b, b_index)
  claim if @is_numbered(a, a_index) and @is_numbered(b, b_index) {
    (a == b) == (a_index == b_index)
  }

  prove every piece in @pieces {
    if piece.cells.has(a) { 0 <= piece.cells.offset(a) < piece.cells.volume() }
  } by {
    piece.cells.offset_is_in_range(a)
  }

  prove every piece in @pieces {
    if piece.cells.has(a)
        and piece.cells.has(b)
        and piece.cells.offset(a) == piece.cells.offset(b) {
      a == b
    }
  } by {
    piece.cells.offsets_differ(a, b)
  }
}

proof fn appending_extends<n>(earlier: Layout<n>, later: Layout<n>) {
  require earlier.pieces.size <= later.pieces.size
  require every i, piece in earlier.pieces { later.pieces[i] == piece }
  claim later.extends(earlier)

  prove every cell: [Int; n] {
    every piece in later.pieces {
      if piece.cells.has(cell) { 0 <= piece.cells.offset(cell) < piece.cells.volume() }
    }
  } by {
    // Without this lemma, the search takes about a minute.
    piece.cells.offset_is_in_range(cell)
  }
}

proof fn total_grows<n>(lattices: [Lattice<n>], few: Int, many: Int) {
  claim if 0 <= few <= many <= lattices.size {
    total_volume(lattices, few) <= total_volume(lattices, many)
  }

  decreases many - few

  if few < many { total_grows(lattices, few, many - 1) }
}

spec fn are_placed<n>(pieces: [Piece<n>], lattices: [Lattice<n>], size: Int) -> Bool {
  size == total_volume(lattices, lattices.size)
    and every i, piece in pieces { piece.start == total_volume(lattices, i) }
}

// The lattices alone decide where each piece starts.
proof fn filled_is_placed<n>(pieces: [Piece<n>], lattices: [Lattice<n>], size: Int) {
  require fill(pieces, 0, size), pieces.size == lattices.size
  require every i, piece in pieces { piece.cells == lattices[i] }
  claim are_placed(pieces, lattices, size)

  prove every i in 0..pieces.size { pieces[i].start == total_volume(lattices, i) }
}
