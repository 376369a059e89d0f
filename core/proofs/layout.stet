part of layout

pub proof fn Layout.is_one_to_one<n>(self, a: [Int; n], a_index: Int, b: [Int; n], b_index: Int) {
  about @is_numbered(a, a_index), @is_numbered(b, b_index)
  claim if @is_numbered(a, a_index) and @is_numbered(b, b_index) {
    (a == b) == (a_index == b_index)
  }

  prove every piece in @pieces {
    if piece.cells.has(a) { 0 <= piece.cells.offset(a) < piece.cells.volume() }
  } by {
    piece.cells.offset_is_in_range(a)
  }

  prove every piece in @pieces {
    if piece.cells.has(a)
        and piece.cells.has(b)
        and piece.cells.offset(a) == piece.cells.offset(b) {
      a == b
    }
  } by {
    piece.cells.offsets_differ(a, b)
  }
}

proof fn appending_extends<n>(earlier: Layout<n>, later: Layout<n>) {
  require earlier.pieces.size <= later.pieces.size
  require every i, piece in earlier.pieces { later.pieces[i] == piece }
  claim later.extends(earlier)

  prove every cell: [Int; n] {
    every piece in later.pieces {
      if piece.cells.has(cell) { 0 <= piece.cells.offset(cell) < piece.cells.volume() }
    }
  } by {
    // Without this lemma, the search takes about a minute.
    piece.cells.offset_is_in_range(cell)
  }
}

proof fn total_grows<n>(lattices: [Lattice<n>], few: Int, many: Int) {
  claim if 0 <= few <= many <= lattices.size {
    total_volume(lattices, few) <= total_volume(lattices, many)
  }

  decreases many - few

  if few < many { total_grows(lattices, few, many - 1) }
}

spec fn are_placed<n>(pieces: [Piece<n>], lattices: [Lattice<n>], size: Int) -> Bool {
  size == total_volume(lattices, lattices.size)
    and every i, piece in pieces { piece.start == total_volume(lattices, i) }
}

// The lattices alone decide where each piece starts.
proof fn filled_is_placed<n>(pieces: [Piece<n>], lattices: [Lattice<n>], size: Int) {
  require fill(pieces, 0, size), pieces.size == lattices.size
  require every i, piece in pieces { piece.cells == lattices[i] }
  claim are_placed(pieces, lattices, size)

  prove every i in 0..pieces.size { pieces[i].start == total_volume(lattices, i) }
}

proof fn Layout.has_cell_once<n>(self, cell: [Int; n]) {
  claim times_in(@lattices(), cell) == Int(@has(cell))
}

// Returns the index of a cell that has one.
pub spec fn Layout.index<n>(self, cell: [Int; n]) -> Int {
  opaque

  claim if @has(cell) { 0 <= result < @size and @is_numbered(cell, result) }

  piece = @pieces.first_where(piece => piece.cells.has(cell)) else return -1
  proof piece.cells.offset_is_in_range(cell)
  piece.start + piece.cells.offset(cell)
}

// Returns the index that the cell with this index had, or else -1.
pub spec fn Layout.earlier_index<n>(self, earlier: Layout<n>, index: Int) -> Int {
  opaque

  claim if 0 <= index < @size and every cell: [Int; n] {
    if @has(cell) { earlier.has(cell) }
  } {
    0 <= result < earlier.size and any cell: [Int; n] {
      @is_numbered(cell, index) and earlier.is_numbered(cell, result)
    }
  }

  if 0 <= index < @size { earlier.index(@cell_at(index)) } else { -1 }
}

// Counts through the cells of the first few lattices.
spec fn nth_cell<n>(lattices: [Lattice<n>], count: Int, index: Int) -> [Int; n] {
  claim if count <= lattices.size
      and 0 <= index < total_volume(lattices, count)
      and index <= i128.max_value() {
    any at in 0..count {
      lattices[at].has(result) and index == total_volume(lattices, at) + lattices[at].offset(result)
    }
  }

  decreases count

  if not (0 < count <= lattices.size) { return [0; n] }
  offset = index - total_volume(lattices, count - 1)
  if offset < 0 { return nth_cell(lattices, count - 1, index) }
  last = lattices[count - 1]
  if offset < last.volume() and offset <= i128.max_value() { last.cell_at(offset) } else { [0; n] }
}

// With more cells than the layout has indexes, two would have to share one.
proof fn Layout.has_room_for<n>(self, lattices: [Lattice<n>]) {
  require are_apart(lattices)
  require every cell: [Int; n] {
    if any_has(lattices, cell) { @has(cell) }
  }

  claim total_volume(lattices, lattices.size) <= @size

  if total_volume(lattices, lattices.size) > @size {
    pigeonhole_in_range(
      range_list(0, @size + 1),
      i => @index(nth_cell(lattices, lattices.size, i)),
      0,
      @size,
    )
  }
}
