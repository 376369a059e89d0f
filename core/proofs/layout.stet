part of layout

pub proof fn Layout.is_one_to_one<n>(self, a: [Int; n], a_index: Int, b: [Int; n], b_index: Int) {
  about @is_numbered(a, a_index), @is_numbered(b, b_index)
  claim if @is_numbered(a, a_index) and @is_numbered(b, b_index) {
    (a == b) == (a_index == b_index)
  }

  prove every i, piece in @pieces {
    every j, other in @pieces {
      if piece.block.has(a) and other.block.has(a) { i == j }
    }
  } by {
    piece.block.overlap_is_a_shared_cell(other.block)
    other.block.overlap_is_a_shared_cell(piece.block)
  }

  prove every piece in @pieces {
    if piece.block.has(a) { 0 <= piece.block.offset(a) < piece.block.volume() }
  } by {
    piece.block.offset_is_in_range(a)
  }

  prove every piece in @pieces {
    if piece.block.has(a)
        and piece.block.has(b)
        and piece.block.offset(a) == piece.block.offset(b) {
      a == b
    }
  } by {
    piece.block.offsets_differ(a, b)
  }
}

proof fn appending_extends<n>(earlier: Layout<n>, later: Layout<n>) {
  require earlier.pieces.size <= later.pieces.size
  require every i, piece in earlier.pieces { later.pieces[i] == piece }
  claim later.extends(earlier)

  prove every i in earlier.pieces.size..later.pieces.size { later.pieces[i].start >= earlier.size }
  prove every cell: [Int; n] {
    every piece in later.pieces {
      if piece.block.has(cell) { 0 <= piece.block.offset(cell) < piece.block.volume() }
    }
  } by {
    // Without this lemma, the search takes about a minute.
    piece.block.offset_is_in_range(cell)
  }
}

proof fn counted_once_is_apart<n>(blocks: [Block<n>]) {
  require every cell: [Int; n] { times_in(blocks, cell) <= 1 }
  claim are_apart(blocks)

  prove every j in 0..blocks.size {
    every i in 0..j { not blocks[i].overlaps(blocks[j]) }
  } by {
    blocks[i].overlap_is_a_shared_cell(blocks[j])
  }
}

proof fn total_grows<n>(blocks: [Block<n>], few: Int, many: Int) {
  claim if 0 <= few <= many <= blocks.size {
    total_volume(blocks, few) <= total_volume(blocks, many)
  }

  decreases many - few

  if few < many { total_grows(blocks, few, many - 1) }
}

spec fn are_placed<n>(pieces: [Piece<n>], blocks: [Block<n>], size: Int) -> Bool {
  size == total_volume(blocks, blocks.size)
    and every i, piece in pieces { piece.start == total_volume(blocks, i) }
}

// The blocks alone decide where each piece starts.
proof fn filled_is_placed<n>(pieces: [Piece<n>], blocks: [Block<n>], size: Int) {
  require fill(pieces, 0, size), pieces.size == blocks.size
  require every i, piece in pieces { piece.block == blocks[i] }
  claim are_placed(pieces, blocks, size)

  prove every i in 0..pieces.size { pieces[i].start == total_volume(blocks, i) }
}
