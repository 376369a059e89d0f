// Gives each cell in a union of blocks an index, as a numbering does for the values of ranges. A
// cell keeps its index when more are added.

part proofs/layout

import ./block { Block, covers }
import ./carve { carve, times_in }
import ./finder { Entry, Finder }
import ./shuffle { Count }

// The cells of a block have consecutive indexes, from `start` on.
type Piece<n> { block: Block<n>, start: Count }

pub type Layout<n> {
  pub readonly size: Count,
  // In order of their indexes.
  pieces: List<Piece<n>>,
  // Its ids are positions in `pieces`.
  finder: Finder<n>,
}
  claim fill(@pieces, 0, @size)
  // No two pieces share a cell.
  claim every j in 0..@pieces.size {
    every i in 0..j { not @pieces[i].block.overlaps(@pieces[j].block) }
  }
  // The finder agrees with the list.
  claim @finder.size == @pieces.size
  claim every entry: Entry<n> {
    @finder.has(entry) == (entry.id < @pieces.size and @pieces[entry.id].block == entry.block)
  }

// A domain would have had more cells than a Count can hold.
pub data TooLarge {}

TooLarge is Shown {
  fn text(self) -> LogLine { "a grid can have at most 2^127 - 1 cells" }
}

pub fn Layout.new<n>() -> Layout<n> {
  claim result.size == 0 and every cell: [Int; n] { not result.has(cell) }

  Layout { size: 0, pieces: [], finder: Finder<n>.new() }
}

pub fn Layout.index_of<n>(self, cell: [Int; n]) -> Count? {
  claim (result is not none) == @has(cell)
  claim if result is some(index) { index < @size and @is_numbered(cell, index) }
  claim every index: Count {
    if @is_numbered(cell, index) { result == index }
  }

  ids = @overlapping(Block.of_cell(cell))

  // A piece overlaps a block of one cell just when it has that cell.
  prove every id, piece in @pieces { ids.has(id) == piece.block.has(cell) }
  piece = @pieces[try ids.first()]
  piece.start + piece.block.offset_of(cell)
}

pub fn Layout.cell_at<n>(self, index: Count) -> [Int; n] {
  require index < @size
  claim @is_numbered(result, index)

  piece = @pieces[@pieces.partition_point(piece => piece.start <= index) - 1]
  piece.block.cell_at(index - piece.start)
}

// Gives the next indexes to the cells that are in `blocks`, aren't in `holes` and have none yet.
pub fn Layout.add<n>(edit self, blocks: [Block<n>], holes: [Block<n>]) fails TooLarge {
  require n > 0
  claim if fails { identical(self, old self) } else { @extends(old self) }
  claim if succeeds {
    every cell: [Int; n] {
      @has(cell) == ((old self).has(cell) or (covers(blocks, cell) and not covers(holes, cell)))
    }
  }

  in_the_way = @blocks_overlapping(blocks)

  fresh = carve(blocks, holes + in_the_way)
  proof counted_once_is_apart(fresh)
  @append(fresh)
}

// Returns the positions of the pieces that share a cell with the block.
fn Layout.overlapping<n>(self, block: Block<n>) -> List<Size> {
  claim every id in result { id < @pieces.size }
  claim every id, piece in @pieces { result.has(id) == piece.block.overlaps(block) }

  prove every id, piece in @pieces { @finder.has(Entry { block: piece.block, id }) }
  @finder.overlapping(block)
}

// Returns the block of each piece that shares a cell with any of these.
fn Layout.blocks_overlapping<n>(self, blocks: [Block<n>]) -> List<Block<n>> {
  claim every cell: [Int; n] {
    if covers(blocks, cell) { covers(result, cell) == @has(cell) }
  }

  var ids = Set<Size>()
  for at, block in blocks {
    invariant every id in ids { id < @pieces.size }
    invariant every id, piece in @pieces {
      every i in 0..at {
        if piece.block.overlaps(blocks[i]) { ids.has(id) }
      }
    }

    ids.extend(@overlapping(block))
  }

  found = ids.map(id => @pieces[id].block)
  prove every id, piece in @pieces {
    if ids.has(id) { found.has(piece.block) }
  }

  found
}

fn Layout.append<n>(edit self, blocks: [Block<n>]) fails TooLarge {
  require n > 0
  proved require are_apart(blocks)
  proved require every cell: [Int; n] { not (@has(cell) and covers(blocks, cell)) }
  claim if fails { identical(self, old self) } else { @extends(old self) }
  claim if succeeds {
    every cell: [Int; n] { @has(cell) == ((old self).has(cell) or covers(blocks, cell)) }
  }

  prove every piece in @pieces {
    every block in blocks { not piece.block.overlaps(block) }
  } by {
    piece.block.overlap_is_a_shared_cell(block)
  }

  (pieces, size) = place(blocks, @size)
  @pieces.append(pieces)
  @finder.add(blocks)
  @size = size
  proof appending_extends(old self, self)
}

// Gives the blocks' cells the indexes from `start` on. Also returns the index that's next.
fn place<n>(blocks: [Block<n>], start: Count) -> (List<Piece<n>>, Count) fails TooLarge {
  claim fails == (start + total_volume(blocks, blocks.size) > i128.max_value())
  claim if succeeds {
    result.0.size == blocks.size
      and fill(result.0, start, result.1)
      and every i, piece in result.0 { piece.block == blocks[i] }
  }

  var pieces = List<Piece<n>>(), end = start
  for at, block in blocks {
    invariant pieces.size == at and end == start + total_volume(blocks, at)

    proof total_grows(blocks, at + 1, blocks.size)
    pieces.push(Piece { block, start: end })
    cells = block.size() else fail TooLarge {}
    end = end.checked_add(cells) else fail TooLarge {}
  }

  (pieces, end)
}

// A layout is saved as its pieces, in order of their indexes.
pub Layout<n> is StandIn {
  fn stand_in(self) -> List<Block<n>> {
    claim @is_saved_as(result)

    @pieces.map(piece => piece.block)
  }

  fn from_stand_in(take blocks: List<Block<n>>) -> Layout<n>? {
    claim every original: Layout<n> {
      if n > 0 and original.is_saved_as(old blocks) {
        result is some(restored) and restored.is_same(original)
      }
    }

    prove every original: Layout<n> {
      if original.is_saved_as(blocks) { are_placed(original.pieces, blocks, original.size) }
    }

    if n == 0 { return none }  // A grid has at least one axis.
    (pieces, size) = place(blocks, 0) catch TooLarge {} { return none }
    proof filled_is_placed(pieces, blocks, size)
    var finder = Finder<n>.new()
    finder.add(blocks)

    // A block that overlaps another would have its cells dealt twice.
    if has_overlap(blocks, finder) { return none }
    Layout { size, pieces, finder }
  }
}

fn has_overlap<n>(blocks: [Block<n>], finder: Finder<n>) -> Bool {
  proved require finder.lists(blocks)
  claim result == not are_apart(blocks)

  prove every id, block in blocks { finder.has(Entry { block, id }) }
  for id, block in blocks {
    others = finder.overlapping(block)
    if others.any(other => other < id) { return true }
  }

  false
}

// The claims above are written in these terms.

pub spec fn Layout.has<n>(self, cell: [Int; n]) -> Bool {
  any piece in @pieces { piece.block.has(cell) }
}

pub spec fn Layout.is_numbered<n>(self, cell: [Int; n], index: Int) -> Bool {
  opaque
  any piece in @pieces {
    piece.block.has(cell) and index == piece.start + piece.block.offset(cell)
  }
}

// The earlier cells have kept their indexes, and no other cell has been given one of those.
pub spec fn Layout.extends<n>(self, earlier: Layout<n>) -> Bool {
  @size >= earlier.size and every cell: [Int; n] {
    every index: Count {
      earlier.is_numbered(cell, index) == (index < earlier.size and @is_numbered(cell, index))
    }
  }
}

// Every cell has the same index in both.
pub spec fn Layout.is_same<n>(self, other: Layout<n>) -> Bool {
  @size == other.size and @pieces == other.pieces
}

spec fn Layout.is_saved_as<n>(self, blocks: [Block<n>]) -> Bool {
  blocks.size == @pieces.size and every i, piece in @pieces { blocks[i] == piece.block }
}

// The pieces use each index from `start` up to `end` once, in order.
spec fn fill<n>(pieces: [Piece<n>], start: Int, end: Int) -> Bool {
  if pieces.is_empty() { return start == end }
  pieces[0].start == start
    and pieces[pieces.size - 1].end() == end
    and every i in 1..pieces.size { pieces[i - 1].end() == pieces[i].start }
    and every piece in pieces { start <= piece.start and piece.end() <= end }
    and every j in 0..pieces.size {
      every i in 0..j { pieces[i].end() <= pieces[j].start }
    }
}

spec fn Piece.end<n>(self) -> Int { @start + @block.volume() }

spec fn are_apart<n>(blocks: [Block<n>]) -> Bool {
  every j in 0..blocks.size {
    every i in 0..j { not blocks[i].overlaps(blocks[j]) }
  }
}

// The number of cells in the first few blocks.
spec fn total_volume<n>(blocks: [Block<n>], count: Int) -> Int {
  if 0 < count <= blocks.size {
    total_volume(blocks, count - 1) + blocks[count - 1].volume()
  } else {
    0
  }
}
