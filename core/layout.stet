// Gives each cell in a union of blocks an index, as a numbering does for the values of ranges. A
// cell keeps its index when more are added.

part proofs/layout, saves/layout

import ./block { Block, bounds_of, covers }
import ./block_set { BlockSet }
import ./erase { any_meets, erase }
import ./finder { Entry, Finder }
import ./former_slices { former_slices }
import ./lattice { Lattice, any_has, times_in }
import ./overlap { are_apart, has_overlap }
import ./packing { SavedPiece, is_packed, pack, unpack }
import ./screen { Screen }
import ./shelf { Shelf }
import ./shuffle { Count }
import ./sift { sift }
import ./uncross { uncrossed }

// The cells of a lattice have consecutive indexes, from `start` on.
type Piece<n> { cells: Lattice<n>, start: Count }

pub type Layout<n> {
  pub readonly size: Count,
  // In order of their indexes.
  pieces: List<Piece<n>>,
  // It has their bounds, which may overlap, and its ids are positions in `pieces`.
  finder: Finder<n>,
  shelf: Shelf,
}
  claim fill(@pieces, 0, @size)
  // No two pieces share a cell.
  claim every j in 0..@pieces.size {
    every i in 0..j { @pieces[i].cells.is_apart_from(@pieces[j].cells) }
  }
  // The finder agrees with the list.
  claim @finder.size == @pieces.size
  claim every entry: Entry<n> {
    @finder.has(entry) == (entry.id < @pieces.size and @pieces[entry.id].cells.block == entry.block)
  }

// A domain would have had more cells than a Count can hold.
pub data TooLarge {}

TooLarge is Shown {
  fn text(self) -> LogLine { "a grid can have at most 2^127 - 1 cells" }
}

pub fn Layout.new<n>() -> Layout<n> {
  claim result.size == 0 and every cell: [Int; n] { not result.has(cell) }

  Layout { size: 0, pieces: [], finder: Finder<n>.new(), shelf: Shelf() }
}

pub fn Layout.index_of<n>(self, cell: [Int; n]) -> Count? {
  claim (result is not none) == @has(cell)
  claim if result is some(index) { index < @size and @is_numbered(cell, index) }
  claim every index: Count {
    if @is_numbered(cell, index) { result == index }
  }

  ids = @overlapping(Block.of_cell(cell))

  // A piece's bounds overlap a block of one cell just when they have that cell.
  prove every id, piece in @pieces { ids.has(id) == piece.cells.block.has(cell) }
  for id in ids {
    piece = @pieces[id]
    if piece.cells.has(cell) { return piece.start + piece.cells.offset_of(cell) }
  }

  none
}

pub fn Layout.cell_at<n>(self, index: Count) -> [Int; n] {
  require index < @size
  claim @is_numbered(result, index)

  piece = @pieces[@pieces.partition_point(piece => piece.start <= index) - 1]
  piece.cells.cell_at(index - piece.start)
}

// Gives the next indexes to the cells that are in `blocks`, aren't in `holes`, pass the screen and
// have none yet. `reserved` counts other cells, which share the limit.
pub fn Layout.add<n>(
  edit self,
  blocks: [Block<n>],
  holes: [Block<n>],
  screen: Screen<n> = Screen<n>.of_blocks([]),
  reserved: Size = 0,
) fails TooLarge {
  require n > 0
  claim if succeeds { @size + reserved <= i128.max_value() }
  claim if fails { identical(self, old self) } else { @extends(old self) }
  claim if succeeds {
    every cell: [Int; n] {
      @has(cell)
        == ((old self).has(cell)
          or (covers(blocks, cell) and not covers(holes, cell) and screen.passes(cell)))
    }
  }

  Screen { room, blocks: screened } = screen
  former = if @oldest_part(blocks, screened) is some(part) {
    former_slices(part, screened)
  } else {
    []
  }

  var fresh = List<Lattice<n>>(), unwanted = (copy holes) + (copy screened)
  groups = uncrossed(blocks)
  for at, group in groups {
    invariant every cell: [Int; n] {
      is_done = any i in 0..at { covers(groups[i], cell) }
      is_left_out = covers(holes, cell) or covers(screened, cell)
      covers(unwanted, cell) == (is_left_out or is_done)
        and times_in(fresh, cell)
          == Int(is_done and room.has(cell) and not is_left_out and not @has(cell))
    }

    fresh.append(sift(group, unwanted, @lattices_overlapping(group), former, room))
    unwanted.extend(group)
  }

  @append(fresh, reserved)
}

// Returns the bounds of the oldest piece. An empty layout has none, so it guesses that the
// screened blocks were meant for a block that begins where they and the new blocks do.
fn Layout.oldest_part<n>(self, blocks: [Block<n>], screened: [Block<n>]) -> Block<n>? {
  if @pieces.first() is some(oldest) { return oldest.cells.block }
  both = try (try bounds_of(screened)).common(try bounds_of(blocks))
  Block.of_cell(both.corner())
}

// Whether any cell of the blocks has an index.
pub fn Layout.meets<n>(self, set: BlockSet<n>) -> Bool {
  require n > 0
  claim result == any cell: [Int; n] { @has(cell) and covers(set.blocks, cell) }

  not set.blocks.is_empty() and any_meets(@pieces.map(piece => piece.cells), set)
}

// Numbers afresh the cells that are in none of the blocks.
pub fn Layout.without<n>(self, set: BlockSet<n>) -> Layout<n> {
  require n > 0
  claim every cell: [Int; n] {
    result.has(cell) == (@has(cell) and not covers(set.blocks, cell))
  }

  left = erase(@pieces.map(piece => piece.cells), set)
  prove every cell: [Int; n] { times_in(@lattices(), cell) == Int(@has(cell)) } by {
    @has_cell_once(cell)
  }

  proof @has_room_for(left)
  var rest = Layout<n>.new()
  rest.append(left, 0) catch TooLarge {} { never }
  rest
}

// Returns the positions of the pieces whose bounds share a cell with the block.
fn Layout.overlapping<n>(self, block: Block<n>) -> List<Size> {
  claim every id in result { id < @pieces.size }
  claim every id, piece in @pieces { result.has(id) == piece.cells.block.overlaps(block) }

  prove every id, piece in @pieces { @finder.has(Entry { block: piece.cells.block, id }) }
  @finder.overlapping(block)
}

// Returns the cells of each piece whose bounds overlap any of the blocks, oldest first.
fn Layout.lattices_overlapping<n>(self, blocks: [Block<n>]) -> List<Lattice<n>> {
  claim every cell: [Int; n] {
    if covers(blocks, cell) { any_has(result, cell) == @has(cell) }
  }

  prove every id, piece in @pieces { @finder.has(Entry { block: piece.cells.block, id }) }
  ids = @finder.overlapping_any(blocks)
  found = ids.map(id => @pieces[id].cells)
  prove every id, piece in @pieces {
    if ids.has(id) { found.has(piece.cells) }
  }

  found
}

fn Layout.append<n>(edit self, lattices: [Lattice<n>], reserved: Size) fails TooLarge {
  require n > 0
  proved require are_apart(lattices)
  proved require every cell: [Int; n] { not (@has(cell) and any_has(lattices, cell)) }
  claim fails == (old @size + total_volume(lattices, lattices.size) + reserved > i128.max_value())
  claim if succeeds { @size == old @size + total_volume(lattices, lattices.size) }
  claim if fails { identical(self, old self) } else { @extends(old self) }
  claim if succeeds {
    every cell: [Int; n] {
      @has(cell) == ((old self).has(cell) or any_has(lattices, cell))
    }
  }

  // If it's too large, the shelf has to stay as it was.
  if place(lattices, @size).1 > i128.max_value() - reserved { fail TooLarge {} }
  (pieces, size) = place(@shelf.share(lattices), @size)
  @pieces.append(pieces)
  @finder.add(lattices.map(lattice => lattice.block))
  @size = size
  proof appending_extends(old self, self)
}

// Gives the lattices' cells the indexes from `start` on. Also returns the index that's next.
fn place<n>(lattices: [Lattice<n>], start: Count) -> (List<Piece<n>>, Count) fails TooLarge {
  claim fails == (start + total_volume(lattices, lattices.size) > i128.max_value())
  claim if succeeds {
    result.0.size == lattices.size
      and fill(result.0, start, result.1)
      and every i, piece in result.0 { piece.cells == lattices[i] }
  }

  var pieces = List<Piece<n>>(), end = start
  for at, cells in lattices {
    invariant pieces.size == at and end == start + total_volume(lattices, at)

    proof total_grows(lattices, at + 1, lattices.size)
    pieces.push(Piece { cells, start: end })
    size = cells.size() else fail TooLarge {}
    end = end.checked_add(size) else fail TooLarge {}
  }

  (pieces, end)
}

// The claims above are written in these terms.

pub spec fn Layout.has<n>(self, cell: [Int; n]) -> Bool {
  any piece in @pieces { piece.cells.has(cell) }
}

pub spec fn Layout.is_numbered<n>(self, cell: [Int; n], index: Int) -> Bool {
  opaque
  any piece in @pieces {
    piece.cells.has(cell) and index == piece.start + piece.cells.offset(cell)
  }
}

// The earlier cells have left their indexes, and no other cell has been given one of those.
pub spec fn Layout.extends<n>(self, earlier: Layout<n>) -> Bool {
  @size >= earlier.size and every cell: [Int; n] {
    every index: Count {
      earlier.is_numbered(cell, index) == (index < earlier.size and @is_numbered(cell, index))
    }
  }
}

// Every cell has the same index in both.
pub spec fn Layout.is_same<n>(self, other: Layout<n>) -> Bool {
  @size == other.size and @pieces == other.pieces
}

pub spec fn Layout.lattices<n>(self) -> [Lattice<n>] { @pieces.map(piece => piece.cells) }

// The pieces use each index from `start` up to `end` once, in order.
spec fn fill<n>(pieces: [Piece<n>], start: Int, end: Int) -> Bool {
  if pieces.is_empty() { return start == end }
  pieces[0].start == start
    and pieces[pieces.size - 1].end() == end
    and every i in 1..pieces.size { pieces[i - 1].end() == pieces[i].start }
    and every piece in pieces { start <= piece.start and piece.end() <= end }
    and every j in 0..pieces.size {
      every i in 0..j { pieces[i].end() <= pieces[j].start }
    }
}

spec fn Piece.end<n>(self) -> Int { @start + @cells.volume() }

// The number of cells in the first few lattices.
spec fn total_volume<n>(lattices: [Lattice<n>], count: Int) -> Int {
  claim result >= 0

  if 0 < count <= lattices.size {
    total_volume(lattices, count - 1) + lattices[count - 1].volume()
  } else {
    0
  }
}
