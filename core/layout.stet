// Gives each cell in a union of blocks an index, as a numbering does for the values of ranges. A
// cell keeps its index when more are added.

import ./block { Block }
import ./carve { carve }
import ./finder { Finder }
import ./shuffle { Count }

// The cells of a block have consecutive indexes, from `start` on.
type Piece<n> { block: Block<n>, start: Count }

pub type Layout<n> {
  pub readonly size: Count,
  // In order of their indexes. No two overlap.
  pieces: List<Piece<n>>,
  // Its ids are positions in `pieces`.
  finder: Finder<n>,
}

// A domain would have had more cells than a Count can hold.
pub data TooLarge {}

TooLarge is Shown {
  fn text(self) -> LogLine { "a grid can have at most 2^127 - 1 cells" }
}

pub fn Layout.new<n>() -> Layout<n> { Layout { size: 0, pieces: [], finder: Finder<n>.new() } }

pub fn Layout.index_of<n>(self, cell: [Int; n]) -> Count? {
  piece = @pieces[try @finder.overlapping(Block.of_cell(cell)).first()]
  piece.start + piece.block.offset_of(cell)
}

pub fn Layout.cell_at<n>(self, index: Count) -> [Int; n] {
  require index < @size

  piece = @pieces[@pieces.partition_point(piece => piece.start <= index) - 1]
  piece.block.cell_at(index - piece.start)
}

// Gives the next indexes to the cells that are in `blocks`, aren't in `holes` and have none yet.
pub fn Layout.add<n>(edit self, blocks: [Block<n>], holes: [Block<n>]) fails TooLarge {
  var in_the_way = Set<Size>()
  for block in blocks { in_the_way.extend(@finder.overlapping(block)) }
  @append(carve(blocks, holes + in_the_way.map(id => @pieces[id].block)))
}

// The blocks must not overlap each other or any piece. A failure changes nothing.
fn Layout.append<n>(edit self, blocks: [Block<n>]) fails TooLarge {
  claim if fails { identical(self, old self) } else { @size >= old @size }

  var pieces = List<Piece<n>>(), size = @size
  for block in blocks {
    pieces.push(Piece { block, start: size })
    cells = block.size() else fail TooLarge {}
    size = size.checked_add(cells) else fail TooLarge {}
  }

  @pieces.append(pieces)
  @finder.add(blocks)
  @size = size
}

// A layout is saved as its pieces, in order of their indexes.
pub Layout<n> is StandIn {
  fn stand_in(self) -> List<Block<n>> { @pieces.map(piece => piece.block) }

  fn from_stand_in(take blocks: List<Block<n>>) -> Layout<n>? {
    if n == 0 { return none }  // A grid has at least one axis.
    var layout = Layout<n>.new()
    layout.append(blocks) catch TooLarge {} { return none }

    // A block that overlaps more than itself would have its cells dealt twice.
    if blocks.any(block => layout.finder.overlapping(block).size > 1) { return none }
    layout
  }
}
