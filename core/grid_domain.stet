// A grid's cells, and those that it has excluded for good. It works as a deck's domain does.

import ./block { Block, covers }
import ./block_set { BlockSet }
import ./layout { Layout, TooLarge }
import ./packing { SavedPiece }
import ./sections

pub type GridDomain<n> {
  pub readonly layout: Layout<n>,
  pub readonly excluded: BlockSet<n>,
  // The excluded cells that were dealt at the time, and haven't been put back.
  pub readonly held: Set<[Int; n]>,
}
  claim every cell: [Int; n] { not (@layout.has(cell) and covers(@excluded.blocks, cell)) }
  claim every cell in @held { covers(@excluded.blocks, cell) }

pub fn GridDomain.new<n>() -> GridDomain<n> {
  GridDomain { layout: Layout<n>.new(), excluded: BlockSet<n>.new(), held: Set() }
}

// Numbers the cells that are in `blocks`, aren't in `holes` or excluded, and have no index yet.
pub fn GridDomain.add<n>(edit self, blocks: [Block<n>], holes: [Block<n>]) fails TooLarge {
  require n > 0
  claim identical(@excluded, old @excluded) and identical(@held, old @held)
  claim if fails {
    identical(self, old self)
  } else {
    @layout.extends(old @layout) and @layout.size + @held.size <= i128.max_value()
  }

  claim if succeeds {
    every cell: [Int; n] {
      @layout.has(cell)
        == ((old @layout).has(cell)
          or (covers(blocks, cell) and not covers(holes, cell) and not @excludes(cell)))
    }
  }

  @layout.add(blocks, holes, @excluded.near(blocks), reserved: @held.size)
}

// Excludes the blocks. If that takes any cell's index, the rest are numbered afresh, and it returns
// the layout that they had.
pub fn GridDomain.exclude<n>(edit self, blocks: [Block<n>]) -> Layout<n>? {
  require n > 0
  claim identical(@held, old @held)
  claim if result is some(earlier) {
    identical(earlier, old @layout)
  } else {
    identical(@layout, old @layout)
  }

  claim every cell: [Int; n] {
    @excludes(cell) == ((old self).excludes(cell) or covers(blocks, cell))
      and @layout.has(cell) == ((old @layout).has(cell) and not covers(blocks, cell))
  }

  fresh = BlockSet.of(@excluded.add(blocks))
  if not @layout.meets(fresh) { return none }
  rest = @layout.without(fresh)
  replace(edit @layout, rest)
}

pub fn GridDomain.hold<n>(edit self, cell: [Int; n]) {
  proved require @excludes(cell)

  @held.add(cell)
}

pub fn GridDomain.release<n>(edit self, cell: [Int; n]) { @held.swap_remove(cell) }

// Returns the held cells that are in any of the blocks, in ascending order.
pub fn GridDomain.held_in<n>(self, blocks: [Block<n>]) -> List<[Int; n]> {
  require n > 0
  claim every cell: [Int; n] {
    result.has(cell) == (@held.has(cell) and covers(blocks, cell))
  }

  claim every i in 1..result.size { result[i - 1] < result[i] }

  wanted = BlockSet.of(blocks)
  @held.keys().filter(cell => wanted.has(cell)).sorted()
}

// A domain is saved as its pieces, then its excluded blocks, and then a block for each held cell.
pub GridDomain<n> is StandIn {
  fn stand_in(self) -> List<SavedPiece<n>> {
    held = to_saved(@held.keys().map(cell => Block.of_cell(cell)))
    sections.join(@layout.stand_in(), to_saved(@excluded.blocks), held, SavedPiece<n>.divider())
  }

  fn from_stand_in(take saved: List<SavedPiece<n>>) -> GridDomain<n>? {
    if n == 0 { return none }  // A grid has at least one axis.
    (pieces, saved_excluded, saved_held) = try sections.split(saved, SavedPiece<n>.divider())
    layout = try Layout<n>.from_stand_in(pieces)
    excluded = BlockSet.of(try from_saved(saved_excluded))
    if layout.meets(excluded) { return none }

    var held = Set<[Int; n]>()
    for block in try from_saved(saved_held) {
      cell = block.corner()
      if block != Block.of_cell(cell) or not excluded.has(cell) or not held.add(cell) {
        return none
      }
    }

    GridDomain { layout, excluded, held }
  }
}

fn to_saved<n>(blocks: [Block<n>]) -> List<SavedPiece<n>> {
  blocks.map(block => SavedPiece { sides: block.sides })
}

fn from_saved<n>(saved: [SavedPiece<n>]) -> List<Block<n>>? {
  if saved.any(piece => piece.gaps is not none) { return none }
  saved.map(piece => Block { sides: piece.sides })
}

pub spec fn GridDomain.excludes<n>(self, cell: [Int; n]) -> Bool { covers(@excluded.blocks, cell) }

pub spec fn GridDomain.is_same<n>(self, other: GridDomain<n>) -> Bool {
  @layout.is_same(other.layout)
    and @excluded.blocks == other.excluded.blocks
    and @held == other.held
}
