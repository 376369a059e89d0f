// A grid's cells, and those that it has excluded for good. It's the twin of domain.stet.

part saves/grid_domain, whole_screen

import ./block { Block, bounds_of, covers }
import ./block_set { BlockSet }
import ./layout { Layout, TooLarge }
import ./packing { SavedPiece, is_packed }
import ./screen { Screen, few_of }
import ./sections

pub type GridDomain<n> {
  pub readonly layout: Layout<n>,
  pub readonly excluded: BlockSet<n>,
  // The excluded cells that were dealt at the time, and still are.
  pub readonly held: Set<[Int; n]>,
  // The last whole screen that an add used, which is kept for the next until more is excluded.
  kept: WholeScreen<n>? = none,
}
  claim every cell: [Int; n] { not (@layout.has(cell) and covers(@excluded.blocks, cell)) }
  claim every cell in @held { covers(@excluded.blocks, cell) }
  claim if @kept is some(kept) { kept.is_for(@excluded.blocks) }

pub fn GridDomain.new<n>() -> GridDomain<n> {
  GridDomain { layout: Layout<n>.new(), excluded: BlockSet<n>.new(), held: Set() }
}

// Numbers the cells that are in `blocks`, aren't in `holes` or excluded, and have no index yet.
pub fn GridDomain.add<n>(edit self, blocks: [Block<n>], holes: [Block<n>]) fails TooLarge {
  require n > 0
  claim identical(@excluded, old @excluded) and identical(@held, old @held)
  claim if fails {
    identical(self, old self)
  } else {
    @layout.extends(old @layout) and @layout.size + @held.size <= i128.max_value()
  }

  claim if succeeds {
    every cell: [Int; n] {
      @layout.has(cell)
        == ((old @layout).has(cell)
          or (covers(blocks, cell) and not covers(holes, cell) and not @excludes(cell)))
    }
  }

  match @crowd_around(blocks, holes) {
    :holes => if @whole_screen(holes) is some(whole) { return @add_through(whole, blocks, []) }
    :exclusions => if @whole_screen([]) is some(whole) { return @add_through(whole, blocks, holes) }
    :nothing => {}
  }

  @layout.add(blocks, holes, Screen.of_blocks(@excluded.near(blocks)), reserved: @held.size)
}

// Excludes the blocks. If that takes any cell's index, the rest are numbered afresh, and it returns
// the layout that they had.
pub fn GridDomain.exclude<n>(edit self, blocks: [Block<n>]) -> Layout<n>? {
  require n > 0
  claim identical(@held, old @held)
  claim if result is some(earlier) {
    identical(earlier, old @layout)
  } else {
    identical(@layout, old @layout)
  }

  claim every cell: [Int; n] {
    @excludes(cell) == ((old self).excludes(cell) or covers(blocks, cell))
      and @layout.has(cell) == ((old @layout).has(cell) and not covers(blocks, cell))
  }

  fresh = BlockSet.of(@excluded.add(blocks))
  if not fresh.blocks.is_empty() { @kept = none }
  if not @layout.meets(fresh) { return none }
  rest = @layout.without(fresh)
  replace(edit @layout, rest)
}

pub fn GridDomain.hold<n>(edit self, cell: [Int; n]) {
  proved require @excludes(cell)

  @held.add(cell)
}

pub fn GridDomain.release<n>(edit self, cell: [Int; n]) { @held.swap_remove(cell) }

pub fn GridDomain.release_all<n>(edit self) { @held = Set() }

// Returns the held cells that are in any of the blocks, in ascending order.
pub fn GridDomain.held_in<n>(self, blocks: [Block<n>]) -> List<[Int; n]> {
  require n > 0
  claim every cell: [Int; n] {
    result.has(cell) == (@held.has(cell) and covers(blocks, cell))
  }

  claim every i in 1..result.size { result[i - 1] < result[i] }

  wanted = BlockSet.of(blocks)
  found = @held.keys().filter(cell => wanted.has(cell))
  ascending(found)
}

fn ascending<n>(cells: [[Int; n]]) -> List<[Int; n]> {
  proved require cells.all_distinct(cell => cell)
  claim every cell: [Int; n] { result.has(cell) == cells.has(cell) }
  claim every i in 1..result.size { result[i - 1] < result[i] }

  sorted = cells.sorted()
  prove every i in 1..sorted.size { sorted[i - 1] <= sorted[i] }
  sorted
}

pub spec fn GridDomain.excludes<n>(self, cell: [Int; n]) -> Bool { covers(@excluded.blocks, cell) }
