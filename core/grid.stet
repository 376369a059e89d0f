// A deck of a grid's cells: a layout gives each cell an index, and a shuffle deals the indexes.
//
// This is the twin of deck.stet, as grid_domain.stet is of domain.stet, so a change to one usually
// belongs in the other. What depends on indexes alone is shared, in the shuffle. The rest can't be
// one generic type, since a deck and a grid are saved as different records, and callers have
// recorded both. Nor is a deck a grid of one axis: it numbers its values differently, and it has
// stronger claims, as it's never too large and most of its calls can't panic.

part saves/grid

import bytes { Bytes }
import random { Rng }
import ./block { Block, covers }
import ./exclusion { Exclusion }
import ./grid_domain { GridDomain }
import ./layout { Layout, TooLarge }
import ./saving { Unreadable }
import ./shuffle { Count, Shuffle, remaining_is_no_more }
import ./status { Refusal, Status }
import ./uniform

// The cells of some blocks in n dimensions, to be dealt in random order. A copy deals what the
// original would.
pub type Grid<n> { domain: GridDomain<n>, shuffle: Shuffle, rng: Rng }
  claim @shuffle.size == @domain.layout.size
  claim @shuffle.size <= i128.max_value() - @domain.held.size

// Returns a grid of the cells that are in any of `blocks` and in none of `holes`. These may
// overlap, and be in any order. The same seed and the same calls always deal the same cells.
pub fn Grid.new<n>(seed: i128, blocks: [Block<n>], holes: [Block<n>] = []) -> Grid<n>
    fails TooLarge {
  require n > 0
  claim if succeeds {
    result.remaining() == result.size() and identical(result.rng, random.new(seed))
  }

  claim if succeeds {
    every cell: [Int; n] {
      result.status(cell) == if is_wanted(blocks, holes, cell) { :available } else { :outside }
        and not result.is_excluded(cell)
    }
  }

  var grid = Grid { domain: GridDomain<n>.new(), shuffle: Shuffle.new(), rng: random.new(seed) }
  grid.add(blocks, holes)
  grid
}

// Returns the number of cells in the domain, whether they've been dealt or not.
pub fn Grid.size<n>(self) -> Count { @shuffle.size + @domain.held.size }

// Returns the number of cells that are available.
pub fn Grid.remaining<n>(self) -> Count { @shuffle.remaining() }

pub fn Grid.status<n>(self, cell: [Int; n]) -> Status {
  if @domain.held.has(cell) { return :dealt }
  index = @domain.layout.index_of(cell) else return :outside
  if @shuffle.is_dealt(index) { :dealt } else { :available }
}

// Whether any exclusion so far has covered the cell, whatever its status.
pub fn Grid.is_excluded<n>(self, cell: [Int; n]) -> Bool {
  claim if result { @status(cell) != :available }

  @domain.excluded.has(cell)
}

// Deals one of the available cells, each equally likely, or returns none if there are none.
pub fn Grid.draw<n>(edit self) -> [Int; n]? {
  claim @size() == (old self).size() and @excludes_same_as(old self)
  claim (result is none) == ((old self).remaining() == 0)
  claim if result is some(cell) {
    (old self).status(cell) == :available
      and @status(cell) == :dealt
      and @remaining() == (old self).remaining() - 1
  } else {
    identical(self, old self)
  }

  claim every other: [Int; n] {
    result == other or @status(other) == (old self).status(other)
  }

  // The cell is the one whose rank came up, in a single pick among all the ranks.
  claim uniform.below.calls.size <= 1
  claim if result is some(cell) {
    any uniform.below(_, count) returned rank {
      count == (old self).remaining() and (old self).has_rank(cell, rank)
    }
  }

  if @remaining() == 0 { return none }
  index = @shuffle.draw(edit @rng)
  @domain.layout.cell_at(index)
}

// Deals a cell by name, so that no draw gives it. A refusal changes nothing.
pub fn Grid.claim<n>(edit self, cell: [Int; n]) fails Refusal {
  claim @size() == (old self).size() and identical(@rng, old @rng) and @excludes_same_as(old self)
  claim match (old self).status(cell) {
    :available => succeeds
    :dealt => fails :already_dealt
    :outside => fails :outside
  }

  claim if succeeds {
    @status(cell) == :dealt and @remaining() == (old self).remaining() - 1
  } else {
    identical(self, old self)
  }

  claim every other: [Int; n] { other == cell or @status(other) == (old self).status(other) }

  if @domain.held.has(cell) { fail :already_dealt }
  index = @domain.layout.index_of(cell) else fail :outside
  if @shuffle.is_dealt(index) { fail :already_dealt }
  @shuffle.deal(index)
}

// Returns a cell that was drawn or claimed, which is then as likely to be drawn as any other. If
// it's been excluded, it leaves the domain instead. A refusal changes nothing.
pub fn Grid.put_back<n>(edit self, cell: [Int; n]) fails Refusal {
  claim identical(@rng, old @rng) and @excludes_same_as(old self)
  claim match (old self).status(cell) {
    :available => fails :not_dealt
    :dealt => succeeds
    :outside => fails :outside
  }

  claim if fails {
    identical(self, old self)
  } else if @is_excluded(cell) {
    @status(cell) == :outside
      and @size() == (old self).size() - 1
      and @remaining() == (old self).remaining()
  } else {
    @status(cell) == :available
      and @size() == (old self).size()
      and @remaining() == (old self).remaining() + 1
  }

  claim every other: [Int; n] { other == cell or @status(other) == (old self).status(other) }

  if @domain.held.has(cell) { return @domain.release(cell) }
  index = @domain.layout.index_of(cell) else fail :outside
  if not @shuffle.is_dealt(index) { fail :not_dealt }
  @shuffle.put_back(index)
}

// Takes back every cell that was drawn or claimed, and returns how many there were. The domain can
// then be dealt again, in a new order. As with `put_back`, excluded cells leave the domain.
pub fn Grid.start_round<n>(edit self) -> ignorable Count {
  claim never panics
  claim result == (old self).size() - (old self).remaining()
  claim @remaining() == @size() and identical(@rng, old @rng) and @excludes_same_as(old self)
  claim every cell: [Int; n] {
    if (old self).status(cell) == :outside or @is_excluded(cell) {
      @status(cell) == :outside
    } else {
      @status(cell) == :available
    }
  }

  // The ranks are those of the domain's layout, so nothing is left of the last round's order.
  claim identical(@domain.layout, old @domain.layout)
  claim every index: Count { @shuffle.rank_of(index) == index }

  dealt = @size() - @remaining()
  @shuffle.put_all_back()
  @domain.release_all()
  dealt
}

// Adds the cells that are in any of `blocks` and in none of `holes`, and returns how many of them
// were new. Cells that are already in the domain stay as they are, even if they're in `holes`.
// Earlier holes aren't remembered, so pass those again to keep them out. Excluded cells stay out.
// A failure changes nothing.
pub fn Grid.add<n>(edit self, blocks: [Block<n>], holes: [Block<n>] = []) -> ignorable Count
    fails TooLarge {
  require n > 0
  claim identical(@rng, old @rng) and @excludes_same_as(old self)
  claim if succeeds {
    @size() == (old self).size() + result and @remaining() == (old self).remaining() + result
  } else {
    identical(self, old self)
  }

  claim every cell: [Int; n] {
    if succeeds
        and (old self).status(cell) == :outside
        and is_wanted(blocks, holes, cell)
        and not @is_excluded(cell) {
      @status(cell) == :available
    } else {
      @status(cell) == (old self).status(cell)
    }
  }

  @domain.add(blocks, holes)
  added = @domain.layout.size - @shuffle.size
  @shuffle.grow_to(@domain.layout.size)
  added
}

// Takes the available cells of `blocks` out of the domain, and keeps every later `add` from
// bringing in any of their cells. A dealt one stays dealt until it's put back or a round starts.
// The blocks may overlap, be in any order and reach outside the domain. A call takes time by how
// many cells are dealt, so pass many blocks at once where you can.
pub fn Grid.exclude<n>(edit self, blocks: [Block<n>]) -> ignorable Exclusion<[Int; n]> {
  require n > 0
  claim every cell: [Int; n] {
    @is_excluded(cell) == ((old self).is_excluded(cell) or covers(blocks, cell))
  }

  claim every cell: [Int; n] {
    if (old self).status(cell) == :available and covers(blocks, cell) {
      @status(cell) == :outside
    } else {
      @status(cell) == (old self).status(cell)
    }
  }

  claim @size() == (old self).size() - result.removed
  claim @remaining() == (old self).remaining() - result.removed
  claim identical(@rng, old @rng)
  claim every cell: [Int; n] {
    result.dealt.has(cell) == (@status(cell) == :dealt and covers(blocks, cell))
  }

  claim every i in 1..result.dealt.size { result.dealt[i - 1] < result.dealt[i] }

  before = @shuffle.remaining()
  if @domain.exclude(blocks) is some(earlier) {
    @shuffle = deal_again(earlier, @shuffle, edit @domain)
  }

  Exclusion { removed: before - @shuffle.remaining(), dealt: @domain.held_in(blocks) }
}

// Returns a shuffle of the domain's new indexes, in which the same cells are dealt. Those that have
// lost their index are held.
fn deal_again<n>(earlier: Layout<n>, shuffle: Shuffle, edit domain: GridDomain<n>) -> Shuffle {
  proved require shuffle.size == earlier.size
  proved require every cell: [Int; n] {
    domain.layout.has(cell) == (earlier.has(cell) and not domain.excludes(cell))
  }

  proved require every cell in domain.held { not earlier.has(cell) }
  claim identical(domain.layout, old domain.layout)
    and identical(domain.excluded, old domain.excluded)
  claim result.size == domain.layout.size and result.remaining() <= shuffle.remaining()
  claim result.dealt + domain.held.size == shuffle.dealt + (old domain).held.size
  claim is_dealt_again(earlier, shuffle, shuffle.dealt, old domain, domain, result)

  var again = Shuffle.new()
  again.grow_to(domain.layout.size)
  for position in 0..shuffle.dealt {
    invariant again.dealt + domain.held.size == position + (old domain).held.size
    invariant is_dealt_again(earlier, shuffle, position, old domain, domain, again)

    cell = earlier.cell_at(shuffle.dealt_at(position))
    prove earlier.has(cell) and earlier.index(cell) == shuffle.dealt_at(position)
    prove not domain.held.has(cell)
    if domain.layout.index_of(cell) is some(index) { again.deal(index) } else { domain.hold(cell) }
  }

  proof remaining_is_no_more(again, shuffle, index => domain.layout.earlier_index(earlier, index))
  again
}

// The cells at the shuffle's first few positions are dealt or held, and no others have become so.
spec fn is_dealt_again<n>(
  earlier: Layout<n>,
  shuffle: Shuffle,
  count: Int,
  before: GridDomain<n>,
  domain: GridDomain<n>,
  again: Shuffle,
) -> Bool {
  every cell: [Int; n] {
    is_done = earlier.has(cell) and shuffle.position_of(earlier.index(cell)) < count
    if domain.layout.has(cell) {
      (again.position_of(domain.layout.index(cell)) < again.dealt) == is_done
    } else {
      domain.held.has(cell) == (is_done or before.held.has(cell))
    }
  }
}

// Returns the whole state as bytes, including that of the random generator.
pub fn Grid.save<n>(self) -> List<u8> {
  tested claim Grid<n>.restore(result).is_same(self)

  saving.save(self)
}

// Returns the grid that was saved, which goes on to deal just what the original would have.
pub fn Grid.restore<n>(saved: [u8]) -> Grid<n> fails Unreadable { saving.restore<Grid<n>>(saved) }

// These three laws match the available cells one to one with the ranks from 0 up to `remaining()`.
// So that count is exact, and an even pick of a rank is an even pick of a cell.

pub proof fn each_available_cell_has_a_rank<n>(grid: Grid<n>, cell: [Int; n]) {
  require grid.status(cell) == :available
  claim any rank: Count { rank < grid.remaining() and grid.has_rank(cell, rank) }

  if grid.domain.layout.index_of(cell) is some(index) {
    prove grid.has_rank(cell, grid.shuffle.rank_of(index))
  }
}

pub proof fn each_rank_has_an_available_cell<n>(grid: Grid<n>, rank: Count) {
  require rank < grid.remaining()
  claim any cell: [Int; n] { grid.has_rank(cell, rank) }
  claim every cell: [Int; n] {
    if grid.has_rank(cell, rank) and grid.status(cell) returns status { status == :available }
  }

  prove grid.has_rank(grid.domain.layout.cell_at(grid.shuffle.available_at(rank)), rank)
}

pub proof fn ranks_are_not_shared<n>(
  grid: Grid<n>,
  a: [Int; n],
  a_rank: Count,
  b: [Int; n],
  b_rank: Count,
) {
  require grid.has_rank(a, a_rank), grid.has_rank(b, b_rank)
  claim (a == b) == (a_rank == b_rank)
}

pub spec fn Grid.has_rank<n>(self, cell: [Int; n], rank: Int) -> Bool {
  any index: Count {
    @domain.layout.is_numbered(cell, index) and @shuffle.rank_of(index) == rank
  }
}

spec fn Grid.excludes_same_as<n>(self, other: Grid<n>) -> Bool {
  @domain.excluded.blocks == other.domain.excluded.blocks
}

spec fn is_wanted<n>(blocks: [Block<n>], holes: [Block<n>], cell: [Int; n]) -> Bool {
  covers(blocks, cell) and not covers(holes, cell)
}
