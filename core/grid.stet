// A deck of a grid's cells: a layout gives each cell an index, and a shuffle deals the indexes.

import bytes { Bytes }
import random { Rng }
import ./block { Block }
import ./layout { Layout, TooLarge }
import ./saving { Unreadable }
import ./shuffle { Count, Shuffle }
import ./status { Refusal, Status }
import ./uniform

// The cells of some blocks in n dimensions, to be dealt in random order. A copy deals what the
// original would.
pub type Grid<n> { layout: Layout<n>, shuffle: Shuffle, rng: Rng }
  claim @shuffle.size == @layout.size

// A grid can be a field of a caller's own saved type.
pub Grid<n> is Bytes

// Returns a grid of the cells that are in any of `blocks` and in none of `holes`. These may
// overlap, and be in any order. The same seed and the same calls always deal the same cells.
pub fn Grid.new<n>(seed: i128, blocks: [Block<n>], holes: [Block<n>] = []) -> Grid<n>
    fails TooLarge {
  require n > 0

  var grid = Grid { layout: Layout<n>.new(), shuffle: Shuffle.new(), rng: random.new(seed) }
  grid.add(blocks, holes)
  grid
}

// Returns the number of cells in the domain, whether they've been dealt or not.
pub fn Grid.size<n>(self) -> Count { @shuffle.size }

// Returns the number of cells that are available.
pub fn Grid.remaining<n>(self) -> Count { @shuffle.remaining() }

pub fn Grid.status<n>(self, cell: [Int; n]) -> Status {
  index = @layout.index_of(cell) else return :outside
  if @shuffle.is_dealt(index) { :dealt } else { :available }
}

// Deals one of the available cells, each equally likely, or returns none if there are none.
pub fn Grid.draw<n>(edit self) -> [Int; n]? {
  if @remaining() == 0 { return none }
  index = @shuffle.available_at(uniform.below(edit @rng, @shuffle.remaining()))
  @shuffle.deal(index)
  @layout.cell_at(index)
}

// Deals a cell by name, so that no draw gives it. A refusal changes nothing.
pub fn Grid.claim<n>(edit self, cell: [Int; n]) fails Refusal {
  index = @layout.index_of(cell) else fail :outside
  if @shuffle.is_dealt(index) { fail :already_dealt }
  @shuffle.deal(index)
}

// Returns a cell that was drawn or claimed, which is then as likely to be drawn as any other. A
// refusal changes nothing.
pub fn Grid.put_back<n>(edit self, cell: [Int; n]) fails Refusal {
  index = @layout.index_of(cell) else fail :outside
  if not @shuffle.is_dealt(index) { fail :not_dealt }
  @shuffle.put_back(index)
}

// Adds the cells that are in any of `blocks` and in none of `holes`, and returns how many of them
// were new. Cells that are already in the domain stay as they are, even if they're in `holes`.
// Earlier holes aren't remembered, so pass those again to keep them out. A failure changes nothing.
pub fn Grid.add<n>(edit self, blocks: [Block<n>], holes: [Block<n>] = []) -> ignorable Count
    fails TooLarge {
  require n > 0

  @layout.add(blocks, holes)
  added = @layout.size - @shuffle.size
  @shuffle.grow_to(@layout.size)
  added
}

// Returns the whole state as bytes, including that of the random generator.
pub fn Grid.save<n>(self) -> List<u8> { saving.save(self) }

// Returns the grid that was saved, which goes on to deal just what the original would have.
pub fn Grid.restore<n>(saved: [u8]) -> Grid<n> fails Unreadable { saving.restore<Grid<n>>(saved) }
