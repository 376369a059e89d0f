// A sparse Fisher-Yates shuffle of the indexes from 0 up to `size`.
//
// Picture the indexes in a row, with the dealt ones in the first `dealt` positions. Dealing an
// index swaps it into the next of those. The order within each part of the row doesn't matter, so
// every index stays at its own position, unless that's in the wrong part. Then it has traded places
// with an index that has the opposite trouble, and only these pairs are stored.
//
// The dealt part comes first so that the row can grow without moving anything.

part saves/shuffle

import random { Rng }
import ./uniform

// A number of values, or the index of one. The range of all Ints has too many values for an Int.
pub type Count = i128 where it >= 0

pub type Shuffle {
  pub readonly size: Count,
  pub readonly dealt: Count,
  partners: Map<Count, Count>,
}
  claim @dealt <= @size
  // Each pair is stored both ways round, and has one member in each part of the row.
  claim every index, partner in @partners {
    index < @size and @partners.get(partner) == index and (index < @dealt) != (partner < @dealt)
  }

pub fn Shuffle.new() -> Shuffle {
  claim result.size == 0

  Shuffle { size: 0, dealt: 0, partners: Map() }
}

pub fn Shuffle.remaining(self) -> Count { @size - @dealt }

// Returns the index that's at a position. Indexes only move by trading places, so it also returns
// the position of an index.
fn Shuffle.partner(self, index: Count) -> Count { @partners.get(index) else index }

pub fn Shuffle.is_dealt(self, index: Count) -> Bool { @partner(index) < @dealt }

// Returns one of the available indexes. Each has exactly one rank below `remaining()`.
pub fn Shuffle.available_at(self, rank: Count) -> Count {
  require rank < @size - @dealt
  claim result < @size and not @is_dealt(result) and @rank_of(result) == rank

  @partner(@dealt + rank)
}

// Returns one of the dealt indexes. Each has exactly one position below `dealt`.
pub fn Shuffle.dealt_at(self, position: Count) -> Count {
  require position < @dealt
  claim result < @size and @is_dealt(result) and @position_of(result) == position
  claim every index: Count {
    if @position_of(index) == position { index == result }
  }

  @partner(position)
}

pub spec fn Shuffle.rank_of(self, index: Count) -> Int { @partner(index) - @dealt }

pub proof fn available_index_has_a_rank(shuffle: Shuffle, index: Count) {
  require index < shuffle.size and not shuffle.is_dealt(index)
  claim 0 <= shuffle.rank_of(index) < shuffle.remaining()
  claim shuffle.available_at(shuffle.rank_of(index)) == index
}

// If each available index has one of its own in the other shuffle, that has at least as many.
pub proof fn remaining_is_no_more(shuffle: Shuffle, other: Shuffle, match_of: fn(Int) -> Int) {
  require every index: Count {
    if index < shuffle.size and not shuffle.is_dealt(index) {
      0 <= match_of(index) < other.size and not other.is_dealt(match_of(index))
    }
  }

  require every a: Count {
    every b: Count {
      if a < b < shuffle.size { match_of(a) != match_of(b) }
    }
  }

  claim shuffle.remaining() <= other.remaining()

  pigeonhole_in_range(
    range_list(shuffle.dealt, shuffle.size),
    position => other.position_of(match_of(shuffle.position_of(position))),
    other.dealt,
    other.size,
  )
}

pub spec fn Shuffle.position_of(self, index: Int) -> Int {
  if 0 <= index < @size { @partner(index) } else { index }
}

// Lengthens the row. The new indexes are available.
pub fn Shuffle.grow_to(edit self, size: Count) {
  require size >= @size
  claim @size == size and @dealt == old @dealt
  claim every index: Count {
    @is_dealt(index) == (index < old @size and (old self).is_dealt(index))
  }

  @size = size
}

pub fn Shuffle.deal(edit self, index: Count) {
  require index < @size and not @is_dealt(index)
  claim @size == old @size and @dealt == old @dealt + 1
  claim every other: Count {
    @is_dealt(other) == (other == index or (old self).is_dealt(other))
  }

  move_to_edge(edit @partners, index, @dealt)
  @dealt += 1
}

// Deals one of the available indexes, each equally likely, and returns it.
pub fn Shuffle.draw(edit self, edit rng: Rng) -> Count {
  require @remaining() > 0

  index = @available_at(uniform.below(edit rng, @remaining()))
  @deal(index)
  index
}

pub fn Shuffle.put_back(edit self, index: Count) {
  require @is_dealt(index)
  claim @size == old @size and @dealt == old @dealt - 1
  claim every other: Count {
    @is_dealt(other) == (other != index and (old self).is_dealt(other))
  }

  @dealt -= 1
  move_to_edge(edit @partners, index, @dealt)
}

pub fn Shuffle.put_all_back(edit self) {
  claim @size == old @size and @dealt == 0
  claim every index: Count { @position_of(index) == index }

  @dealt = 0
  @partners = Map()  // Clearing it would keep the memory of the most pairs that it ever had.
}

// Swaps an index with the one at `edge`, the position that's about to join the other part of the
// row. Then both `index` and `edge` belong at their own positions, so at most one pair is left.
fn move_to_edge(edit partners: Map<Count, Count>, index: Count, edge: Count) {
  vacated = partners.get(index) else index
  displaced = partners.get(edge) else edge
  partners.swap_remove(index)
  partners.swap_remove(edge)
  if vacated != edge {
    partners[vacated] = displaced
    partners[displaced] = vacated
  }
}

// Every index is at the same position in both.
pub spec fn Shuffle.is_same(self, other: Shuffle) -> Bool {
  @size == other.size and @dealt == other.dealt and @partners == other.partners
}
