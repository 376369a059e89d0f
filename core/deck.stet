// A deck of integers: a numbering gives each value an index, and a shuffle deals the indexes.

import bytes { Bytes }
import random { Rng }
import ./numbering { Numbering, covers }
import ./range { Range }
import ./saving { Unreadable }
import ./shuffle { Count, Shuffle }
import ./status { Refusal, Status }
import ./uniform

// The values of some ranges, to be dealt in random order. A copy deals what the original would.
pub type Deck { numbering: Numbering, shuffle: Shuffle, rng: Rng }
  claim @shuffle.size == @numbering.size

// A deck can be a field of a caller's own saved type.
pub Deck is Bytes

// Returns a deck of the values that are in any of `ranges` and in none of `holes`. These may
// overlap, and be in any order. The same seed and the same calls always deal the same values.
pub fn Deck.new(seed: i128, ranges: [Range], holes: [Range] = []) -> Deck {
  claim result.remaining() == result.size() and identical(result.rng, random.new(seed))
  claim every value: Int {
    result.status(value) == if is_wanted(ranges, holes, value) { :available } else { :outside }
  }

  var deck = Deck { numbering: Numbering.new(), shuffle: Shuffle.new(), rng: random.new(seed) }
  deck.add(ranges, holes)
  deck
}

// Returns the number of values in the domain, whether they've been dealt or not.
pub fn Deck.size(self) -> Count { @shuffle.size }

// Returns the number of values that are available.
pub fn Deck.remaining(self) -> Count { @shuffle.remaining() }

pub fn Deck.status(self, value: Int) -> Status {
  claim never panics

  index = @numbering.index_of(value) else return :outside
  if @shuffle.is_dealt(index) { :dealt } else { :available }
}

// Deals one of the available values, each equally likely, or returns none if there are none.
pub fn Deck.draw(edit self) -> Int? {
  claim never panics
  claim @size() == (old self).size()
  claim (result is none) == ((old self).remaining() == 0)
  claim if result is some(value) {
    (old self).status(value) == :available
      and @status(value) == :dealt
      and @remaining() == (old self).remaining() - 1
  } else {
    identical(self, old self)
  }

  claim every other: Int {
    result == other or @status(other) == (old self).status(other)
  }

  // The value is the one whose rank came up, in a single pick among all the ranks.
  claim uniform.below.calls.size <= 1
  claim if result is some(value) {
    any uniform.below(_, count) returned rank {
      count == (old self).remaining() and (old self).has_rank(value, rank)
    }
  }

  if @remaining() == 0 { return none }
  index = @shuffle.available_at(uniform.below(edit @rng, @shuffle.remaining()))
  @shuffle.deal(index)
  @numbering.value_at(index)
}

// Deals a value by name, so that no draw gives it. A refusal changes nothing.
pub fn Deck.claim(edit self, value: Int) fails Refusal {
  claim never panics
  claim @size() == (old self).size() and identical(@rng, old @rng)
  claim match (old self).status(value) {
    :available => succeeds
    :dealt => fails :already_dealt
    :outside => fails :outside
  }

  claim if succeeds {
    @status(value) == :dealt and @remaining() == (old self).remaining() - 1
  } else {
    identical(self, old self)
  }

  claim every other: Int { other == value or @status(other) == (old self).status(other) }

  index = @numbering.index_of(value) else fail :outside
  if @shuffle.is_dealt(index) { fail :already_dealt }
  @shuffle.deal(index)
}

// Returns a value that was drawn or claimed, which is then as likely to be drawn as any other. A
// refusal changes nothing.
pub fn Deck.put_back(edit self, value: Int) fails Refusal {
  claim never panics
  claim @size() == (old self).size() and identical(@rng, old @rng)
  claim match (old self).status(value) {
    :available => fails :not_dealt
    :dealt => succeeds
    :outside => fails :outside
  }

  claim if succeeds {
    @status(value) == :available and @remaining() == (old self).remaining() + 1
  } else {
    identical(self, old self)
  }

  claim every other: Int { other == value or @status(other) == (old self).status(other) }

  index = @numbering.index_of(value) else fail :outside
  if not @shuffle.is_dealt(index) { fail :not_dealt }
  @shuffle.put_back(index)
}

// Adds the values that are in any of `ranges` and in none of `holes`, and returns how many of them
// were new. Values that are already in the domain stay as they are, even if they're in `holes`.
// Earlier holes aren't remembered, so pass those again to keep them out.
pub fn Deck.add(edit self, ranges: [Range], holes: [Range] = []) -> ignorable Count {
  claim every value: Int {
    if (old self).status(value) == :outside and is_wanted(ranges, holes, value) {
      @status(value) == :available
    } else {
      @status(value) == (old self).status(value)
    }
  }

  claim @size() == (old self).size() + result
  claim @remaining() == (old self).remaining() + result
  claim identical(@rng, old @rng)

  @numbering.add(ranges, holes)
  added = @numbering.size - @shuffle.size
  @shuffle.grow_to(@numbering.size)
  added
}

// Returns the whole state as bytes, including that of the random generator.
pub fn Deck.save(self) -> List<u8> {
  tested claim Deck.restore(result).is_same(self)

  saving.save(self)
}

// Returns the deck that was saved, which goes on to deal just what the original would have.
pub fn Deck.restore(saved: [u8]) -> Deck fails Unreadable { saving.restore<Deck>(saved) }

// These three laws match the available values one to one with the ranks from 0 up to `remaining()`.
// So that count is exact, and an even pick of a rank is an even pick of a value.

pub proof fn each_available_value_has_a_rank(deck: Deck, value: Int) {
  require deck.status(value) == :available
  claim any rank: Count { rank < deck.remaining() and deck.has_rank(value, rank) }

  if deck.numbering.index_of(value) is some(index) {
    prove deck.has_rank(value, deck.shuffle.rank_of(index))
  }
}

pub proof fn each_rank_has_an_available_value(deck: Deck, rank: Count) {
  require rank < deck.remaining()
  claim any value: Int {
    deck.status(value) == :available and deck.has_rank(value, rank)
  }

  value = deck.numbering.value_at(deck.shuffle.available_at(rank))
  prove deck.status(value) == :available and deck.has_rank(value, rank)
}

pub proof fn ranks_are_not_shared(deck: Deck, a: Int, a_rank: Count, b: Int, b_rank: Count) {
  require deck.has_rank(a, a_rank), deck.has_rank(b, b_rank)
  claim (a == b) == (a_rank == b_rank)
}

spec fn Deck.has_rank(self, value: Int, rank: Int) -> Bool {
  any index: Count {
    @numbering.is_numbered(value, index) and @shuffle.rank_of(index) == rank
  }
}

spec fn is_wanted(ranges: [Range], holes: [Range], value: Int) -> Bool {
  covers(ranges, value) and not covers(holes, value)
}

// A save holds the stand-ins of these two parts, and the generator. Each part is read back as it
// was.
pub proof fn a_deck_reads_back(deck: Deck) {
  claim Numbering.from_stand_in(deck.numbering.stand_in()) is some(numbering)
    and numbering.is_same(deck.numbering)
  claim Shuffle.from_stand_in(deck.shuffle.stand_in()) is some(shuffle)
    and shuffle.is_same(deck.shuffle)
}

// A draw depends on nothing but the ranks and the generator, so such decks deal alike.
pub proof fn same_decks_agree(a: Deck, b: Deck, value: Int, rank: Count) {
  require a.is_same(b)
  claim a.size() == b.size() and a.remaining() == b.remaining()
  claim a.status(value) == b.status(value) and a.has_rank(value, rank) == b.has_rank(value, rank)

  a.numbering.same_gives_same_index(b.numbering, value)
}

spec fn Deck.is_same(self, other: Deck) -> Bool {
  @numbering.is_same(other.numbering)
    and @shuffle.is_same(other.shuffle)
    and identical(@rng, other.rng)
}
