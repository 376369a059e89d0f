// A deck of integers: a numbering gives each value an index, and a shuffle deals the indexes.
// grid.stet is its twin, and says why there are two.

part saves/deck

import bytes { Bytes }
import random { Rng }
import ./domain { Domain }
import ./exclusion { Exclusion }
import ./numbering { Numbering }
import ./range { Range, covers }
import ./saving { Unreadable }
import ./shuffle { Count, Shuffle, remaining_is_no_more }
import ./status { Refusal, Status }
import ./uniform

// The values of some ranges, to be dealt in random order. A copy deals what the original would.
pub type Deck { domain: Domain, shuffle: Shuffle, rng: Rng }
  claim @shuffle.size == @domain.numbering.size

// Returns a deck of the values that are in any of `ranges` and in none of `holes`. These may
// overlap, and be in any order. The same seed and the same calls always deal the same values.
pub fn Deck.new(seed: i128, ranges: [Range], holes: [Range] = []) -> Deck {
  claim result.remaining() == result.size() and identical(result.rng, random.new(seed))
  claim every value: Int { not result.is_excluded(value) }
  claim every value: Int {
    result.status(value) == if is_wanted(ranges, holes, value) { :available } else { :outside }
  }

  var deck = Deck { domain: Domain.new(), shuffle: Shuffle.new(), rng: random.new(seed) }
  deck.add(ranges, holes)
  deck
}

// Returns the number of values in the domain, whether they've been dealt or not.
pub fn Deck.size(self) -> Count { @shuffle.size + @domain.held.size }

// Returns the number of values that are available.
pub fn Deck.remaining(self) -> Count { @shuffle.remaining() }

pub fn Deck.status(self, value: Int) -> Status {
  claim never panics

  if @domain.held.has(value) { return :dealt }
  index = @domain.numbering.index_of(value) else return :outside
  if @shuffle.is_dealt(index) { :dealt } else { :available }
}

// Whether any exclusion so far has covered the value, whatever its status.
pub fn Deck.is_excluded(self, value: Int) -> Bool {
  claim never panics
  claim if result { @status(value) != :available }

  @domain.excluded.has(value)
}

// Deals one of the available values, each equally likely, or returns none if there are none.
pub fn Deck.draw(edit self) -> Int? {
  claim never panics
  claim @size() == (old self).size() and @excludes_same_as(old self)
  claim (result is none) == ((old self).remaining() == 0)
  claim if result is some(value) {
    (old self).status(value) == :available
      and @status(value) == :dealt
      and @remaining() == (old self).remaining() - 1
  } else {
    identical(self, old self)
  }

  claim every other: Int {
    result == other or @status(other) == (old self).status(other)
  }

  // The value is the one whose rank came up, in a single pick among all the ranks.
  claim uniform.below.calls.size <= 1
  claim if result is some(value) {
    any uniform.below(_, count) returned rank {
      count == (old self).remaining() and (old self).has_rank(value, rank)
    }
  }

  if @remaining() == 0 { return none }
  index = @shuffle.draw(edit @rng)
  @domain.numbering.value_at(index)
}

// Deals a value by name, so that no draw gives it. A refusal changes nothing.
pub fn Deck.claim(edit self, value: Int) fails Refusal {
  claim never panics
  claim @size() == (old self).size() and identical(@rng, old @rng) and @excludes_same_as(old self)
  claim match (old self).status(value) {
    :available => succeeds
    :dealt => fails :already_dealt
    :outside => fails :outside
  }

  claim if succeeds {
    @status(value) == :dealt and @remaining() == (old self).remaining() - 1
  } else {
    identical(self, old self)
  }

  claim every other: Int { other == value or @status(other) == (old self).status(other) }

  if @domain.held.has(value) { fail :already_dealt }
  index = @domain.numbering.index_of(value) else fail :outside
  if @shuffle.is_dealt(index) { fail :already_dealt }
  @shuffle.deal(index)
}

// Returns a value that was drawn or claimed, which is then as likely to be drawn as any other. If
// it's been excluded, it leaves the domain instead. A refusal changes nothing.
pub fn Deck.put_back(edit self, value: Int) fails Refusal {
  claim never panics
  claim identical(@rng, old @rng) and @excludes_same_as(old self)
  claim match (old self).status(value) {
    :available => fails :not_dealt
    :dealt => succeeds
    :outside => fails :outside
  }

  claim if fails {
    identical(self, old self)
  } else if @is_excluded(value) {
    @status(value) == :outside
      and @size() == (old self).size() - 1
      and @remaining() == (old self).remaining()
  } else {
    @status(value) == :available
      and @size() == (old self).size()
      and @remaining() == (old self).remaining() + 1
  }

  claim every other: Int { other == value or @status(other) == (old self).status(other) }

  if @domain.held.has(value) { return @domain.release(value) }
  index = @domain.numbering.index_of(value) else fail :outside
  if not @shuffle.is_dealt(index) { fail :not_dealt }
  @shuffle.put_back(index)
}

// Takes back every value that was drawn or claimed, and returns how many there were. The domain can
// then be dealt again, in a new order. As with `put_back`, excluded values leave the domain.
pub fn Deck.start_round(edit self) -> ignorable Count {
  claim never panics
  claim result == (old self).size() - (old self).remaining()
  claim @remaining() == @size() and identical(@rng, old @rng) and @excludes_same_as(old self)
  claim every value: Int {
    if (old self).status(value) == :outside or @is_excluded(value) {
      @status(value) == :outside
    } else {
      @status(value) == :available
    }
  }

  // The ranks are those of the domain's numbering, so nothing is left of the last round's order.
  claim identical(@domain.numbering, old @domain.numbering)
  claim every index: Count { @shuffle.rank_of(index) == index }

  dealt = @size() - @remaining()
  @shuffle.put_all_back()
  @domain.release_all()
  dealt
}

// Adds the values that are in any of `ranges` and in none of `holes`, and returns how many of them
// were new. Values that are already in the domain stay as they are, even if they're in `holes`.
// Earlier holes aren't remembered, so pass those again to keep them out. Excluded values stay out.
pub fn Deck.add(edit self, ranges: [Range], holes: [Range] = []) -> ignorable Count {
  claim every value: Int {
    if (old self).status(value) == :outside
        and is_wanted(ranges, holes, value)
        and not @is_excluded(value) {
      @status(value) == :available
    } else {
      @status(value) == (old self).status(value)
    }
  }

  claim @size() == (old self).size() + result
  claim @remaining() == (old self).remaining() + result
  claim identical(@rng, old @rng) and @excludes_same_as(old self)

  @domain.add(ranges, holes)
  added = @domain.numbering.size - @shuffle.size
  @shuffle.grow_to(@domain.numbering.size)
  added
}

// Takes the available values of `ranges` out of the domain, and keeps every later `add` from
// bringing in any of their values. A dealt one stays dealt until it's put back or a round starts.
// The ranges may overlap, be in any order and reach outside the domain. A call takes time by how
// many values are dealt, so pass many ranges at once where you can.
pub fn Deck.exclude(edit self, ranges: [Range]) -> ignorable Exclusion<Int> {
  claim every value: Int {
    @is_excluded(value) == ((old self).is_excluded(value) or covers(ranges, value))
  }

  claim every value: Int {
    if (old self).status(value) == :available and covers(ranges, value) {
      @status(value) == :outside
    } else {
      @status(value) == (old self).status(value)
    }
  }

  claim @size() == (old self).size() - result.removed
  claim @remaining() == (old self).remaining() - result.removed
  claim identical(@rng, old @rng)
  claim every value: Int {
    result.dealt.has(value) == (@status(value) == :dealt and covers(ranges, value))
  }

  claim every i in 1..result.dealt.size { result.dealt[i - 1] < result.dealt[i] }

  before = @shuffle.remaining()
  if @domain.exclude(ranges) is some(earlier) {
    @shuffle = deal_again(earlier, @shuffle, edit @domain)
  }

  Exclusion { removed: before - @shuffle.remaining(), dealt: @domain.held_in(ranges) }
}

// Returns a shuffle of the domain's new indexes, in which the same values are dealt. Those that
// have lost their index are held.
fn deal_again(earlier: Numbering, shuffle: Shuffle, edit domain: Domain) -> Shuffle {
  proved require shuffle.size == earlier.size
  proved require every value: Int {
    domain.numbering.has(value) == (earlier.has(value) and not domain.excluded.has(value))
  }

  proved require every value in domain.held { not earlier.has(value) }
  claim identical(domain.numbering, old domain.numbering)
    and identical(domain.excluded, old domain.excluded)
  claim result.size == domain.numbering.size and result.remaining() <= shuffle.remaining()
  claim result.dealt + domain.held.size == shuffle.dealt + (old domain).held.size
  claim is_dealt_again(earlier, shuffle, shuffle.dealt, old domain, domain, result)

  var again = Shuffle.new()
  again.grow_to(domain.numbering.size)
  for position in 0..shuffle.dealt {
    invariant identical(domain.numbering, old domain.numbering)
      and identical(domain.excluded, old domain.excluded)
    invariant again.size == domain.numbering.size
    invariant again.dealt + domain.held.size == position + (old domain).held.size
    invariant is_dealt_again(earlier, shuffle, position, old domain, domain, again)

    value = earlier.value_at(shuffle.dealt_at(position))
    prove earlier.has(value) and earlier.index(value) == shuffle.dealt_at(position)
    prove every other: Int {
      (earlier.has(other) and shuffle.position_of(earlier.index(other)) == position)
        == (other == value)
    }

    if domain.numbering.index_of(value) is some(index) {
      prove every other: Int {
        (domain.numbering.has(other) and domain.numbering.index(other) == index) == (other == value)
      }

      again.deal(index)
    } else {
      domain.hold(value)
    }
  }

  proof remaining_is_no_more(
    again,
    shuffle,
    index => domain.numbering.earlier_index(earlier, index),
  )
  again
}

// The values at the shuffle's first few positions are dealt or held, and no others have become so.
spec fn is_dealt_again(
  earlier: Numbering,
  shuffle: Shuffle,
  count: Int,
  before: Domain,
  domain: Domain,
  again: Shuffle,
) -> Bool {
  every value: Int {
    is_done = earlier.has(value) and shuffle.position_of(earlier.index(value)) < count
    if domain.numbering.has(value) {
      (again.position_of(domain.numbering.index(value)) < again.dealt) == is_done
    } else {
      domain.held.has(value) == (is_done or before.held.has(value))
    }
  }
}

// Returns the whole state as bytes, including that of the random generator.
pub fn Deck.save(self) -> List<u8> {
  tested claim Deck.restore(result).is_same(self)

  saving.save(self)
}

// Returns the deck that was saved, which goes on to deal just what the original would have.
pub fn Deck.restore(saved: [u8]) -> Deck fails Unreadable { saving.restore<Deck>(saved) }

// These three laws match the available values one to one with the ranks from 0 up to `remaining()`.
// So that count is exact, and an even pick of a rank is an even pick of a value.

pub proof fn each_available_value_has_a_rank(deck: Deck, value: Int) {
  require deck.status(value) == :available
  claim any rank: Count { rank < deck.remaining() and deck.has_rank(value, rank) }

  if deck.domain.numbering.index_of(value) is some(index) {
    prove deck.has_rank(value, deck.shuffle.rank_of(index))
  }
}

pub proof fn each_rank_has_an_available_value(deck: Deck, rank: Count) {
  require rank < deck.remaining()
  claim any value: Int {
    deck.status(value) == :available and deck.has_rank(value, rank)
  }

  value = deck.domain.numbering.value_at(deck.shuffle.available_at(rank))
  prove deck.status(value) == :available and deck.has_rank(value, rank)
}

pub proof fn ranks_are_not_shared(deck: Deck, a: Int, a_rank: Count, b: Int, b_rank: Count) {
  require deck.has_rank(a, a_rank), deck.has_rank(b, b_rank)
  claim (a == b) == (a_rank == b_rank)
}

spec fn Deck.has_rank(self, value: Int, rank: Int) -> Bool {
  any index: Count {
    @domain.numbering.is_numbered(value, index) and @shuffle.rank_of(index) == rank
  }
}

spec fn Deck.excludes_same_as(self, other: Deck) -> Bool {
  every value: Int { @is_excluded(value) == other.is_excluded(value) }
}

spec fn is_wanted(ranges: [Range], holes: [Range], value: Int) -> Bool {
  covers(ranges, value) and not covers(holes, value)
}
