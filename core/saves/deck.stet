// How a deck is saved. README.md, in this folder, says what may change here.

part of deck

// A deck can be a field of a caller's own saved type. It has to stay a record with these names, or
// earlier saves couldn't be read.
pub Deck is Bytes { domain as "numbering" }

// A save holds the stand-ins of these two parts, and the generator. Each part is read back as it
// was.
pub proof fn a_deck_reads_back(deck: Deck) {
  claim Domain.from_stand_in(deck.domain.stand_in()) is some(domain) and domain.is_same(deck.domain)
  claim Shuffle.from_stand_in(deck.shuffle.stand_in()) is some(shuffle)
    and shuffle.is_same(deck.shuffle)
}

// A draw depends on nothing but the ranks and the generator, so such decks deal alike.
pub proof fn same_decks_agree(a: Deck, b: Deck, value: Int, rank: Count) {
  require a.is_same(b)
  claim a.size() == b.size() and a.remaining() == b.remaining()
  claim a.status(value) == b.status(value) and a.has_rank(value, rank) == b.has_rank(value, rank)
  claim a.is_excluded(value) == b.is_excluded(value)

  a.domain.numbering.same_gives_same_index(b.domain.numbering, value)
}

spec fn Deck.is_same(self, other: Deck) -> Bool {
  @domain.is_same(other.domain) and @shuffle.is_same(other.shuffle) and identical(@rng, other.rng)
}
