// How a shuffle is saved. README.md, in this folder, says what may change here.

part of shuffle

// What's saved of a shuffle. It has each pair once, with its lower index first.
pub data SavedShuffle { size: Count, dealt: Count, pairs: List<(Count, Count)> }

pub Shuffle is StandIn {
  fn stand_in(self) -> SavedShuffle {
    claim @is_saved_as(result)

    var pairs = List<(Count, Count)>()
    for low, high in @partners {
      invariant every pair in pairs {
        pair.0 < pair.1 and @partners.get(pair.0) == pair.1 and not _rest.has(pair.0)
      }

      invariant every index, partner in @partners {
        if index < partner and not _rest.has(index) { pairs.has((index, partner)) }
      }

      invariant pairs.all_distinct(pair => pair.0)

      if low < high { pairs.push((low, high)) }
    }

    SavedShuffle { size: @size, dealt: @dealt, pairs }
  }

  fn from_stand_in(take saved: SavedShuffle) -> Shuffle? {
    claim every original: Shuffle {
      if original.is_saved_as(old saved) { result is some(restored) and restored.is_same(original) }
    }

    if saved.dealt > saved.size { return none }
    var partners = Map<Count, Count>()
    for at, (low, high) in saved.pairs {
      invariant every index, partner in partners {
        index < saved.size
          and partners.get(partner) == index
          and (index < saved.dealt) != (partner < saved.dealt)
      }

      invariant every i in 0..at { partners.get(saved.pairs[i].0) == saved.pairs[i].1 }
      invariant every index, partner in partners {
        any i in 0..at { saved.pairs[i] == (min(index, partner), max(index, partner)) }
      }

      if not (low < saved.dealt <= high < saved.size) { return none }
      if partners.has(low) or partners.has(high) { return none }
      partners[low] = high
      partners[high] = low
    }

    Shuffle { size: saved.size, dealt: saved.dealt, partners }
  }
}

spec fn Shuffle.is_saved_as(self, saved: SavedShuffle) -> Bool {
  saved.size == @size
    and saved.dealt == @dealt
    and saved.pairs.all_distinct(pair => pair.0)
    and every pair in saved.pairs { pair.0 < pair.1 and @partners.get(pair.0) == pair.1 }
    and every low, high in @partners { low > high or saved.pairs.has((low, high)) }
}
