// Deals numbers from enormous ranges in uniformly random order, without repeats.
//
//     var rows = Deck(seed, [Range(1, 1_000_000_000_000)], holes: [Range(500, 599)])
//     row = rows.draw() else return

pub module

import ./core/deck
import ./core/range
import ./core/shuffle

// The integers from `first` to `last`, including both. Make one with `Range(first, last)`.
pub type Range = range.Range

// A deck of the integers in some ranges.
pub type Deck = deck.Deck

// Whether a value is `:available`, `:dealt` or `:outside` the domain.
pub type Status = deck.Status

// A number of values. It's an i128, since a domain can have more than an Int can count.
pub type Count = shuffle.Count

// The failure of a range that ends before it begins.
pub type Backward = range.Backward
