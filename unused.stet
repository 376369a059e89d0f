// Deals numbers from enormous ranges in uniformly random order, without repeats.
//
//     var rows = Deck(seed, [Range(1, 1_000_000_000_000)])
//     rows.exclude([Range(500, 599)])
//     row = rows.draw() else return

pub module

// Every index, sum and conversion in core/ has to be proved safe.
must only panic explicitly

import ./core/block
import ./core/deck
import ./core/exclusion
import ./core/grid
import ./core/layout
import ./core/range
import ./core/saving
import ./core/shuffle
import ./core/status

// The integers from `first` to `last`, including both. Make one with `Range(first, last)`.
pub type Range = range.Range

// A deck of the integers in some ranges.
pub type Deck = deck.Deck

// A rectangle in n dimensions. Make one with `Block([rows, columns])`, from a Range for each axis,
// or with `Block.of_cell([row, column])`.
pub type Block<n> = block.Block<n>

// A deck of the cells in some blocks. It has the same methods as a Deck, and a cell is `[Int; n]`.
pub type Grid<n> = grid.Grid<n>

// Whether a value is `:available`, `:dealt` or `:outside` the domain.
pub type Status = status.Status

// Why a value couldn't be claimed or put back: `:outside`, `:already_dealt` or `:not_dealt`.
pub type Refusal = status.Refusal

// What `exclude` returns: how many available values it `removed`, and the `dealt` ones it covers.
pub type Exclusion<Value> = exclusion.Exclusion<Value>

// A number of values. It's an i128, since a domain can have more than an Int can count.
pub type Count = shuffle.Count

// The failure of a range that ends before it begins.
pub type Backward = range.Backward

// Why saved bytes couldn't be restored: they're `:damaged` or `:invalid`.
pub type Unreadable = saving.Unreadable

// The failure of a grid that would have more than 2^127 - 1 cells.
pub type TooLarge = layout.TooLarge
