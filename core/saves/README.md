# What a save holds
Each file in this folder is the part of a module in core/ that saves and restores it. This page gives the whole form, and says what may never change.

## The form
A save is a record in Stet's binary format, followed by a CRC-32 of it (core/saving.stet). Inside a caller's own type there is no CRC. The record has three fields:

| Field | A deck's | A grid's |
|-|-|-|
| The domain | `numbering`, a list of `SavedRange` | `layout`, a list of `SavedPiece` |
| `shuffle` | Its size, how many are dealt, and each pair of indexes that have traded places | The same |
| `rng` | The generator's state | The same |

The domain's list has three sections, with a divider between each two (core/sections.stet). If nothing is excluded, it's just the first section.

| Section | A deck's | A grid's |
|-|-|-|
| What has an index, in order of the indexes | A range for each run | A block and its gaps for each piece |
| What's excluded | Separate ranges, in ascending order | Blocks, oldest first |
| What's excluded and still dealt | A range for each value | A block for each cell |

The two dividers differ because each has to be an item of its own list that versions from before exclusions refuse, so that they can't deal what's excluded. For a deck that's the backward range from 1 to 0. For a grid it's a piece whose gaps are the case `SavedGaps.divider`.

A piece with no gaps of its own has those of the piece before it. Otherwise each axis lists its gaps, names an earlier piece that has the same ones (core/packing.stet), or splices them from runs of earlier lists (core/splices.stet).

Finders, the shelf and the kept screen aren't saved, so what's dealt must never depend on them. A restore builds the finders and the shelf again, and refuses a state that breaks a rule of its type.

## What may never change
Every earlier save has to restore, and tests/earlier_saves.tests reads some of each version's. So these stay as they are:
- `Deck` and `Grid` are records with the three fields above, and have no stand-in of their own.
- The names of the fields and cases of `Range`, `SavedRange`, `SavedPiece`, `SavedGaps`, `Splice` and `SavedShuffle`.
- The dividers, and the order of the sections.
- The order of the indexes within a run or a piece.

## What's frozen
A caller that saves a deck or a grid has a copy, in its own saved/ folder, of every type and function that saving or restoring reaches. If one of those is edited, the caller has to run `stet accept` again, even though no byte of a save has changed. Renaming a local variable counts, and so do adding `pub` and moving a declaration to another module. Comments, a function's claims and proof steps don't, and nor does moving code between the parts of one module.

That freezes this folder, packing.stet, splices.stet, sections.stet, overlap.stet and shelf.stet, every type that a deck or a grid holds, and many of those types' methods. test/no_new_accept.sh fails if any of it changes. Run it after `stet prove --prune` too, which may rewrite a loop.

These would be worth tidying in a version that makes callers accept a change anyway:
- `Gaps.of_separate` nearly copies `Gaps.from_ranges`, and `Gaps.next_position` only exposes `count_below`.
- `Gaps` and `GapTree` each have a `gap_at` and a `from_ranges`.
- `outline_runs` groups lattices as `patches_of` does.
- `Block.contains` spells out `Range.contains`.
- `WholeScreen` and the field `GridDomain.kept` could have plainer names.
- packing.stet, splices.stet and sections.stet belong in this folder.
