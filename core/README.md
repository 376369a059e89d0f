# How the code fits together
A deck and a grid work alike. The *domain* gives each value an index, counting from 0, and the *shuffle* deals the indexes. An add gives new values the next indexes. An exclusion numbers the remaining values afresh, and deals the same ones again in a new shuffle. A dealt value that loses its index is *held* until it's put back.

A deck's indexes come from a *numbering*, which is a list of ranges. A grid's come from a *layout*, which the rest of this page is about. saves/README.md says how both are saved, and **which code can't be edited without troubling callers.**

## What a grid keeps
Each of these is made of the ones above it.

| Word | What it is | Module |
|-|-|-|
| Block | A range on each axis. | block |
| Gaps | The values that one axis leaves out. The others are *free*. | gap_tree, whose leaves are from gaps |
| Sieve | The gaps of every axis. A cell *passes* it if all of its coordinates are free. | lattice |
| Lattice | The cells of a block that pass a sieve. | lattice |
| Piece | A lattice whose cells have consecutive indexes. No two pieces share a cell. | layout |
| Layout | The pieces in order, with a *finder* that looks them up by their bounds, and a *shelf* that keeps one copy of gaps that many of them have. | layout, finder, shelf |

A *slice* is a block that covers a region on every axis but one. Cutting slices out as blocks would take their product in pieces, but as gaps they only take their sum. So most of the code is there to turn as much as it can into gaps.

Two more things only help with the work:
- A *patch* is a run of pieces that have the same sieve, so that its gaps are compared or changed once for them all.
- A *screen* is what an add has to leave out besides its own holes. It usually lists the exclusions that the add meets. If those or the holes are many, a *whole screen* has them ready as gaps, and is kept for the next add.

## An add sifts
1. `GridDomain.add` chooses a screen (whole_screen.stet).
2. `Layout.add` groups the blocks so that slices of different axes don't cross (uncross.stet), and sifts each group.
3. **Sifting** (sift.stet) finds the cells that are new. It turns the holes and earlier pieces that are slices into gaps (slices.stet). It divides the region until every other earlier piece is as good as a plain hole, and around slices that were filled in parts (broken_slices.stet) or that the grid has outgrown (former_slices.stet).
4. **Carving** (carve.stet) takes out the plain holes that remain. It cuts the region in two (cut.stet) until each part is all in or all out.
5. **Peeling** (peel.stet) is carving's shortcut for holes that wrap each other, as the pieces of a grown block do.
6. The layout puts the new lattices' gaps on its shelf, and appends them as pieces.

## An exclusion erases
**Erasing** (erase.stet) takes the excluded blocks out of the pieces that the grid already has, a patch at a time. Slices become gaps of the patch, and other blocks are carved out of the pieces that they meet. What's left makes a new layout.

## Choices that fix the order
The claims say which cells come out of each step, and not how they're divided into pieces. But the pieces decide the indexes, and so a seed's order and the bytes of a save. That includes the thresholds `few_of`, `small_job_work` and `few_layers`. They're round numbers, and nothing is wrong at a nearby value, but changing one can change what a seed deals.
