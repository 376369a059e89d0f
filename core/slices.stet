// Turns the slices of a region into its gaps. A slice is a hole or an earlier piece that covers the
// region on every axis but one.

import ./block { Block, bounds_of, covers }
import ./lattice { Lattice, Sieve, any_has }
import ./patch { Patch, any_holds }
import ./range { Range }

// Returns the region with its slices as gaps, or none if they leave nothing of it.
pub fn without_slices<n>(region: Lattice<n>, holes: [Block<n>], taken: [Patch<n>]) -> Lattice<n>? {
  require n > 0
  claim every cell: [Int; n] {
    is_narrowed(region, result, cell, covers(holes, cell) or any_holds(taken, cell))
  }

  (rest, _) = try without_holes(region, holes)

  // Leaving out one piece can make a slice of the one that was added after it, or before it.
  pieces = likely_slices(rest, taken)
  without_pieces(try without_pieces(rest, pieces), pieces.reversed())
}

// The same, for holes alone. It also returns the other holes that reach the region.
pub fn without_holes<n>(region: Lattice<n>, holes: [Block<n>]) -> (Lattice<n>, List<Block<n>>)? {
  claim every cell: [Int; n] {
    (region.has(cell) and not covers(holes, cell))
      == (result is some((rest, others)) and rest.has(cell) and not covers(others, cell))
  }

  var slices = [List<Range>(); n], others = List<Block<n>>()
  for at, hole in holes {
    invariant every cell: [Int; n] {
      if region.has(cell) {
        covers(holes[..at], cell)
          == (covers(others, cell) or any axis in 0..n { range.covers(slices[axis], cell[axis]) })
      }
    }

    if not hole.overlaps(region.block) { continue }
    if region.block.sliced_axis(hole) is some(axis) {
      slices[axis].push(hole.sides[axis])
    } else {
      others.push(hole)
    }
  }

  var rest = copy region
  for axis, ranges in slices {
    invariant every cell: [Int; n] {
      rest.has(cell)
        == (region.has(cell)
          and every done in 0..axis { not range.covers(slices[done], cell[done]) })
    }

    rest = try rest.without(axis, ranges)
  }

  (rest, others)
}

// Returns the earlier pieces whose bounds are those of a slice.
fn likely_slices<n>(region: Lattice<n>, taken: [Patch<n>]) -> List<Lattice<n>> {
  claim every cell: [Int; n] {
    if region.has(cell) and any_has(result, cell) { any_holds(taken, cell) }
  }

  var found = List<Lattice<n>>()
  bounds = bounds_of(taken.map(patch => patch.outline.block)) else return found
  for patch in taken {
    // Gaps that make no difference are dropped, so that they aren't compared for each piece.
    sieve = if patch.is_plain_in(region) { Sieve<n>.open() } else { patch.outline.sieve }
    for piece in patch.pieces {
      if not may_be_gap(region.block, piece.block, bounds) { continue }
      found.push(Lattice.of(piece.block, sieve) else continue)
    }
  }

  found
}

// Whether the block is a slice of the region that may become a gap. `bounds` has all that's taken.
fn may_be_gap<n>(region: Block<n>, block: Block<n>, bounds: Block<n>) -> Bool {
  axis = region.sliced_axis(block) else return false

  // A block that grows at both ends would otherwise wrap each piece in the next, and finding a cell
  // tries every piece whose bounds have it.
  side = region.sides[axis]
  is_past_both_ends = side.first < bounds.sides[axis].first and bounds.sides[axis].last < side.last
  not (is_past_both_ends and region.contains(block))
}

// Leaves out each piece that's a slice of what the ones before it have left.
fn without_pieces<n>(region: Lattice<n>, pieces: [Lattice<n>]) -> Lattice<n>? {
  require n > 0
  claim every cell: [Int; n] { is_narrowed(region, result, cell, any_has(pieces, cell)) }

  // Changing an axis copies its gaps, so a run of slices on one axis is left out at once.
  var rest = copy region, run_axis: Size = 0, run = List<Range>()
  for piece in pieces {
    invariant every cell: [Int; n] { is_narrowed(region, rest, cell, any_has(pieces, cell)) }
    invariant every cell: [Int; n] {
      if rest.has(cell) and range.covers(run, cell[run_axis]) { any_has(pieces, cell) }
    }

    if piece.shared_cell(rest) is none { continue }
    var sliced = rest.sliced_axis(piece)
    if sliced != run_axis and not run.is_empty() {
      rest = try rest.without(run_axis, replace(edit run, []))
      sliced = rest.sliced_axis(piece)
    }

    run_axis = sliced else continue
    run.append(piece.values(run_axis, rest.block.sides[run_axis]))
  }

  rest.without(run_axis, run)
}

// The rest hasn't gained the cell, and has only lost it if it's unwanted.
pub spec fn is_narrowed<n>(
  region: Lattice<n>,
  rest: Lattice<n>?,
  cell: [Int; n],
  is_unwanted: Bool,
) -> Bool {
  if rest is some(left) and left.has(cell) {
    region.has(cell)
  } else {
    is_unwanted or not region.has(cell)
  }
}
