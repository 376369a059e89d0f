// Finds the slices of a region, which are the holes and earlier pieces that limit one axis alone.

import ./block { Block, bounds_of, covers }
import ./cut { RegionCut, choose_cut }
import ./lattice { Lattice, Sieve, any_has }
import ./patch { Patch, any_holds }
import ./range { Range }

// Returns the region with its slices as gaps, or none if they leave nothing of it.
pub fn without_slices<n>(region: Lattice<n>, holes: [Block<n>], taken: [Patch<n>]) -> Lattice<n>? {
  require n > 0
  claim every cell: [Int; n] {
    is_narrowed(region, result, cell, covers(holes, cell) or any_holds(taken, cell))
  }

  (rest, _) = try without_holes(region, holes)

  // Leaving out one piece can make a slice of the one that was added after it, or before it.
  pieces = likely_slices(rest, taken)
  without_pieces(try without_pieces(rest, pieces), pieces.reversed())
}

// The same, for holes alone. It also returns the other holes that reach the region.
pub fn without_holes<n>(region: Lattice<n>, holes: [Block<n>]) -> (Lattice<n>, List<Block<n>>)? {
  claim every cell: [Int; n] {
    (region.has(cell) and not covers(holes, cell))
      == (result is some((rest, others)) and rest.has(cell) and not covers(others, cell))
  }

  var slices = [List<Range>(); n], others = List<Block<n>>()
  for at, hole in holes {
    invariant every cell: [Int; n] {
      if region.has(cell) {
        covers(holes[..at], cell)
          == (covers(others, cell) or any axis in 0..n { range.covers(slices[axis], cell[axis]) })
      }
    }

    if not hole.overlaps(region.block) { continue }
    if region.block.sliced_axis(hole) is some(axis) {
      slices[axis].push(hole.sides[axis])
    } else {
      others.push(hole)
    }
  }

  var rest = copy region
  for axis, ranges in slices {
    invariant every cell: [Int; n] {
      rest.has(cell)
        == (region.has(cell)
          and every done in 0..axis { not range.covers(slices[done], cell[done]) })
    }

    rest = try rest.without(axis, ranges)
  }

  (rest, others)
}

// Returns the earlier pieces whose bounds are those of a slice.
fn likely_slices<n>(region: Lattice<n>, taken: [Patch<n>]) -> List<Lattice<n>> {
  claim every cell: [Int; n] {
    if region.has(cell) and any_has(result, cell) { any_holds(taken, cell) }
  }

  var found = List<Lattice<n>>()
  bounds = bounds_of(taken.map(patch => patch.outline.block)) else return found
  for patch in taken {
    // Gaps that make no difference are dropped, so that they aren't compared for each piece.
    sieve = if patch.is_plain_in(region) { Sieve<n>.open() } else { patch.outline.sieve }
    for piece in patch.pieces {
      if not may_be_gap(region.block, piece.block, bounds) { continue }
      found.push(Lattice.of(piece.block, sieve) else continue)
    }
  }

  found
}

// Whether the block is a slice of the region that may become a gap. `bounds` has all that's taken.
fn may_be_gap<n>(region: Block<n>, block: Block<n>, bounds: Block<n>) -> Bool {
  axis = region.sliced_axis(block) else return false

  // A block that grows at both ends would otherwise wrap each piece in the next, and finding a cell
  // tries every piece whose bounds have it.
  side = region.sides[axis]
  is_past_both_ends = side.first < bounds.sides[axis].first and bounds.sides[axis].last < side.last
  not (is_past_both_ends and region.contains(block))
}

// Leaves out each piece that's a slice of what the ones before it have left.
fn without_pieces<n>(region: Lattice<n>, pieces: [Lattice<n>]) -> Lattice<n>? {
  require n > 0
  claim every cell: [Int; n] { is_narrowed(region, result, cell, any_has(pieces, cell)) }

  // Changing an axis copies its gaps, so a run of slices on one axis is left out at once.
  var rest = copy region, run_axis: Size = 0, run = List<Range>()
  for piece in pieces {
    invariant every cell: [Int; n] { is_narrowed(region, rest, cell, any_has(pieces, cell)) }
    invariant every cell: [Int; n] {
      if rest.has(cell) and range.covers(run, cell[run_axis]) { any_has(pieces, cell) }
    }

    if piece.shared_cell(rest) is none { continue }
    var sliced = rest.sliced_axis(piece)
    if sliced != run_axis and not run.is_empty() {
      rest = try rest.without(run_axis, replace(edit run, []))
      sliced = rest.sliced_axis(piece)
    }

    run_axis = sliced else continue
    run.append(piece.values(run_axis, rest.block.sides[run_axis]))
  }

  rest.without(run_axis, run)
}

// Returns the parts of the region that the oldest broken slices take, as long as those are of one
// axis. A broken slice is some pieces that share a stretch of an axis, and together go right
// through the region, as a filled slice does that had to go around something.
pub fn broken_slices<n>(region: Lattice<n>, taken: [Patch<n>]) -> List<Lattice<n>> {
  var found = List<Lattice<n>>(), first_axis: Size? = none
  for layer in layers(region.block, taken) {
    if region.block.contains(layer) { continue }
    axis = region.block.sliced_axis(layer) else continue
    if first_axis is some(first) and first != axis {
      // Later slices may cross this one, unless they're all in one patch, as tiles are.
      if taken.size > 1 { break } else { continue }
    }

    first_axis = axis
    found.push(region.within(layer) else continue)
  }

  found
}

// Returns the bounds of each group of pieces that take the same stretch of an axis, oldest first.
fn layers<n>(region: Block<n>, taken: [Patch<n>]) -> List<Block<n>> {
  var found = Map<(Size, Range), Block<n>>()
  for patch in taken {
    for piece in patch.pieces {
      for axis, side in piece.block.sides {
        if side.contains(region.sides[axis]) { continue }
        edit layer = found.get_or_insert((axis, side), piece.block)
        layer = layer.joined(piece.block)
      }
    }
  }

  found.values()
}

// Blocks that are slices of different axes would be cut into tiles where they cross. This groups
// them by their axis, with the other blocks last, so that each group can be gaps in the next.
pub fn uncrossed<n>(blocks: [Block<n>]) -> List<List<Block<n>>> {
  claim every cell: [Int; n] {
    covers(blocks, cell) == any group in result { covers(group, cell) }
  }

  bounds = bounds_of(blocks) else return []
  if blocks.any(block => block.contains(bounds)) { return [copy blocks] }
  var groups = List.filled(n + 1, List<Block<n>>())
  for block in blocks { groups[bounds.sliced_axis(block) else n].push(block) }
  if groups[..n].count(group => not group.is_empty()) > 1 { groups } else { [copy blocks] }
}

// An excluded block that may have been a slice on this axis, until the grid grew past its ends.
pub data FormerSlice<n> { block: Block<n>, axis: Size }

// A slice covered all that the grid reached at the time, so it's still one of the oldest piece.
pub fn former_slices<n>(oldest: Block<n>, excluded: [Block<n>]) -> List<FormerSlice<n>> {
  excluded.filter_map(block => FormerSlice { block, axis: try oldest.sliced_axis(block) })
}

// Returns a cut where some of them end, which brings them nearer to being slices again. Returns
// none if they're all of one axis, since those don't cross.
pub fn cut_at_ends<n>(region: Block<n>, slices: [FormerSlice<n>]) -> RegionCut? {
  claim if result is some(cut) { cut.splits(region) }

  first = try slices.first()
  if slices.all(slice => slice.axis == first.axis) { return none }

  // Each is widened to the whole of its own axis, so that just its ends are left as edges.
  var widened = List<Block<n>>()
  for slice in slices {
    var block = copy slice.block
    for axis, side in region.sides {
      if axis == slice.axis { block.sides[axis] = side }
    }

    if block.overlaps(region) { widened.push(block) }
  }

  choose_cut(region, widened)
}

// The rest hasn't gained the cell, and has only lost it if it's unwanted.
pub spec fn is_narrowed<n>(
  region: Lattice<n>,
  rest: Lattice<n>?,
  cell: [Int; n],
  is_unwanted: Bool,
) -> Bool {
  if rest is some(left) and left.has(cell) {
    region.has(cell)
  } else {
    is_unwanted or not region.has(cell)
  }
}
