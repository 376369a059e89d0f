// An excluded slice that ends where the grid did stops being a slice when the grid grows. Carving
// such blocks out would multiply them, so the new region is cut at their ends instead.

import ./block { Block }
import ./cut { RegionCut, choose_cut }

// A block that may have been a slice on this axis, until the grid grew past its ends.
pub data FormerSlice<n> { block: Block<n>, axis: Size }

// Picks out the likely ones. A slice covered all that the grid reached at the time, so it's still a
// slice of the oldest piece.
pub fn former_slices<n>(oldest: Block<n>, blocks: [Block<n>]) -> List<FormerSlice<n>> {
  blocks.filter_map(block => FormerSlice { block, axis: try oldest.sliced_axis(block) })
}

// Returns a cut where some of them end, which brings them nearer to being slices again. Returns
// none if they're all of one axis, since those don't cross.
pub fn cut_at_ends<n>(region: Block<n>, slices: [FormerSlice<n>]) -> RegionCut? {
  claim if result is some(cut) { cut.splits(region) }

  first = try slices.first()
  if slices.all(slice => slice.axis == first.axis) { return none }

  // Each is widened to the whole of its own axis, so that just its ends are left as edges.
  var widened = List<Block<n>>()
  for slice in slices {
    var block = copy slice.block
    for axis, side in region.sides {
      if axis == slice.axis { block.sides[axis] = side }
    }

    if block.overlaps(region) { widened.push(block) }
  }

  choose_cut(region, widened)
}
