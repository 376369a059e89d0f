// Cuts holes out of blocks without listing their cells or their rows.

import sorted
import ./block { Block }
import ./range { Range }

// Returns blocks that don't overlap, and that together have just the cells that are in any of
// `wanted` and in none of `holes`.
pub fn carve<n>(wanted: [Block<n>], holes: [Block<n>]) -> List<Block<n>> {
  everywhere = Block { sides: [Range { first: Int.min_value(), last: Int.max_value() }; n] }
  var pieces = List<Block<n>>()
  carve_region(everywhere, wanted, holes, edit pieces)
  pieces
}

// Splits the region until each part is all in or all out.
fn carve_region<n>(
  region: Block<n>,
  all_wanted: [Block<n>],
  all_holes: [Block<n>],
  edit pieces: List<Block<n>>,
) {
  wanted: List<Block<n>> = if all_wanted.any(block => block.contains(region)) {
    [region]  // The other blocks' edges no longer matter here.
  } else {
    all_wanted.filter(block => block.overlaps(region))
  }

  if wanted.is_empty() or all_holes.any(hole => hole.contains(region)) { return }
  holes = all_holes.filter(hole => hole.overlaps(region))

  // With no edge inside the region, each block that overlaps it has all of it.
  (axis, at) = middle_edge(region, wanted + holes) else return pieces.push(region)
  (lower, upper) = region.split(axis, at)

  // allow(may-not-terminate): a split halves the edges on one axis, so the depth is at most about n
  // times the logarithm of the number of edges.
  carve_region(lower, wanted, holes, edit pieces)
  carve_region(upper, wanted, holes, edit pieces)
}

// Finds the axis on which the blocks have the most edges inside the region, and the median of
// those.
fn middle_edge<n>(region: Block<n>, blocks: [Block<n>]) -> (Size, Int)? {
  var best_axis: Size = 0, best_edges = List<Int>()
  for axis, span in region.sides {
    var edges = List<Int>()
    for block in blocks {
      side = block.sides[axis]
      if side.first > span.first { edges.push(side.first) }
      if side.last < span.last { edges.push(side.last + 1) }
    }

    if edges.size > best_edges.size { (best_axis, best_edges) = (axis, edges) }
  }

  if best_edges.is_empty() { return none }
  middle = best_edges.size / 2
  sorted.select_nth(edit best_edges, middle, (a, b) => a < b)
  (best_axis, best_edges[middle])
}
