// Cuts holes out of blocks without listing their cells or their rows.

import sorted
import ./block { Block, covers }
import ./range { Range }

// Returns blocks that don't overlap, and that together have just the cells that are in any of
// `wanted` and in none of `holes`.
pub fn carve<n>(wanted: [Block<n>], holes: [Block<n>]) -> List<Block<n>> {
  claim every cell: [Int; n] {
    times_in(result, cell) == Int(covers(wanted, cell) and not covers(holes, cell))
  }

  everywhere = Block { sides: [Range { first: Int.min_value(), last: Int.max_value() }; n] }
  var pieces = List<Block<n>>()
  carve_region(everywhere, wanted, holes, edit pieces)
  pieces
}

// Splits the region until each part is all in or all out.
fn carve_region<n>(
  region: Block<n>,
  all_wanted: [Block<n>],
  all_holes: [Block<n>],
  edit pieces: List<Block<n>>,
) {
  claim every cell: [Int; n] {
    times_in(pieces, cell) - times_in(old pieces, cell)
      == Int(region.has(cell) and covers(all_wanted, cell) and not covers(all_holes, cell))
  }

  wanted: List<Block<n>> = if all_wanted.any(block => block.contains(region)) {
    [region]  // The other blocks' edges no longer matter here.
  } else {
    all_wanted.filter(block => block.overlaps(region))
  }

  if wanted.is_empty() or all_holes.any(hole => hole.contains(region)) { return }
  holes = all_holes.filter(hole => hole.overlaps(region))

  // With no edge inside the region, each block that overlaps it has all of it.
  (axis, at) = middle_edge(region, wanted + holes) else return pieces.push(region)
  (lower, upper) = region.split(axis, at)

  // allow(may-not-terminate): a split halves the edges on one axis, so the depth is at most about n
  // times the logarithm of the number of edges.
  carve_region(lower, wanted, holes, edit pieces)
  carve_region(upper, wanted, holes, edit pieces)
}

// Finds the axis on which the blocks have the most edges inside the region, and the median of
// those.
fn middle_edge<n>(region: Block<n>, blocks: [Block<n>]) -> (Size, Int)? {
  proved require every block in blocks { block.overlaps(region) }
  claim if result is some((axis, at)) {
    axis < n and region.sides[axis].first < at <= region.sides[axis].last
  } else {
    every block in blocks { block.contains(region) }
  }

  var best_axis: Size = 0, best_edges = List<Int>()
  for axis, span in region.sides {
    invariant every edge in best_edges {
      best_axis < n and region.sides[best_axis].first < edge <= region.sides[best_axis].last
    }

    invariant if best_edges.is_empty() {
      every block in blocks {
        every done in 0..axis { spans(block, region, done) }
      }
    }

    var edges = List<Int>()
    for at, block in blocks {
      invariant every edge in edges { span.first < edge <= span.last }
      invariant if edges.is_empty() {
        every i in 0..at { spans(blocks[i], region, axis) }
      }

      side = block.sides[axis]
      if side.first > span.first { edges.push(side.first) }
      if side.last < span.last { edges.push(side.last + 1) }
    }

    if edges.size > best_edges.size { (best_axis, best_edges) = (axis, edges) }
  }

  if best_edges.is_empty() { return none }
  middle = best_edges.size / 2
  sorted.select_nth(edit best_edges, middle, (a, b) => a < b)
  (best_axis, best_edges[middle])
}

// The number of these blocks that have the cell.
pub spec fn times_in<n>(blocks: [Block<n>], cell: [Int; n]) -> Int {
  blocks.count(block => block.has(cell))
}

spec fn spans<n>(block: Block<n>, region: Block<n>, axis: Int) -> Bool {
  0 <= axis < n
    and block.sides[axis].first <= region.sides[axis].first
    and region.sides[axis].last <= block.sides[axis].last
}
