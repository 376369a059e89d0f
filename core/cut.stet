// Chooses where to cut a region in two. Any edge of a block would give the right cells, but the
// choice decides how many pieces they're kept in. A block that a cut goes through has to be cut out
// on both sides, so slicing it once on each axis would multiply its cost by 2^n.

import ./block { Block, bounds_of }
import ./range { Range }

// A cut just below the coordinate `at`, with the numbers of blocks that reach each side of it.
pub data RegionCut { axis: Size, at: Int, below: Size, above: Size }

// Returns a cut along the edge of a block, or none if no block has an edge inside the region.
pub fn choose_cut<n>(region: Block<n>, blocks: [Block<n>]) -> RegionCut? {
  proved require every block in blocks { block.overlaps(region) }
  claim if result is some(cut) {
    cut.splits(region)
  } else {
    every block in blocks { block.contains(region) }
  }

  // A margin goes first, since it's one piece now and any other cut would divide it.
  margin_cut(region, blocks) else cheapest_cut(region, blocks)
}

// Returns a cut that takes off a margin which none of the blocks reach, if there is one.
pub fn margin_cut<n>(region: Block<n>, blocks: [Block<n>]) -> RegionCut? {
  proved require every block in blocks { block.overlaps(region) }
  claim if result is some(cut) { cut.splits(region) }

  bounds = try bounds_of(blocks)
  for axis, span in region.sides {
    Range { first, last } = bounds.sides[axis]
    if first > span.first {
      return RegionCut { axis, at: first, below: 0, above: blocks.size }
    }

    if last < span.last {
      return RegionCut { axis, at: last + 1, below: blocks.size, above: 0 }
    }
  }

  none
}

fn cheapest_cut<n>(region: Block<n>, blocks: [Block<n>]) -> RegionCut? {
  proved require every block in blocks { block.overlaps(region) }
  claim if result is some(cut) {
    cut.splits(region)
  } else {
    every block in blocks { block.contains(region) }
  }

  var best: RegionCut? = none
  for axis in 0..n {
    invariant if best is some(cut) {
      cut.splits(region)
    } else {
      every block in blocks {
        every done in 0..axis { spans(block, region, done) }
      }
    }

    cut = cheapest_on_axis(region, blocks, axis) else continue
    if cut.is_clean(blocks.size) and cut.is_even() { return cut }  // No other axis can do better.
    best = cheaper(best, cut)
  }

  best
}

// Where a block begins, or else the coordinate that's just past its end.
data Edge { at: Int, is_end: Bool }

// Only tries the cuts that slice no block, and those at the central half of the edges. Any other
// could leave nearly all of the work on both of its sides.
fn cheapest_on_axis<n>(region: Block<n>, blocks: [Block<n>], axis: Size) -> RegionCut? {
  require axis < n
  proved require every block in blocks { block.overlaps(region) }
  claim if result is some(cut) {
    cut.splits(region)
  } else {
    every block in blocks { spans(block, region, axis) }
  }

  edges = edges_inside(region, blocks, axis)
  var below = blocks.count(block => block.sides[axis].first <= region.sides[axis].first)
  var above = blocks.size
  var best: RegionCut? = none
  for rank, edge in edges {
    invariant if best is some(cut) { cut.splits(region) } else { rank <= edges.size / 2 }

    // Where edges coincide, the counts are too high until the last of their ends.
    if edge.is_end { above -= 1 }
    cut = RegionCut { axis, at: edge.at, below, above }
    if not edge.is_end { below += 1 }

    is_central = edges.size / 4 <= rank <= 3 * edges.size / 4
    if is_central or cut.is_clean(blocks.size) { best = cheaper(best, cut) }
  }

  best
}

// Lists the edges in ascending order. Of those that coincide, the ends come first.
fn edges_inside<n>(region: Block<n>, blocks: [Block<n>], axis: Size) -> List<Edge> {
  require axis < n
  proved require every block in blocks { block.overlaps(region) }
  claim every edge in result {
    region.sides[axis].first < edge.at <= region.sides[axis].last
  }

  claim result.count(edge => edge.is_end) <= blocks.size
  claim if result.is_empty() {
    every block in blocks { spans(block, region, axis) }
  }

  span = region.sides[axis]
  var edges = List<Edge>()
  for block in blocks {
    last = block.sides[axis].last
    if last < span.last { edges.push(Edge { at: last + 1, is_end: true }) }
  }

  for block in blocks {
    first = block.sides[axis].first
    if first > span.first { edges.push(Edge { at: first, is_end: false }) }
  }

  edges.sort_by_int(edge => edge.at)
  edges
}

fn cheaper(best: RegionCut?, cut: RegionCut) -> RegionCut {
  claim result == cut or best == result

  if best is some(other) and other.cost() <= cut.cost() { other } else { cut }
}

// This is least for a cut that's clean and even.
fn RegionCut.cost(self) -> i128 { i128(@below) * @below + i128(@above) * @above }

// Whether the cut slices none of the blocks.
pub fn RegionCut.is_clean(self, block_count: Size) -> Bool { @below + @above == block_count }

fn RegionCut.is_even(self) -> Bool { (@below - @above).abs() <= 1 }

pub spec fn RegionCut.splits<n>(self, region: Block<n>) -> Bool {
  @axis < n and region.sides[@axis].first < @at <= region.sides[@axis].last
}

spec fn spans<n>(block: Block<n>, region: Block<n>, axis: Int) -> Bool {
  0 <= axis < n and block.sides[axis].contains(region.sides[axis])
}
