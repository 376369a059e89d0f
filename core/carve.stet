// Cuts holes out of blocks without listing their cells or their rows.

import ./block { Block, covers }
import ./cut { choose_cut, margin_cut }
import ./lattice { Lattice, Sieve }
import ./peel { peel }

// Returns blocks that don't overlap, and that together have just the cells that are in any of
// `wanted` and in none of `holes`. That only goes for the cells that pass the sieve.
pub fn carve<n>(
  wanted: [Block<n>],
  holes: [Block<n>],
  sieve: Sieve<n> = Sieve<n>.open(),
) -> List<Block<n>> {
  claim every cell: [Int; n] {
    if sieve.passes(cell) {
      times_in(result, cell) == Int(covers(wanted, cell) and not covers(holes, cell))
    }
  }

  var pieces = List<Block<n>>()
  carve_region(Lattice<n>.everywhere().block, wanted, holes, sieve, edit pieces)
  pieces
}

// Splits the region until each part is all in or all out.
fn carve_region<n>(
  whole: Block<n>,
  all_wanted: [Block<n>],
  all_holes: [Block<n>],
  sieve: Sieve<n>,
  edit pieces: List<Block<n>>,
) {
  claim every cell: [Int; n] {
    if sieve.passes(cell) {
      times_in(pieces, cell) - times_in(old pieces, cell)
        == Int(whole.has(cell) and covers(all_wanted, cell) and not covers(all_holes, cell))
    }
  }

  var region = copy whole
  var wanted = all_wanted.filter(block => block.overlaps(region))
  if wanted.is_empty() { return }
  var holes = all_holes.filter(hole => hole.overlaps(region))
  loop {
    invariant every block in wanted { block.overlaps(region) }
    invariant every hole in holes { hole.overlaps(region) }
    invariant every cell: [Int; n] {
      if sieve.passes(cell) {
        times_in(pieces, cell)
            - times_in(old pieces, cell)
            + Int(region.has(cell) and covers(wanted, cell) and not covers(holes, cell))
          == Int(whole.has(cell) and covers(all_wanted, cell) and not covers(all_holes, cell))
      }
    }

    if wanted.is_empty() or holes.any(hole => hole.contains(region)) { return }
    core = peel(region, holes, sieve) else return
    if core != region {
      region = core
      wanted.retain(block => block.overlaps(region))
      holes.retain(hole => hole.overlaps(region))
      continue
    }

    found = if wanted.any(block => block.contains(region)) {
      wanted = [region]  // The other blocks' edges no longer matter here.
      choose_cut(region, holes)
    } else {
      margin_cut(region, wanted) else choose_cut(region, (copy wanted) + (copy holes))
    }

    // With no edge inside the region, each block that overlaps it has all of it.
    cut = found else return pieces.push(region)
    (lower, upper) = region.split(cut.axis, cut.at)
    (lighter, heavier) = if cut.below <= cut.above { (lower, upper) } else { (upper, lower) }

    // A clean cut may take off just one block, so the heavier side is left to the loop.
    // allow(may-not-terminate): the lighter side has at most half of the blocks, or three quarters
    // of an axis's edges, so the depth is at most about n times the logarithm of their number.
    carve_region(lighter, wanted, holes, sieve, edit pieces)
    region = heavier
    wanted.retain(block => block.overlaps(region))
    holes.retain(hole => hole.overlaps(region))
  }
}

// The number of these blocks that have the cell.
pub spec fn times_in<n>(blocks: [Block<n>], cell: [Int; n]) -> Int {
  blocks.count(block => block.has(cell))
}
