// Takes some blocks' cells out of the lattices that a grid already has.
//
// A slice becomes a gap once for each run of lattices that share a sieve, so that they go on
// sharing one. Other blocks are carved out of the lattices that they meet, which keep their sieve.

import ./block { covers }
import ./block_set { BlockSet }
import ./carve
import ./lattice { Lattice, any_has, times_in }
import ./overlap { are_apart, outline_runs }
import ./slices { without_holes }

// Returns lattices that don't overlap, and that have just the cells which aren't in `unwanted`.
pub fn erase<n>(lattices: [Lattice<n>], unwanted: BlockSet<n>) -> List<Lattice<n>> {
  proved require are_apart(lattices)
  claim every cell: [Int; n] {
    times_in(result, cell) == Int(any_has(lattices, cell) and not covers(unwanted.blocks, cell))
  }

  (outlines, runs) = outline_runs(lattices)
  narrowed = outlines.map(outline => {
    without_holes(outline, outline.clip(unwanted.near([outline.block])))
  })

  var kept = List<Lattice<n>>()
  for at, lattice in lattices {
    outline = narrowed[runs[at]] else continue
    carve_out(outline.within(lattice.block) else continue, unwanted, edit kept)
  }

  kept
}

fn carve_out<n>(take lattice: Lattice<n>, unwanted: BlockSet<n>, edit kept: List<Lattice<n>>) {
  holes = lattice.clip(unwanted.near([lattice.block]))
  if holes.is_empty() { return kept.push(lattice) }
  for block in carve.carve([lattice.block], holes) {
    kept.push(Lattice.of(block, lattice.sieve) else continue)
  }
}
