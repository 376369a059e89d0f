// Takes some blocks' cells out of the lattices that a grid already has.
//
// A slice becomes a gap once for each patch, so that its pieces go on sharing one sieve, and aren't
// each compared with every slice that crosses them. Other blocks are carved out of the pieces.

import ./block { covers }
import ./block_set { BlockSet }
import ./carve
import ./lattice { Lattice, any_has, times_in }
import ./patch { Patch, patches_of }
import ./shelf { Shelf }
import ./slices { without_holes }

// Returns the lattices without the cells that are in `unwanted`.
pub fn erase<n>(lattices: [Lattice<n>], unwanted: BlockSet<n>) -> List<Lattice<n>> {
  require n > 0
  claim every cell: [Int; n] {
    times_in(result, cell)
      == if covers(unwanted.blocks, cell) { 0 } else { times_in(lattices, cell) }
  }

  // Many patches may get the same gaps, so each copy is dropped as soon as it's made.
  var kept = List<Lattice<n>>(), shelf = Shelf()
  for patch in patches_of(lattices) { kept.append(shelf.share(erase_in(patch, unwanted))) }
  kept
}

fn erase_in<n>(patch: Patch<n>, unwanted: BlockSet<n>) -> List<Lattice<n>> {
  require n > 0
  claim every cell: [Int; n] {
    times_in(result, cell)
      == if covers(unwanted.blocks, cell) { 0 } else { times_in(patch.pieces, cell) }
  }

  var kept = List<Lattice<n>>()
  blocks = patch.outline.clip(unwanted.near([patch.outline.block]))
  outline = without_holes(patch.outline, blocks) else return kept
  others = BlockSet.of(outline.clip(blocks))
  for piece in patch.pieces {
    carve_out(outline.within(piece.block) else continue, others, edit kept)
  }

  kept
}

fn carve_out<n>(lattice: Lattice<n>, unwanted: BlockSet<n>, edit kept: List<Lattice<n>>) {
  claim every cell: [Int; n] {
    times_in(kept, cell) - times_in(old kept, cell)
      == Int(lattice.has(cell) and not covers(unwanted.blocks, cell))
  }

  holes = lattice.clip(unwanted.near([lattice.block]))
  if holes.is_empty() { return kept.push(lattice) }
  for block in carve.carve([lattice.block], holes) {
    kept.push(Lattice.of(block, lattice.sieve) else continue)
  }
}

// Whether there's anything to erase.
pub fn any_meets<n>(lattices: [Lattice<n>], unwanted: BlockSet<n>) -> Bool {
  require n > 0
  claim result == any cell: [Int; n] { any_has(lattices, cell) and covers(unwanted.blocks, cell) }

  for patch in patches_of(lattices) {
    blocks = BlockSet.of(patch.outline.clip(unwanted.near([patch.outline.block])))
    for piece in patch.pieces {
      if blocks.near([piece.block]).any(block => piece.meets(block)) { return true }
    }
  }

  false
}
