// Takes some blocks' cells out of the lattices that a grid already has.
//
// A slice becomes a gap once for each patch, so that its pieces go on sharing one sieve, and aren't
// each compared with every slice that crosses them. Other blocks are carved out of the pieces.

import ./block { Block, covers }
import ./block_set { BlockSet }
import ./carve { carve }
import ./lattice { Lattice, any_has, push_lattices, times_in }
import ./patch { Patch, patches_of, times_held }
import ./shelf { Shelf }
import ./slices { without_holes }

// Returns the lattices without the cells that are in `unwanted`.
pub fn erase<n>(lattices: [Lattice<n>], unwanted: BlockSet<n>) -> List<Lattice<n>> {
  require n > 0
  claim every cell: [Int; n] {
    times_in(result, cell)
      == if covers(unwanted.blocks, cell) { 0 } else { times_in(lattices, cell) }
  }

  // Many patches may get the same gaps, so each copy is dropped as soon as it's made.
  var left = List<Lattice<n>>(), shelf = Shelf()
  patches = patches_of(lattices)
  for at, patch in patches {
    invariant every cell: [Int; n] {
      times_in(left, cell)
        == if covers(unwanted.blocks, cell) { 0 } else { times_held(patches[..at], cell) }
    }

    left.append(shelf.share(erase_in(patch, unwanted)))
  }

  left
}

fn erase_in<n>(patch: Patch<n>, unwanted: BlockSet<n>) -> List<Lattice<n>> {
  require n > 0
  claim every cell: [Int; n] {
    times_in(result, cell)
      == if covers(unwanted.blocks, cell) { 0 } else { times_in(patch.pieces, cell) }
  }

  var left = List<Lattice<n>>()
  blocks = patch.outline.clip(unwanted.near([patch.outline.block]))
  (outline, holes) = without_holes(patch.outline, blocks) else return left
  others = BlockSet.of(outline.clip(holes))
  for at, piece in patch.pieces {
    invariant every cell: [Int; n] {
      times_in(left, cell)
        == if covers(unwanted.blocks, cell) { 0 } else { times_in(patch.pieces[..at], cell) }
    }

    carve_out(outline.within(piece.block) else continue, others, edit left)
  }

  left
}

fn carve_out<n>(lattice: Lattice<n>, unwanted: BlockSet<n>, edit left: List<Lattice<n>>) {
  claim every cell: [Int; n] {
    times_in(left, cell) - times_in(old left, cell)
      == Int(lattice.has(cell) and not covers(unwanted.blocks, cell))
  }

  holes = lattice.clip(unwanted.near([lattice.block]))
  if holes.is_empty() { return left.push(lattice) }
  push_lattices(carve([lattice.block], holes, lattice.sieve), lattice.sieve, edit left)
}

// Whether there's anything to erase.
pub fn any_meets<n>(lattices: [Lattice<n>], unwanted: BlockSet<n>) -> Bool {
  require n > 0
  claim result == any cell: [Int; n] { any_has(lattices, cell) and covers(unwanted.blocks, cell) }

  patches_of(lattices).any(patch => patch_meets(patch, unwanted))
}

fn patch_meets<n>(patch: Patch<n>, unwanted: BlockSet<n>) -> Bool {
  require n > 0
  claim result == any cell: [Int; n] { patch.has(cell) and covers(unwanted.blocks, cell) }

  blocks = BlockSet.of(patch.outline.clip(unwanted.near([patch.outline.block])))
  for at, piece in patch.pieces {
    // No earlier piece meets them. Pruning this would drop `at` too, and the loop is frozen.
    invariant every cell: [Int; n] {
      every i in 0..at {
        not (patch.pieces[i].has(cell) and covers(unwanted.blocks, cell))
      }
    }

    if piece_meets(piece, blocks.near([piece.block])) { return true }
  }

  false
}

fn piece_meets<n>(piece: Lattice<n>, blocks: [Block<n>]) -> Bool {
  claim result == any cell: [Int; n] { piece.has(cell) and covers(blocks, cell) }

  for block in blocks {
    part = piece.within(block) else continue
    prove part.has(part.block.corner())
    return true
  }

  false
}
