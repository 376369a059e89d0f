// A patch is some blocks that share a sieve, as the pieces from one `add` often do. Comparing two
// sieves takes time by their gaps, so that's done once for a patch, and not for each of its blocks.

import ./block { Block, bounds_of, covers }
import ./gaps { Gaps }
import ./lattice { Lattice, Sieve, any_has }

// Stands for the cells of the blocks that pass the outline's sieve.
pub type Patch<n> { pub readonly outline: Lattice<n>, pub readonly blocks: List<Block<n>> }
  claim every cell: [Int; n] {
    if covers(@blocks, cell) and @outline.sieve.passes(cell) { @outline.has(cell) }
  }

// Joins each run of lattices that have the same sieve.
pub fn patches_of<n>(lattices: [Lattice<n>]) -> List<Patch<n>> {
  claim every cell: [Int; n] { any_holds(result, cell) == any_has(lattices, cell) }

  runs = lattices.chunks_by(lattice => lattice.sieve)
  runs.filter_map(run => Patch.of(run.map(lattice => lattice.block), run[0].sieve))
}

fn Patch.of<n>(take blocks: List<Block<n>>, sieve: Sieve<n>) -> Patch<n>? {
  claim every cell: [Int; n] {
    (result is some(patch) and patch.has(cell)) == (covers(old blocks, cell) and sieve.passes(cell))
  }

  Patch { outline: try Lattice.of(try bounds_of(blocks), sieve), blocks }
}

// Drops the blocks that miss the region, and returns none if what's left is sure to miss it too.
pub fn Patch.near<n>(self, region: Lattice<n>) -> Patch<n>? {
  claim if result is some(patch) { patch.outline.block.overlaps(region.block) }
  claim every cell: [Int; n] {
    if region.has(cell) { (result is some(patch) and patch.has(cell)) == @has(cell) }
  }

  patch = try Patch.of(@blocks.filter(block => region.meets(block)), @outline.sieve)
  if patch.outline.shared_cell(region) is none { none } else { patch }
}

// Whether the region has no cell in the patch's gaps, so that there it's as good as its blocks.
pub fn Patch.is_plain_in<n>(self, region: Lattice<n>) -> Bool {
  claim every cell: [Int; n] {
    if result and region.has(cell) { @has(cell) == covers(@blocks, cell) }
  }

  region.hides_gaps_of(@outline)
}

// Returns the outline without the coordinates that lie between the blocks.
pub fn Patch.shadow<n>(self) -> Lattice<n> {
  var shadow = copy @outline
  for axis, side in @outline.block.sides {
    between = Gaps(@blocks.map(block => block.sides[axis])).kept(side)
    if shadow.without(axis, between) is some(narrower) { shadow = narrower }
  }

  shadow
}

pub spec fn Patch.has<n>(self, cell: [Int; n]) -> Bool {
  covers(@blocks, cell) and @outline.sieve.passes(cell)
}

pub spec fn any_holds<n>(patches: [Patch<n>], cell: [Int; n]) -> Bool {
  any patch in patches { patch.has(cell) }
}
