// A patch is some lattices that share a sieve, as the pieces from one `add` often do. Comparing two
// sieves takes time by their gaps, so that's done once for a patch, and not for each of its pieces.

import ./block { Block }
import ./gaps { Gaps }
import ./lattice { Lattice, any_has, times_in }
import ./range { Range }

pub type Patch<n> { pub readonly outline: Lattice<n>, pub readonly pieces: List<Lattice<n>> }
  claim every piece in @pieces { @outline.encloses(piece) }

// Joins each run of lattices that have the same sieve.
pub fn patches_of<n>(lattices: [Lattice<n>]) -> List<Patch<n>> {
  claim every cell: [Int; n] { any_holds(result, cell) == any_has(lattices, cell) }
  claim every cell: [Int; n] { times_held(result, cell) == times_in(lattices, cell) }

  var patches = List<Patch<n>>()
  for at, lattice in lattices {
    invariant every cell: [Int; n] { times_held(patches, cell) == times_in(lattices[..at], cell) }

    if edit patches.last() is some(patch) and patch.outline.sieve == lattice.sieve {
      patch.add(lattice)
    } else {
      patches.push(Patch { outline: lattice, pieces: [lattice] })
    }
  }

  patches
}

fn Patch.add<n>(edit self, piece: Lattice<n>) {
  proved require piece.sieve == @outline.sieve
  claim every cell: [Int; n] { @has(cell) == ((old self).has(cell) or piece.has(cell)) }
  claim @pieces == old @pieces + [piece]

  @outline = @outline.joined(piece)
  @pieces.push(piece)
}

// Drops the pieces whose bounds miss the region. Returns what's left as one patch, or as none if
// its outline misses the region too.
pub fn Patch.near<n>(self, region: Lattice<n>) -> List<Patch<n>> {
  claim every patch in result { patch.outline.block.overlaps(region.block) }
  claim every cell: [Int; n] {
    if region.has(cell) { any_holds(result, cell) == @has(cell) }
  }

  var near = patches_of(@pieces.filter(piece => region.meets(piece.block)))

  // These two steps make the proof much quicker.
  prove every cell: [Int; n] {
    if region.has(cell) { any_holds(near, cell) == @has(cell) }
  }

  prove every patch in near {
    every cell: [Int; n] {
      if patch.has(cell) { patch.outline.has(cell) }
    }
  }

  near.retain(patch => patch.outline.shared_cell(region) is not none)
  near
}

// Drops the gaps of the axis that none of the ranges reach. Returns what's left as one patch.
pub fn Patch.touching<n>(self, axis: Size, ranges: [Range]) -> List<Patch<n>> {
  require axis < n
  claim every cell: [Int; n] {
    if range.covers(ranges, cell[axis]) { any_holds(result, cell) == @has(cell) }
  }

  outline = @outline.touching(axis, ranges) else return []
  patches_of(@pieces.filter_map(piece => outline.within(piece.block)))
}

pub fn Patch.blocks<n>(self) -> List<Block<n>> { @pieces.map(piece => piece.block) }

// Whether the region has no cell in the patch's gaps, so that there it's as good as its blocks.
pub fn Patch.is_plain_in<n>(self, region: Lattice<n>) -> Bool {
  claim every piece in @pieces {
    every cell: [Int; n] {
      if result and region.has(cell) { piece.has(cell) == piece.block.has(cell) }
    }
  }

  region.hides_gaps_of(@outline)
}

// Returns the outline without the coordinates that lie between the pieces.
pub fn Patch.shadow<n>(self) -> Lattice<n> {
  var shadow = copy @outline
  for axis, side in @outline.block.sides {
    between = Gaps(@pieces.map(piece => piece.block.sides[axis])).free_in(side)
    if shadow.without(axis, between) is some(narrower) { shadow = narrower }
  }

  shadow
}

pub spec fn Patch.has<n>(self, cell: [Int; n]) -> Bool { any_has(@pieces, cell) }

pub spec fn any_holds<n>(patches: [Patch<n>], cell: [Int; n]) -> Bool {
  any patch in patches { patch.has(cell) }
}

// The number of these patches' pieces that have the cell.
pub spec fn times_held<n>(patches: [Patch<n>], cell: [Int; n]) -> Int {
  patches.sum(patch => times_in(patch.pieces, cell))
}
