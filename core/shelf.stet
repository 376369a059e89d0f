// Keeps one copy of each tree of gaps and of each of its subtrees, so that naming the same slices
// in many calls costs memory only once, even if each call reaches different ones. Comparing a copy
// with itself is also quick, however long it is.

import ./gap_tree { GapTree }
import ./lattice { Lattice, Sieve }

// The trees are listed by their digests. Of two that have the same one, the later is kept.
pub type Shelf { known: Map<u64, Frozen<GapTree>> }

pub fn Shelf.new() -> Shelf { Shelf { known: Map() } }

// Returns the same lattices, made of the shelf's copies.
pub fn Shelf.share<n>(edit self, lattices: [Lattice<n>]) -> List<Lattice<n>> {
  claim result == lattices

  var shared = List<Lattice<n>>()
  for at, lattice in lattices {
    invariant shared == lattices[..at]

    is_same_as_last = at > 0 and lattice.sieve == lattices[at - 1].sieve
    sieve = if is_same_as_last { shared[at - 1].sieve } else { @share_sieve(lattice.sieve) }
    shared.push(lattice.with_copy_of_sieve(sieve))
  }

  shared
}

fn Shelf.share_sieve<n>(edit self, sieve: Sieve<n>) -> Sieve<n> {
  claim result == sieve

  var axes = copy sieve.axes.value
  for axis, gaps in sieve.axes { axes[axis] = @share_gaps(gaps) }
  Sieve { axes: Frozen.of(axes) }
}

pub fn Shelf.share_gaps(edit self, gaps: Frozen<GapTree>) -> Frozen<GapTree> {
  claim result == gaps
  decreases gaps.size

  if @known.get(gaps.digest) is some(known) and known == gaps { return known }
  shared = if gaps.halves() is some((low, high)) {
    Frozen.of(gaps.with_copies_of_halves(@share_gaps(low), @share_gaps(high)))
  } else {
    gaps
  }

  @known[gaps.digest] = shared
  shared
}
