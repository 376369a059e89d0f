// Keeps one copy of each list of gaps, so that naming the same slices in many calls costs memory
// only once. Comparing a copy with itself is also quick, however long it is.

import ./gaps { Gaps }
import ./lattice { Lattice, Sieve }

pub type Shelf { known: Set<Frozen<Gaps>> }

pub fn Shelf.new() -> Shelf { Shelf { known: Set() } }

// Returns the same lattices, made of the shelf's copies.
pub fn Shelf.share<n>(edit self, lattices: [Lattice<n>]) -> List<Lattice<n>> {
  claim result == lattices

  var shared = List<Lattice<n>>()
  for at, lattice in lattices {
    invariant shared == lattices[..at]

    is_same_as_last = at > 0 and lattice.sieve == lattices[at - 1].sieve
    sieve = if is_same_as_last { shared[at - 1].sieve } else { @share_sieve(lattice.sieve) }
    shared.push(lattice.with_copy_of_sieve(sieve))
  }

  shared
}

fn Shelf.share_sieve<n>(edit self, sieve: Sieve<n>) -> Sieve<n> {
  claim result == sieve

  var axes = copy sieve.axes.value
  for axis, gaps in sieve.axes {
    if @known.position(gaps) is some(at) {
      axes[axis] = @known.key_at(at)
    } else {
      @known.add(gaps)
    }
  }

  Sieve { axes: Frozen.of(axes) }
}
