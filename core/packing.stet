// The form in which a grid's pieces are saved. It lists an axis's gaps once, however many pieces
// have them.

import ./block { Block }
import ./gaps { Gaps }
import ./lattice { Lattice, Sieve }
import ./range { Range }

// Without `gaps`, a piece has those of the one before it, and the first piece has none. So a list
// of blocks, which is what the first version saved, reads as pieces with no gaps. A new `version`
// wouldn't do, since a caller's own type only records versions if it says `is_saved`.
pub data SavedPiece<n> { sides: [Range; n], gaps: [SavedGaps; n]? = none }

// `as_in` has the position of an earlier piece with the same gaps on this axis.
pub type SavedGaps = listed(List<Range>) | as_in(Size)

pub fn pack<n>(lattices: [Lattice<n>]) -> List<SavedPiece<n>> {
  claim is_packed(lattices, result)

  var saved = List<SavedPiece<n>>(), previous = Sieve<n>.open()
  var first_uses = Map<(Size, Frozen<Gaps>), Size>()
  for at, lattice in lattices {
    if lattice.sieve == previous {
      saved.push(SavedPiece { sides: lattice.block.sides })
      continue
    }

    var gaps = [SavedGaps.as_in(0); n]
    for axis, own in lattice.sieve.axes {
      first_use = first_uses.get_or_insert((axis, own), at)
      gaps[axis] = if first_use < at { :as_in(first_use) } else { :listed(own.ranges()) }
    }

    saved.push(SavedPiece { sides: lattice.block.sides, gaps })
    previous = lattice.sieve
  }

  saved
}

// Undoes `pack`. Returns none for a piece that it couldn't have written.
pub fn unpack<n>(saved: [SavedPiece<n>]) -> List<Lattice<n>>? {
  claim every original: List<Lattice<n>> {
    if is_packed(original, saved) { result == original }
  }

  var lattices = List<Lattice<n>>(), sieve = Sieve<n>.open()
  for piece in saved {
    if piece.gaps is some(gaps) { sieve = try unpack_sieve(gaps, lattices) }
    lattice = try Lattice.of(Block { sides: piece.sides }, sieve)
    if lattice.block.sides != piece.sides { return none }
    lattices.push(lattice)
  }

  lattices
}

fn unpack_sieve<n>(saved: [SavedGaps; n], earlier: [Lattice<n>]) -> Sieve<n>? {
  var axes = copy Sieve<n>.open().axes.value
  for axis, gaps in saved {
    axes[axis] = match gaps {
      :listed(ranges) => Frozen.of(try Gaps.from_ranges(ranges))
      :as_in(at) => (try earlier.get(at)).sieve.axes[axis]
    }
  }

  Sieve { axes: Frozen.of(axes) }
}

pub spec fn is_packed<n>(lattices: [Lattice<n>], saved: [SavedPiece<n>]) -> Bool {
  saved.size == lattices.size and every at, lattice in lattices {
    saved[at].sides == lattice.block.sides and match saved[at].gaps {
      some(gaps) => every axis, own in lattice.sieve.axes {
        match gaps[axis] {
          :listed(ranges) => own.is_listed_as(ranges)
          :as_in(earlier) => earlier < at and lattices[earlier].sieve.axes[axis] == own
        }
      }
      none => if at == 0 {
        every own in lattice.sieve.axes { own.is_listed_as([]) }
      } else {
        lattice.sieve == lattices[at - 1].sieve
      }
    }
  }
}
