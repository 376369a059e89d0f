// The form in which a grid's pieces are saved. It lists an axis's gaps once, however many pieces
// have them, and a long list refers to the runs that it has in common with earlier ones.
// saves/README.md has the whole form, and says what may change here.

import ./block { Block }
import ./gap_tree { GapTree }
import ./lattice { Lattice, Sieve }
import ./range { Range }
import ./shelf { Shelf }
import ./splices { Place, Splice, are_places, spell, splice, unsplice }

// Without `gaps`, a piece has those of the one before it, and the first piece has none. So a list
// of blocks, which is what the first version saved, reads as pieces with no gaps. A new `version`
// wouldn't do, since a caller's own type only records versions if it says `is_saved`.
pub data SavedPiece<n> { sides: [Range; n], gaps: [SavedGaps; n]? = none }

// `as_in` has the position of an earlier piece with the same gaps on this axis.
pub type SavedGaps = listed(List<Range>) | as_in(Size) | divider | spliced(List<Splice>)

// Comes between the sections of a grid that has exclusions. Versions that don't know those refuse
// it, so they can't deal what's excluded.
pub fn SavedPiece.divider<n>() -> SavedPiece<n> {
  SavedPiece { sides: [Range { first: 0, last: 0 }; n], gaps: [SavedGaps.divider; n] }
}

pub fn pack<n>(lattices: [Lattice<n>]) -> List<SavedPiece<n>> {
  claim is_packed(lattices, result)

  var saved = List<SavedPiece<n>>(), previous = Sieve<n>.open()
  var first_uses = Map<(Size, u64), Size>(), places = [Map<Range, Place>(); n]
  for at, lattice in lattices {
    invariant saved.size == at and every i in 0..at { is_packed_at(lattices, i, saved[i]) }
    invariant if at == 0 { previous.is_open() } else { previous == lattices[at - 1].sieve }
    invariant every axis, seen in places { are_places(seen, axis, lattices[..at]) }

    if lattice.sieve == previous {
      saved.push(SavedPiece { sides: lattice.block.sides })
      continue
    }

    var gaps = [SavedGaps.as_in(0); n]
    for axis, own in lattice.sieve.axes {
      invariant every done in 0..axis {
        is_packed_axis(lattice.sieve, done, lattices[..at], gaps[done])
      }

      first_use = first_uses.get_or_insert((axis, own.digest), at)
      gaps[axis] = if first_use < at and lattices[first_use].sieve.axes[axis] == own {
        :as_in(first_use)
      } else {
        pack_new_gaps(lattices[..at + 1], axis, edit places[axis])
      }
    }

    saved.push(SavedPiece { sides: lattice.block.sides, gaps })
    previous = lattice.sieve
  }

  saved
}

// Packs the gaps that the last piece has on the axis. Short lists are saved as they always were.
fn pack_new_gaps<n>(pieces: [Lattice<n>], axis: Size, edit places: Map<Range, Place>) -> SavedGaps {
  require axis < n, pieces.size > 0
  proved require are_places(places, axis, pieces)
  claim are_places(places, axis, pieces)
  claim is_packed_axis(pieces[pieces.size - 1].sieve, axis, pieces[..pieces.size - 1], result)

  gaps = pieces[pieces.size - 1].sieve.axes[axis]
  if gaps.is_long() {
    splices = splice(pieces, axis, edit places)
    if 2 * splices.size < gaps.size { return :spliced(splices) }
  }

  :listed(gaps.ranges())
}

// Undoes `pack`. Returns none for a piece that it couldn't have written.
pub fn unpack<n>(saved: [SavedPiece<n>]) -> List<Lattice<n>>? {
  claim every original: List<Lattice<n>> {
    if is_packed(original, saved) { result == original }
  }

  // Each list is shared as soon as it's read, since together they may not fit in memory.
  var lattices = List<Lattice<n>>(), sieve = Sieve<n>.open(), shelf = Shelf()
  for at, piece in saved {
    invariant lattices.size == at
    invariant if at == 0 { sieve.is_open() } else { sieve == lattices[at - 1].sieve }
    invariant every original: List<Lattice<n>> {
      if is_packed(original, saved) {
        every i in 0..at { lattices[i] == original[i] }
      }
    }

    if piece.gaps is some(gaps) { sieve = try unpack_sieve(gaps, lattices, edit shelf) }
    lattice = try Lattice.of(Block { sides: piece.sides }, sieve)
    if lattice.block.sides != piece.sides { return none }
    lattices.push(lattice)
  }

  lattices
}

fn unpack_sieve<n>(saved: [SavedGaps; n], earlier: [Lattice<n>], edit shelf: Shelf) -> Sieve<n>? {
  claim every original: Sieve<n> {
    if are_packed_axes(original, earlier, saved) { result == original }
  }

  var axes = copy Sieve<n>.open().axes.value
  for axis, gaps in saved {
    axes[axis] = match gaps {
      :listed(ranges) => try shelved(ranges, edit shelf)
      :spliced(splices) => try shelved(try unsplice(splices, axis, earlier), edit shelf)
      :as_in(at) => (try earlier.get(at)).sieve.axes[axis]
      :divider => return none
    }
  }

  Sieve { axes: Frozen.of(axes) }
}

fn shelved(ranges: [Range], edit shelf: Shelf) -> Frozen<GapTree>? {
  shelf.share_gaps(Frozen.of(try GapTree.from_ranges(ranges)))
}

pub spec fn is_packed<n>(lattices: [Lattice<n>], saved: [SavedPiece<n>]) -> Bool {
  saved.size == lattices.size and every at, piece in saved { is_packed_at(lattices, at, piece) }
}

spec fn is_packed_at<n>(lattices: [Lattice<n>], at: Int, piece: SavedPiece<n>) -> Bool {
  if not (0 <= at < lattices.size) { return false }
  sieve = lattices[at].sieve
  piece.sides == lattices[at].block.sides and match piece.gaps {
    some(gaps) => are_packed_axes(sieve, lattices[..at], gaps)
    none => if at == 0 { sieve.is_open() } else { sieve == lattices[at - 1].sieve }
  }
}

spec fn are_packed_axes<n>(sieve: Sieve<n>, earlier: [Lattice<n>], saved: [SavedGaps; n]) -> Bool {
  every axis, gaps in saved { is_packed_axis(sieve, axis, earlier, gaps) }
}

spec fn is_packed_axis<n>(
  sieve: Sieve<n>,
  axis: Int,
  earlier: [Lattice<n>],
  saved: SavedGaps,
) -> Bool {
  0 <= axis < n and match saved {
    :listed(ranges) => sieve.axes[axis].list() == ranges
    :spliced(splices) => spell(splices, axis, earlier, sieve.axes[axis].list())
    :as_in(at) => at < earlier.size and earlier[at].sieve.axes[axis] == sieve.axes[axis]
    :divider => false
  }
}
