// Saves a long list of gaps as runs of those that earlier pieces have, so that rows of different
// widths don't each list nearly the same ones.

import ./gaps { are_separate }
import ./lattice { Lattice }
import ./range { Range }

// One gap, or `count` of those that an earlier piece has on the same axis, from its gap `start` on.
pub type Splice = gap(Range) | run(piece: Size, start: Size, count: Size)

// A piece that has a gap, and the position of the gap in its list.
pub data Place { piece: Size, position: Size }

// Lists the gaps that the last piece has on the axis. `places` has where each gap of that axis was
// seen last, so a run is only broken where a list since then has begun, ended or differed.
pub fn splice<n>(pieces: [Lattice<n>], axis: Size, edit places: Map<Range, Place>) -> List<Splice> {
  require axis < n, pieces.size > 0
  proved require are_places(places, axis, pieces)
  claim are_places(places, axis, pieces)
  claim spell(result, axis, pieces[..pieces.size - 1], pieces[pieces.size - 1].gaps(axis))

  piece = pieces.size - 1
  ranges = pieces[piece].sieve.axes[axis].ranges()
  var splices = List<Splice>()
  for position, range in ranges {
    invariant are_places(places, axis, pieces)
    invariant spell(splices, axis, pieces[..piece], ranges[..position])

    here = Place { piece, position }
    seen = replace(edit places.get_or_insert(range, here), here)
    if seen.piece == piece {
      splices.push(:gap(range))
    } else if splices.last() is some(:run(source, start, count))
        and source == seen.piece
        and start + count == seen.position {
      splices[splices.size - 1] = :run(source, start, count + 1)
    } else {
      splices.push(:run(seen.piece, seen.position, 1))
    }
  }

  splices
}

// Undoes `splice`. Returns none if a run isn't there, or doesn't come after the gaps before it.
pub fn unsplice<n>(splices: [Splice], axis: Size, earlier: [Lattice<n>]) -> List<Range>? {
  require axis < n
  claim every original: List<Range> {
    if spell(splices, axis, earlier, original) and are_separate(original) { result == original }
  }

  var ranges = List<Range>()
  for splice in splices {
    seam = ranges.size
    match splice {
      :gap(range) => ranges.push(range)
      :run(piece, start, count) => {
        gaps = (try earlier.get(piece)).sieve.axes[axis]
        if start + count > gaps.size { return none }
        gaps.gather(start, start + count, edit ranges)
      }
    }

    // Otherwise a small save could fill the memory, by naming one long run many times.
    if 0 < seam < ranges.size and ranges[seam - 1].last >= ranges[seam].first { return none }
  }

  ranges
}

// Whether the splices stand for just these ranges.
pub spec fn spell<n>(splices: [Splice], axis: Int, earlier: [Lattice<n>], ranges: [Range]) -> Bool {
  every splice in splices { splice.is_there(axis, earlier) }
    and splices.flat_map(splice => splice.ranges(axis, earlier)) == ranges
}

spec fn Splice.is_there<n>(self, axis: Int, earlier: [Lattice<n>]) -> Bool {
  :run(piece, start, count) = self else return true
  piece < earlier.size and start + count <= earlier[piece].gaps(axis).size
}

spec fn Splice.ranges<n>(self, axis: Int, earlier: [Lattice<n>]) -> [Range] {
  if not @is_there(axis, earlier) { return [] }
  match self {
    :gap(range) => [range]
    :run(piece, start, count) => earlier[piece].gaps(axis)[start..start + count]
  }
}

pub spec fn are_places<n>(places: Map<Range, Place>, axis: Int, pieces: [Lattice<n>]) -> Bool {
  every range, place in places {
    place.piece < pieces.size and pieces[place.piece].gaps(axis).get(place.position) == range
  }
}
