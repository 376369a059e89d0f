// Takes the outer holes off a region, where they wrap each other as the pieces of a grown block do.
//
// Any cut through such holes would cross most of them, and a clean one only takes off one or two.
// But a hole that makes up a whole face has the region's lowest or highest corner, so each is found
// by that, without going through the rest.

import ./block { Block, covers }
import ./lattice { Lattice, Sieve }
import ./range { Range }

// Cuts go through all of the holes for each one that they take off. For this many layers that's
// still little work, and not worth listing the holes by their corners.
const few_layers = 4

// Returns what's left once no hole makes up a face of it, or none if nothing is. If that would only
// take off one layer, which cuts do as quickly, it returns the region. The sieve's gaps count as
// holes too, since one may lie between two faces.
pub fn peel<n>(region: Block<n>, holes: [Block<n>], sieve: Sieve<n>) -> Block<n>? {
  claim if result is some(core) { region.contains(core) }
  claim every cell: [Int; n] {
    if region.has(cell) and sieve.passes(cell) and not covers(holes, cell) {
      result is some(core) and core.has(cell)
    }
  }

  layer = 2 * n  // A block has this many faces.
  var core = try Lattice.of(region, sieve)
  if holes.size <= few_layers * layer
      or not holes.any(hole => face_axis(core.block, hole) is not none) {
    return region
  }

  faces = core.clip(holes)
  var by_corner = Map<[Int; n], Size>(), by_far_corner = Map<[Int; n], Size>()
  for at, face in faces {
    invariant every _, known in by_corner { known < at }
    invariant every _, known in by_far_corner { known < at }

    by_corner[face.corner()] = at
    by_far_corner[face.far_corner()] = at
  }

  for count in 0..faces.size {
    invariant region.contains(core.block)
    invariant every cell: [Int; n] {
      if region.has(cell) and sieve.passes(cell) and not covers(faces, cell) { core.has(cell) }
    }

    lowest = by_corner.get(core.block.corner())
    highest = by_far_corner.get(core.block.far_corner())
    if lowest is some(at) and face_axis(core.block, faces[at]) is some(axis) {
      core = try without_face(core, faces[at], axis)
    } else if highest is some(at) and face_axis(core.block, faces[at]) is some(axis) {
      core = try without_face(core, faces[at], axis)
    } else if count <= layer {
      return region
    } else {
      break
    }
  }

  core.block
}

// If the hole makes up a whole face of the block, returns the axis that it's at an end of.
fn face_axis<n>(block: Block<n>, hole: Block<n>) -> Size? {
  claim if result is some(axis) { is_face(block, hole, axis) }

  axis = try block.sliced_axis(hole)
  Range { first, last } = block.sides[axis]
  if hole.sides[axis].has(first) or hole.sides[axis].has(last) { axis } else { none }
}

fn without_face<n>(lattice: Lattice<n>, face: Block<n>, axis: Size) -> Lattice<n>? {
  proved require is_face(lattice.block, face, axis)
  claim if result is some(rest) { lattice.block.contains(rest.block) }
  claim every cell: [Int; n] {
    if lattice.has(cell) and not face.has(cell) { result is some(rest) and rest.has(cell) }
  }

  side = lattice.block.sides[axis]
  taken = face.sides[axis]
  if taken.contains(side) { return none }
  if taken.has(side.first) {
    lattice.within(lattice.block.split(axis, taken.last + 1).1)
  } else {
    lattice.within(lattice.block.split(axis, taken.first).0)
  }
}

spec fn is_face<n>(block: Block<n>, hole: Block<n>, axis: Int) -> Bool {
  0 <= axis < n
    and (hole.sides[axis].has(block.sides[axis].first)
      or hole.sides[axis].has(block.sides[axis].last))
    and every other, side in block.sides { other == axis or hole.sides[other].contains(side) }
}
