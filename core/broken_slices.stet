// A broken slice is some earlier pieces that share a stretch of an axis, and together go right
// through a region, as a filled slice does that had to go around something.

import ./block { Block }
import ./lattice { Lattice }
import ./patch { Patch }
import ./range { Range }

// Returns the parts of the region that the oldest broken slices take, as long as those are of one
// axis.
pub fn broken_slices<n>(region: Lattice<n>, taken: [Patch<n>]) -> List<Lattice<n>> {
  var found = List<Lattice<n>>(), first_axis: Size? = none
  for layer in layers(region.block, taken) {
    if region.block.contains(layer) { continue }
    axis = region.block.sliced_axis(layer) else continue
    if first_axis is some(first) and first != axis {
      // Later slices may cross this one, unless they're all in one patch, as tiles are.
      if taken.size > 1 { break } else { continue }
    }

    first_axis = axis
    found.push(region.within(layer) else continue)
  }

  found
}

// Returns the bounds of each group of pieces that take the same stretch of an axis, oldest first.
fn layers<n>(region: Block<n>, taken: [Patch<n>]) -> List<Block<n>> {
  var found = Map<(Size, Range), Block<n>>()
  for patch in taken {
    for piece in patch.pieces {
      for axis, side in piece.block.sides {
        if side.contains(region.sides[axis]) { continue }
        edit layer = found.get_or_insert((axis, side), piece.block)
        layer = layer.joined(piece.block)
      }
    }
  }

  found.values()
}
