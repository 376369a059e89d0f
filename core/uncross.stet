// Blocks of one add that are slices of different axes would be cut into tiles where they cross. So
// they're added an axis at a time, and each axis's blocks become gaps in the next one's.

import ./block { Block, bounds_of, covers }

// Groups the blocks by the axis that they slice, with the others last. If they don't slice several
// axes, there's just one group.
pub fn uncrossed<n>(blocks: [Block<n>]) -> List<List<Block<n>>> {
  claim every cell: [Int; n] {
    covers(blocks, cell) == any group in result { covers(group, cell) }
  }

  bounds = bounds_of(blocks) else return []
  if blocks.any(block => block.contains(bounds)) { return [copy blocks] }
  var groups = List.filled(n + 1, List<Block<n>>())
  for block in blocks { groups[bounds.sliced_axis(block) else n].push(block) }
  if groups[..n].count(group => not group.is_empty()) > 1 { groups } else { [copy blocks] }
}
