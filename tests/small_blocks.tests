// Generated blocks in a world that's small enough to list.

import arrays
import /core/block { Block }
import /core/range { Range }

pub type Coordinate = Int where -2 <= it <= 2

// Two opposite corners of a block.
pub data Corners { a: [Coordinate; 3], b: [Coordinate; 3] }

pub fn to_blocks(all: [Corners]) -> List<Block<3>> {
  all.map(Corners { a, b } => {
    Block(arrays.filled_by<3, Range>(axis => Range(min(a[axis], b[axis]), max(a[axis], b[axis]))))
  })
}

pub fn is_in_any(all: [Corners], cell: [Int; 3]) -> Bool {
  all.any(Corners { a, b } => {
    [0, 1, 2].all(axis => a[axis] <= cell[axis] <= b[axis] or b[axis] <= cell[axis] <= a[axis])
  })
}

pub const all_cells: List<[Int; 3]> =
  List.filled_by(125, i => [i / 25 - 2, i / 5 % 5 - 2, i % 5 - 2])
