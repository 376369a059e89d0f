// Generated blocks in a world that's small enough to list.

import /core/block { Block }
import /core/range { Range }

pub type Coordinate = Int where -2 <= it <= 2

// Two opposite corners of a block.
pub data Corners { a: [Coordinate; 3], b: [Coordinate; 3] }

pub fn to_blocks(all: [Corners]) -> List<Block<3>> {
  all.map(Corners { a, b } => Block([side(a[0], b[0]), side(a[1], b[1]), side(a[2], b[2])]))
}

fn side(a: Int, b: Int) -> Range { Range(min(a, b), max(a, b)) }

pub fn is_in_any(all: [Corners], cell: [Int; 3]) -> Bool {
  all.any(Corners { a, b } => {
    [0, 1, 2].all(axis => a[axis] <= cell[axis] <= b[axis] or b[axis] <= cell[axis] <= a[axis])
  })
}

pub const all_cells: List<[Int; 3]> =
  List.filled_by(125, i => [i / 25 - 2, i / 5 % 5 - 2, i % 5 - 2])
