// Rectangles in any number of dimensions.

import ./range { Range }
import ./shuffle { Count }

// The cells whose coordinate on each axis is in that axis's range.
pub data Block<n> { sides: [Range; n] }

pub fn Block.new<n>(sides: [Range; n]) -> Block<n> { Block { sides } }

// Returns the block that has just one cell.
pub fn Block.of_cell<n>(cell: [Int; n]) -> Block<n> {
  var sides = [Range { first: 0, last: 0 }; n]
  for axis, at in cell { sides[axis] = Range { first: at, last: at } }
  Block { sides }
}

// Returns the number of cells, or none if that's too many for a Count.
internal fn Block.size<n>(self) -> Count? {
  var size: i128 = 1
  for side in @sides { size = try size.checked_mul(side.size()) }
  size
}

// Counts the cells that come before this one, in the order where the last axis changes fastest.
internal fn Block.offset_of<n>(self, cell: [Int; n]) -> Count {
  require @contains(Block.of_cell(cell))

  var offset: Count = 0
  for axis, side in @sides {
    offset = offset * side.size() + (i128(cell[axis]) - side.first)
  }

  offset
}

// Undoes `offset_of`.
internal fn Block.cell_at<n>(self, offset: Count) -> [Int; n] {
  var cell = [0; n], rest = offset
  for axis, side in reverse @sides {
    cell[axis] = Int(rest % side.size() + side.first)
    rest /= side.size()
  }

  cell
}

internal fn Block.overlaps<n>(self, other: Block<n>) -> Bool {
  every axis, side in @sides {
    side.first <= other.sides[axis].last and other.sides[axis].first <= side.last
  }
}

internal fn Block.contains<n>(self, other: Block<n>) -> Bool {
  every axis, side in @sides {
    side.first <= other.sides[axis].first and other.sides[axis].last <= side.last
  }
}

// Returns the smallest block that contains both.
internal fn Block.joined<n>(self, other: Block<n>) -> Block<n> {
  var joined = copy self
  for axis, side in @sides {
    joined.sides[axis] = Range {
      first: min(side.first, other.sides[axis].first),
      last: max(side.last, other.sides[axis].last),
    }
  }

  joined
}

// Returns the cells whose coordinate on the axis is below `at`, and then the rest.
internal fn Block.split<n>(self, axis: Size, at: Int) -> (Block<n>, Block<n>) {
  require axis < n

  var lower = copy self, upper = copy self
  lower.sides[axis].last = at - 1
  upper.sides[axis].first = at
  (lower, upper)
}
