// Rectangles in any number of dimensions.

part proofs/block

import ./range { Range }
import ./shuffle { Count }

// The cells whose coordinate on each axis is in that axis's range.
pub data Block<n> { sides: [Range; n] }

pub fn Block.new<n>(sides: [Range; n]) -> Block<n> {
  claim result.sides == sides

  Block { sides }
}

// Returns the block that has just one cell.
pub fn Block.of_cell<n>(cell: [Int; n]) -> Block<n> {
  claim every axis, side in result.sides { side.first == cell[axis] and side.last == cell[axis] }

  var sides = [Range { first: 0, last: 0 }; n]
  for axis, at in cell { sides[axis] = Range { first: at, last: at } }
  Block { sides }
}

// Returns the cell that's lowest on every axis.
internal fn Block.corner<n>(self) -> [Int; n] {
  claim every axis, side in @sides { result[axis] == side.first }

  var cell = [0; n]
  for axis, side in @sides { cell[axis] = side.first }
  cell
}

// Returns the cell that's highest on every axis.
internal fn Block.far_corner<n>(self) -> [Int; n] {
  var cell = [0; n]
  for axis, side in @sides { cell[axis] = side.last }
  cell
}

// Returns the number of cells, or none if that's too many for a Count.
internal fn Block.size<n>(self) -> Count? {
  claim if result is some(size) { size == @volume() } else { @volume() > i128.max_value() }

  var size: i128 = 1
  for axis, side in @sides {
    invariant size == volume_of(@sides, axis)

    proof volume_grows(@sides, axis + 1, n)

    size = try size.checked_mul(side.size())
  }

  size
}

// Counts the cells that come before this one, in the order where the last axis changes fastest.
internal fn Block.offset_of<n>(self, cell: [Int; n]) -> Count {
  proved require @has(cell) and @volume() <= i128.max_value()
  claim result == @offset(cell) and result < @volume()

  proof offset_fits(@sides, cell, n)
  var offset: Count = 0
  for axis, side in @sides {
    invariant offset == offset_in(@sides, cell, axis)

    proof offset_fits(@sides, cell, axis + 1)
    proof volume_grows(@sides, axis + 1, n)

    offset = offset * side.size() + (i128(cell[axis]) - side.first)
  }

  offset
}

// Undoes `offset_of`.
internal fn Block.cell_at<n>(self, offset: Count) -> [Int; n] {
  proved require offset < @volume()
  claim @has(result) and @offset(result) == offset

  var cell = [0; n], rest = offset
  for axis, side in reverse @sides {
    invariant rest == quotient(@sides, offset, axis)

    // Each axis that's done holds its digit of the offset.
    invariant every later in axis..n { cell[later] == digit(@sides, offset, later) }

    cell[axis] = Int(rest % side.size() + side.first)
    rest /= side.size()
  }

  proof digits_give_offset(@sides, cell, offset, n)
  cell
}

internal fn Block.overlaps<n>(self, other: Block<n>) -> Bool {
  every axis, side in @sides {
    side.first <= other.sides[axis].last and other.sides[axis].first <= side.last
  }
}

internal fn Block.contains<n>(self, other: Block<n>) -> Bool {
  every axis, side in @sides {
    side.first <= other.sides[axis].first and other.sides[axis].last <= side.last
  }
}

// Returns the smallest block that contains both.
internal fn Block.joined<n>(self, other: Block<n>) -> Block<n> {
  claim every axis, side in result.sides {
    side.first == min(@sides[axis].first, other.sides[axis].first)
      and side.last == max(@sides[axis].last, other.sides[axis].last)
  }

  var joined = copy self
  for axis, side in @sides {
    joined.sides[axis] = Range {
      first: min(side.first, other.sides[axis].first),
      last: max(side.last, other.sides[axis].last),
    }
  }

  joined
}

// Returns the smallest block that contains them all, or none if there are none.
pub fn bounds_of<n>(blocks: [Block<n>]) -> Block<n>? {
  claim every block in blocks { result is some(bounds) and bounds.contains(block) }

  var bounds = copy try blocks.first()
  for block in blocks { bounds = bounds.joined(block) }
  bounds
}

// If the other block covers this one on all axes but one, returns that one. Any axis would do for a
// block that covers it all.
internal fn Block.sliced_axis<n>(self, other: Block<n>) -> Size? {
  claim if result is some(sliced) {
    sliced < n and every axis, side in @sides { axis == sliced or other.sides[axis].contains(side) }
  }

  if n == 0 { return none }
  var sliced: Size? = none
  for axis, side in @sides {
    if other.sides[axis].contains(side) { continue }
    if sliced is not none { return none }
    sliced = axis
  }

  sliced else 0
}

// Returns the cells that are in both, or none if there are none.
internal fn Block.common<n>(self, other: Block<n>) -> Block<n>? {
  claim every cell: [Int; n] {
    (result is some(both) and both.has(cell)) == (@has(cell) and other.has(cell))
  }

  if not @overlaps(other) { return none }
  var both = copy self
  for axis, side in @sides {
    both.sides[axis] = Range {
      first: max(side.first, other.sides[axis].first),
      last: min(side.last, other.sides[axis].last),
    }
  }

  both
}

// Returns the cells whose coordinate on the axis is below `at`, and then the rest.
internal fn Block.split<n>(self, axis: Size, at: Int) -> (Block<n>, Block<n>) {
  require axis < n, @sides[axis].first < at <= @sides[axis].last
  claim every cell: [Int; n] {
    result.0.has(cell) == (@has(cell) and cell[axis] < at)
      and result.1.has(cell) == (@has(cell) and cell[axis] >= at)
  }

  var lower = copy self, upper = copy self
  lower.sides[axis].last = at - 1
  upper.sides[axis].first = at
  (lower, upper)
}

// Claims about blocks are written in these terms.

pub spec fn Block.has<n>(self, cell: [Int; n]) -> Bool {
  every axis in 0..n { @sides[axis].first <= cell[axis] <= @sides[axis].last }
}

pub spec fn covers<n>(blocks: [Block<n>], cell: [Int; n]) -> Bool {
  any block in blocks { block.has(cell) }
}

pub spec fn Block.volume<n>(self) -> Int {
  claim result >= 1

  volume_of(@sides, n)
}

pub spec fn Block.offset<n>(self, cell: [Int; n]) -> Int { offset_in(@sides, cell, n) }

// The number of cells, counting only the first few axes.
spec fn volume_of(sides: [Range], axes: Int) -> Int {
  claim result >= 1

  if 0 < axes <= sides.size { volume_of(sides, axes - 1) * length(sides[axes - 1]) } else { 1 }
}

// A cell's offset, counting only the first few axes.
spec fn offset_in(sides: [Range], cell: [Int], axes: Int) -> Int {
  if not (0 < axes <= min(sides.size, cell.size)) { return 0 }
  side = sides[axes - 1]
  offset_in(sides, cell, axes - 1) * length(side) + (cell[axes - 1] - side.first)
}

spec fn length(side: Range) -> Int { side.last - side.first + 1 }
