// The ranges and blocks that tests and benchmarks are made of. It isn't a .tests file, so that
// bench/'s programs can import it too.

import unused { Block, Range }

pub const million = 1_000_000
pub const trillion = 1_000_000_000_000
pub const every_int = Range { first: Int.min_value(), last: Int.max_value() }

// Twice this still leaves the arena small enough for a grid of eight dimensions.
pub const reach = 1_000

pub fn cube<n>(first: Int, last: Int) -> Block<n> { Block([Range(first, last); n]) }

pub fn square(first: Int, last: Int) -> Block<2> { cube<2>(first, last) }

pub fn everything<n>() -> Block<n> { Block([every_int; n]) }

// The cube in which large blocks are placed at random.
pub fn arena<n>() -> Block<n> { cube<n>(-reach, reach) }

pub fn with_side<n>(take block: Block<n>, axis: Int, side: Range) -> Block<n> {
  block.sides[axis] = side
  block
}

// Returns the block's cells that have this coordinate on the axis.
pub fn slice<n>(block: Block<n>, axis: Int, at: Int) -> Block<n> {
  with_side(block, axis, Range(at, at))
}

// Returns a slice of the block at each multiple of `step` up to `last`, on each axis.
pub fn slices<n>(block: Block<n>, step: Int, last: Int) -> List<Block<n>> {
  var all = List<Block<n>>()
  for axis in 0..n {
    for at in step..=last by step { all.push(slice(block, axis, at)) }
  }

  all
}
