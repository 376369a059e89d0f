// A block with some values of each axis left out. It takes memory by the number of its gaps, where
// plain blocks would take their product. Its cells are numbered as those of the block that it
// becomes when the gaps are closed up.

import ./block { Block }
import ./gaps { Gaps }
import ./range { Range }
import ./shuffle { Count }

// The gaps of each axis. They may be long, so copies share them.
pub data Sieve<n> { axes: Frozen<[Frozen<Gaps>; n]> }

pub fn Sieve.open<n>() -> Sieve<n> {
  claim every gaps in result.axes {
    every value: Int { not gaps.has(value) }
  }

  Sieve { axes: Frozen.of([Frozen.of(Gaps([])); n]) }
}

// The cells of the block that have no coordinate in a gap.
pub type Lattice<n> { pub readonly block: Block<n>, pub readonly sieve: Sieve<n> }
  // No side ends in a gap, so a lattice is never empty.
  claim every axis, side in @block.sides {
    not @sieve.axes[axis].has(side.first) and not @sieve.axes[axis].has(side.last)
  }

// Returns the cells of the block that pass the sieve, or none if there are none.
pub fn Lattice.of<n>(block: Block<n>, take sieve: Sieve<n>) -> Lattice<n>? {
  claim if result is some(lattice) { lattice.sieve == old sieve and block.contains(lattice.block) }
  claim every cell: [Int; n] {
    (result is some(lattice) and lattice.has(cell))
      == (block.has(cell) and (old sieve).passes(cell))
  }

  claim every lattice: Lattice<n> {
    if lattice.block == block and lattice.sieve == old sieve { result == lattice }
  }

  var trimmed = copy block
  for axis, side in block.sides { trimmed.sides[axis] = try sieve.axes[axis].trim(side) }
  Lattice { block: trimmed, sieve }
}

// Returns the number of cells, or none if that's too many for a Count.
pub fn Lattice.size<n>(self) -> Count? {
  claim if result is some(size) { size == @volume() } else { @volume() > i128.max_value() }

  @squeezed().size()
}

pub fn Lattice.has<n>(self, cell: [Int; n]) -> Bool {
  every axis, side in @block.sides {
    side.has(cell[axis]) and not @sieve.axes[axis].has(cell[axis])
  }
}

// Counts the cells that come before this one, in the order where the last axis changes fastest.
pub fn Lattice.offset_of<n>(self, cell: [Int; n]) -> Count {
  proved require @has(cell) and @volume() <= i128.max_value()
  claim result == @offset(cell) and result < @volume()

  proof @squeezing_keeps_cell(cell)
  @squeezed().offset_of(@sieve.squeeze(cell))
}

// Undoes `offset_of`.
pub fn Lattice.cell_at<n>(self, offset: Count) -> [Int; n] {
  proved require offset < @volume()
  claim @has(result) and @offset(result) == offset

  squeezed = @squeezed().cell_at(offset)
  var cell = [0; n]
  for axis, gaps in @sieve.axes {
    invariant every done in 0..axis {
      @block.sides[done].has(cell[done])
        and not @sieve.axes[done].has(cell[done])
        and @sieve.axes[done].squeezed(cell[done]) == squeezed[done]
    }

    cell[axis] = gaps.stretch(squeezed[axis])
  }

  prove @sieve.squeeze(cell) == squeezed
  cell
}

// Returns a cell that's in both, if there is one.
pub fn Lattice.shared_cell<n>(self, other: Lattice<n>) -> [Int; n]? {
  claim if result is some(cell) { @has(cell) and other.has(cell) } else { @is_apart_from(other) }

  both = try @block.common(other.block)
  var cell = [0; n]
  for axis, side in both.sides {
    cell[axis] = try @sieve.axes[axis].shared_value(other.sieve.axes[axis], side)
  }

  cell
}

fn Lattice.squeezed<n>(self) -> Block<n> {
  claim never panics
  claim every axis, side in result.sides {
    side.first == @sieve.axes[axis].squeezed(@block.sides[axis].first)
      and side.last == @sieve.axes[axis].squeezed(@block.sides[axis].last)
  }

  var squeezed = copy @block
  for axis, side in @block.sides {
    gaps = @sieve.axes[axis]
    squeezed.sides[axis] = Range { first: gaps.squeeze(side.first), last: gaps.squeeze(side.last) }
  }

  squeezed
}

fn Sieve.squeeze<n>(self, cell: [Int; n]) -> [Int; n] {
  claim never panics
  claim every axis, gaps in @axes { result[axis] == gaps.squeezed(cell[axis]) }

  var squeezed = [0; n]
  for axis, gaps in @axes { squeezed[axis] = gaps.squeeze(cell[axis]) }
  squeezed
}

// Claims about lattices are written in these terms.

pub spec fn Sieve.passes<n>(self, cell: [Int; n]) -> Bool {
  every axis, gaps in @axes { not gaps.has(cell[axis]) }
}

pub spec fn Lattice.is_apart_from<n>(self, other: Lattice<n>) -> Bool {
  every cell: [Int; n] { not (@has(cell) and other.has(cell)) }
}

pub spec fn Lattice.volume<n>(self) -> Int {
  claim result >= 1

  @squeezed().volume()
}

pub spec fn Lattice.offset<n>(self, cell: [Int; n]) -> Int {
  @squeezed().offset(@sieve.squeeze(cell))
}

proof fn Lattice.squeezing_keeps_cell<n>(self, cell: [Int; n]) {
  claim if @has(cell) { @squeezed().has(@sieve.squeeze(cell)) }
}

pub proof fn Lattice.offset_is_in_range<n>(self, cell: [Int; n]) {
  claim if @has(cell) { 0 <= @offset(cell) < @volume() }

  @squeezing_keeps_cell(cell)
  @squeezed().offset_is_in_range(@sieve.squeeze(cell))
}

pub proof fn Lattice.offsets_differ<n>(self, a: [Int; n], b: [Int; n]) {
  claim if @has(a) and @has(b) and @offset(a) == @offset(b) { a == b }

  @squeezing_keeps_cell(a)
  @squeezing_keeps_cell(b)
  @squeezed().offsets_differ(@sieve.squeeze(a), @sieve.squeeze(b))
}
