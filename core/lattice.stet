// A block with some values of each axis left out. It takes memory by the number of its gaps, where
// plain blocks would take their product. Its cells are numbered as those of the block that it
// becomes when the gaps are closed up.

import ./block { Block, covers }
import ./carve
import ./gap_tree { GapTree }
import ./gaps { Gaps }
import ./range { Range }
import ./shuffle { Count }

// The gaps of each axis. They may be long, so copies share them.
pub data Sieve<n> { axes: Frozen<[Frozen<GapTree>; n]> }

pub fn Sieve.open<n>() -> Sieve<n> {
  claim result.is_open()

  Sieve { axes: Frozen.of([Frozen.of(GapTree.empty()); n]) }
}

// Drops the gaps that none of the blocks reach, unless a long list would be left. Long lists share
// their memory, so trimming one would only take time.
pub fn Sieve.touching<n>(self, blocks: [Block<n>]) -> Sieve<n> {
  claim every cell: [Int; n] {
    if covers(blocks, cell) { result.passes(cell) == @passes(cell) }
  }

  var axes = copy @axes.value
  for axis, gaps in @axes {
    if gaps.is_empty() or blocks.any(block => gaps.is_long_in(block.sides[axis])) { continue }
    touching = gaps.touching(blocks.map(block => block.sides[axis]))

    // Gaps that haven't changed stay shared.
    if touching != gaps.value { axes[axis] = Frozen.of(touching) }
  }

  Sieve { axes: Frozen.of(axes) }
}

// Shrinks the block until no side ends in a gap. Returns none if none of its cells pass.
fn Sieve.trim<n>(self, block: Block<n>) -> Block<n>? {
  claim if result is some(trimmed) { block.contains(trimmed) and @keeps_ends(trimmed) }
  claim every cell: [Int; n] {
    if block.has(cell) and @passes(cell) { result is some(trimmed) and trimmed.has(cell) }
  }

  claim if @keeps_ends(block) { result == block }

  var trimmed = copy block
  for axis, side in block.sides {
    if not @axes[axis].is_empty() { trimmed.sides[axis] = try @axes[axis].trim(side) }
  }

  trimmed
}

// The cells of the block that have no coordinate in a gap.
pub type Lattice<n> { pub readonly block: Block<n>, pub readonly sieve: Sieve<n> }
  // No side ends in a gap, so a lattice is never empty.
  claim @sieve.keeps_ends(@block)

// Returns the cells of the block that pass the sieve, or none if there are none.
pub fn Lattice.of<n>(block: Block<n>, take sieve: Sieve<n>) -> Lattice<n>? {
  claim if result is some(lattice) { lattice.sieve == old sieve and block.contains(lattice.block) }
  claim every cell: [Int; n] {
    (result is some(lattice) and lattice.has(cell))
      == (block.has(cell) and (old sieve).passes(cell))
  }

  claim every lattice: Lattice<n> {
    if lattice.block == block and lattice.sieve == old sieve { result == lattice }
  }

  Lattice { block: try sieve.trim(block), sieve }
}

// Appends a lattice for each block that has a cell which passes the sieve.
pub fn push_lattices<n>(blocks: [Block<n>], sieve: Sieve<n>, edit found: List<Lattice<n>>) {
  claim every cell: [Int; n] {
    times_in(found, cell) - times_in(old found, cell)
      == if sieve.passes(cell) { carve.times_in(blocks, cell) } else { 0 }
  }

  for at, block in blocks {
    invariant every cell: [Int; n] {
      times_in(found, cell) - times_in(old found, cell)
        == if sieve.passes(cell) { carve.times_in(blocks[..at], cell) } else { 0 }
    }

    found.push(Lattice.of(block, sieve) else continue)
  }
}

pub fn Lattice.everywhere<n>() -> Lattice<n> {
  claim every cell: [Int; n] { result.has(cell) }

  every_int = Range { first: Int.min_value(), last: Int.max_value() }
  Lattice { block: Block([every_int; n]), sieve: Sieve<n>.open() }
}

// Swaps the sieve for an equal one, whose gaps are held elsewhere too.
pub fn Lattice.with_copy_of_sieve<n>(self, take sieve: Sieve<n>) -> Lattice<n> {
  proved require sieve == @sieve
  claim result == self

  Lattice { block: @block, sieve }
}

pub fn Lattice.within<n>(self, block: Block<n>) -> Lattice<n>? {
  claim if result is some(part) { block.contains(part.block) }
  claim every cell: [Int; n] {
    (result is some(part) and part.has(cell)) == (@has(cell) and block.has(cell))
  }

  Lattice.of(try @block.common(block), @sieve)
}

// Returns the smallest lattice that encloses both.
pub fn Lattice.joined<n>(self, other: Lattice<n>) -> Lattice<n> {
  proved require other.sieve == @sieve
  claim result.encloses(self) and result.encloses(other)

  Lattice { block: @block.joined(other.block), sieve: @sieve }
}

// Shrinks each block to the bounds of what it has of the lattice, and drops those that have
// nothing.
pub fn Lattice.clip<n>(self, blocks: [Block<n>]) -> List<Block<n>> {
  claim every cell: [Int; n] {
    if @sieve.passes(cell) {
      covers(result, cell) == (@has(cell) and covers(blocks, cell))
    }
  }

  claim every cell: [Int; n] {
    if @sieve.passes(cell) {
      carve.times_in(result, cell) == if @has(cell) { carve.times_in(blocks, cell) } else { 0 }
    }
  }

  var clipped = List<Block<n>>()
  for at, block in blocks {
    invariant every cell: [Int; n] {
      if @sieve.passes(cell) {
        carve.times_in(clipped, cell)
          == if @has(cell) { carve.times_in(blocks[..at], cell) } else { 0 }
      }
    }

    both = @block.common(block) else continue
    clipped.push(@sieve.trim(both) else continue)
  }

  clipped
}

// Leaves out the cells whose coordinate on the axis is in any of the ranges.
pub fn Lattice.without<n>(self, axis: Size, ranges: [Range]) -> Lattice<n>? {
  require axis < n
  claim every cell: [Int; n] {
    (result is some(rest) and rest.has(cell))
      == (@has(cell) and not range.covers(ranges, cell[axis]))
  }

  if ranges.is_empty() { return self }
  var axes = copy @sieve.axes.value
  axes[axis] = Frozen.of(GapTree(axes[axis].reaching(@block.sides[axis]) + (copy ranges)))
  Lattice.of(@block, Sieve { axes: Frozen.of(axes) })
}

// Drops the gaps of the axis that none of the ranges reach.
pub fn Lattice.touching<n>(self, axis: Size, ranges: [Range]) -> Lattice<n>? {
  require axis < n
  claim every cell: [Int; n] {
    if range.covers(ranges, cell[axis]) {
      (result is some(opened) and opened.has(cell)) == @has(cell)
    }
  }

  var axes = copy @sieve.axes.value
  axes[axis] = Frozen.of(axes[axis].touching(ranges))
  Lattice.of(@block, Sieve { axes: Frozen.of(axes) })
}

// Returns the cells whose coordinate on the axis is below `at`, and then the rest.
pub fn Lattice.split<n>(self, axis: Size, at: Int) -> List<Lattice<n>> {
  require axis < n, @block.sides[axis].first < at <= @block.sides[axis].last
  claim every cell: [Int; n] { times_in(result, cell) == Int(@has(cell)) }

  (lower, upper) = @block.split(axis, at)
  var parts = List<Lattice<n>>()
  if Lattice.of(lower, @sieve) is some(part) { parts.push(part) }
  if Lattice.of(upper, @sieve) is some(part) { parts.push(part) }
  parts
}

// Takes off, an axis at a time, the cells that have a coordinate which none of the others have.
// Returns those parts, and then the rest.
pub fn Lattice.split_by<n>(self, others: [Lattice<n>]) -> List<Lattice<n>> {
  claim every cell: [Int; n] { times_in(result, cell) == Int(@has(cell)) }

  var parts = List<Lattice<n>>(), rest = copy self
  for axis in 0..n {
    invariant every cell: [Int; n] {
      times_in(parts, cell) + Int(rest.has(cell)) == Int(@has(cell))
    }

    if others.any(other => other.covers_axis(rest, axis)) { continue }
    side = rest.block.sides[axis]
    used = others.flat_map(other => other.values(axis, side))
    outside = rest.without(axis, used) else continue
    parts.push(outside)
    rest = rest.without(axis, Gaps(used).free_in(side)) else return parts
  }

  parts.push(rest)
  parts
}

// Returns the coordinates that the cells have on the axis, of those in the window.
pub fn Lattice.values<n>(self, axis: Size, window: Range) -> List<Range> {
  require axis < n
  claim every value: Int {
    range.covers(result, value) == (window.has(value) and @has_value(axis, value))
  }

  side = @block.sides[axis]
  first = max(side.first, window.first)
  last = min(side.last, window.last)
  if first <= last { @sieve.axes[axis].free_in(Range { first, last }) } else { [] }
}

// If the other covers this on all axes but one, returns that one. Any axis would do for one that
// covers it all.
pub fn Lattice.sliced_axis<n>(self, other: Lattice<n>) -> Size? {
  claim if result is some(axis) {
    axis < n and every cell: [Int; n] {
      if @has(cell) and other.has_value(axis, cell[axis]) { other.has(cell) }
    }
  }

  if n == 0 { return none }
  var sliced: Size? = none
  for axis in 0..n {
    invariant every cell: [Int; n] {
      every done in 0..axis {
        if @has(cell) and sliced != done { other.has_value(done, cell[done]) }
      }
    }

    if other.covers_axis(self, axis) { continue }
    if sliced is not none { return none }
    sliced = axis
  }

  sliced else 0
}

// Whether this has every coordinate that the other has on the axis.
fn Lattice.covers_axis<n>(self, other: Lattice<n>, axis: Size) -> Bool {
  require axis < n
  claim every cell: [Int; n] {
    if result and other.has(cell) { @has_value(axis, cell[axis]) }
  }

  side = other.block.sides[axis]
  @block.sides[axis].contains(side) and other.sieve.axes[axis].hides(@sieve.axes[axis], side)
}

// Whether none of this one's cells is in a gap of the other.
pub fn Lattice.hides_gaps_of<n>(self, other: Lattice<n>) -> Bool {
  claim every cell: [Int; n] {
    if result and @has(cell) and other.block.has(cell) { other.has(cell) }
  }

  both = @block.common(other.block) else return true
  every axis, side in both.sides { @sieve.axes[axis].hides(other.sieve.axes[axis], side) }
}

pub fn Lattice.meets<n>(self, block: Block<n>) -> Bool {
  claim every cell: [Int; n] {
    if @has(cell) and block.has(cell) { result }
  }

  @block.common(block) is some(both) and @sieve.trim(both) is not none
}

// Returns the number of cells, or none if that's too many for a Count.
pub fn Lattice.size<n>(self) -> Count? {
  claim if result is some(size) { size == @volume() } else { @volume() > i128.max_value() }

  @squeezed().size()
}

pub fn Lattice.has<n>(self, cell: [Int; n]) -> Bool {
  every axis, side in @block.sides {
    side.has(cell[axis]) and not @sieve.axes[axis].has(cell[axis])
  }
}

// Counts the cells that come before this one, in the order where the last axis changes fastest.
pub fn Lattice.offset_of<n>(self, cell: [Int; n]) -> Count {
  proved require @has(cell) and @volume() <= i128.max_value()
  claim result == @offset(cell) and result < @volume()

  @squeezed().offset_of(@sieve.squeeze(cell))
}

// Undoes `offset_of`.
pub fn Lattice.cell_at<n>(self, offset: Count) -> [Int; n] {
  proved require offset < @volume()
  claim @has(result) and @offset(result) == offset

  squeezed = @squeezed().cell_at(offset)
  var cell = [0; n]
  for axis, gaps in @sieve.axes { cell[axis] = gaps.stretch(squeezed[axis]) }
  cell
}

// Returns a cell that's in both, if there is one.
pub fn Lattice.shared_cell<n>(self, other: Lattice<n>) -> [Int; n]? {
  claim if result is some(cell) { @has(cell) and other.has(cell) } else { @is_apart_from(other) }

  both = try @block.common(other.block)
  var cell = [0; n]
  for axis, side in both.sides {
    cell[axis] = try @sieve.axes[axis].shared_value(other.sieve.axes[axis], side)
  }

  cell
}

fn Lattice.squeezed<n>(self) -> Block<n> {
  claim never panics
  claim every axis, side in result.sides {
    side.first == @sieve.axes[axis].squeezed(@block.sides[axis].first)
      and side.last == @sieve.axes[axis].squeezed(@block.sides[axis].last)
  }

  var squeezed = copy @block
  for axis, side in @block.sides {
    gaps = @sieve.axes[axis]
    squeezed.sides[axis] = Range { first: gaps.squeeze(side.first), last: gaps.squeeze(side.last) }
  }

  squeezed
}

fn Sieve.squeeze<n>(self, cell: [Int; n]) -> [Int; n] {
  claim never panics
  claim every axis, gaps in @axes { result[axis] == gaps.squeezed(cell[axis]) }

  var squeezed = [0; n]
  for axis, gaps in @axes { squeezed[axis] = gaps.squeeze(cell[axis]) }
  squeezed
}

// Claims about lattices are written in these terms.

// The number of these lattices that have the cell.
pub spec fn times_in<n>(lattices: [Lattice<n>], cell: [Int; n]) -> Int {
  lattices.count(lattice => lattice.has(cell))
}

pub spec fn any_has<n>(lattices: [Lattice<n>], cell: [Int; n]) -> Bool {
  any lattice in lattices { lattice.has(cell) }
}

pub spec fn Sieve.is_open<n>(self) -> Bool {
  every gaps in @axes { gaps.is_empty() }
}

pub spec fn Sieve.passes<n>(self, cell: [Int; n]) -> Bool {
  every axis, gaps in @axes { not gaps.has(cell[axis]) }
}

spec fn Sieve.keeps_ends<n>(self, block: Block<n>) -> Bool {
  every axis, side in block.sides {
    not @axes[axis].has(side.first) and not @axes[axis].has(side.last)
  }
}

pub spec fn Lattice.has_value<n>(self, axis: Int, value: Int) -> Bool {
  0 <= axis < n and @block.sides[axis].has(value) and not @sieve.axes[axis].has(value)
}

pub spec fn Lattice.gaps<n>(self, axis: Int) -> [Range] {
  if 0 <= axis < n { @sieve.axes[axis].list() } else { [] }
}

pub spec fn Lattice.encloses<n>(self, other: Lattice<n>) -> Bool {
  @sieve == other.sieve and @block.contains(other.block)
}

pub spec fn Lattice.is_apart_from<n>(self, other: Lattice<n>) -> Bool {
  every cell: [Int; n] { not (@has(cell) and other.has(cell)) }
}

pub spec fn Lattice.volume<n>(self) -> Int {
  claim result >= 1

  @squeezed().volume()
}

pub spec fn Lattice.offset<n>(self, cell: [Int; n]) -> Int {
  @squeezed().offset(@sieve.squeeze(cell))
}

proof fn Lattice.squeezing_keeps_cell<n>(self, cell: [Int; n]) {
  claim if @has(cell) { @squeezed().has(@sieve.squeeze(cell)) }
}

pub proof fn Lattice.offset_is_in_range<n>(self, cell: [Int; n]) {
  claim if @has(cell) { 0 <= @offset(cell) < @volume() }

  @squeezed().offset_is_in_range(@sieve.squeeze(cell))
}

pub proof fn Lattice.offsets_differ<n>(self, a: [Int; n], b: [Int; n]) {
  claim if @has(a) and @has(b) and @offset(a) == @offset(b) { a == b }

  // Both cells are in the squeezed block, and squeezing keeps different cells apart.
  @squeezing_keeps_cell(a)
  @squeezing_keeps_cell(b)
  @squeezed().offsets_differ(@sieve.squeeze(a), @sieve.squeeze(b))
}
