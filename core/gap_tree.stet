// The gaps of one of a lattice's axes, in a tree whose leaves are short lists.
//
// Rows of different widths have nearly the same gaps. A list is divided by where its gaps lie, and
// not by their number, so such lists have nearly all of their subtrees in common, and a shelf keeps
// each of those once. A list has just one tree, so equal lists make equal trees.

import ./gaps { Gaps, are_separate }
import ./range { Range, covers }
import ./shuffle { Count }

const leaf_capacity = 32

pub type GapTree {
  // A hash of the gaps, so that a tree can be looked up without going through them.
  pub readonly digest: u64,
  // The number of gaps.
  pub readonly size: Size,
  node: Node,
}
  claim @size == @list().size and @size <= 1 << 48 and are_separate(@list())
  claim match @node {
    :leaf(gaps) => @size <= leaf_capacity and @digest == digest_of(gaps.ranges())
    :branch(Branch { border, skipped, low, high }) => @size > leaf_capacity
      and low.size > 0
      and high.size > 0
      and low.size == middle_of(@list())
      and border == low.list()[low.size - 1].last + 1
      and skipped == border - low.squeezed(border)
      and @digest == mix(low.digest, high.digest)
  }

type Node = leaf(Gaps) | branch(Branch)

// `border` is the value that's just past the gaps of `low`, and `skipped` counts their values.
type Branch { border: Int, skipped: Count, low: Frozen<GapTree>, high: Frozen<GapTree> }

pub fn GapTree.empty() -> GapTree {
  claim result.size == 0

  leaf(Gaps.empty(), [])
}

// Leaves out the values of these ranges, which may overlap and be in any order.
pub fn GapTree.new(ranges: [Range]) -> GapTree {
  claim every value: Int { result.has(value) == covers(ranges, value) }

  GapTree.from_ranges(ranges) else build(Gaps(ranges).ranges())
}

// Undoes `ranges`. Returns none unless they're in order, with a free value between each two.
pub fn GapTree.from_ranges(ranges: [Range]) -> GapTree? {
  claim if result is some(tree) { tree.list() == ranges }
  claim every original: GapTree {
    if original.list() == ranges { result == original }
  }

  is_sound = every i in 1..ranges.size { i128(ranges[i - 1].last) + 1 < ranges[i].first }
  if is_sound { build(ranges) } else { none }
}

fn build(ranges: [Range]) -> GapTree {
  proved require are_separate(ranges)
  claim result.list() == ranges
  claim every original: GapTree {
    if original.list() == ranges { result == original }
  }

  decreases ranges.size

  if ranges.size <= leaf_capacity { return leaf(Gaps.of_separate(ranges), ranges) }
  middle = middle_of(ranges)

  // allow(deep-input): each level divides the ranges at a lower bit, so there are at most 64.
  low = Frozen.of(build(ranges[..middle]))
  high = Frozen.of(build(ranges[middle..]))
  border = ranges[middle - 1].last + 1
  branch = Branch { border, skipped: i128(border) - low.squeeze(border), low, high }
  GapTree { digest: mix(low.digest, high.digest), size: ranges.size, node: :branch(branch) }
}

fn leaf(take gaps: Gaps, ranges: [Range]) -> GapTree {
  proved require gaps.is_listed_as(ranges) and ranges.size <= leaf_capacity

  GapTree { digest: digest_of(ranges), size: ranges.size, node: :leaf(gaps) }
}

// Divides the ranges at the highest bit in which their first values differ.
fn middle_of(ranges: [Range]) -> Size {
  require ranges.size >= 2
  claim 0 < result < ranges.size

  first = ranges[0].first
  same_bits = (first ^ ranges[ranges.size - 1].first).leading_zeros()
  inner = ranges[1..ranges.size - 1]
  1 + inner.partition_point(range => (first ^ range.first).leading_zeros() > same_bits)
}

fn digest_of(ranges: [Range]) -> u64 {
  var digest: u64 = 0
  for range in ranges {
    digest = mix(digest, mix(u64.wrap(range.first), u64.wrap(range.last)))
  }

  digest
}

fn mix(a: u64, b: u64) -> u64 { (a.rotate_left(23) +% b +% 1) *% 0x9e37_79b9_7f4a_7c15 }

// Returns the two subtrees, unless this is a leaf.
pub fn GapTree.halves(self) -> (Frozen<GapTree>, Frozen<GapTree>)? {
  claim if result is some((low, high)) { low.size < @size and high.size < @size }

  :branch(branch) = @node else return none
  (branch.low, branch.high)
}

// Swaps the subtrees for equal ones, which are held elsewhere too.
pub fn GapTree.with_copies_of_halves(
  self,
  take low: Frozen<GapTree>,
  take high: Frozen<GapTree>,
) -> GapTree {
  proved require @halves() == (low, high)
  claim result == self

  :branch(branch) = @node else never
  GapTree { ..self, node: :branch(Branch { ..branch, low, high }) }
}

pub fn GapTree.is_empty(self) -> Bool {
  claim if result {
    every value: Int { not @has(value) }
  }

  @size == 0
}

// Whether there are more gaps than one leaf holds.
pub fn GapTree.is_long(self) -> Bool { @size > leaf_capacity }

// Whether that's so of just the gaps that end in the range, leaving out `ignored` of them.
pub fn GapTree.is_long_in(self, range: Range, ignored: Size = 0) -> Bool {
  @is_long() and @count_below(range.last) - @count_below(range.first) > leaf_capacity + ignored
}

pub fn GapTree.has(self, value: Int) -> Bool {
  claim result == covers(@list(), value)
  claim never panics

  @gap_at(value) is not none
}

fn GapTree.gap_at(self, value: Int) -> Range? {
  claim if result is some(gap) {
    gap.has(value) and @list().has(gap)
  } else {
    not covers(@list(), value)
  }

  gap = try @next_gap(value)
  if gap.has(value) { gap } else { none }
}

// Returns the first gap that doesn't end below the value.
fn GapTree.next_gap(self, value: Int) -> Range? {
  claim never panics
  claim gaps.is_next_gap(@list(), value, result)

  var tree: read GapTree = self
  loop {
    invariant every gap: Range? {
      if gaps.is_next_gap(tree.list(), value, gap) { gaps.is_next_gap(@list(), value, gap) }
    }

    decreases tree.size

    match tree.node {
      :leaf(short) => return short.next_gap(value)
      :branch(branch) => tree = if value < branch.border { branch.low } else { branch.high }
    }
  }
}

// Counts the gaps that end below the value.
fn GapTree.count_below(self, value: Int) -> Size {
  claim result <= @size
  claim every i, gap in @list() { (i < result) == (gap.last < value) }
  decreases @size

  match @node {
    :leaf(short) => short.next_position(value)
    :branch(Branch { border, low, high, .. }) => if value < border {
      low.count_below(value)
    } else {
      low.size + high.count_below(value)
    }
  }
}

pub fn GapTree.ranges(self) -> List<Range> {
  claim result == @list()

  var found = List<Range>()
  @gather(0, @size, edit found)
  found
}

// Appends the gaps whose positions are from `start` up to `end`.
pub fn GapTree.gather(self, start: Size, end: Size, edit found: List<Range>) {
  require start <= end <= @size
  claim found == old found + @list()[start..end]
  decreases @size

  match @node {
    :leaf(short) => found.extend(short.ranges()[start..end])
    :branch(Branch { low, high, .. }) => {
      if start < low.size { low.gather(start, min(end, low.size), edit found) }
      if end > low.size {
        high.gather(max(start - low.size, 0), end - low.size, edit found)
      }
    }
  }
}

// Returns the whole of each gap that reaches into the range.
pub fn GapTree.reaching(self, range: Range) -> List<Range> {
  claim every value: Int {
    if range.has(value) { covers(result, value) == @has(value) }
  }

  claim every value: Int {
    if covers(result, value) { @has(value) }
  }

  var found = List<Range>()
  @gather(@count_below(range.first), @count_below(range.last) + Int(@has(range.last)), edit found)
  found
}

// Returns just the gaps that reach into any of the ranges.
pub fn GapTree.touching(self, ranges: [Range]) -> GapTree {
  claim every value: Int {
    if covers(ranges, value) { result.has(value) == @has(value) }
  }

  GapTree(Gaps(ranges).ranges().flat_map(range => @reaching(range)))
}

// Returns the free values of the range.
pub fn GapTree.free_in(self, range: Range) -> List<Range> {
  claim every value: Int {
    covers(result, value) == (range.has(value) and not @has(value))
  }

  if @node is :leaf(short) { short.free_in(range) } else { Gaps(@reaching(range)).free_in(range) }
}

// Returns the range from its first free value to its last, or none if it has no free value.
pub fn GapTree.trim(self, range: Range) -> Range? {
  claim if result is some(free) {
    range.first <= free.first
      and free.last <= range.last
      and not @has(free.first)
      and not @has(free.last)
  }

  claim every value: Int {
    if range.has(value) and not @has(value) { result is some(free) and free.has(value) }
  }

  Range { first, last } = range
  low = @gap_at(first)
  if low is some(gap) and gap.last >= last { return none }
  Range {
    first: if low is some(gap) { gap.last + 1 } else { first },
    last: if @gap_at(last) is some(gap) { gap.first - 1 } else { last },
  }
}

// Returns a value of the range that's free in both, if there is one.
pub fn GapTree.shared_value(self, other: GapTree, range: Range) -> Int? {
  claim if result is some(value) {
    range.has(value) and not @has(value) and not other.has(value)
  }

  claim if result is none {
    every value: Int {
      if range.has(value) { @has(value) or other.has(value) }
    }
  }

  var next = range.first
  loop {
    invariant every value: Int {
      if range.first <= value < next { @has(value) or other.has(value) }
    }

    decreases range.last - next

    gap = @gap_at(next) else other.gap_at(next) else return next
    if gap.last >= range.last { return none }
    next = gap.last + 1
  }
}

// Whether these gaps have every value of the range that the others have.
pub fn GapTree.hides(self, other: GapTree, range: Range) -> Bool {
  claim every value: Int {
    if result and range.has(value) and other.has(value) { @has(value) }
  }

  if self == other { return true }
  var next = range.first
  loop {
    invariant every value: Int {
      if range.first <= value < next and other.has(value) { @has(value) }
    }

    decreases range.last - next

    hidden = other.next_gap(next) else return true
    if hidden.first > range.last { return true }
    gap = @gap_at(max(hidden.first, next)) else return false
    if gap.last >= range.last { return true }
    next = gap.last + 1
  }
}

// Returns what a free value becomes if the gaps are closed up, by moving down what's above them.
pub fn GapTree.squeeze(self, value: Int) -> Int {
  claim never panics
  claim result == @squeezed(value)

  var tree: read GapTree = self, skipped: Count = 0
  loop {
    invariant @squeezed(value) == tree.squeezed(value) - skipped
    decreases tree.size

    match tree.node {
      :leaf(short) => return Int(short.squeeze(value) - skipped)
      :branch(branch) => if value < branch.border {
        tree = branch.low
      } else {
        skipped += branch.skipped
        tree = branch.high
      }
    }
  }
}

// Undoes `squeeze`.
pub fn GapTree.stretch(self, squeezed: Int) -> Int {
  proved require any free: Int { not @has(free) and squeezed <= @squeezed(free) }
  claim not @has(result) and @squeezed(result) == squeezed
  decreases @size

  match @node {
    :leaf(short) => short.stretch(squeezed)
    :branch(Branch { border, skipped, low, high }) => if squeezed + skipped < border {
      low.stretch(squeezed)
    } else {
      high.stretch(Int(squeezed + skipped))
    }
  }
}

// The gaps, in order.
pub spec fn GapTree.list(self) -> [Range] {
  match @node {
    :leaf(short) => short.list()
    :branch(branch) => branch.low.list() + branch.high.list()
  }
}

pub spec fn GapTree.squeezed(self, value: Int) -> Int {
  match @node {
    :leaf(short) => short.squeezed(value)
    :branch(Branch { border, skipped, low, high }) => if value < border {
      low.squeezed(value)
    } else {
      high.squeezed(value) - skipped
    }
  }
}

// A value only moves down, and no further than to where the first gap begins.
proof fn GapTree.squeeze_stays_near(self, value: Int) {
  about @squeezed(value)
  claim min(value, @list().first()?.first else value) <= @squeezed(value) <= value

  decreases @size

  if @node is :branch(Branch { border, low, high, .. }) {
    low.squeeze_stays_near(value)
    high.squeeze_stays_near(value)
    low.squeeze_stays_near(border)
  }
}

pub proof fn GapTree.squeeze_keeps_order(self, a: Int, b: Int) {
  about @squeezed(a), @squeezed(b)
  claim if not @has(a) and not @has(b) { (a < b) == (@squeezed(a) < @squeezed(b)) }

  decreases @size

  if @node is :branch(Branch { border, low, high, .. }) {
    low.squeeze_keeps_order(a, b)
    high.squeeze_keeps_order(a, b)
    low.squeeze_keeps_order(a, border)
    low.squeeze_keeps_order(b, border)
  }
}
