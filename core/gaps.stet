// A set of Ints, as a sorted list of the ranges that they make up. Each range is called a gap, and
// a value that's in none of them is free.
//
// This is the plain form, for a set that has one owner: a deck's exclusions, or some ranges that
// have to be joined. A grid's pieces have many sets that are nearly equal, so they use a GapTree,
// whose leaves are short lists of this kind.

import ./range { Range, covers }
import ./shuffle { Count }

// `total` counts the values of this gap and of those below it.
type Gap { values: Range, total: Count }

pub type Gaps { gaps: List<Gap> }
  claim every i, gap in @gaps { gap.total == total_before(@gaps, i) + gap.values.size() }
  // They're in order, and there's a free value between any two.
  claim every j in 0..@gaps.size {
    every i in 0..j {
      @gaps[i].values.last + 1 < @gaps[j].values.first
        and @gaps[i].seam() < @gaps[j].seam()
        and @gaps[i].total < @gaps[j].total
    }
  }
  claim every gap in @gaps { gap.seam() >= Int.min_value() }

pub fn Gaps.empty() -> Gaps { Gaps { gaps: [] } }

// Leaves out the values of these ranges, which may overlap and be in any order.
pub fn Gaps.new(ranges: [Range]) -> Gaps {
  claim every value: Int { result.has(value) == covers(ranges, value) }

  ascending = ranges.sorted_by(range => range.first)
  var joined = Gaps.empty()
  for at, range in ascending {
    invariant every value: Int {
      joined.has(value) == any i in 0..at { ascending[i].has(value) }
    }

    joined.push(range)
  }

  joined
}

// Adds a range that begins no lower than any gap.
fn Gaps.push(edit self, range: Range) {
  proved require every gap in @gaps { gap.values.first <= range.first }
  claim every value: Int { @has(value) == ((old self).has(value) or range.has(value)) }
  claim every gap in @gaps { gap.values.first <= range.first }

  var values = copy range
  if @gaps.last() is some(top) and range.first <= i128(top.values.last) + 1 {
    values = Range { first: top.values.first, last: max(top.values.last, range.last) }
    _ = @gaps.pop()
  }

  @gaps.push(Gap { values, total: total_before(@gaps, @gaps.size) + values.size() })
}

pub fn Gaps.ranges(self) -> List<Range> {
  claim @is_listed_as(result) and are_separate(result)

  @gaps.map(gap => gap.values)
}

// Undoes `ranges`. Returns none unless they're in order, with a free value between each two.
pub fn Gaps.from_ranges(ranges: [Range]) -> Gaps? {
  claim every original: Gaps {
    if original.is_listed_as(ranges) { result == original }
  }

  var listed = Gaps.empty()
  for at, range in ranges {
    invariant listed.gaps.size == at
    invariant every original: Gaps {
      if original.is_listed_as(ranges) {
        every i in 0..at { listed.gaps[i] == original.gaps[i] }
      }
    }

    if listed.gaps.last() is some(top) and range.first <= i128(top.values.last) + 1 { return none }
    listed.push(range)
  }

  listed
}

// The same, for ranges that are known to be so. It takes no more memory than they need. Both are
// frozen, so neither can be made to call the other (see saves/README.md).
pub fn Gaps.of_separate(ranges: [Range]) -> Gaps {
  proved require are_separate(ranges)
  claim result.is_listed_as(ranges)
  claim every original: Gaps {
    if original.is_listed_as(ranges) { result == original }
  }

  var listed = Gaps.empty()
  listed.gaps.reserve(ranges.size)
  for at, range in ranges {
    invariant listed.is_listed_as(ranges[..at])
    invariant every original: Gaps {
      if original.is_listed_as(ranges) {
        every i in 0..at { listed.gaps[i] == original.gaps[i] }
      }
    }

    listed.push(range)
  }

  listed
}

pub fn Gaps.is_empty(self) -> Bool {
  claim if result {
    every value: Int { not @has(value) }
  }

  @gaps.is_empty()
}

pub fn Gaps.has(self, value: Int) -> Bool {
  claim result == any gap in @gaps { gap.values.has(value) }
  claim never panics

  @gap_at(value) is not none
}

fn Gaps.gap_at(self, value: Int) -> Range? {
  claim if result is some(values) {
    values.has(value) and any gap in @gaps { gap.values == values }
  }

  claim if result is none {
    every gap in @gaps { not gap.values.has(value) }
  }

  gap = try @gaps.get(@count_below(value))
  if gap.values.has(value) { gap.values } else { none }
}

// Returns the first gap that doesn't end below the value.
pub fn Gaps.next_gap(self, value: Int) -> Range? {
  claim is_next_gap(@list(), value, result)

  @gaps.get(@count_below(value))?.values
}

// Returns the position of that gap, or the number of gaps if there is none. This is how a tree
// reaches `count_below`, which is frozen as a private function (see saves/README.md).
pub fn Gaps.next_position(self, value: Int) -> Size {
  claim result <= @list().size
  claim every i, gap in @list() { (i < result) == (gap.last < value) }

  @count_below(value)
}

// Counts the gaps that end below the value.
fn Gaps.count_below(self, value: Int) -> Size {
  claim result <= @gaps.size
  claim every i, gap in @gaps { (i < result) == (gap.values.last < value) }

  @gaps.partition_point(gap => gap.values.last < value)
}

fn total_before(gaps: [Gap], at: Int) -> Count {
  if 0 < at <= gaps.size { gaps[at - 1].total } else { 0 }
}

// Returns the free values of the range.
pub fn Gaps.free_in(self, range: Range) -> List<Range> {
  claim every value: Int {
    covers(result, value) == (range.has(value) and not @has(value))
  }

  var runs = List<Range>(), first = range.first
  start = @count_below(range.first)
  for at in start..@gaps.size {
    invariant range.has(first) and every i, gap in @gaps { (i < at) == (gap.values.last < first) }
    invariant every value: Int {
      covers(runs, value) == (range.first <= value < first and not @has(value))
    }

    gap = @gaps[at].values
    if gap.first > range.last { break }
    if first < gap.first { runs.push(Range { first, last: gap.first - 1 }) }
    if gap.last >= range.last { return runs }
    first = gap.last + 1
  }

  runs.push(Range { first, last: range.last })
  runs
}

// Returns the free values of all the ranges, which may overlap, in ascending order.
pub fn Gaps.free_in_any(self, ranges: [Range]) -> List<Range> {
  claim every value: Int {
    covers(result, value) == (covers(ranges, value) and not @has(value))
  }

  // They're joined first, so that no gap is gone through once for each range that has it.
  Gaps(ranges).gaps.flat_map(joined => @free_in(joined.values))
}

// Returns what a free value becomes if the gaps are closed up, by moving down what's above them.
pub fn Gaps.squeeze(self, value: Int) -> Int {
  claim never panics
  claim result == @squeezed(value)

  Int(value - total_before(@gaps, @count_below(value)))
}

// Undoes `squeeze`.
pub fn Gaps.stretch(self, squeezed: Int) -> Int {
  proved require any free: Int { not @has(free) and squeezed <= @squeezed(free) }
  claim not @has(result) and @squeezed(result) == squeezed

  below = @gaps.partition_point(gap => gap.values.last - gap.total < squeezed)
  Int(squeezed + total_before(@gaps, below))
}

pub spec fn Gaps.list(self) -> [Range] { @gaps.map(gap => gap.values) }

// Whether they're in order, with a value between any two.
pub spec fn are_separate(ranges: [Range]) -> Bool {
  every j in 0..ranges.size {
    every i in 0..j { ranges[i].last + 1 < ranges[j].first }
  }
}

pub spec fn is_next_gap(ranges: [Range], value: Int, found: Range?) -> Bool {
  if found is some(next) {
    ranges.has(next)
      and next.last >= value
      and every range in ranges { range.last < value or range.first >= next.first }
  } else {
    every range in ranges { range.last < value }
  }
}

pub spec fn Gaps.is_listed_as(self, ranges: [Range]) -> Bool {
  ranges.size == @gaps.size and every i, gap in @gaps { ranges[i] == gap.values }
}

pub spec fn Gaps.squeezed(self, value: Int) -> Int {
  opaque

  claim result <= value
  claim result >= min(value, @list().first()?.first else value)

  below = @gaps.find_where(gap => gap.values.last >= value) else @gaps.size
  if below == 0 { value } else { value - @gaps[below - 1].total }
}

// What the value just past the gap is squeezed to.
spec fn Gap.seam(self) -> Int { @values.last - @total + 1 }

pub proof fn Gaps.squeeze_keeps_order(self, a: Int, b: Int) {
  about @squeezed(a), @squeezed(b)
  claim if not @has(a) and not @has(b) { (a < b) == (@squeezed(a) < @squeezed(b)) }
}
