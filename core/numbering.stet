// Gives each value in a union of ranges an index, counting from 0 with no gaps. A value keeps its
// index when more are added, so a shuffle of the indexes stays valid.

part saves/numbering

import sorted { SortedMap }
import ./gaps { Gaps }
import ./range { Range, covers }
import ./shuffle { Count }

// Consecutive values that have consecutive indexes, from `start` on.
type Run { values: Range, start: Count }

pub type Numbering {
  pub readonly size: Count,
  // In order of their indexes.
  runs: List<Run>,
  // Each run's position in `runs`, by its last value.
  by_last: SortedMap<Int, Size>,
}
  // The runs use each index below `size` once.
  claim if @runs.is_empty() {
    @size == 0
  } else {
    @runs[0].start == 0 and @runs[@runs.size - 1].end() == @size
  }
  claim every i in 1..@runs.size { @runs[i - 1].end() == @runs[i].start }
  claim every run in @runs { run.end() <= @size }
  // No two runs share an index or a value.
  claim every j in 0..@runs.size {
    every i in 0..j {
      @runs[i].end() <= @runs[j].start and are_apart(@runs[i], @runs[j])
    }
  }
  // So there's room in a Count for more values than these.
  claim @size <= @runs.size * (1 << 64)
  // The map agrees with the list.
  claim @by_last.is_valid()
  claim every i, run in @runs { @by_last.get(run.values.last) == i }
  claim every entry in @by_last.entries() {
    entry.value < @runs.size and @runs[entry.value].values.last == entry.key
  }

pub fn Numbering.new() -> Numbering {
  claim result.size == 0 and every value: Int { not result.has(value) }

  Numbering { size: 0, runs: [], by_last: SortedMap.new() }
}

pub fn Numbering.index_of(self, value: Int) -> Count? {
  claim (result is not none) == @has(value)
  claim if result is some(index) { index < @size and @is_numbered(value, index) }

  run = try @run_reaching(value)
  if run.values.has(value) { run.start + (i128(value) - run.values.first) } else { none }
}

pub fn Numbering.value_at(self, index: Count) -> Int {
  require index < @size
  claim @is_numbered(result, index)

  run = @runs[@runs.partition_point(run => run.start <= index) - 1]
  Int(index - run.start + run.values.first)
}

// Gives the next indexes to the values that are in `ranges`, aren't in `holes` and have none yet.
pub fn Numbering.add(edit self, ranges: [Range], holes: [Range]) {
  claim @extends(old self)
  claim every value: Int {
    @has(value) == ((old self).has(value) or (covers(ranges, value) and not covers(holes, value)))
  }

  @add_all(Gaps(holes).free_in_any(ranges))
}

// Whether any value of the ranges has an index.
pub fn Numbering.meets(self, ranges: [Range]) -> Bool {
  claim result == any value: Int { covers(ranges, value) and @has(value) }

  for range in ranges {
    run = @run_reaching(range.first) else continue
    if run.values.first <= range.last {
      spec shared = max(run.values.first, range.first)
      prove covers(ranges, shared) and @has(shared)
      return true
    }
  }

  false
}

// Numbers afresh the values that aren't in the gaps.
pub fn Numbering.without(self, gaps: Gaps) -> Numbering {
  claim every value: Int { result.has(value) == (@has(value) and not gaps.has(value)) }

  var rest = Numbering.new()
  for run in @runs { rest.add_all(gaps.free_in(run.values)) }

  rest
}

fn Numbering.add_all(edit self, ranges: [Range]) {
  claim @extends(old self)
  claim every value: Int {
    @has(value) == ((old self).has(value) or covers(ranges, value))
  }

  for range in ranges { @add_range(range) }
}

fn Numbering.add_range(edit self, range: Range) {
  claim @extends(old self)
  claim every value: Int { @has(value) == ((old self).has(value) or range.has(value)) }

  var first = range.first
  loop {
    invariant range.has(first) and @extends(old self)
    invariant every value: Int {
      @has(value) == ((old self).has(value) or range.first <= value < first)
    }

    decreases range.last - first

    stretch = @stretch_from(first)
    last = min(range.last, stretch.last)
    if not stretch.is_inside { @append(Range { first, last }) }
    if last == range.last { return }
    first = last + 1
  }
}

// Values up to `last` that are all in a numbering, or all outside it.
type Stretch { is_inside: Bool, last: Int }

fn Numbering.stretch_from(self, first: Int) -> Stretch {
  claim result.last >= first
  claim result.is_inside or result.last == Int.max_value() or @has(result.last + 1)
  claim every value: Int {
    if first <= value <= result.last { @has(value) == result.is_inside }
  }

  run = @run_reaching(first) else return Stretch { is_inside: false, last: Int.max_value() }
  if run.values.has(first) {
    Stretch { is_inside: true, last: run.values.last }
  } else {
    Stretch { is_inside: false, last: run.values.first - 1 }
  }
}

// Returns the run that has the value, or else the nearest one above it.
fn Numbering.run_reaching(self, value: Int) -> Run? {
  claim if result is some(found) { @runs.has(found) and found.values.last >= value }
  claim every run in @runs {
    if run.values.last >= value {
      result is some(found) and found.values.first <= run.values.first
    }
  }

  entry = try @by_last.iter().at_least(value).first()
  prove every other in @by_last.entries() { other.key < value or entry.key <= other.key }
  prove every run in @runs { run.values.last < value or entry.key <= run.values.last }
  @runs[entry.value]
}

fn Numbering.append(edit self, range: Range) {
  proved require every value: Int {
    if range.has(value) { not @has(value) }
  }

  claim @extends(old self)
  claim every value: Int { @has(value) == ((old self).has(value) or range.has(value)) }
  claim @size == old @size + range.size()
  claim every value: Int {
    if range.has(value) { @is_numbered(value, old @size + value - range.first) }
  }

  // A run that overlapped the range would share the later of their first values with it.
  prove every run in @runs {
    run.values.last < range.first or range.last < run.values.first
  } by {
    prove @has(max(run.values.first, range.first)) or run.values.last < range.first
  }

  // No run has over 2^64 values, so a list can't hold enough of them to overflow the size.
  prove every i in 0..@runs.size { @runs[i].start <= i * (1 << 64) }

  // A domain that keeps growing at its end stays one run.
  if @runs.last() is some(run) and i128(run.values.last) + 1 == range.first {
    _ = @by_last.remove(run.values.last)
    @runs[@runs.size - 1].values.last = range.last
  } else {
    @runs.push(Run { values: range, start: @size })
  }

  _ = @by_last.put(range.last, @runs.size - 1)
  @size += range.size()
}

// The claims above are written in these terms.

pub spec fn Numbering.has(self, value: Int) -> Bool {
  any run in @runs { run.values.first <= value <= run.values.last }
}

pub spec fn Numbering.is_numbered(self, value: Int, index: Int) -> Bool {
  any run in @runs {
    run.values.first <= value <= run.values.last and index == run.start + value - run.values.first
  }
}

// The earlier values have kept their indexes, and no other value has been given one of those.
pub spec fn Numbering.extends(self, earlier: Numbering) -> Bool {
  @size >= earlier.size and every value: Int {
    every index: Count {
      earlier.is_numbered(value, index) == (index < earlier.size and @is_numbered(value, index))
    }
  }
}

// Every value has the same index in both.
pub spec fn Numbering.is_same(self, other: Numbering) -> Bool {
  @size == other.size and every value: Int {
    every index: Count {
      @is_numbered(value, index) == other.is_numbered(value, index)
    }
  }
}

// Returns the index of a value that has one.
pub spec fn Numbering.index(self, value: Int) -> Int {
  opaque

  claim if @has(value) { 0 <= result < @size }
  claim every index: Count {
    @is_numbered(value, index) == (@has(value) and index == result)
  }

  run = @runs.first_where(run => run.values.first <= value <= run.values.last) else return -1
  run.start + value - run.values.first
}

pub proof fn Numbering.indexes_differ(self, a: Int, b: Int) {
  about @index(a), @index(b)
  claim if @has(a) and @has(b) and @index(a) == @index(b) { a == b }
}

// Returns the index that the value with this index had, or else -1.
pub spec fn Numbering.earlier_index(self, earlier: Numbering, index: Int) -> Int {
  opaque

  claim if 0 <= index < @size and every value: Int {
    if @has(value) { earlier.has(value) }
  } {
    0 <= result < earlier.size and any value: Int {
      @has(value) and @index(value) == index and earlier.index(value) == result
    }
  }

  if 0 <= index < @size { earlier.index(@value_at(index)) } else { -1 }
}

spec fn Run.end(self) -> Int { @start + @values.last - @values.first + 1 }

spec fn are_apart(a: Run, b: Run) -> Bool {
  a.values.last < b.values.first or b.values.last < a.values.first
}

pub proof fn Numbering.same_gives_same_index(self, other: Numbering, value: Int) {
  require @is_same(other)
  claim @index_of(value) == other.index_of(value)

  // An index that either gives the value is its index in the other too.
  if @index_of(value) is some(index) { prove other.is_numbered(value, index) }
  if other.index_of(value) is some(index) { prove @is_numbered(value, index) }
}
