// Ranges of integers that include both of their ends, so that one can reach the largest Int.

import ./shuffle { Count }

pub data Range { first: Int, last: Int } where first <= last

// A range that ends before it begins. It's refused rather than taken as empty, because a hole whose
// ends were swapped would then let its values be dealt.
pub data Backward { first: Int, last: Int }

Backward is Shown {
  fn text(self) -> LogLine { "the range from {@first} to {@last} ends before it begins" }
}

pub fn Range.new(first: Int, last: Int) -> Range fails Backward {
  claim fails == (last < first)
  claim if succeeds { result.first == first and result.last == last }

  if last < first { fail Backward { first, last } }
  Range { first, last }
}

pub fn Range.has(self, value: Int) -> Bool { @first <= value <= @last }

internal fn Range.contains(self, other: Range) -> Bool {
  @first <= other.first and other.last <= @last
}

pub fn Range.size(self) -> Count { i128(@last) - @first + 1 }

// Whether any of the ranges has the value.
pub spec fn covers(ranges: [Range], value: Int) -> Bool {
  any range in ranges { range.first <= value <= range.last }
}
