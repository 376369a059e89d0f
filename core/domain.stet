// A deck's values, and those that it has excluded for good.
//
// An excluded value has no index, so nothing can draw it. One that was dealt at the time is `held`
// beside the numbering until it's put back or a round starts.

part saves/domain

import ./gaps { Gaps }
import ./numbering { Numbering }
import ./range { Range, covers }
import ./sections

pub type Domain {
  pub readonly numbering: Numbering,
  pub readonly excluded: Gaps,
  pub readonly held: Set<Int>,
}
  claim every value: Int { not (@numbering.has(value) and @excluded.has(value)) }
  claim every value in @held { @excluded.has(value) }

pub fn Domain.new() -> Domain {
  Domain { numbering: Numbering.new(), excluded: Gaps.empty(), held: Set() }
}

// Numbers the values that are in `ranges`, aren't in `holes` or excluded, and have no index yet.
pub fn Domain.add(edit self, ranges: [Range], holes: [Range]) {
  claim @numbering.extends(old @numbering)
  claim identical(@excluded, old @excluded) and identical(@held, old @held)
  claim every value: Int {
    @numbering.has(value)
      == ((old @numbering).has(value)
        or (covers(ranges, value) and not covers(holes, value) and not @excluded.has(value)))
  }

  if @excluded.is_empty() { return @numbering.add(ranges, holes) }
  @numbering.add(@excluded.free_in_any(ranges), holes)
}

// Excludes the ranges. If that takes any value's index, the rest are numbered afresh, and it
// returns the numbering that they had.
pub fn Domain.exclude(edit self, ranges: [Range]) -> Numbering? {
  claim identical(@held, old @held)
  claim if result is some(earlier) {
    identical(earlier, old @numbering)
  } else {
    identical(@numbering, old @numbering)
  }

  claim every value: Int {
    @excluded.has(value) == ((old @excluded).has(value) or covers(ranges, value))
      and @numbering.has(value) == ((old @numbering).has(value) and not covers(ranges, value))
  }

  @excluded = Gaps(@excluded.ranges() + (copy ranges))
  if not @numbering.meets(ranges) { return none }
  rest = @numbering.without(@excluded)
  replace(edit @numbering, rest)
}

pub fn Domain.hold(edit self, value: Int) {
  proved require @excluded.has(value)

  @held.add(value)
}

pub fn Domain.release(edit self, value: Int) { @held.swap_remove(value) }

pub fn Domain.release_all(edit self) { @held = Set() }

// Returns the held values that are in any of the ranges, in ascending order.
pub fn Domain.held_in(self, ranges: [Range]) -> List<Int> {
  claim every value: Int {
    result.has(value) == (@held.has(value) and covers(ranges, value))
  }

  claim every i in 1..result.size { result[i - 1] < result[i] }

  wanted = Gaps(ranges)
  @held.keys().filter(value => wanted.has(value)).sorted()
}
