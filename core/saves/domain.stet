// How a deck's domain is saved. README.md, in this folder, says what may change here.

part of domain

// A range as it's saved, which unlike a Range may be backward.
pub data SavedRange { first: Int, last: Int }

// Comes between the sections. Versions that don't know exclusions refuse a backward range.
const divider = SavedRange { first: 1, last: 0 }

// A domain is saved as its runs, then its excluded ranges, and then a range for each held value.
pub Domain is StandIn {
  fn stand_in(self) -> List<SavedRange> {
    claim @is_saved_as(result)

    runs = @numbering.stand_in()
    excluded = @excluded.ranges()
    sections.join(to_saved(runs), to_saved(excluded), held_to_saved(@held), divider)
  }

  fn from_stand_in(take saved: List<SavedRange>) -> Domain? {
    claim every original: Domain {
      if original.is_saved_as(old saved) { result is some(restored) and restored.is_same(original) }
    }

    (saved_runs, saved_excluded, saved_held) = try sections.split(saved, divider)
    numbering = try Numbering.from_stand_in(try from_saved(saved_runs))
    excluded = try Gaps.from_ranges(try from_saved(saved_excluded))
    Domain.of(numbering, excluded, try held_from_saved(saved_held))
  }
}

// Returns the domain that has these parts, or none if they break one of its rules.
fn Domain.of(take numbering: Numbering, take excluded: Gaps, take held: Set<Int>) -> Domain? {
  claim every original: Domain {
    if (old numbering).is_same(original.numbering)
        and old excluded == original.excluded
        and old held == original.held {
      result is some(restored) and restored.is_same(original)
    }
  }

  prove every original: Domain {
    every value: Int {
      if numbering.is_same(original.numbering) and numbering.has(value) {
        original.numbering.has(value)
      }
    }
  } by {
    numbering.same_gives_same_index(original.numbering, value)
  }

  if numbering.meets(excluded.ranges()) or held.any(value => not excluded.has(value)) {
    return none
  }

  Domain { numbering, excluded, held }
}

fn to_saved(ranges: [Range]) -> List<SavedRange> {
  claim are_saved_as(ranges, result) and not result.has(divider)

  ranges.map(Range { first, last } => SavedRange { first, last })
}

fn from_saved(saved: [SavedRange]) -> List<Range>? {
  claim every original: List<Range> {
    if are_saved_as(original, saved) { result == original }
  }

  var ranges = List<Range>()
  for at, SavedRange { first, last } in saved {
    invariant are_saved_as(ranges, saved[..at])

    if last < first { return none }
    ranges.push(Range { first, last })
  }

  ranges
}

fn held_to_saved(held: Set<Int>) -> List<SavedRange> {
  claim is_held_as(held, result)

  held.keys().map(value => SavedRange { first: value, last: value })
}

fn held_from_saved(saved: [SavedRange]) -> Set<Int>? {
  claim every original: Set<Int> {
    if is_held_as(original, saved) { result == original }
  }

  var held = Set<Int>()
  for at, SavedRange { first, last } in saved {
    invariant every value: Int {
      held.has(value) == any i in 0..at { saved[i].first == value }
    }

    if first != last or not held.add(first) { return none }
  }

  held
}

spec fn Domain.is_saved_as(self, saved: [SavedRange]) -> Bool {
  sections.split(saved, divider) is some(parts)
    and any runs: List<Range> { @numbering.is_saved_as(runs) and are_saved_as(runs, parts.0) }
    and any ranges: List<Range> {
      @excluded.is_listed_as(ranges) and are_saved_as(ranges, parts.1)
    }
    and is_held_as(@held, parts.2)
}

spec fn are_saved_as(ranges: [Range], saved: [SavedRange]) -> Bool {
  saved.size == ranges.size and every i, range in ranges {
    saved[i].first == range.first and saved[i].last == range.last
  }
}

spec fn is_held_as(held: Set<Int>, saved: [SavedRange]) -> Bool {
  saved.all_distinct(range => range.first)
    and every range in saved { range.first == range.last and held.has(range.first) }
    and every value in held {
      any range in saved { range.first == value }
    }
}

pub spec fn Domain.is_same(self, other: Domain) -> Bool {
  @numbering.is_same(other.numbering) and @excluded == other.excluded and @held == other.held
}
