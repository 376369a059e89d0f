// How a numbering is saved. README.md, in this folder, says what may change here.

part of numbering

// A numbering is saved as its runs, in order of their indexes.
pub Numbering is StandIn {
  fn stand_in(self) -> List<Range> {
    claim @is_saved_as(result)

    @runs.map(run => run.values)
  }

  fn from_stand_in(take ranges: List<Range>) -> Numbering? {
    claim every original: Numbering {
      if original.is_saved_as(old ranges) {
        result is some(restored) and restored.is_same(original)
      }
    }

    var numbering = Numbering.new()
    for at, range in ranges {
      invariant every original: Numbering {
        if original.is_saved_as(ranges) { numbering.has_first_runs_of(original, at) }
      }

      invariant every value: Int {
        numbering.has(value) == any i in 0..at { ranges[i].has(value) }
      }

      stretch = numbering.stretch_from(range.first)
      prove if stretch.is_inside { numbering.has(range.first) }
      if stretch.is_inside or stretch.last < range.last { return none }
      numbering.append(range)
    }

    prove every original: Numbering {
      if original.is_saved_as(ranges) { numbering.is_same(original) }
    } by {
      having_all_runs_is_same(numbering, original)
    }

    numbering
  }
}

pub spec fn Numbering.is_saved_as(self, ranges: [Range]) -> Bool {
  ranges.size == @runs.size and every i, run in @runs { ranges[i] == run.values }
}

spec fn Numbering.has_first_runs_of(self, whole: Numbering, count: Int) -> Bool {
  @size == (if 0 <= count < whole.runs.size { whole.runs[count].start } else { whole.size })
    and every i, run in whole.runs {
      every value: Int {
        if i < count and run.values.has(value) {
          @is_numbered(value, run.start + value - run.values.first)
        }
      }
    }
}

proof fn having_all_runs_is_same(a: Numbering, whole: Numbering) {
  require a.has_first_runs_of(whole, whole.runs.size)
  claim a.is_same(whole)

  prove every value: Int {
    every index: Count {
      a.is_numbered(value, index) == whole.is_numbered(value, index)
    }
  } by {
    prove if whole.is_numbered(value, index) { a.is_numbered(value, index) }
    if index < whole.size {
      owner = whole.value_at(index)
      prove a.is_numbered(owner, index)
    }
  }
}
