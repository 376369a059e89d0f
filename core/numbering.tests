type SmallValue = Int where -12 <= it <= 12
type Ends = (SmallValue, SmallValue)
data Addition { ranges: List<Ends>, holes: List<Ends> }

fn ranges_between(ends: [Ends]) -> List<Range> {
  ends.map(((a, b)) => Range { first: min(a, b), last: max(a, b) })
}

fn is_between(ends: [Ends], value: Int) -> Bool {
  ends.any(((a, b)) => a <= value <= b or b <= value <= a)
}

test "a numbering agrees with a list that new values are pushed on" (additions: List<Addition>) {
  var numbering = Numbering.new(), values = List<Int>()
  for addition in additions {
    numbering.add(ranges_between(addition.ranges), ranges_between(addition.holes))
    for value in -12..=12 {
      if is_between(addition.ranges, value) and not is_between(addition.holes, value) {
        values.push_unique(value)
      }
    }

    expect numbering.size == values.size
    for index, value in values { expect numbering.value_at(index) == value }
    for value in -13..=13 {
      expect numbering.index_of(value).map(index => Int(index)) == values.find(value)
    }
  }
}

test "every Int can have an index" {
  var numbering = Numbering.new()
  numbering.add([Range(Int.max_value(), Int.max_value())], [])
  numbering.add([Range(Int.min_value(), Int.max_value())], [])
  expect numbering.size == i128(1) << 64
  expect numbering.index_of(Int.max_value()) == 0
  expect numbering.index_of(Int.min_value()) == 1
  expect numbering.value_at(numbering.size - 1) == Int.max_value() - 1
}

test "a range that keeps growing stays one run" {
  var numbering = Numbering.new()
  for last in 1..=100 { numbering.add([Range(1, last)], []) }
  expect numbering.size == 100 and numbering.runs.size == 1
}

expect Range(2, 1) fails range.Backward { first: 2, last: 1 }
