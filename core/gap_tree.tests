import random { Rng }
import /tests/small_blocks { Corners, World, listed, ranges }

test "a range is trimmed to the values that are in no hole" (
  world: World<1>,
  holes: List<Corners<1>>,
  corners: Corners<1>,
) {
  trimmed = GapTree(ranges(world, holes)).trim(ranges(world, [corners])[0])
  free = listed(world, corners, holes)
  expect trimmed?.first == free.first() and trimmed?.last == free.last()
}

test "two sets of gaps share a value just when one is free in both" (
  world: World<1>,
  a: Corners<1>,
  b: List<Corners<1>>,
  corners: Corners<1>,
) {
  range = ranges(world, [corners])[0]
  expect GapTree(ranges(world, [a])).shared_value(GapTree(ranges(world, b)), range)
    == listed(world, corners, b + [a]).first()
}

test "gaps hide others just when they have every value that those have" (
  world: World<1>,
  a: List<Corners<1>>,
  b: List<Corners<1>>,
  corners: Corners<1>,
) {
  range = ranges(world, [corners])[0]
  expect GapTree(ranges(world, a)).hides(GapTree(ranges(world, b)), range)
    == (listed(world, corners, a) == listed(world, corners, a + b))
}

const width = 600

fn random_range(edit rng: Rng, origin: Int, longest: Int) -> Range {
  first = rng.below(width)
  Range(origin + first, origin + min(first + rng.below(longest), width - 1))
}

// Joins ascending values into as few ranges as can hold them.
fn runs_of(values: [Int]) -> List<Range> {
  var runs = List<Range>()
  for value in values {
    if edit runs.last() is some(run) and run.last == value - 1 {
      run.last = value
    } else {
      runs.push(Range(value, value))
    }
  }

  runs
}

test "a tree of many leaves agrees with a list of every value" (seed: Int, world: World<1>) {
  center = world.spots[0].center
  origin = Int((i128(center) - width / 2).clamp(Int.min_value(), Int.max_value() - width + 1))
  var rng = random.new(seed)
  holes = List.filled_by(150, _ => random_range(edit rng, origin, 2))
  values = List.filled_by(width, i => origin + i)
  gaps = runs_of(values.filter(value => holes.any(hole => hole.has(value))))
  tree = GapTree(holes)
  expect tree.is_long() and tree.ranges() == gaps

  // A long flat list, as a deck's exclusions may be, has to agree too.
  flat = Gaps(holes)
  expect flat.ranges() == gaps

  var free = List<Int>()
  for value in values {
    is_in_gap = gaps.any(gap => gap.has(value))
    expect tree.has(value) == is_in_gap and flat.has(value) == is_in_gap
    if is_in_gap { continue }
    squeezed = origin + free.size
    expect tree.squeeze(value) == squeezed and flat.squeeze(value) == squeezed
    expect tree.stretch(squeezed) == value
    free.push(value)
  }

  range = random_range(edit rng, origin, width)
  free_runs = runs_of(free.filter(value => range.has(value)))
  expect tree.free_in(range) == free_runs and flat.free_in(range) == free_runs

  touching = tree.touching([range])
  expect touching.ranges()
    == gaps.filter(gap => gap.first <= range.last and range.first <= gap.last)
  expect touching.hides(tree, range) and tree.hides(touching, range)
}
