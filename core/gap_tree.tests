import random { Rng }
import /tests/small_blocks { Corners, World, listed, ranges }

test "a range is trimmed to the values that are in no hole" (
  world: World<1>,
  holes: List<Corners<1>>,
  corners: Corners<1>,
) {
  trimmed = GapTree(ranges(world, holes)).trim(ranges(world, [corners])[0])
  free = listed(world, corners, holes)
  expect trimmed?.first == free.first() and trimmed?.last == free.last()
}

test "two sets of gaps share a value just when one is free in both" (
  world: World<1>,
  a: Corners<1>,
  b: List<Corners<1>>,
  corners: Corners<1>,
) {
  range = ranges(world, [corners])[0]
  expect GapTree(ranges(world, [a])).shared_value(GapTree(ranges(world, b)), range)
    == listed(world, corners, b + [a]).first()
}

test "gaps hide others just when they have every value that those have" (
  world: World<1>,
  a: List<Corners<1>>,
  b: List<Corners<1>>,
  corners: Corners<1>,
) {
  range = ranges(world, [corners])[0]
  expect GapTree(ranges(world, a)).hides(GapTree(ranges(world, b)), range)
    == (listed(world, corners, a) == listed(world, corners, a + b))
}

const width = 600

fn random_range(edit rng: Rng, origin: Int, longest: Int) -> Range {
  first = rng.below(width)
  Range(origin + first, origin + min(first + rng.below(longest), width - 1))
}

test "a tree of many leaves agrees with one flat list" (seed: Int, world: World<1>) {
  center = world.spots[0].center
  origin = Int((i128(center) - width / 2).clamp(Int.min_value(), Int.max_value() - width + 1))
  var rng = random.new(seed)
  holes = List.filled_by(150, _ => random_range(edit rng, origin, 2))
  tree = GapTree(holes)
  flat = Gaps(holes)
  expect tree.is_long() and tree.ranges() == flat.ranges()
  for value in origin..=origin + (width - 1) {
    expect tree.has(value) == flat.has(value)
    if flat.has(value) { continue }
    expect tree.squeeze(value) == flat.squeeze(value) and tree.stretch(tree.squeeze(value)) == value
  }

  range = random_range(edit rng, origin, width)
  expect tree.free_in(range) == flat.free_in(range)
  expect tree.touching([range]).ranges() == flat.touching([range]).ranges()
  expect tree.touching([range]).hides(tree, range) and tree.hides(tree.touching([range]), range)
}
