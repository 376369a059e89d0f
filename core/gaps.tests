import /tests/small_blocks { Corners, World, listed, ranges }

test "the values that are in no hole are free" (
  world: World<1>,
  holes: List<Corners<1>>,
  corners: Corners<1>,
  others: List<Corners<1>>,
) {
  gaps = Gaps(ranges(world, holes))
  range = ranges(world, [corners])[0]
  free = listed(world, corners, holes)
  for [value] in world.cells() {
    expect gaps.has(value) == world.is_in_any(holes, [value])
    expect gaps.free_in(range).any(run => run.has(value)) == free.has(value)
    expect gaps.free_in_any(ranges(world, others)).any(run => run.has(value))
      == (world.is_in_any(others, [value]) and not world.is_in_any(holes, [value]))
  }

  for at, value in free {
    expect gaps.squeeze(value) == gaps.squeeze(free[0]) + at
    expect gaps.stretch(gaps.squeeze(value)) == value
  }
}

test "gaps can leave out all of the Ints but the ends" {
  gaps = Gaps([Range(Int.min_value() + 1, -1), Range(0, Int.max_value() - 1)])
  expect gaps.squeeze(Int.max_value()) == Int.min_value() + 1
  expect gaps.stretch(Int.min_value() + 1) == Int.max_value()
}
