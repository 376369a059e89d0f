import /tests/small_blocks { Corners, World, listed, ranges }

test "gaps keep the values that are in no hole" (
  world: World<1>,
  holes: List<Corners<1>>,
  corners: Corners<1>,
) {
  gaps = Gaps(ranges(world, holes))
  range = ranges(world, [corners])[0]
  kept = listed(world, corners, holes)
  for [value] in world.cells() {
    expect gaps.has(value) == world.is_in_any(holes, [value])
    expect gaps.kept(range).any(run => run.has(value)) == kept.has(value)
    expect not range.has(value) or Gaps(gaps.reaching(range)).has(value) == gaps.has(value)
  }

  for at, value in kept {
    expect gaps.squeeze(value) == gaps.squeeze(kept[0]) + at
    expect gaps.stretch(gaps.squeeze(value)) == value
  }
}

test "gaps can leave out all of the Ints but the ends" {
  gaps = Gaps([Range(Int.min_value() + 1, -1), Range(0, Int.max_value() - 1)])
  expect gaps.squeeze(Int.max_value()) == Int.min_value() + 1
  expect gaps.stretch(Int.min_value() + 1) == Int.max_value()
}
