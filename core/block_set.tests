import /tests/small_blocks { Corners, World }

test "a set has the cells of its blocks, and repeating them adds none" (
  world: World<2>,
  corners: List<Corners<2>>,
  others: List<Corners<2>>,
) {
  blocks = world.blocks(corners)
  var set = BlockSet<2>.new()
  once = set.add(blocks)
  expect set.add(blocks.reversed()).is_empty() and set.blocks == once

  at_once = BlockSet.of(blocks)
  near = BlockSet.of(set.near(world.blocks(others)))
  for cell in world.cells() {
    is_in = world.is_in_any(corners, cell)
    expect set.has(cell) == is_in and at_once.has(cell) == is_in
    if world.is_in_any(others, cell) { expect near.has(cell) == is_in }
  }
}
