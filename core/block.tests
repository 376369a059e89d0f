import /tests/small_blocks { Corners, World }

test "a block's offsets count its cells in order" (world: World<3>, corners: Corners<3>) {
  block = world.blocks([corners])[0]
  cells = world.cells().filter(cell => world.is_in_any([corners], cell))
  expect block.size() == cells.size
  for offset, cell in cells {
    expect block.offset_of(cell) == offset and block.cell_at(offset) == cell
  }
}

test "a block can have nearly 2^127 cells, and no more" {
  all = Range(Int.min_value(), Int.max_value())
  widest = Block([all, Range(1, Int.max_value())])
  size = widest.size() else panic("it should fit")
  corner = [Int.max_value(), Int.max_value()]
  expect widest.offset_of(corner) == size - 1 and widest.cell_at(size - 1) == corner
  expect Block([all, Range(0, Int.max_value())]).size() is none
}
