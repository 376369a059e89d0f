import /tests/small_blocks { Corners, World }

test "each cell that's wanted is in one piece, and no other is" (
  world: World<3>,
  wanted: List<Corners<3>>,
  holes: List<Corners<3>>,
) {
  pieces = carve(world.blocks(wanted), world.blocks(holes))
  var total = 0
  for cell in world.cells() {
    expected = Int(world.is_in_any(wanted, cell) and not world.is_in_any(holes, cell))
    expect pieces.count(piece => piece.contains(Block.of_cell(cell))) == expected
    total += expected
  }

  expect pieces.sum(piece => Int(piece.size() else panic("it's small"))) == total
}

test "a hole leaves a few pieces, however large it is" {
  all = Range(Int.min_value(), Int.max_value())
  middle = Range(-1 << 60, 1 << 60)
  expect carve([Block([all, all, all])], [Block([middle, middle, middle])]).size == 6
}

test "scattered cells leave a few pieces each" {
  side = Range(0, 999_999)
  holes = List.filled_by(500, i => Block.of_cell([i * 7919 % 999_983, i * i * 104_729 % 999_983]))
  expect carve([Block([side, side])], holes).size <= 4 * holes.size
}
