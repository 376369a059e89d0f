import /tests/small_blocks { Corners, Strip, World }

test "each cell that's wanted is in one lattice, and no other is" (
  world: World<3>,
  wanted: List<Corners<3>>,
  others: List<Corners<3>>,
  slices: [Strip?; 3],
) {
  holes = others + slices.filter_map(slice => slice?.corners<3>())
  lattices = sift(world.blocks(wanted), world.blocks(holes))
  var total = 0
  for cell in world.cells() {
    expected = Int(world.is_in_any(wanted, cell) and not world.is_in_any(holes, cell))
    expect lattices.count(lattice => lattice.has(cell)) == expected
    total += expected
  }

  expect lattices.sum(lattice => Int(lattice.size() else panic("it's small"))) == total
}

test "a block with slices is one lattice" {
  side = Range(1, 9)
  rows = [Block([Range(2, 3), side]), Block([Range(5, 5), Range(0, 99)])]
  columns = [Block([side, Range(9, 9)]), Block([side, Range(4, 4)])]
  [lattice] = sift([Block([side, side])], rows[..] + columns) else panic("there should be one")
  expect lattice.size() == 6 * 7
}
