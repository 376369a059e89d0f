import /tests/small_blocks { Corners, Strip, World }
import /tests/small_lattices { Pattern }
import ./range { Range }

test "each cell that's wanted is in one lattice, and no other is" (
  world: World<3>,
  wanted: List<Corners<3>>,
  others: List<Corners<3>>,
  slices: [Strip?; 3],
  taken: List<Pattern<3>>,
) {
  holes = others + slices.filter_map(slice => slice?.corners<3>())
  earlier = taken.filter_map(pattern => pattern.lattice(world))
  lattices = sift(world.blocks(wanted), world.blocks(holes), earlier)
  var total = 0
  for cell in world.cells() {
    is_described = world.is_in_any(wanted, cell) and not world.is_in_any(holes, cell)
    expected = Int(is_described and not taken.any(pattern => pattern.has(world, cell)))
    expect lattices.count(lattice => lattice.has(cell)) == expected
    total += expected
  }

  expect lattices.sum(lattice => Int(lattice.size() else panic("it's small"))) == total
}

test "a block with slices is one lattice" {
  side = Range(1, 9)
  rows = [Block([Range(2, 3), side]), Block([Range(5, 5), Range(0, 99)])]
  columns = [Block([side, Range(9, 9)]), Block([side, Range(4, 4)])]
  [lattice] = sift([Block([side, side])], rows[..] + columns, []) else panic("there should be one")
  expect lattice.size() == 6 * 7
}

test "filling a block's slices takes a lattice for each axis" {
  cube = Block([Range(1, 9); 5])
  var slices = List<Block<5>>()
  for axis in 0..5 {
    for at in [3, 6] {
      var slice = copy cube
      slice.sides[axis] = Range(at, at)
      slices.push(slice)
    }
  }

  sliced = sift([cube], slices, [])
  expect sift([cube], [], sliced).size == 5 and sift([cube], slices, sliced).is_empty()

  // Filled one at a time, they cross each other, and still take just one each.
  var taken = copy sliced
  for slice in slices { taken.append(sift([slice], [], taken)) }
  expect taken.size == 1 + slices.size and sift([cube], [], taken).is_empty()
}
