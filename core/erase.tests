import /tests/small_blocks { Corners, Strip, World }
import /tests/small_lattices { Pattern }
import ./block { Block }
import ./range { Range }
import ./sift { sift }

test "each cell that's left is in one lattice, and no other is" (
  world: World<3>,
  patterns: List<Pattern<3>>,
  others: List<Corners<3>>,
  slices: [Strip?; 3],
) {
  var lattices = List<Lattice<3>>()
  for lattice in patterns.filter_map(pattern => pattern.lattice(world)) {
    if lattices.all(other => other.shared_cell(lattice) is none) { lattices.push(lattice) }
  }

  unwanted = others + slices.filter_map(slice => slice?.corners<3>())
  left = erase(lattices, BlockSet.of(world.blocks(unwanted)))
  for cell in world.cells() {
    is_left = lattices.any(lattice => lattice.has(cell)) and not world.is_in_any(unwanted, cell)
    expect left.count(lattice => lattice.has(cell)) == Int(is_left)
  }

  expect any_meets(lattices, BlockSet.of(world.blocks(unwanted))) == world.cells().any(cell => {
    world.is_in_any(unwanted, cell) and lattices.any(lattice => lattice.has(cell))
  })
}

test "slices cut no lattice in two, and the lattices still share their gaps" {
  side = Range(1, 99)
  lattices = sift([Block([side, side])], [Block.of_cell([30, 30]), Block.of_cell([70, 60])], [])
  slices = [
    Block([Range(10, 10), side]),
    Block([side, Range(50, 51)]),
    Block([Range(80, 80), side]),
  ]
  left = erase(lattices, BlockSet.of(slices))
  expect left.size == lattices.size and left.all(lattice => lattice.sieve == left[0].sieve)
}
