import /tests/small_blocks { World }
import /tests/small_lattices { Pattern }

test "a shelf changes no lattice, and keeps equal gaps once" (
  world: World<2>,
  patterns: List<Pattern<2>>,
) {
  lattices = patterns.filter_map(pattern => pattern.lattice(world))
  var shelf = Shelf()
  expect shelf.share(lattices) == lattices
  expect shelf.share(lattices.reversed()) == lattices.reversed()
  expect shelf.known == Set.of(lattices.flat_map(lattice => copy lattice.sieve.axes.value[..]))
}
