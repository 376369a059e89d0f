import /tests/small_blocks { Corners, World }
import /tests/small_lattices { Pattern }

test "lattices overlap just when a cell is in two" (
  world: World<2>,
  runs: List<(Pattern<2>, Corners<2>?)>,
) {
  var patterns = List<Pattern<2>>()
  for (pattern, second) in runs {
    patterns.push(pattern)
    if second is some(corners) { patterns.push(Pattern { ..pattern, corners }) }
  }

  lattices = patterns.filter_map(pattern => pattern.lattice(world))
  var finder = Finder<2>.new()
  finder.add(lattices.map(lattice => lattice.block))
  expect has_overlap(lattices, finder)
    == world.cells().any(cell => patterns.count(pattern => pattern.has(world, cell)) > 1)
}
