import random
import /tests/small_blocks { World }
import /tests/small_lattices { Pattern }
import ./range { Range }

test "a shelf changes no lattice, and keeps equal gaps once" (
  world: World<2>,
  patterns: List<Pattern<2>>,
) {
  lattices = patterns.filter_map(pattern => pattern.lattice(world))
  var shelf = Shelf()
  expect shelf.share(lattices) == lattices
  expect shelf.share(lattices.reversed()) == lattices.reversed()
  expect Set.of(shelf.known.values())
    == Set.of(lattices.flat_map(lattice => copy lattice.sieve.axes.value[..]))
}

// A save doesn't show this, since it finds what lists have in common for itself.
test "a list that's part of another, with one more gap, takes a few leaves of memory" (seed: Int) {
  columns = List.filled_by(3_000, i => Range(4 * i, 4 * i))
  var rng = random.new(seed), shelf = Shelf()
  _ = shelf.share_gaps(Frozen.of(GapTree(columns)))
  for _ in 0..5 {
    before = shelf.known.size
    own = 4 * rng.below(3_000) + 2
    row = Frozen.of(
      GapTree(columns[rng.below(1_000)..3_000 - rng.below(1_000)] + [Range(own, own)])
    )
    expect shelf.share_gaps(row) == row
    added = shelf.known.values()[before..]
    expect added.size <= 30 and added.count(tree => tree.halves() is none) <= 6
  }
}
