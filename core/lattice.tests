import /tests/small_blocks { World }
import /tests/small_lattices { Pattern }

test "a lattice's offsets count its cells in order" (world: World<3>, pattern: Pattern<3>) {
  cells = world.cells().filter(cell => pattern.has(world, cell))
  lattice = pattern.lattice(world) else {
    expect cells.is_empty()
    return
  }

  expect lattice.size() == cells.size and world.cells().filter(cell => lattice.has(cell)) == cells
  for offset, cell in cells {
    expect lattice.offset_of(cell) == offset and lattice.cell_at(offset) == cell
  }
}

test "two lattices share the first cell that's in both" (
  world: World<2>,
  a: Pattern<2>,
  b: Pattern<2>,
) {
  if a.lattice(world) is some(one) and b.lattice(world) is some(other) {
    expect one.shared_cell(other)
      == world.cells().first_where(cell => a.has(world, cell) and b.has(world, cell))
  }
}
