// Generated holes often take all of a small world. This compares a grid with a set of its cells on
// a larger one, where thin slices leave most of each block, and many adds build on each other.

import random { Rng }
import unused { Block, Grid, Range }

const width = 8

fn random_range(edit rng: Rng, longest: Int) -> Range {
  first = rng.below(width)
  Range(first, min(width - 1, first + rng.below(longest)))
}

// Most of its sides are whole, so that blocks often cross or cover each other.
fn random_block<n>(edit rng: Rng) -> Block<n> {
  var block = Block([Range(0, width - 1); n])
  for edit side in block.sides {
    if rng.below(2) == 0 { side = random_range(edit rng, width) }
  }

  block
}

fn random_holes<n>(edit rng: Rng) -> List<Block<n>> {
  var holes = List<Block<n>>()
  for _ in 0..rng.below(3 * n) {
    var slice = Block([Range(0, width - 1); n])
    slice.sides[rng.below(n)] = random_range(edit rng, 2)
    holes.push(slice)
  }

  for _ in 0..rng.below(3) {
    var hole = Block.of_cell([0; n])
    for edit side in hole.sides { side = random_range(edit rng, 4) }
    holes.push(hole)
  }

  holes
}

fn all_cells<n>() -> List<[Int; n]> {
  List.filled_by(width.pow(n), number => {
    var cell = [0; n]
    for axis in 0..n { cell[axis] = number / width.pow(axis) % width }
    cell
  })
}

fn is_in_any<n>(blocks: [Block<n>], cell: [Int; n]) -> Bool {
  blocks.any(block => every axis, side in block.sides { side.first <= cell[axis] <= side.last })
}

fn compare<n>(seed: Int) {
  cells = all_cells<n>()
  var rng = random.new(seed), grid = Grid<n>(seed, []), holes = random_holes<n>(edit rng)
  var domain = Set<[Int; n]>(), dealt = Set<[Int; n]>()
  for _ in 0..10 {
    blocks = List.filled_by(1 + rng.below(2), _ => random_block<n>(edit rng))
    before = domain.size
    domain.extend(cells.filter(cell => is_in_any(blocks, cell) and not is_in_any(holes, cell)))
    expect grid.add(blocks, holes) == domain.size - before
    if grid.draw() is some(cell) { expect domain.has(cell) and dealt.add(cell) }
    grid = Grid<n>.restore(grid.save())

    // The next add names the same holes, fewer of them, or others.
    if rng.below(3) == 0 {
      holes = random_holes<n>(edit rng)
    } else {
      holes.retain(_ => rng.below(5) > 0)
    }
  }

  for cell in cells {
    expect grid.status(cell)
      == if dealt.has(cell) { :dealt } else if domain.has(cell) { :available } else { :outside }
  }

  while grid.draw() is some(cell) { expect domain.has(cell) and dealt.add(cell) }
  expect dealt == domain
}

test "adds with slices give just the cells that they describe" (seed: Int) {
  set_time_limit(120s)
  compare<1>(seed)
  compare<2>(seed)
  compare<3>(seed)
}

// Each slice covers just what the grid reaches at the time, or a little more.
fn compare_as_it_grows<n>(seed: Int) {
  cells = all_cells<n>()
  var rng = random.new(seed), reach = Block([Range(2, 5); n]), grid = Grid<n>(seed, [])
  var domain = Set<[Int; n]>(), dealt = Set<[Int; n]>(), excluded = List<Block<n>>()
  for _ in 0..6 {
    var blocks = List.filled_by(rng.below(n + 1), _ => random_slice_of(edit rng, reach))
    if rng.below(3) == 0 { blocks.push(Block.of_cell(cells[rng.below(cells.size)])) }
    before = domain.size
    domain.retain(cell => dealt.has(cell) or not is_in_any(blocks, cell))
    exclusion = grid.exclude(blocks)
    expect exclusion.removed == before - domain.size
    expect exclusion.dealt == dealt.keys().filter(cell => is_in_any(blocks, cell)).sorted()
    excluded.extend(blocks)

    reach = widened(edit rng, reach)
    holes = random_holes<n>(edit rng).filter(_ => rng.below(3) == 0)
    kept = domain.size
    domain.extend(cells.filter(cell => {
      is_in_any([reach], cell) and not is_in_any(holes, cell) and not is_in_any(excluded, cell)
    }))

    var restored = Grid<n>.restore(grid.save())
    expect grid.add([reach], holes) == domain.size - kept
    restored.add([reach], holes)
    for _ in 0..3 {
      cell = grid.draw() else break
      expect domain.has(cell) and dealt.add(cell) and restored.draw() == cell
    }
  }

  while grid.draw() is some(cell) { expect domain.has(cell) and dealt.add(cell) }
  expect dealt == domain and grid.size() == domain.size
}

fn widened<n>(edit rng: Rng, take block: Block<n>) -> Block<n> {
  for edit side in block.sides {
    side =
      Range(max(0, side.first - rng.below(4) / 3), min(width - 1, side.last + rng.below(4) / 3))
  }

  block
}

fn random_slice_of<n>(edit rng: Rng, reach: Block<n>) -> Block<n> {
  var slice = widened(edit rng, reach)
  slice.sides[rng.below(n)] = random_range(edit rng, 1)
  slice
}

test "a grid that grows past its excluded slices has just the cells that it should" (seed: Int) {
  set_time_limit(120s)
  compare_as_it_grows<2>(seed)
  compare_as_it_grows<3>(seed)
}
