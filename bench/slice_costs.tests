// Draws blocks with slices, and bounds what they store by what the same calls store without them.
// A save lists all that a grid keeps, so its size stands in for the grid's memory.

import random { Rng }
import unused { Block, Grid, Range }
import /tests/dealing { draw_cells }
import /tests/shapes { arena, reach }

type SlicesPerAxis = Int where 1 <= it <= 12
type OtherHoles = Int where 0 <= it <= 3

data Shape { seed: Int, slices_per_axis: SlicesPerAxis, other_holes: OtherHoles }

// What a slice may take, in each place where it's stored.
const slice_bytes = 25

// `holes` has the slices and the others, in any order.
data Holes<n> { slices: List<Block<n>>, others: List<Block<n>>, holes: List<Block<n>> }

fn Shape.holes<n>(self) -> Holes<n> {
  var rng = random.new(@seed), slices = List<Block<n>>(), others = List<Block<n>>()
  for axis in 0..n {
    for _ in 0..@slices_per_axis { slices.push(random_slice<n>(edit rng, axis)) }
  }

  for _ in 0..@other_holes { others.push(random_block<n>(edit rng)) }

  var holes = slices + others + slices[..rng.below(slices.size)]
  rng.shuffle(edit holes)
  Holes { slices, others, holes }
}

// It's a slice of any block that's up to twice as wide as the arena.
fn random_slice<n>(edit rng: Rng, axis: Int) -> Block<n> {
  widths = [Range(-2 * reach, 2 * reach), Range(Int.min_value(), Int.max_value())]
  var slice = Block([widths[rng.below(2)]; n])
  first = rng.between(-reach, reach)
  slice.sides[axis] = Range(first, first + rng.below(2) * rng.below(50))
  slice
}

fn random_block<n>(edit rng: Rng) -> Block<n> {
  var block = arena<n>()
  for edit side in block.sides {
    first = rng.between(-reach, reach)
    side = Range(first, first + rng.below(reach))
  }

  block
}

fn expect_slices_add_up<n>(shape: Shape) {
  Holes { slices, others, holes } = shape.holes<n>()
  var grid = Grid(shape.seed, [arena<n>()], holes)
  budget = 2 * Grid(shape.seed, [arena<n>()], others).save().size + slice_bytes * slices.size
  expect grid.save().size <= budget

  cells = draw_cells(edit grid, 10)
  grid = Grid<n>.restore(grid.save())
  for cell in cells { grid.put_back(cell) }
  grid.claim(cells[0])
  expect grid.save().size <= budget + 50
}

fn expect_growth_adds_up<n>(shape: Shape) {
  Holes { slices, others, holes } = shape.holes<n>()
  var block = arena<n>()
  var grid = Grid(1, [block], holes), unsliced = Grid(1, [block], others)
  for axis in 0..n {
    block.sides[axis] = Range(-reach - 100, reach + 100)
    grid.add([block], holes)
    unsliced.add([block], others)
    expect grid.save().size <= 3 * unsliced.save().size + 3 * slice_bytes * slices.size
  }
}

fn expect_filling_adds_up<n>(shape: Shape) {
  Holes { slices, others, holes } = shape.holes<n>()
  var grid = Grid(1, [arena<n>()], holes), unsliced = Grid(1, [arena<n>()], others)
  grid.add([arena<n>()], others)
  expect grid.size() == unsliced.size()

  // The slices of each axis are filled apart, and each of those parts goes around the other holes.
  expect grid.save().size <= 2 * (n + 1) * unsliced.save().size + 3 * slice_bytes * slices.size
}

test "a block's slices cost by their number, and not by their product" (shape: Shape) {
  expect_slices_add_up<1>(shape)
  expect_slices_add_up<2>(shape)
  expect_slices_add_up<4>(shape)
}

test "slices cost by their number when the block grows, and they're named again" (shape: Shape) {
  expect_growth_adds_up<1>(shape)
  expect_growth_adds_up<2>(shape)
  expect_growth_adds_up<4>(shape)
}

test "slices cost by their number when a block fills them" (shape: Shape) {
  expect_filling_adds_up<1>(shape)
  expect_filling_adds_up<2>(shape)
  expect_filling_adds_up<4>(shape)
}

fn expect_naming_fewer_adds_up<n>(shape: Shape) {
  var named = copy shape.holes<n>().slices, rng = random.new(shape.seed)
  rng.shuffle(edit named)
  step_budget = Grid(1, [arena<n>()], named).save().size
  var grid = Grid(1, [arena<n>()], named)
  while named.pop() is not none {
    before = grid.save().size
    grid.add([arena<n>()], named)
    expect grid.save().size <= before + 2 * step_budget
  }

  expect grid.size() == Grid(1, [arena<n>()]).size()
}

test "an add that names one slice fewer costs about what a new grid would" (shape: Shape) {
  expect_naming_fewer_adds_up<2>(shape)
  expect_naming_fewer_adds_up<4>(shape)
}

fn within_arena<n>(take block: Block<n>) -> Block<n> {
  for edit side in block.sides { side = Range(max(side.first, -reach), min(side.last, reach)) }
  block
}

fn expect_filling_each_adds_up<n>(shape: Shape) {
  Holes { slices, others, holes } = shape.holes<n>()
  var grid = Grid(1, [arena<n>()], holes), in_any_order = copy slices, rng = random.new(shape.seed)
  rng.shuffle(edit in_any_order)
  step_budget = grid.save().size
  for slice in in_any_order {
    before = grid.save().size
    grid.add([within_arena(slice)], others)
    expect grid.save().size <= before + 2 * step_budget
  }

  expect grid.size() == Grid(1, [arena<n>()], others).size()
}

test "an add that fills one slice costs about what a new grid would" (shape: Shape) {
  expect_filling_each_adds_up<2>(shape)
  expect_filling_each_adds_up<4>(shape)
}

fn expect_batches_add_up<n>(shape: Shape) {
  var slices = shape.holes<n>().slices.map(slice => within_arena(slice))
  var rng = random.new(shape.seed)
  var alone = Grid(1, [arena<n>()], slices), together = copy alone
  rng.shuffle(edit slices)
  for slice in slices { alone.add([slice]) }
  for batch in slices.chunks(2 + rng.below(slices.size)) { together.add(batch) }
  expect together.size() == alone.size() and together.save().size <= 2 * alone.save().size
}

test "slices that cross cost no more to fill a few to a call than one to a call" (shape: Shape) {
  expect_batches_add_up<2>(shape)
  expect_batches_add_up<4>(shape)
}

// An excluded slice is stored as a block too, and not only as a gap.
fn excluded_bytes<n>(slices: [Block<n>]) -> Int { (slice_bytes + 20 * n) * slices.size }

fn expect_excluded_slices_add_up<n>(shape: Shape) {
  Holes { slices, others, holes } = shape.holes<n>()
  var together = Grid(1, [arena<n>()]), one_by_one = copy together, unsliced = copy together
  together.exclude(holes)
  for hole in holes { one_by_one.exclude([hole]) }
  for other in others { unsliced.exclude([other]) }
  for grid in [together, one_by_one] {
    expect grid.size() == Grid(1, [arena<n>()], holes).size()
    expect grid.save().size <= 3 * unsliced.save().size + excluded_bytes(slices)
  }
}

test "excluded slices cost by their number, together or one to a call" (shape: Shape) {
  expect_excluded_slices_add_up<1>(shape)
  expect_excluded_slices_add_up<2>(shape)
  expect_excluded_slices_add_up<4>(shape)
}

// Some slices end where the arena does, some at twice its width, and some never. The grid grows
// past all of those ends, and fills slices that were only holes.
fn expect_outgrown_slices_add_up<n>(shape: Shape) {
  var rng = random.new(~shape.seed), grid = Grid<n>(1, [])
  grid.add([arena<n>()], List.filled_by(n, axis => random_slice<n>(edit rng, axis)))
  slices = shape.holes<n>().slices
  for slice in slices {
    grid.exclude([if rng.below(3) == 0 { within_arena(slice) } else { slice }])
  }

  grid.exclude([Block.of_cell([5 * reach / 2; n])])

  // Each end divides the new cells once on each side of each axis.
  grid.add([Block([Range(-3 * reach, 3 * reach); n])])
  expect grid.save().size <= 1_000 * n + 4 * n * excluded_bytes(slices)
}

test "excluded slices cost by their number when the grid grows past their ends" (shape: Shape) {
  set_time_limit(120s)
  expect_outgrown_slices_add_up<2>(shape)
  expect_outgrown_slices_add_up<6>(shape)
}

// The grid grows on some of its sides after each slice, so no two need end in the same place.
fn expect_slices_of_the_time_add_up<n>(shape: Shape) {
  var rng = random.new(shape.seed), block = arena<n>(), grid = Grid(1, [block])
  var slices = shape.holes<n>().slices.map(slice => within_arena(slice))
  rng.shuffle(edit slices)
  for slice in slices {
    var extended = copy slice
    for axis, side in slice.sides {
      if side == arena<n>().sides[axis] { extended.sides[axis] = block.sides[axis] }
    }

    grid.exclude([extended])
    for edit side in block.sides {
      side = Range(side.first - rng.below(2), side.last + rng.below(2))
    }

    grid.add([block])
  }

  grid.add([Block([Range(-3 * reach, 3 * reach); n])])
  expect grid.save().size <= 1_000 * n + 4 * excluded_bytes(slices)
}

test "excluded slices cost by their number if each ends where the grid then did" (shape: Shape) {
  set_time_limit(120s)
  expect_slices_of_the_time_add_up<2>(shape)
  expect_slices_of_the_time_add_up<4>(shape)
}
