// Draws series of adds of each kind that should be cheap, and compares their times with those of
// other calls that make the same cells. A seed is printed with each, so that it can be run again.

import random { Rng }
import unused { Block, Grid, Range }
import /tests/shapes { every_int, with_side }
import ./checks { check, time_of }

const seeds = 8

// What a busy machine may add to any time.
const slack = 500ms

fn compare(title: Str, taken: Duration, plain: Duration, factor: Int) {
  Console.print("{taken.ms()} ms, against {plain.ms()} ms: {title}")
  check(taken <= plain * factor + slack, "it takes about as long")
}

// Moves some of the block's faces out, in any order, and returns the cells that each one gains.
fn grow<n>(edit rng: Rng, edit block: Block<n>) -> List<Block<n>> {
  var faces = List<Block<n>>()
  for _ in 0..2 * n {
    axis = rng.below(n)
    Range { first, last } = block.sides[axis]
    step = 1 + rng.below(2)
    gained = if rng.below(2) == 0 {
      Range(first - step, first - 1)
    } else {
      Range(last + 1, last + step)
    }

    faces.push(with_side(block, axis, gained))
    block.sides[axis] = Range(min(first, gained.first), max(last, gained.last))
  }

  faces
}

// Describing a block again goes through its pieces a few times, however they wrap each other. Some
// of these blocks have a few excluded slices, or cells.
fn described_again<n>(seed: Int) {
  var rng = random.new(seed), block = Block.of_cell([0; n]), grid = Grid(seed, [block])
  for _ in 0..rng.below(2) * 5 {
    at = rng.between(-200, 200)
    grid.exclude([with_side(Block([every_int; n]), rng.below(n), Range(at, at))])
  }

  for _ in 0..rng.below(2) * 3 { grid.exclude([Block.of_cell([rng.between(-200, 200); n])]) }

  var by_faces = copy grid
  plain = time_of(
    () => for _ in 0..5_000 / n {
      for face in grow(edit rng, edit block) { by_faces.add([face]) }
    }
  )

  grid = copy by_faces
  faces = grow(edit rng, edit block)
  taken = time_of(() => grid.add([block]))
  check(by_faces.add(faces) > 0 and grid.size() == by_faces.size(), "the same cells are new")
  compare("a block of {n} axes that's described again, seed {seed}", taken, plain, 10)
}

// Returns layers of one axis that each reach further than the last, on some of their other sides.
fn staircase<n>(edit rng: Rng) -> List<Block<n>> {
  axis = rng.below(n)
  thickness = 1 + rng.below(2)
  var step = Block.of_cell([0; n]), speeds = [(0, 0); n], steps = List<Block<n>>()
  for edit speed in speeds { speed = (rng.below(2), 1 + rng.below(2)) }
  for at in 0..20_000 {
    for other, (down, up) in speeds { step.sides[other] = Range(-at * down, at * up) }
    steps.push(with_side(step, axis, Range(at, at + thickness - 1)))
  }

  if rng.below(2) == 0 { rng.shuffle(edit steps) }
  steps
}

// Finding that blocks have nothing new takes about as long as adding them did, whether their cells
// are in the grid, are holes or are excluded.
fn added_again<n>(seed: Int) {
  var rng = random.new(seed), grid = Grid<n>(seed, []), excluding = copy grid
  blocks = staircase<n>(edit rng)
  plain = time_of(() => { grid.add(blocks) })
  excluding.exclude(blocks)
  taken = time_of(() => {
    check(grid.add(blocks) == 0, "the grid has them")
    check(Grid(seed, blocks, holes: blocks).size() == 0, "they're holes")
    check(excluding.add(blocks) == 0, "they're excluded")
  })

  compare("blocks of {n} axes that have nothing new, seed {seed}", taken, plain, 30)
}

// Blocks that are far apart take about as long together as they do alone, whatever lies between
// them. These fill slices, or parts of them, or take in their neighbors too.
fn filled_in_batches<n>(seed: Int) {
  var rng = random.new(seed)
  whole = Block([Range(1, 1_000_000); n])
  axis = rng.below(n)
  var holes = List.filled_by(50_000, i => with_side(whole, axis, Range(20 * i + 9, 20 * i + 9)))
  rng.shuffle(edit holes)
  margin = [0, 1, 700][rng.below(3)]
  is_partial = rng.below(2) == 0
  var blocks = copy holes[..if margin > 1 { 600 } else { 5_000 }]
  for edit block in blocks {
    at = block.sides[axis].first
    block.sides[axis] = Range(at - margin, at + margin)
    if is_partial { block.sides[(axis + 1) % n] = Range(1 + rng.below(9), 500) }
  }

  for i in 0..rng.below(2) * 20 {
    holes.push(with_side(whole, (axis + 1) % n, Range(9 * i, 9 * i)))
  }

  var together = Grid(seed, [whole], holes), alone = copy together
  per_call = 2 + rng.below(3) * rng.below(6)
  plain = time_of(() => for block in blocks { alone.add([block]) })
  taken = time_of(() => for batch in blocks.chunks(per_call) { together.add(batch) })
  check(together.size() == alone.size(), "the same cells are new")
  compare("filling slices of {n} axes, {per_call} to a call, seed {seed}", taken, plain, 5)
}

fn main() {
  for seed in 0..seeds {
    filled_in_batches<2>(seed)
    filled_in_batches<3>(seed)
    added_again<2>(seed)
    added_again<3>(seed)
    described_again<2>(seed)
    described_again<3>(seed)
    described_again<8>(seed)
  }
}
