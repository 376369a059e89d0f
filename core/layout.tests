// The claims say which cells a layout has. These tests say how many pieces it may keep them in.

import random { Rng }
import /tests/shapes { arena, reach }
import ./range { Range }

type BlockCount = Int where 1 <= it <= 30

fn random_block<n>(edit rng: Rng) -> Block<n> {
  var block = arena<n>()
  for edit side in block.sides {
    a = rng.between(-reach, reach)
    b = rng.between(-reach, reach)
    side = Range(min(a, b), max(a, b))
  }

  block
}

// Returns blocks that each have a stretch of one axis to themselves, and lie anywhere on the rest.
fn random_layers<n>(edit rng: Rng, count: BlockCount) -> List<Block<n>> {
  axis = rng.below(n)
  var layers = List<Block<n>>(), first = 0
  for _ in 0..count {
    var layer = random_block<n>(edit rng)
    layer.sides[axis] = Range(first, first + rng.below(3))
    first = layer.sides[axis].last + 1 + rng.below(3)
    layers.push(layer)
  }

  rng.shuffle(edit layers)
  layers
}

fn piece_count<n>(blocks: [Block<n>], holes: [Block<n>]) -> Int {
  var layout = Layout<n>.new()
  layout.add(blocks, holes)
  layout.pieces.size
}

fn expect_layers_stay_whole<n>(edit rng: Rng, count: BlockCount) {
  layers = random_layers<n>(edit rng, count)
  expect piece_count(layers, []) <= count
  expect piece_count([arena<n>()], layers) <= 2 * n * count
}

fn expect_inner_blocks_are_free<n>(edit rng: Rng, count: BlockCount) {
  var blocks: List<Block<n>> = [arena<n>()]
  for _ in 0..count { blocks.push(random_block<n>(edit rng)) }
  rng.shuffle(edit blocks)
  expect piece_count(blocks, []) == 1

  // The same goes for holes inside a hole.
  expect piece_count([Block([Range(-2 * reach, 2 * reach); n])], blocks) <= 2 * n
}

fn expect_growth_is_cheap<n>(edit rng: Rng, steps: BlockCount) {
  var block = random_block<n>(edit rng), layout = Layout<n>.new(), faces_moved = 0
  layout.add([block], [])
  for _ in 0..steps {
    for edit side in block.sides {
      down = rng.below(3)
      up = rng.below(3)
      side = Range(side.first - down, side.last + up)
      faces_moved += Int(down > 0) + Int(up > 0)
    }

    layout.add([block], [])
    expect layout.pieces.size <= 1 + faces_moved
  }
}

test "a layer takes one piece, or as a hole two for each axis" (seed: Int, count: BlockCount) {
  var rng = random.new(seed)
  expect_layers_stay_whole<1>(edit rng, count)
  expect_layers_stay_whole<2>(edit rng, count)
  expect_layers_stay_whole<3>(edit rng, count)
  expect_layers_stay_whole<8>(edit rng, count)
}

test "a block or a hole inside another takes no piece" (seed: Int, count: BlockCount) {
  var rng = random.new(seed)
  expect_inner_blocks_are_free<1>(edit rng, count)
  expect_inner_blocks_are_free<2>(edit rng, count)
  expect_inner_blocks_are_free<3>(edit rng, count)
  expect_inner_blocks_are_free<8>(edit rng, count)
}

test "a block that grows takes a piece for each face that moves" (seed: Int, steps: BlockCount) {
  var rng = random.new(seed)
  expect_growth_is_cheap<1>(edit rng, steps)
  expect_growth_is_cheap<2>(edit rng, steps)
  expect_growth_is_cheap<3>(edit rng, steps)
}

fn expect_layers_are_taken_out_whole<n>(edit rng: Rng, count: BlockCount) {
  var layout = Layout<n>.new()
  layout.add([arena<n>()], [])
  layers = random_layers<n>(edit rng, count)
  rest = layout.without(BlockSet.of(layers))
  expect rest.pieces.size <= 2 * n * count
  for layer in layers {
    expect layout.meets(BlockSet.of([layer])) and not rest.meets(BlockSet.of([layer]))
  }
}

test "taking a layer out later costs what it does as a hole" (seed: Int, count: BlockCount) {
  var rng = random.new(seed)
  expect_layers_are_taken_out_whole<1>(edit rng, count)
  expect_layers_are_taken_out_whole<3>(edit rng, count)
  expect_layers_are_taken_out_whole<8>(edit rng, count)
}
