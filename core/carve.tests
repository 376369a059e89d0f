import random
import /tests/small_blocks { Corners, World }
import ./gap_tree { GapTree }
import ./range { Range }

test "each cell that's wanted is in one piece, and no other is" (
  world: World<3>,
  wanted: List<Corners<3>>,
  holes: List<Corners<3>>,
) {
  pieces = carve(world.blocks(wanted), world.blocks(holes))
  var total = 0
  for cell in world.cells() {
    expected = Int(world.is_in_any(wanted, cell) and not world.is_in_any(holes, cell))
    expect pieces.count(piece => piece.contains(Block.of_cell(cell))) == expected
    total += expected
  }

  expect pieces.sum(piece => Int(piece.size() else panic("it's small"))) == total
}

test "a hole leaves a few pieces, however large it is" {
  all = Range(Int.min_value(), Int.max_value())
  middle = Range(-1 << 60, 1 << 60)
  expect carve([Block([all, all, all])], [Block([middle, middle, middle])]).size == 6
}

test "scattered cells leave a few pieces each" {
  side = Range(0, 999_999)
  holes = List.filled_by(500, i => Block.of_cell([i * 7919 % 999_983, i * i * 104_729 % 999_983]))
  expect carve([Block([side, side])], holes).size <= 4 * holes.size
}

// Each step makes a new face of a square, which is usually a hole, and otherwise a gap or neither.
test "holes that wrap each other leave just the cells that none of them has" (seed: Int) {
  var rng = random.new(seed), square = Block.of_cell([0, 0])
  var holes = List<Block<2>>(), gaps = [List<Range>(); 2]
  if rng.below(2) == 0 { holes.push(square) }
  for _ in 0..40 {
    axis = rng.below(2)
    Range { first, last } = square.sides[axis]
    at = if rng.below(2) == 0 { first - 1 } else { last + 1 }
    var face = copy square
    face.sides[axis] = Range(at, at)
    square = square.joined(face)
    match rng.below(20) {
      0 => {}
      1 | 2 => gaps[axis].push(Range(at, at))
      else => holes.push(face)
    }
  }

  rng.shuffle(edit holes)
  sieve = Sieve { axes: Frozen.of([Frozen.of(GapTree(gaps[0])), Frozen.of(GapTree(gaps[1]))]) }
  pieces = carve([square], holes, sieve)
  for x in square.sides[0].first..=square.sides[0].last {
    for y in square.sides[1].first..=square.sides[1].last {
      if gaps[0].has(Range(x, x)) or gaps[1].has(Range(y, y)) { continue }
      cell = Block.of_cell([x, y])
      expect pieces.count(piece => piece.contains(cell))
        == Int(not holes.any(hole => hole.contains(cell)))
    }
  }
}
