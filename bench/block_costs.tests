// A save lists each piece that a grid keeps, so its size stands in for the grid's memory.

import unused { Block, Grid, Range }
import /tests/shapes { cube, slices }

test "blocks that lie inside another cost nothing" {
  nested = List.filled_by(20, i => cube<6>(-i, i))
  expect Grid(1, nested).save().size == Grid(1, [cube<6>(-19, 19)]).save().size
}

test "holes that don't meet cost no more together than they do alone" {
  whole = cube<6>(0, 60)
  holes = List.filled_by(20, i => {
    var hole = cube<6>(1 + i, 30 + i)
    hole.sides[5] = Range(1 + 2 * i, 1 + 2 * i)
    hole
  })

  expect Grid(1, [whole], holes).save().size
    <= holes.size * Grid(1, [whole], holes[..1]).save().size
}

test "a grid that grows on every axis costs no more than a block for each axis and step" {
  var grid = Grid<4>(1, [])
  for last in 0..15 { grid.add([cube<4>(0, last)]) }
  expect grid.save().size <= 15 * 4 * Grid(1, [cube<4>(0, 14)]).save().size
}

test "leaving out six values of each of five axes takes less than a kilobyte" {
  whole = cube<5>(1, 100)
  grid = Grid(1, [whole], slices(whole, 10, 60))
  expect grid.size() == 94.pow(5) and grid.save().size < 1_000
}
