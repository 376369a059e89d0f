// Generated blocks in a world that's small enough to list.

import /core/block { Block }
import /core/range { Range }

pub type Coordinate = Int where -2 <= it <= 2

// Two opposite corners of a block, counted from the world's center.
pub data Corners<n> { a: [Coordinate; n], b: [Coordinate; n] }

// Where the world lies on one axis.
pub table Spot | center: Int {
  around_zero  | 0
  lowest       | Int.min_value() + 2
  highest      | Int.max_value() - 2
  far          | 1 << 32
}

// The cells that are within two steps of its center on every axis.
pub data World<n> { spots: [Spot; n] }

pub fn World.cell<n>(self, place: [Coordinate; n]) -> [Int; n] {
  var cell = [0; n]
  for axis, spot in @spots { cell[axis] = spot.center + place[axis] }
  cell
}

// Lists the cells in order, with the last axis changing fastest.
pub fn World.cells<n>(self) -> List<[Int; n]> {
  var cells: List<[Int; n]> = [[0; n]]
  for axis, spot in @spots {
    var longer = List<[Int; n]>()
    for cell in cells {
      for step in -2..=2 {
        var next = copy cell
        next[axis] = spot.center + step
        longer.push(next)
      }
    }

    cells = longer
  }

  cells
}

pub fn World.blocks<n>(self, all: [Corners<n>]) -> List<Block<n>> {
  all.map(corners => {
    a = @cell(corners.a)
    b = @cell(corners.b)
    var sides = [Range(0, 0); n]
    for axis in 0..n {
      sides[axis] = Range(min(a[axis], b[axis]), max(a[axis], b[axis]))
    }

    Block(sides)
  })
}

pub fn World.is_in_any<n>(self, all: [Corners<n>], cell: [Int; n]) -> Bool {
  all.any(Corners { a, b } => {
    every axis, spot in @spots {
      at = cell[axis] - spot.center
      a[axis] <= at <= b[axis] or b[axis] <= at <= a[axis]
    }
  })
}

pub fn ranges(world: World<1>, all: [Corners<1>]) -> List<Range> {
  world.blocks(all).map(block => block.sides[0])
}

// Lists the values of the range that are in none of the holes.
pub fn listed(world: World<1>, range: Corners<1>, holes: [Corners<1>]) -> List<Int> {
  cells = world.cells().filter(cell => world.is_in_any([range], cell))
  cells.filter(cell => not world.is_in_any(holes, cell)).map(cell => cell[0])
}

// A hole that limits one axis alone.
pub data Strip { axis: u8, a: Coordinate, b: Coordinate }

pub fn Strip.corners<n>(self) -> Corners<n> {
  var corners = Corners { a: [-2; n], b: [2; n] }
  corners.a[@axis % n] = @a
  corners.b[@axis % n] = @b
  corners
}
