// An offset is a number with a digit for each axis, whose base is the length of that side.

part of block

pub proof fn Block.offset_is_in_range<n>(self, cell: [Int; n]) {
  claim if @has(cell) { 0 <= @offset(cell) < @volume() }

  if @has(cell) { offset_fits(@sides, cell, n) }
}

pub proof fn Block.offsets_differ<n>(self, a: [Int; n], b: [Int; n]) {
  claim if @has(a) and @has(b) and @offset(a) == @offset(b) { a == b }

  if @has(a) and @has(b) and @offset(a) == @offset(b) { offset_gives_digits(@sides, a, b, n) }
}

spec fn is_inside(sides: [Range], cell: [Int]) -> Bool {
  cell.size == sides.size and every axis, side in sides { side.first <= cell[axis] <= side.last }
}

// What's left of an offset once the digits of this axis and the later ones are taken off.
spec fn quotient(sides: [Range], offset: Int, axis: Int) -> Int {
  decreases sides.size - axis

  if 0 <= axis < sides.size {
    quotient(sides, offset, axis + 1) / length(sides[axis])
  } else {
    offset
  }
}

spec fn digit(sides: [Range], offset: Int, axis: Int) -> Int {
  side = sides.get(axis) else return 0
  quotient(sides, offset, axis + 1) % length(side) + side.first
}

proof fn volume_grows(sides: [Range], few: Int, many: Int) {
  claim if few <= many <= sides.size { volume_of(sides, few) <= volume_of(sides, many) }
  decreases many - few

  if few < many { volume_grows(sides, few, many - 1) }
}

proof fn offset_fits(sides: [Range], cell: [Int], axes: Int) {
  require is_inside(sides, cell), 0 <= axes <= sides.size
  claim 0 <= offset_in(sides, cell, axes) < volume_of(sides, axes)

  if axes > 0 { offset_fits(sides, cell, axes - 1) }
}

proof fn offset_gives_digits(sides: [Range], a: [Int], b: [Int], axes: Int) {
  require is_inside(sides, a), is_inside(sides, b), 0 <= axes <= sides.size
  require offset_in(sides, a, axes) == offset_in(sides, b, axes)
  claim every axis in 0..axes { a[axis] == b[axis] }

  if axes > 0 { offset_gives_digits(sides, a, b, axes - 1) }
}

proof fn quotient_fits(sides: [Range], offset: Int, axis: Int) {
  require 0 <= offset < volume_of(sides, sides.size), 0 <= axis <= sides.size
  claim 0 <= quotient(sides, offset, axis) < volume_of(sides, axis)
  decreases sides.size - axis

  if axis < sides.size { quotient_fits(sides, offset, axis + 1) }
}

proof fn digits_give_offset(sides: [Range], cell: [Int], offset: Int, axes: Int) {
  require 0 <= offset < volume_of(sides, sides.size), 0 <= axes <= sides.size == cell.size
  require every axis in 0..sides.size { cell[axis] == digit(sides, offset, axis) }
  claim offset_in(sides, cell, axes) == quotient(sides, offset, axes)
  claim every axis in 0..axes { sides[axis].first <= cell[axis] <= sides[axis].last }

  quotient_fits(sides, offset, axes)
  if axes > 0 { digits_give_offset(sides, cell, offset, axes - 1) }
}
