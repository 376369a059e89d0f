// Runs long series of adds at full size, and checks their counts, their times and their saves.

import random
import unused { Block, Count, Grid, Range }
import /tests/shapes { cube, every_int }
import ./checks { check, timed_under }

// Returns the first rows of a triangle, which each run from column 0 to the diagonal.
fn triangle(rows: Int) -> List<Block<2>> {
  List.filled_by(rows, i => Block([Range(i, i), Range(0, i)]))
}

fn every_third_column() -> List<Block<2>> {
  List.filled_by(6_666, i => Block([every_int, Range(3 * i, 3 * i)]))
}

fn triangle_without_columns(title: Str, excluded: [Block<2>], holes: [Block<2>], left_out: Int) {
  rows = triangle(20_000)
  var grid = Grid<2>(1, []), saved = List<u8>()
  timed_under(title, 5s, () => {
    grid.exclude(excluded)
    for row in rows { grid.add([row], holes) }
    saved = grid.save()
    grid = Grid<2>.restore(saved)
  })

  Console.print("  {saved.size} bytes saved")
  check(saved.size < 2_000_000, "the columns aren't saved once for each row")
  check(grid.size() == 133_333_335, "the count is exact")
  check(grid.status([19_999, 19_998]) == :available, "the last column isn't left out")
  check(grid.status([19_999, 19_995]) == :outside, "the one that's three before it is")
  check(grid.status([5, 6]) == :outside, "a row ends at the diagonal")
  check(grid.add(rows.last_items(1)) == left_out, "only holes are filled")
}

fn grown_cube<n>(adds: Int, size: Count) -> Grid<n> {
  var grid = Grid(1, [cube<n>(0, 0)])
  grid.claim([0; n])
  timed_under("a cube of {n} axes, described again {adds} times", 2s, () => {
    for i in 1..adds { grid.add([cube<n>(-i, i)]) }
  })

  check(grid.size() == size and grid.status([0; n]) == :dealt, "just the new cells are added")
  grid
}

fn repeated_rows() {
  rows = triangle(100_001)
  var grid = Grid<2>(1, [])
  timed_under("100,000 rows in one call", 2s, () => {
    check(grid.add(rows[..100_000]) == 5_000_050_000, "they're all new")
  })

  grid.claim([7, 3])
  timed_under("  the same again", 2s, () => check(grid.add(rows[..100_000]) == 0, "none is new"))
  check(grid.remaining() == 5_000_049_999, "the dealt cell isn't brought back")
  timed_under(
    "  with one more row",
    2s,
    () => check(grid.add(rows) == 100_001, "just that one is new"),
  )
}

fn filled_rows(per_call: Int) {
  side = Range(1, 1_000_000)
  var rows = List.filled_by(100_000, i => Block([Range(10 * i + 5, 10 * i + 5), side]))
  var grid = Grid(1, [Block([side, side])], holes: rows), rng = random.new(1)
  check(grid.size() == 900_000_000_000, "a tenth of the rows are missing")
  rng.shuffle(edit rows)
  timed_under(
    "filling 100,000 rows, {per_call} to a call",
    2s,
    () => for batch in rows.chunks(per_call) {
      check(grid.add(batch) == per_call * 1_000_000, "each row is new")
    },
  )

  check(grid.size() == 1_000_000_000_000, "every row is filled once")
}

fn filled_rows_and_columns(per_call: Int) {
  side = Range(1, 1_000_000)
  var slices = List<Block<2>>(), rng = random.new(1)
  for at in 100..=50_000 by 100 {
    slices.extend([Block([Range(at, at), side]), Block([side, Range(at, at)])])
  }

  var grid = Grid(1, [Block([side, side])], holes: slices)
  rng.shuffle(edit slices)
  timed_under("filling 500 rows and 500 columns, {per_call} to a call", 2s, () => {
    for batch in slices.chunks(per_call) { grid.add(batch) }
  })

  check(grid.size() == 1_000_000_000_000, "every cell is filled once")
}

// Excludes 10, 20 and so on up to 60 on each of eight axes, and then grows the grid. Slice k has
// `side(k, other)` on each other axis.
fn outgrown_slices(side: fn(Int, Int) -> Range) -> Grid<8> {
  slices = List.filled_by(48, i => {
    var slice = cube<8>(1, 100)
    for axis in 0..8 { slice.sides[axis] = side(i + 1, axis) }
    slice.sides[i / 6] = Range(10 * (i % 6 + 1), 10 * (i % 6 + 1))
    slice
  })

  var grid = Grid(1, [cube<8>(1, 100)])
  grid.exclude(slices)
  grid.add([cube<8>(1, 160)])
  grid
}

fn excluded_slices() {
  timed_under("growing past 48 slices that cover every Int", 100ms, () => {
    grid = outgrown_slices((_, _) => every_int)
    check(grid.size() == 316_348_490_636_206_336, "the count is exact")
    check(grid.save().size < 20_000, "they don't multiply")
  })

  // README.md says that these multiply, so they have no limit.
  grid = outgrown_slices((k, axis) => Range { first: 1, last: 100 + 7 * k * (axis + 2) % 53 })
  check(grid.size() == 406_576_105_893_514_608, "it's exact with unrelated ends too")
}

fn main() {
  for per_call in [1, 2, 10, 1_000] { filled_rows_and_columns(per_call) }
  for per_call in [1, 2, 10, 1_000, 100_000] { filled_rows(per_call) }
  repeated_rows()
  columns = every_third_column()
  triangle_without_columns("20,000 rows, after excluding 6,666 columns", columns, [], 0)
  triangle_without_columns("20,000 rows, with 6,666 columns as holes", [], columns, 6_666)

  var grown = grown_cube<3>(730, 3_105_745_579)
  check(grown.add([cube<3>(-730, 730)]) == 12_789_602, "the next shell is new")
  _ = grown_cube<8>(200, 642_366_916_348_420_476_801)
  excluded_slices()
}
