// Adds rows one to a call, in many shapes and orders, while some columns are left out. What's saved
// may grow with the rows and with the columns, and not with their product.

import random { Rng }
import unused { Block, Grid, Range }
import /tests/shapes { every_int }

const row_count = 120
const width = 1_200

// Listing a row's gaps in full would take over a kilobyte.
const row_bytes = 200
const column_bytes = 50

type Outline = triangle | band | ragged | square
type Order = ascending | descending | shuffled

// How the columns are left out.
type Way =
  | excluded_first
  | excluded_last
  | excluded_when_reached
  | named_in_each_add
  | named_where_reached
  | named_a_few_more_each_time
  | named_and_then_filled

data Series { seed: Int, outline: Outline, order: Order, rows_have_holes: Bool }

fn Series.rows(self, edit rng: Rng) -> List<Block<2>> {
  step = width / row_count
  var rows = List.filled_by(row_count, i => {
    columns = match @outline {
      :triangle => Range(0, step * i)
      :band => Range(step * i / 2, (step * i + width) / 2)
      :ragged => Range(rng.below(width / 3), width - rng.below(width / 3))
      :square => Range(0, width)
    }

    Block([Range(i, i), columns])
  })

  match @order {
    :ascending => {}
    :descending => rows.reverse()
    :shuffled => rng.shuffle(edit rows)
  }

  rows
}

// Returns a cell of the row, if each is to have a hole of its own.
fn Series.own_holes(self, edit rng: Rng, row: Block<2>) -> List<Block<2>> {
  if not @rows_have_holes { return [] }
  [Block.of_cell([row.sides[0].first, rng.between(row.sides[1].first, row.sides[1].last)])]
}

fn reached(columns: [Block<2>], row: Block<2>) -> List<Block<2>> {
  columns.filter(column => row.sides[1].has(column.sides[1].first))
}

fn expect_columns_add_up(series: Series, way: Way) {
  var rng = random.new(series.seed), grid = Grid<2>(series.seed, [])
  rows = series.rows(edit rng)
  var columns = List.filled_by(width / 3, i => Block([every_int, Range(3 * i, 3 * i)]))
  rng.shuffle(edit columns)

  if way == :excluded_first { grid.exclude(columns) }
  for at, row in rows {
    if way == :excluded_when_reached { grid.exclude(reached(columns, row)) }
    named = match way {
      :excluded_first | :excluded_last | :excluded_when_reached => []
      :named_in_each_add | :named_and_then_filled => copy columns
      :named_where_reached => reached(columns, row)
      :named_a_few_more_each_time => copy columns[..columns.size - row_count + at]
    }

    grid.add([row], named + series.own_holes(edit rng, row))
  }

  if way == :excluded_last { grid.exclude(columns) }
  budget = row_bytes * row_count + column_bytes * columns.size
  expect grid.save().size <= budget

  if way == :named_and_then_filled {
    for row in rows { grid.add([row]) }
    expect grid.size() == rows.sum(row => row.sides[1].size()) and grid.save().size <= 2 * budget
  }

  var restored = Grid<2>.restore(grid.save())
  for _ in 0..20 { expect restored.draw() == grid.draw() }
}

test "columns that are left out cost by their number, however many rows are added" (
  series: Series,
  way: Way,
) {
  set_time_limit(120s)
  expect_columns_add_up(series, way)
}
