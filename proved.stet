// A generic claim is proved for each size that a program uses it with. So this uses all of a grid's
// calls and laws in one, two and three dimensions, and README.md relies on no other program for
// them.

must only panic explicitly

import ./core/block { Block }
import ./core/grid { Grid }
import ./core/shuffle { Count }

pub fn use_grids(at: Int) {
  use_calls([at; 1])
  use_calls([at; 2])
  use_calls([at; 3])
}

fn use_calls<n>(cell: [Int; n]) {
  require n > 0

  block = Block(Block.of_cell(cell).sides)
  var cells = Grid(1, [block])
  cells.add([block])
  cells.claim(cell)
  cells.put_back(cell)
  cells.exclude([block])
  cells.start_round()
  _ = (cells.draw(), cells.status(cell), cells.is_excluded(cell), cells.size(), cells.remaining())
  _ = Grid<n>.restore(cells.save())
}

pub proof fn grid_laws_hold(line: Grid<1>, plane: Grid<2>, space: Grid<3>, at: Int, rank: Count) {
  claim line.is_same(line) and plane.is_same(plane) and space.is_same(space)

  // These are what have the laws proved at each size.
  use_laws(line, [at; 1], rank)

  // The same, in two dimensions.
  use_laws(plane, [at; 2], rank)

  // The same, in three.
  use_laws(space, [at; 3], rank)
}

proof fn use_laws<n>(cells: Grid<n>, cell: [Int; n], rank: Count) {
  require n > 0
  claim cells.is_same(cells)

  // No proof needs these steps, but without them the laws would go unused.
  if rank < cells.remaining() and cells.has_rank(cell, rank) {
    grid.each_rank_has_an_available_cell(cells, rank)
    grid.ranks_are_not_shared(cells, cell, rank, cell, rank)
    grid.a_grid_reads_back(cells)
    grid.same_grids_agree(cells, cells, cell, rank)
    if cells.status(cell) returns status and status == :available {
      grid.each_available_cell_has_a_rank(cells, cell)
    }
  }
}
