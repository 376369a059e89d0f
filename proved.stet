// A generic claim is proved for each size that the package uses it with. So this uses a grid's
// calls and laws in one, two and three dimensions.

import ./core/block { Block }
import ./core/grid { Grid }
import ./core/shuffle { Count }

pub fn claim_cells(edit line: Grid<1>, edit plane: Grid<2>, edit space: Grid<3>, at: Int) {
  line.claim([at; 1])
  plane.claim([at; 2])
  space.claim([at; 3])
}

pub fn exclude_cells(edit line: Grid<1>, edit plane: Grid<2>, edit space: Grid<3>, at: Int) {
  line.exclude([Block.of_cell([at; 1])])
  plane.exclude([Block.of_cell([at; 2])])
  space.exclude([Block.of_cell([at; 3])])
}

pub fn start_rounds(edit line: Grid<1>, edit plane: Grid<2>, edit space: Grid<3>) {
  line.start_round()
  plane.start_round()
  space.start_round()
}

pub proof fn grid_laws_hold(line: Grid<1>, plane: Grid<2>, space: Grid<3>, at: Int, rank: Count) {
  claim line.is_same(line) and plane.is_same(plane) and space.is_same(space)

  // These are what have the laws proved at each size.
  use_laws(line, [at; 1], rank)

  // The same, in two dimensions.
  use_laws(plane, [at; 2], rank)

  // The same, in three.
  use_laws(space, [at; 3], rank)
}

proof fn use_laws<n>(cells: Grid<n>, cell: [Int; n], rank: Count) {
  require n > 0
  claim cells.is_same(cells)

  // No proof needs these steps, but without them the laws would go unused.
  if rank < cells.remaining() and cells.has_rank(cell, rank) {
    grid.each_rank_has_an_available_cell(cells, rank)
    grid.ranks_are_not_shared(cells, cell, rank, cell, rank)
    grid.a_grid_reads_back(cells)
    grid.same_grids_agree(cells, cells, cell, rank)
    if cells.status(cell) returns status and status == :available {
      grid.each_available_cell_has_a_rank(cells, cell)
    }
  }
}
