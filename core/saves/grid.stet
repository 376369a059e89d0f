// How a grid is saved. README.md, in this folder, says what may change here.

part of grid

// A grid can be a field of a caller's own saved type. It has to stay a record with these names, or
// earlier saves couldn't be read.
pub Grid<n> is Bytes { domain as "layout" }

// A save holds the stand-ins of these two parts, and the generator. Each part is read back as it
// was.
pub proof fn a_grid_reads_back<n>(grid: Grid<n>) {
  require n > 0
  claim if GridDomain<n>.from_stand_in(grid.domain.stand_in()) returns restored {
    restored is some(domain) and domain.is_same(grid.domain)
  }

  claim Shuffle.from_stand_in(grid.shuffle.stand_in()) is some(shuffle)
    and shuffle.is_same(grid.shuffle)
}

// A draw depends on nothing but the ranks and the generator, so such grids deal alike.
pub proof fn same_grids_agree<n>(a: Grid<n>, b: Grid<n>, cell: [Int; n], rank: Count) {
  require a.is_same(b)
  claim a.size() == b.size() and a.remaining() == b.remaining()
  claim a.status(cell) == b.status(cell) and a.has_rank(cell, rank) == b.has_rank(cell, rank)
  claim a.is_excluded(cell) == b.is_excluded(cell)
}

pub spec fn Grid.is_same<n>(self, other: Grid<n>) -> Bool {
  @domain.is_same(other.domain) and @shuffle.is_same(other.shuffle) and identical(@rng, other.rng)
}
