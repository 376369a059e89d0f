// Cuts holes out of blocks, and keeps what's left as lattices. A slice, which is a hole that limits
// one axis alone, becomes a gap that all of the pieces share. Only the other holes are carved out.

import ./block { Block, bounds_of, covers }
import ./carve
import ./lattice { Lattice, Sieve }
import ./numbering
import ./range { Range }

// Returns lattices that don't overlap, and that together have just the cells that are in any of
// `wanted` and in none of `holes`.
pub fn sift<n>(wanted: [Block<n>], holes: [Block<n>]) -> List<Lattice<n>> {
  claim every cell: [Int; n] {
    times_in(result, cell) == Int(covers(wanted, cell) and not covers(holes, cell))
  }

  var found = List<Lattice<n>>()
  bounds = bounds_of(wanted) else return found
  region = Lattice.of(bounds, Sieve<n>.open()) else return found
  job = Job { region, wanted, holes }.without_slices() else return found
  job.finish(edit found)
  found
}

// Stands for the cells of the region that are in any of `wanted` and in none of `holes`.
type Job<n> { region: Lattice<n>, wanted: List<Block<n>>, holes: List<Block<n>> }

// Moves the job to a part of its region, and drops all that has no bearing there.
fn Job.within<n>(self, part: Lattice<n>) -> Job<n>? {
  claim every cell: [Int; n] {
    (result is some(job) and job.has(cell)) == (part.has(cell) and @wants(cell))
  }

  wanted = part.clip(@wanted)
  region = try part.within(try bounds_of(wanted))
  Job { region, wanted, holes: region.clip(@holes) }
}

// Turns the region's slices into its gaps. Returns none if nothing is left.
fn Job.without_slices<n>(self) -> Job<n>? {
  claim every cell: [Int; n] { (result is some(job) and job.has(cell)) == @has(cell) }

  var region = copy @region
  for axis, ranges in @slices() {
    if not ranges.is_empty() { region = try region.without(axis, ranges) }
  }

  @within(region)
}

// Lists what the slices of each axis leave out.
fn Job.slices<n>(self) -> [List<Range>; n] {
  claim every axis, ranges in result {
    every cell: [Int; n] {
      if numbering.covers(ranges, cell[axis]) { not @has(cell) }
    }
  }

  var slices = [List<Range>(); n]
  for hole in @holes {
    axis = @region.block.sliced_axis(hole) else continue
    slices[axis].push(hole.sides[axis])
  }

  slices
}

fn Job.finish<n>(self, edit found: List<Lattice<n>>) {
  claim every cell: [Int; n] {
    times_in(found, cell) == times_in(old found, cell) + Int(@has(cell))
  }

  blocks = carve.carve(@region.clip(@wanted), @holes)
  sieve = @region.sieve.touching(blocks)
  for at, block in blocks {
    invariant every cell: [Int; n] {
      times_in(found, cell) - times_in(old found, cell)
        == if sieve.passes(cell) { carve.times_in(blocks[..at], cell) } else { 0 }
    }

    found.push(Lattice.of(block, sieve) else continue)
  }
}

// The number of these lattices that have the cell.
pub spec fn times_in<n>(lattices: [Lattice<n>], cell: [Int; n]) -> Int {
  lattices.count(lattice => lattice.has(cell))
}

spec fn Job.has<n>(self, cell: [Int; n]) -> Bool { @region.has(cell) and @wants(cell) }

spec fn Job.wants<n>(self, cell: [Int; n]) -> Bool {
  covers(@wanted, cell) and not covers(@holes, cell)
}
