// Cuts holes and earlier pieces out of blocks, and keeps what's left as lattices.
//
// A slice, which is a hole that limits one axis alone, becomes a gap that all of the pieces share.
// An earlier piece may have gaps of its own, so the work is divided into regions where each such
// piece is either absent or as good as a plain hole. Only plain holes are carved out.

import ./block { Block, bounds_of, covers }
import ./carve
import ./cut { choose_cut }
import ./lattice { Lattice, Sieve, any_has, times_in }
import ./numbering
import ./patch { Patch, any_holds, patches_of }
import ./range { Range }

// Returns lattices that don't overlap, and that together have just the cells that are in any of
// `wanted`, in none of `holes` and in none of `taken`. Those should be in the order they were made.
pub fn sift<n>(wanted: [Block<n>], holes: [Block<n>], taken: [Lattice<n>]) -> List<Lattice<n>> {
  claim every cell: [Int; n] {
    times_in(result, cell)
      == Int(covers(wanted, cell) and not covers(holes, cell) and not any_has(taken, cell))
  }

  var found = List<Lattice<n>>()
  bounds = bounds_of(wanted) else return found
  whole = Lattice.of(bounds, Sieve<n>.open()) else return found
  first = Job { region: whole, wanted, holes, taken: patches_of(taken) }
  var jobs: List<Job<n>> = [first.within(whole) else return found]
  while jobs.pop() is some(next) {
    var job = next.without_slices() else continue
    job.turn_patches_into_holes()
    if job.taken.is_empty() {
      job.finish(edit found)
    } else {
      for part in job.divide() { jobs.push(job.within(part) else continue) }
    }
  }

  found
}

// Stands for the cells of the region that are in any of `wanted`, and in none of the rest.
type Job<n> {
  region: Lattice<n>,
  wanted: List<Block<n>>,
  holes: List<Block<n>>,
  taken: List<Patch<n>>,
}

// Moves the job to a part of its region, and drops all that has no bearing there.
fn Job.within<n>(self, part: Lattice<n>) -> Job<n>? {
  claim every cell: [Int; n] {
    (result is some(job) and job.has(cell)) == (part.has(cell) and @wants(cell))
  }

  wanted = part.clip(@wanted)
  region = try part.within(try bounds_of(wanted))
  holes = region.clip(@holes)
  Job { region, wanted, holes, taken: @taken.filter_map(patch => patch.near(region)) }
}

// Turns the region's slices into its gaps. Returns none if nothing is left.
fn Job.without_slices<n>(take self) -> Job<n>? {
  claim every cell: [Int; n] {
    (result is some(job) and job.has(cell)) == (old self).has(cell)
  }

  // Taking out some slices can make slices of what was added around them.
  var job = self
  loop {
    slices = job.slices()
    if slices.all(ranges => ranges.is_empty()) { return job }
    var region = copy job.region
    for axis, ranges in slices {
      if not ranges.is_empty() { region = try region.without(axis, ranges) }
    }

    job = try job.within(region)
  }
}

// Lists what the slices of each axis leave out.
fn Job.slices<n>(self) -> [List<Range>; n] {
  claim every axis, ranges in result {
    every cell: [Int; n] {
      if numbering.covers(ranges, cell[axis]) { not @has(cell) }
    }
  }

  var slices = [List<Range>(); n]
  for hole in @holes {
    axis = @region.block.sliced_axis(hole) else continue
    slices[axis].push(hole.sides[axis])
  }

  // What an earlier piece limits depends on the region's gaps, so the holes go first.
  if slices.any(ranges => not ranges.is_empty()) { return slices }
  for patch in @taken {
    for block in patch.blocks {
      (axis, ranges) = slice_of(@region, patch, block) else continue
      slices[axis].append(ranges)
    }
  }

  slices
}

// If an earlier piece should be taken as a slice, returns its axis and what it takes of that.
fn slice_of<n>(region: Lattice<n>, patch: Patch<n>, block: Block<n>) -> (Size, List<Range>)? {
  if region.block.sliced_axis(block) is none { return none }
  piece = try patch.outline.within(block)
  if piece.shared_cell(region) is none { return none }

  // A block that grows at both ends would otherwise wrap each piece in the next, and finding a cell
  // tries every piece whose bounds have it.
  if region.block.contains(block) and region.hides_gaps_of(piece) { return none }
  axis = try region.sliced_axis(piece)
  (axis, piece.values(axis, region.block.sides[axis]))
}

fn Job.turn_patches_into_holes<n>(edit self) {
  claim every cell: [Int; n] { @has(cell) == (old self).has(cell) }

  for patch in replace(edit @taken, []) {
    if patch.is_plain_in(@region) {
      @holes.append(@region.clip(patch.blocks))
    } else {
      @taken.push(patch)
    }
  }
}

// Divides the region, so that each part has fewer patches or smaller ones.
fn Job.divide<n>(self) -> List<Lattice<n>> {
  claim every cell: [Int; n] { times_in(result, cell) == Int(@region.has(cell)) }

  outlines = @taken.map(patch => patch.outline.block)
  cut = choose_cut(@region.block, outlines) else return @region.split_by(@taken[0].outline)

  // Cutting through patches that cross the region would multiply them. The oldest goes first, since
  // the others were made to fit around it.
  if not cut.is_clean(outlines.size)
      and outlines.find_where(block => @region.block.sliced_axis(block) is not none) is some(at) {
    return @region.split_by(@taken[at].outline)
  }

  @region.split(cut.axis, cut.at)
}

fn Job.finish<n>(self, edit found: List<Lattice<n>>) {
  proved require @taken.is_empty()
  claim every cell: [Int; n] {
    times_in(found, cell) == times_in(old found, cell) + Int(@has(cell))
  }

  blocks = carve.carve(@region.clip(@wanted), @holes)
  sieve = @region.sieve.touching(blocks)
  for at, block in blocks {
    invariant every cell: [Int; n] {
      times_in(found, cell) - times_in(old found, cell)
        == if sieve.passes(cell) { carve.times_in(blocks[..at], cell) } else { 0 }
    }

    found.push(Lattice.of(block, sieve) else continue)
  }
}

spec fn Job.has<n>(self, cell: [Int; n]) -> Bool { @region.has(cell) and @wants(cell) }

spec fn Job.wants<n>(self, cell: [Int; n]) -> Bool {
  covers(@wanted, cell) and not covers(@holes, cell) and not any_holds(@taken, cell)
}
