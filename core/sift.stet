// Cuts holes and earlier pieces out of blocks, and keeps what's left as lattices.
//
// A slice, which is a hole that limits one axis alone, becomes a gap that all of the pieces share.
// An earlier piece may have gaps of its own, so the work is divided into regions where each such
// piece is either absent or as good as a plain hole. Only plain holes are carved out.

import ./block { Block, bounds_of, covers }
import ./carve
import ./cut { choose_cut }
import ./lattice { Lattice, Sieve, any_has, times_in }
import ./numbering
import ./patch { Patch, any_holds, patches_of }
import ./range { Range }

// Returns lattices that don't overlap, and that together have just the cells that are in any of
// `wanted`, in none of `holes` and in none of `taken`. Those should be in the order they were made.
pub fn sift<n>(wanted: [Block<n>], holes: [Block<n>], taken: [Lattice<n>]) -> List<Lattice<n>> {
  claim every cell: [Int; n] {
    times_in(result, cell)
      == Int(covers(wanted, cell) and not covers(holes, cell) and not any_has(taken, cell))
  }

  var found = List<Lattice<n>>()
  bounds = bounds_of(wanted) else return found
  whole = Lattice.of(bounds, Sieve<n>.open()) else return found
  first = Job { region: whole, wanted, holes, taken: patches_of(taken) }
  var jobs: List<Job<n>> = [first.within(whole) else return found]
  while jobs.pop() is some(next) {
    var job = next.without_slices() else continue
    parts = job.split_at_broken_slices() else {
      job.turn_patches_into_holes()
      if job.taken.is_empty() {
        job.finish(edit found)
        continue
      }

      job.divide()
    }

    for part in parts { jobs.push(job.within(part) else continue) }
  }

  found
}

// Stands for the cells of the region that are in any of `wanted`, and in none of the rest.
type Job<n> {
  region: Lattice<n>,
  wanted: List<Block<n>>,
  holes: List<Block<n>>,
  taken: List<Patch<n>>,
}

// Moves the job to a part of its region, and drops all that has no bearing there.
fn Job.within<n>(self, part: Lattice<n>) -> Job<n>? {
  claim every cell: [Int; n] {
    (result is some(job) and job.has(cell)) == (part.has(cell) and @wants(cell))
  }

  wanted = part.clip(@wanted)
  region = try part.within(try bounds_of(wanted))
  holes = region.clip(@holes)
  Job { region, wanted, holes, taken: @taken.filter_map(patch => patch.near(region)) }
}

// Turns the region's slices into its gaps. Returns none if nothing is left.
fn Job.without_slices<n>(take self) -> Job<n>? {
  claim every cell: [Int; n] {
    (result is some(job) and job.has(cell)) == (old self).has(cell)
  }

  // Taking out one slice can make a slice of the piece that was added before it, or after it.
  var job = self
  loop {
    var region = try without_holes(job.region, job.holes)
    pieces = likely_slices(region, job.taken)
    region = try without_pieces(region, pieces)
    region = try without_pieces(region, pieces.reversed())
    if region == job.region { return job }
    job = try job.within(region)
  }
}

// Leaves out those of the holes that are slices.
fn without_holes<n>(region: Lattice<n>, holes: [Block<n>]) -> Lattice<n>? {
  var slices = [List<Range>(); n]
  for hole in holes {
    axis = region.block.sliced_axis(hole) else continue
    slices[axis].push(hole.sides[axis])
  }

  var rest = copy region
  for axis, ranges in slices { rest = try rest.without(axis, ranges) }
  rest
}

// Returns the earlier pieces whose bounds are those of a slice.
fn likely_slices<n>(region: Lattice<n>, taken: [Patch<n>]) -> List<Lattice<n>> {
  var pieces = List<Lattice<n>>()
  bounds = bounds_of(taken.map(patch => patch.outline.block)) else return pieces
  for patch in taken {
    // Gaps that make no difference are dropped, so that they aren't compared for each block.
    sieve = if patch.is_plain_in(region) { Sieve<n>.open() } else { patch.outline.sieve }
    for block in patch.blocks {
      if not may_be_gap(region.block, block, bounds) { continue }
      pieces.push(Lattice.of(block, sieve) else continue)
    }
  }

  pieces
}

// Whether the block is a slice of the region, and may become its gap. `bounds` has all that's
// taken.
fn may_be_gap<n>(region: Block<n>, block: Block<n>, bounds: Block<n>) -> Bool {
  axis = region.sliced_axis(block) else return false

  // A block that grows at both ends would otherwise wrap each piece in the next, and finding a cell
  // tries every piece whose bounds have it.
  side = region.sides[axis]
  is_past_both_ends = side.first < bounds.sides[axis].first and bounds.sides[axis].last < side.last
  not (is_past_both_ends and region.contains(block))
}

// Leaves out each piece that's a slice of what the ones before it have left.
fn without_pieces<n>(region: Lattice<n>, pieces: [Lattice<n>]) -> Lattice<n>? {
  // Changing an axis copies its gaps, so a run of slices on one axis is left out at once.
  var rest = copy region, run_axis: Size = 0, run = List<Range>()
  for piece in pieces {
    if piece.shared_cell(rest) is none { continue }
    var sliced = rest.sliced_axis(piece)
    if sliced != run_axis and not run.is_empty() {
      rest = try rest.without(run_axis, replace(edit run, []))
      sliced = rest.sliced_axis(piece)
    }

    run_axis = sliced else continue
    run.append(piece.values(run_axis, rest.block.sides[run_axis]))
  }

  rest.without(run_axis, run)
}

// A patch that goes right through the region would be a slice, but for a few holes of its own.
// Carving around it would break the new pieces too, and then each that's added across them.
fn Job.split_at_broken_slices<n>(self) -> List<Lattice<n>>? {
  claim every cell: [Int; n] {
    if result is some(parts) { times_in(parts, cell) == Int(@region.has(cell)) }
  }

  bounds = try bounds_of(@taken.map(patch => patch.outline.block))
  var shadows = List<Lattice<n>>(), first_axis: Size? = none
  for patch in @taken {
    if not may_be_gap(@region.block, patch.outline.block, bounds) { continue }
    shadow = patch.shadow()
    axis = @region.sliced_axis(shadow) else continue
    if first_axis is none { first_axis = axis }
    if first_axis == axis { shadows.push(shadow) }
  }

  if shadows.is_empty() { return none }
  parts = @region.split_by(shadows)
  if parts.size > 1 { parts } else { none }
}

fn Job.turn_patches_into_holes<n>(edit self) {
  claim every cell: [Int; n] { @has(cell) == (old self).has(cell) }

  for patch in replace(edit @taken, []) {
    if patch.is_plain_in(@region) {
      @holes.append(@region.clip(patch.blocks))
    } else {
      @taken.push(patch)
    }
  }
}

// Divides the region, so that each part has fewer patches or smaller ones.
fn Job.divide<n>(self) -> List<Lattice<n>> {
  claim every cell: [Int; n] { times_in(result, cell) == Int(@region.has(cell)) }

  cut = choose_cut(@region.block, @taken.map(patch => patch.outline.block))
  if cut is some(clean) and clean.is_clean(@taken.size) {
    return @region.split(clean.axis, clean.at)
  }

  // The coordinates that no patch has are like a margin, and go next.
  shadows = @taken.map(patch => patch.shadow())
  parts = @region.split_by(shadows)
  if parts.size > 1 { return parts }

  // Cutting through patches that cross the region would multiply them. The oldest goes first, since
  // the others were made to fit around it.
  crossing = @taken.first_where(patch => @region.block.sliced_axis(patch.outline.block) is not none)
  if crossing is some(oldest) { return @region.split_by([oldest.outline]) }
  if cut is some(any_cut) { @region.split(any_cut.axis, any_cut.at) } else { parts }
}

fn Job.finish<n>(self, edit found: List<Lattice<n>>) {
  proved require @taken.is_empty()
  claim every cell: [Int; n] {
    times_in(found, cell) == times_in(old found, cell) + Int(@has(cell))
  }

  blocks = @region.clip(carve.carve(@wanted, @holes))
  sieve = @region.sieve.touching(blocks)
  for at, block in blocks {
    invariant every cell: [Int; n] {
      times_in(found, cell) - times_in(old found, cell)
        == if sieve.passes(cell) { carve.times_in(blocks[..at], cell) } else { 0 }
    }

    found.push(Lattice.of(block, sieve) else continue)
  }
}

spec fn Job.has<n>(self, cell: [Int; n]) -> Bool { @region.has(cell) and @wants(cell) }

spec fn Job.wants<n>(self, cell: [Int; n]) -> Bool {
  covers(@wanted, cell) and not covers(@holes, cell) and not any_holds(@taken, cell)
}
