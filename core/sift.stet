// Cuts holes and earlier pieces out of blocks, and keeps what's left as lattices.
//
// A slice, which is a hole that limits one axis alone, becomes a gap that all of the pieces share.
// An earlier piece may have gaps of its own, so the work is divided into regions where each such
// piece is either absent or as good as a plain hole. Only plain holes are carved out.

import ./block { Block, bounds_of, covers }
import ./broken_slices { broken_slices }
import ./carve { carve }
import ./cut { choose_cut }
import ./former_slices { FormerSlice, cut_at_ends }
import ./gaps { Gaps }
import ./lattice { Lattice, any_has, push_lattices, times_in }
import ./patch { Patch, any_holds, patches_of }
import ./slices { without_holes, without_slices }

// Returns lattices that don't overlap, and that together have just the cells that are in any of
// `wanted`, in `room`, in none of `holes` and in none of `taken`. Those should be in the order they
// were made. `former` points out some of the holes, and only changes how the cells are divided up.
pub fn sift<n>(
  wanted: [Block<n>],
  holes: [Block<n>],
  taken: [Lattice<n>],
  former: [FormerSlice<n>] = [],
  room: Lattice<n> = Lattice<n>.everywhere(),
) -> List<Lattice<n>> {
  require n > 0
  claim every cell: [Int; n] {
    times_in(result, cell) == Int(
      room.has(cell)
        and covers(wanted, cell)
        and not covers(holes, cell)
        and not any_has(taken, cell)
    )
  }

  var found = List<Lattice<n>>()
  whole = room.within(bounds_of(wanted) else return found) else return found

  // There may be thousands of slices, so they become gaps before anything else goes through them.
  (region, others) = without_holes(whole, holes) else return found
  outgrown = former.filter(slice => whole.block.sliced_axis(slice.block) is none)
  var first = Job { region, wanted, holes: others, taken: patches_of(taken), former: outgrown }
  for axis in 0..n { first = first.without_spaces(axis) else return found }
  var jobs = first.share_out([first.region])
  while jobs.pop() is some(job) {
    invariant every waiting in jobs { waiting.is_trimmed() }
    invariant every cell: [Int; n] {
      times_in(found, cell) + times_due(jobs, cell) == Int(
        room.has(cell)
          and covers(wanted, cell)
          and not covers(holes, cell)
          and not any_has(taken, cell)
      )
    }

    jobs.append(job.advance(edit found))
  }

  found
}

// Stands for the cells of the region that are in any of `wanted`, and in none of the rest.
type Job<n> {
  region: Lattice<n>,
  wanted: List<Block<n>>,
  holes: List<Block<n>>,
  taken: List<Patch<n>>,
  former: List<FormerSlice<n>>,
}

// Blocks that are far apart may have thousands of gaps between them, which each later step would go
// through. If so, this makes each space between them one gap. Returns none if nothing is left.
fn Job.without_spaces<n>(take self, axis: Size) -> Job<n>? {
  require axis < n
  claim every cell: [Int; n] {
    (result is some(job) and job.has(cell)) == (old self).has(cell)
  }

  if not @has_many_gaps(@region, axis)
      and not @taken.any(patch => @has_many_gaps(patch.outline, axis)) {
    return self
  }

  sides = @wanted.map(block => block.sides[axis])
  spaces = Gaps(sides).free_in(@region.block.sides[axis])
  if spaces.is_empty() { return self }
  region = try (try @region.touching(axis, sides)).without(axis, spaces)
  taken = @taken.flat_map(patch => if @has_many_gaps(patch.outline, axis) {
    patch.touching(axis, sides)
  } else {
    [patch]
  })

  Job { ..self, region, taken }
}

// Whether the lattice has many more gaps in the region than there are wanted blocks.
fn Job.has_many_gaps<n>(self, lattice: Lattice<n>, axis: Size) -> Bool {
  require axis < n

  lattice.sieve.axes[axis].is_long_in(@region.block.sides[axis], ignored: @wanted.size)
}

// Finishes the job, or returns smaller ones that stand for the same cells.
fn Job.advance<n>(take self, edit found: List<Lattice<n>>) -> List<Job<n>> {
  require n > 0
  proved require @is_trimmed()
  claim every job in result { job.is_trimmed() }
  claim every cell: [Int; n] {
    times_in(found, cell) + times_due(result, cell)
      == times_in(old found, cell) + Int((old self).has(cell))
  }

  var job = @without_slices() else return []

  // Carving around a broken slice would break the new pieces too, and then each that crosses them.
  broken = broken_slices(job.region, job.taken)
  if not broken.is_empty() {
    parts = job.region.split_by(broken)
    if parts.size > 1 { return job.share_out(parts) }
  }

  job.turn_patches_into_holes()
  if not job.taken.is_empty() { return job.share_out(job.divide()) }

  // Former slices would multiply if they were carved out, so the region is cut until they're gaps.
  if cut_at_ends(job.region.block, job.former) is some(cut) {
    return job.share_out(job.region.split(cut.axis, cut.at))
  }

  job.finish(edit found)
  []
}

fn Job.share_out<n>(self, parts: [Lattice<n>]) -> List<Job<n>> {
  claim every job in result { job.is_trimmed() }
  claim every cell: [Int; n] {
    times_due(result, cell) == if @wants(cell) { times_in(parts, cell) } else { 0 }
  }

  var jobs = List<Job<n>>()
  for part in parts { jobs.push(@within(part) else continue) }
  jobs
}

// Moves the job to a part of its region, and drops all that has no bearing there.
fn Job.within<n>(self, part: Lattice<n>) -> Job<n>? {
  claim if result is some(job) { job.is_trimmed() }
  claim every cell: [Int; n] {
    (result is some(job) and job.has(cell)) == (part.has(cell) and @wants(cell))
  }

  wanted = part.clip(@wanted)
  region = try part.within(try bounds_of(wanted))
  holes = region.clip(@holes)
  former = @former.filter(slice => region.meets(slice.block))
  Job { region, wanted, holes, taken: @taken.flat_map(patch => patch.near(region)), former }
}

// How many blocks the passes of any job may go through in all. That's too few to take any time, and
// lets a job of up to about 60 blocks find all of its slices, even if each pass finds only one.
const small_job_work = 2_000

// Turns the region's slices into its gaps. Returns none if nothing is left.
//
// Each pass may make new slices. In a staircase that's one step at a time, so a large job only gets
// a pass for each axis and one more, and what's left is carved out.
fn Job.without_slices<n>(take self) -> Job<n>? {
  require n > 0
  proved require @is_trimmed()
  claim if result is some(job) { job.is_trimmed() }
  claim every cell: [Int; n] {
    (result is some(job) and job.has(cell)) == (old self).has(cell)
  }

  var job = self
  var work_left = small_job_work + (n + 1) * job.block_count()
  while work_left > 0 {
    invariant every cell: [Int; n] { job.has(cell) == (old self).has(cell) }

    region = try without_slices(job.region, job.holes, job.taken)
    if region == job.region { return job }
    job = try job.within(region)
    work_left -= job.block_count()
  }

  job
}

fn Job.block_count<n>(self) -> i128 {
  var count = i128(@wanted.size) + @holes.size
  for patch in @taken { count += patch.pieces.size }
  count
}

fn Job.turn_patches_into_holes<n>(edit self) {
  proved require @is_trimmed()
  claim @is_trimmed()
  claim every cell: [Int; n] { @has(cell) == (old self).has(cell) }

  patches = replace(edit @taken, [])
  for at, patch in patches {
    invariant every cell: [Int; n] {
      (@has(cell) and not any i in at..patches.size { patches[i].has(cell) })
        == (old self).has(cell)
    }

    if patch.is_plain_in(@region) {
      @holes.append(@region.clip(patch.blocks()))
    } else {
      @taken.push(patch)
    }
  }
}

// Divides the region, so that each part has fewer patches or smaller ones.
fn Job.divide<n>(self) -> List<Lattice<n>> {
  proved require @is_trimmed()
  claim every cell: [Int; n] { times_in(result, cell) == Int(@region.has(cell)) }

  cut = choose_cut(@region.block, @taken.map(patch => patch.outline.block))
  if cut is some(clean) and clean.is_clean(@taken.size) {
    return @region.split(clean.axis, clean.at)
  }

  // The coordinates that no patch has are like a margin, and go next.
  shadows = @taken.map(patch => patch.shadow())
  parts = @region.split_by(shadows)
  if parts.size > 1 { return parts }

  // Cutting through patches that cross the region would multiply them. The oldest goes first, since
  // the others were made to fit around it.
  crossing = @taken.first_where(patch => @region.block.sliced_axis(patch.outline.block) is not none)
  if crossing is some(oldest) { return @region.split_by([oldest.outline]) }

  // With no cut, every patch would have been crossing.
  if cut is some(any_cut) { @region.split(any_cut.axis, any_cut.at) } else { parts }
}

fn Job.finish<n>(self, edit found: List<Lattice<n>>) {
  proved require @taken.is_empty()
  claim every cell: [Int; n] {
    times_in(found, cell) == times_in(old found, cell) + Int(@has(cell))
  }

  blocks = @region.clip(carve(@wanted, @holes, @region.sieve))
  push_lattices(blocks, @region.sieve.touching(blocks), edit found)
}

// The number of these jobs that stand for the cell.
spec fn times_due<n>(jobs: [Job<n>], cell: [Int; n]) -> Int { jobs.count(job => job.has(cell)) }

spec fn Job.is_trimmed<n>(self) -> Bool {
  every patch in @taken { patch.outline.block.overlaps(@region.block) }
}

spec fn Job.has<n>(self, cell: [Int; n]) -> Bool { @region.has(cell) and @wants(cell) }

spec fn Job.wants<n>(self, cell: [Int; n]) -> Bool {
  covers(@wanted, cell) and not covers(@holes, cell) and not any_holds(@taken, cell)
}
