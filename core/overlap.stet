// Checks that the lattices of a save share no cell.

import ./finder { Entry, Finder }
import ./lattice { Lattice }

// What was found when a run's outline was last compared with another's.
data Verdict { against: Size, may_meet: Bool }

// The finder has to list the lattices' bounds.
pub fn has_overlap<n>(lattices: [Lattice<n>], finder: Finder<n>) -> Bool {
  proved require finder.lists(lattices.map(lattice => lattice.block))
  claim result == not are_apart(lattices)

  // Showing that two lattices are apart takes time by their gaps, so whole runs are tried first.
  (outlines, runs) = outline_runs(lattices)
  var verdicts = List.filled_by(outlines.size, run => Verdict { against: run, may_meet: true })
  prove every id, lattice in lattices { finder.has(Entry { block: lattice.block, id }) }
  for id, lattice in lattices {
    invariant every j in 0..id {
      every i in 0..j { lattices[i].is_apart_from(lattices[j]) }
    }

    invariant are_true(verdicts, outlines)

    run = runs[id]
    others = finder.overlapping(lattice.block)
    prove every i in 0..id { others.has(i) or lattices[i].is_apart_from(lattice) }
    for at, other in others {
      invariant every k in 0..at {
        others[k] >= id or lattices[others[k]].is_apart_from(lattice)
      }

      if other >= id { continue }
      earlier = runs[other]
      if verdicts[earlier].against != run {
        may_meet = outlines[earlier].shared_cell(outlines[run]) is not none
        verdicts[earlier] = Verdict { against: run, may_meet }
      }

      if verdicts[earlier].may_meet and lattices[other].shared_cell(lattice) is not none {
        return true
      }
    }
  }

  false
}

// Returns an outline around each run of lattices that have the same sieve, and each lattice's run.
// `patches_of` finds the same runs, but both are frozen (see saves/README.md).
fn outline_runs<n>(lattices: [Lattice<n>]) -> (List<Lattice<n>>, List<Size>) {
  claim result.1.size == lattices.size
  claim every id, run in result.1 { run < result.0.size and result.0[run].encloses(lattices[id]) }

  var outlines = List<Lattice<n>>(), runs = List<Size>()
  for lattice in lattices {
    if edit outlines.last() is some(outline) and outline.sieve == lattice.sieve {
      outline = outline.joined(lattice)
    } else {
      outlines.push(lattice)
    }

    runs.push(outlines.size - 1)
  }

  (outlines, runs)
}

spec fn are_true<n>(verdicts: [Verdict], outlines: [Lattice<n>]) -> Bool {
  verdicts.size == outlines.size and every run, verdict in verdicts {
    verdict.against < outlines.size
      and (verdict.may_meet or outlines[run].is_apart_from(outlines[verdict.against]))
  }
}

pub spec fn are_apart<n>(lattices: [Lattice<n>]) -> Bool {
  every j in 0..lattices.size {
    every i in 0..j { lattices[i].is_apart_from(lattices[j]) }
  }
}
