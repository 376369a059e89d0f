// What an add has to leave out, besides its own holes: the exclusions, and any holes that have been
// put in with them (see whole_screen.stet).
//
// Slices that cover every Int are gaps of whatever is added. Where there are thousands, gathering
// them takes nearly all of an add's time, so a screen has them ready.

import ./block { Block, covers }
import ./lattice { Lattice }
import ./slices { without_holes }

// It lets through the cells of `room` that are in none of `blocks`.
pub data Screen<n> { room: Lattice<n>, blocks: List<Block<n>> }

pub fn Screen.of_blocks<n>(take blocks: List<Block<n>>) -> Screen<n> {
  claim result.stops_just(old blocks)

  Screen { room: Lattice<n>.everywhere(), blocks }
}

// Returns none if the slices leave nothing, or if more than a few of the blocks aren't slices.
pub fn Screen.of_slices<n>(blocks: [Block<n>]) -> Screen<n>? {
  claim if result is some(screen) { screen.stops_just(blocks) }

  everywhere = Lattice<n>.everywhere()
  if blocks.count(block => everywhere.block.sliced_axis(block) is none) > few_of(blocks.size) {
    return none
  }

  (room, others) = try without_holes(everywhere, blocks)
  Screen { room, blocks: others }
}

// How many of `count` blocks an add may meet and still gather them for itself. Making a screen goes
// through them all, so it only pays if the add meets a fair share: at one in 32, a screen that's
// used just once goes through at most 32 times as many. The first 32 fit in one leaf of gaps, and
// are quick to gather whatever the count. A screen hands its blocks that aren't slices to every
// add, so the same number limits those.
pub fn few_of(count: Size) -> Size { 32 + count / 32 }

pub spec fn Screen.passes<n>(self, cell: [Int; n]) -> Bool {
  @room.has(cell) and not covers(@blocks, cell)
}

pub spec fn Screen.stops_just<n>(self, blocks: [Block<n>]) -> Bool {
  every cell: [Int; n] { @passes(cell) == not covers(blocks, cell) }
}
