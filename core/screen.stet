// What an add has to leave out.
//
// Slices that cover every Int are gaps of whatever is added. Where there are thousands, gathering
// them takes nearly all of an add's time, so a screen has them ready.

import ./block { Block, covers }
import ./lattice { Lattice }
import ./slices { without_holes }

// It lets through the cells of `room` that are in none of `blocks`.
pub data Screen<n> { room: Lattice<n>, blocks: List<Block<n>> }

pub fn Screen.of_blocks<n>(take blocks: List<Block<n>>) -> Screen<n> {
  claim result.stops_just(old blocks)

  Screen { room: Lattice<n>.everywhere(), blocks }
}

// Returns none if the slices leave nothing, or if more than a few of the blocks aren't slices.
pub fn Screen.of_slices<n>(blocks: [Block<n>]) -> Screen<n>? {
  claim if result is some(screen) { screen.stops_just(blocks) }

  everywhere = Lattice<n>.everywhere()
  if blocks.count(block => everywhere.block.sliced_axis(block) is none) > few_of(blocks.size) {
    return none
  }

  (room, others) = try without_holes(everywhere, blocks)
  Screen { room, blocks: others }
}

// An add that meets no more than this many of some blocks gathers those, and screens no others.
pub fn few_of(count: Size) -> Size { 32 + count / 32 }

pub spec fn Screen.passes<n>(self, cell: [Int; n]) -> Bool {
  @room.has(cell) and not covers(@blocks, cell)
}

pub spec fn Screen.stops_just<n>(self, blocks: [Block<n>]) -> Bool {
  every cell: [Int; n] { @passes(cell) == not covers(blocks, cell) }
}
