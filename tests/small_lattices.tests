// Generated lattices in a world that's small enough to list.

import /core/gap_tree { GapTree }
import /core/lattice { Lattice, Sieve }
import /core/range { Range }
import ./small_blocks { Coordinate, Corners, World }

// A block, and the coordinates that each of its axes leaves out.
pub data Pattern<n> { corners: Corners<n>, left_out: [(Coordinate?, Coordinate?); n] }

pub fn Pattern.lattice<n>(self, world: World<n>) -> Lattice<n>? {
  var axes = copy Sieve<n>.open().axes.value
  for axis, spot in world.spots {
    values = @left_out_of(axis).map(at => spot.center + at)
    axes[axis] = Frozen.of(GapTree(values.map(value => Range { first: value, last: value })))
  }

  Lattice.of(world.blocks([@corners])[0], Sieve { axes: Frozen.of(axes) })
}

pub fn Pattern.has<n>(self, world: World<n>, cell: [Int; n]) -> Bool {
  world.is_in_any([@corners], cell) and every axis, spot in world.spots {
    not @left_out_of(axis).any(at => spot.center + at == cell[axis])
  }
}

fn Pattern.left_out_of<n>(self, axis: Int) -> List<Coordinate> {
  [@left_out[axis].0, @left_out[axis].1].filter_map(at => at)
}
