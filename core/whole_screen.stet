// An add usually gathers just the exclusions that its blocks meet. If each of many adds meets
// thousands of slices, that takes nearly all of their time. So such an add makes a screen of all
// the exclusions, and of its holes if those are many too, and the domain keeps it for the next.

part of grid_domain

// A screen that stops just the exclusions and these holes, of which there may be none.
type WholeScreen<n> { holes: Frozen<List<Block<n>>>, screen: Screen<n> }

// What an add meets so many of that a whole screen should have them. One with the holes has the
// exclusions too.
type Crowd = holes | exclusions | nothing

// The screen can change how the new cells are divided into pieces, and so what's dealt. A save
// doesn't have the kept one, so this mustn't look at it.
fn GridDomain.crowd_around<n>(self, blocks: [Block<n>], holes: [Block<n>]) -> Crowd {
  few = few_of(@excluded.blocks.size + holes.size)
  bounds = bounds_of(blocks) else return :nothing

  // Many holes in a grid that has cells have probably been named before, and will be again.
  if @layout.size > 0 and holes.count(hole => hole.overlaps(bounds)) > few { return :holes }
  if blocks.any(block => @excluded.overlaps_more_than(few, block)) { return :exclusions }
  :nothing
}

// Returns the kept screen if it has just these holes, and otherwise makes one. Returns none where
// `Screen.of_slices` does.
fn GridDomain.whole_screen<n>(self, holes: [Block<n>]) -> WholeScreen<n>? {
  claim if result is some(whole) {
    whole.is_for(@excluded.blocks) and whole.holes.value == holes
  }

  if @kept is some(kept) and kept.holes.value == holes { return kept }
  screen = try Screen.of_slices(@excluded.blocks + (copy holes))
  WholeScreen { holes: Frozen.of(copy holes), screen }
}

// Adds the cells that pass the screen and aren't in the other holes, and then keeps the screen.
fn GridDomain.add_through<n>(
  edit self,
  take whole: WholeScreen<n>,
  blocks: [Block<n>],
  other_holes: [Block<n>],
) fails TooLarge {
  require n > 0
  proved require whole.is_for(@excluded.blocks)

  @layout.add(blocks, other_holes, whole.screen, reserved: @held.size)
  @kept = whole
}

spec fn WholeScreen.is_for<n>(self, excluded: [Block<n>]) -> Bool {
  @screen.stops_just(excluded + @holes.value)
}
