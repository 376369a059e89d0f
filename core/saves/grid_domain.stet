// How a grid's domain is saved. README.md, in this folder, says what may change here.

part of grid_domain

// A domain is saved as its pieces, then its excluded blocks, and then a block for each held cell.
pub GridDomain<n> is StandIn {
  fn stand_in(self) -> List<SavedPiece<n>> {
    claim n == 0 or @is_saved_as(result)

    pieces = @layout.stand_in()
    sections.join(pieces, to_saved(@excluded.blocks), held_to_saved(@held), SavedPiece<n>.divider())
  }

  fn from_stand_in(take saved: List<SavedPiece<n>>) -> GridDomain<n>? {
    claim every original: GridDomain<n> {
      if n > 0 and original.is_saved_as(old saved) {
        result is some(restored) and restored.is_same(original)
      }
    }

    if n == 0 { return none }  // A grid has at least one axis.
    (pieces, saved_excluded, saved_held) = try sections.split(saved, SavedPiece<n>.divider())
    layout = try Layout<n>.from_stand_in(pieces)
    GridDomain.of(
      layout,
      BlockSet.of(try from_saved(saved_excluded)),
      try held_from_saved(saved_held),
    )
  }
}

// Returns the domain that has these parts, or none if they break one of its rules.
fn GridDomain.of<n>(
  take layout: Layout<n>,
  take excluded: BlockSet<n>,
  take held: Set<[Int; n]>,
) -> GridDomain<n>? {
  require n > 0
  claim every original: GridDomain<n> {
    if (old layout).is_same(original.layout)
        and (old excluded).blocks == original.excluded.blocks
        and old held == original.held {
      result is some(restored) and restored.is_same(original)
    }
  }

  if layout.meets(excluded) or held.any(cell => not excluded.has(cell)) { return none }
  GridDomain { layout, excluded, held }
}

fn to_saved<n>(blocks: [Block<n>]) -> List<SavedPiece<n>> {
  claim are_saved_as(blocks, result)

  blocks.map(block => SavedPiece { sides: block.sides })
}

fn from_saved<n>(saved: [SavedPiece<n>]) -> List<Block<n>>? {
  claim every original: List<Block<n>> {
    if are_saved_as(original, saved) { result == original }
  }

  if saved.any(piece => piece.gaps is not none) { return none }
  saved.map(piece => Block { sides: piece.sides })
}

fn held_to_saved<n>(held: Set<[Int; n]>) -> List<SavedPiece<n>> {
  claim is_held_as(held, result)

  held.keys().map(cell => SavedPiece { sides: Block.of_cell(cell).sides })
}

fn held_from_saved<n>(saved: [SavedPiece<n>]) -> Set<[Int; n]>? {
  claim every original: Set<[Int; n]> {
    if is_held_as(original, saved) { result == original }
  }

  var held = Set<[Int; n]>()
  for at, piece in saved {
    invariant every cell: [Int; n] {
      held.has(cell) == any i in 0..at { is_just(saved[i], cell) }
    }

    cell = Block { sides: piece.sides }.corner()
    if not is_just(piece, cell) or not held.add(cell) { return none }
  }

  held
}

fn is_just<n>(piece: SavedPiece<n>, cell: [Int; n]) -> Bool {
  piece.gaps is none
    and every axis, side in piece.sides { side.first == cell[axis] and side.last == cell[axis] }
}

spec fn GridDomain.is_saved_as<n>(self, saved: [SavedPiece<n>]) -> Bool {
  sections.split(saved, SavedPiece<n>.divider()) is some(parts)
    and is_packed(@layout.lattices(), parts.0)
    and are_saved_as(@excluded.blocks, parts.1)
    and is_held_as(@held, parts.2)
}

spec fn are_saved_as<n>(blocks: [Block<n>], saved: [SavedPiece<n>]) -> Bool {
  saved.size == blocks.size
    and every i, block in blocks { saved[i].sides == block.sides and saved[i].gaps is none }
}

spec fn is_held_as<n>(held: Set<[Int; n]>, saved: [SavedPiece<n>]) -> Bool {
  saved.all_distinct(piece => piece.sides)
    and every piece in saved {
      any cell in held { is_just(piece, cell) }
    }
    and every cell in held {
      any piece in saved { is_just(piece, cell) }
    }
}

pub spec fn GridDomain.is_same<n>(self, other: GridDomain<n>) -> Bool {
  @layout.is_same(other.layout)
    and @excluded.blocks == other.excluded.blocks
    and @held == other.held
}
