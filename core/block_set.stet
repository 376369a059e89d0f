// The cells of some blocks, which may overlap. They're never counted or cut apart, so there may be
// any number of cells, and blocks that cross cost nothing more.

import ./block { Block, covers }
import ./finder { Entry, Finder }

pub type BlockSet<n> { pub readonly blocks: List<Block<n>>, finder: Finder<n> }
  claim @finder.size == @blocks.size
  claim every entry: Entry<n> {
    @finder.has(entry) == (entry.id < @blocks.size and @blocks[entry.id] == entry.block)
  }

pub fn BlockSet.new<n>() -> BlockSet<n> {
  claim result.blocks.is_empty()

  BlockSet { blocks: [], finder: Finder<n>.new() }
}

pub fn BlockSet.of<n>(blocks: [Block<n>]) -> BlockSet<n> {
  require n > 0
  claim result.blocks == blocks

  var finder = Finder<n>.new()
  finder.add(blocks)
  BlockSet { blocks, finder }
}

// Adds and returns the blocks that aren't inside an earlier one, so that repeats cost nothing.
pub fn BlockSet.add<n>(edit self, blocks: [Block<n>]) -> List<Block<n>> {
  require n > 0
  claim @blocks == old @blocks + result
  claim every cell: [Int; n] {
    covers(@blocks, cell) == (covers(old @blocks, cell) or covers(blocks, cell))
  }

  var fresh = List<Block<n>>()
  for block in blocks {
    if @finder.any_contains(block) { continue }
    @blocks.push(block)
    @finder.add([block])
    fresh.push(block)
  }

  fresh
}

pub fn BlockSet.has<n>(self, cell: [Int; n]) -> Bool {
  claim result == covers(@blocks, cell)

  prove every id, block in @blocks { @finder.has(Entry { block, id }) }
  @finder.any_contains(Block.of_cell(cell))
}

pub fn BlockSet.overlaps_more_than<n>(self, count: Size, block: Block<n>) -> Bool {
  @finder.overlaps_more_than(count, block)
}

// Returns the blocks that overlap any of these, oldest first.
pub fn BlockSet.near<n>(self, others: [Block<n>]) -> List<Block<n>> {
  claim every cell: [Int; n] {
    if covers(others, cell) { covers(result, cell) == covers(@blocks, cell) }
  }

  prove every id, block in @blocks { @finder.has(Entry { block, id }) }
  ids = @finder.overlapping_any(others)
  var found = List<Block<n>>()
  for id in ids { found.push(@blocks[id]) }
  prove every id, block in @blocks {
    if ids.has(id) { found.has(block) }
  }

  found
}
