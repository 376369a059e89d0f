// Finds the blocks that overlap a given one, without looking at them all.
//
// The blocks are kept in balanced trees of bounding blocks. A tree never changes. Each is over
// twice the size of the next, and new blocks are built into one with the small trees at the end, so
// there are few trees and a block is seldom moved.

import sorted
import ./block { Block }

const leaf_capacity = 8

type Entry<n> { block: Block<n>, id: Size }
type Tree<n> { bounds: Block<n>, size: Size, node: Node<n> }
type Node<n> = leaf(List<Entry<n>>) | branch(List<Tree<n>>)

pub type Finder<n> { trees: List<Tree<n>>, size: Size }

pub fn Finder.new<n>() -> Finder<n> { Finder { trees: [], size: 0 } }

// Adds some blocks. A block's id is the number of those that were added before it.
pub fn Finder.add<n>(edit self, blocks: [Block<n>]) {
  if blocks.is_empty() { return }
  var entries = List.filled_by(blocks.size, i => Entry { block: blocks[i], id: @size + i })
  @size += blocks.size
  while @trees.last() is some(tree) and tree.size <= 2 * entries.size {
    tree.gather(tree.bounds, edit entries)
    _ = @trees.pop()
  }

  @trees.push(build(edit entries))
}

// Returns the ids of the blocks that share a cell with this one, in no particular order.
pub fn Finder.overlapping<n>(self, block: Block<n>) -> List<Size> {
  var found = List<Entry<n>>()
  for tree in @trees { tree.gather(block, edit found) }
  found.map(entry => entry.id)
}

fn Tree.gather<n>(self, block: Block<n>, edit found: List<Entry<n>>) {
  if not @bounds.overlaps(block) { return }
  match @node {
    :leaf(entries) => for entry in entries {
      if entry.block.overlaps(block) { found.push(entry) }
    }
    :branch(halves) => for half in halves { half.gather(block, edit found) }
  }
}

fn build<n>(edit entries: [Entry<n>]) -> Tree<n> {
  require entries.size > 0
  decreases entries.size

  var bounds = entries[0].block
  for entry in entries { bounds = bounds.joined(entry.block) }
  if entries.size <= leaf_capacity {
    return Tree { bounds, size: entries.size, node: :leaf(copy entries) }
  }

  // Split on the axis where the halves overlap least, so that a search seldom has to enter both.
  var best_axis: Size = 0, least_overlap = entries.size
  for axis in 0..n {
    overlap = halve(edit entries, axis)
    if overlap < least_overlap { (best_axis, least_overlap) = (axis, overlap) }
  }

  _ = halve(edit entries, best_axis)
  middle = entries.size / 2
  halves: List<Tree<n>> = [build(edit entries[..middle]), build(edit entries[middle..])]
  Tree { bounds, size: entries.size, node: :branch(halves) }
}

// Moves the entries that begin lowest on the axis to the first half, and returns how many of those
// reach into the second.
fn halve<n>(edit entries: [Entry<n>], axis: Size) -> Size {
  require axis < n

  middle = entries.size / 2
  sorted.select_nth(
    edit entries,
    middle,
    (a, b) => a.block.sides[axis].first < b.block.sides[axis].first,
  )
  border = entries[middle].block.sides[axis].first
  entries[..middle].count(entry => entry.block.sides[axis].last >= border)
}
