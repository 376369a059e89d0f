// Finds the blocks that overlap a given one, without looking at them all.
//
// The blocks are kept in balanced trees of bounding blocks. A tree never changes. Each is over
// twice the size of the next, and new blocks are built into one with the small trees at the end, so
// there are few trees and a block is seldom moved.

import sorted
import ./block { Block }

const leaf_capacity = 8

pub data Entry<n> { block: Block<n>, id: Size }

type Tree<n> { bounds: Block<n>, size: Size, node: Node<n> }
  claim match @node {
    :leaf(entries) => every entry in entries { @bounds.contains(entry.block) }
    :branch(halves) => every half in halves { @bounds.contains(half.bounds) }
  }

type Node<n> = leaf(List<Entry<n>>) | branch(List<Tree<n>>)

pub type Finder<n> { trees: List<Tree<n>>, pub readonly size: Size }

pub fn Finder.new<n>() -> Finder<n> {
  claim result.lists([])

  Finder { trees: [], size: 0 }
}

// Adds some blocks. A block's id is the number of those that were added before it.
pub fn Finder.add<n>(edit self, blocks: [Block<n>]) {
  require n > 0, @size + blocks.size <= 1 << 56
  claim @size == old @size + blocks.size
  claim every entry: Entry<n> {
    @has(entry) == ((old self).has(entry) or is_listed(entry, blocks, old @size))
  }

  if blocks.is_empty() { return }
  var entries = List.filled_by(blocks.size, i => Entry { block: blocks[i], id: @size + i })

  @size += blocks.size
  while @trees.last() is some(tree) and tree.size <= 2 * entries.size {
    invariant every entry: Entry<n> {
      (any_holds(@trees, entry) or entries.has(entry))
        == ((old self).has(entry) or is_listed(entry, blocks, old @size))
    }

    prove every entry: Entry<n> {
      if tree.holds(entry) { entry.block.overlaps(tree.bounds) }
    } by {
      bounds_contain(tree, entry)
    }

    tree.gather(tree.bounds, edit entries)
    _ = @trees.pop()
  }

  @trees.push(build(edit entries))
}

// Returns the ids of the blocks that share a cell with this one, in no particular order.
pub fn Finder.overlapping<n>(self, block: Block<n>) -> List<Size> {
  claim every id: Size {
    result.has(id) == any entry: Entry<n> {
      entry.id == id and @has(entry) and entry.block.overlaps(block)
    }
  }

  var found = List<Entry<n>>()
  for at, tree in @trees {
    invariant every entry: Entry<n> {
      found.has(entry)
        == (entry.block.overlaps(block) and any i in 0..at { @trees[i].holds(entry) })
    }

    tree.gather(block, edit found)
  }

  found.map(entry => entry.id)
}

// Returns the ids of the blocks that share a cell with any of these, in ascending order.
pub fn Finder.overlapping_any<n>(self, blocks: [Block<n>]) -> List<Size> {
  claim every id: Size {
    result.has(id) == any entry: Entry<n> {
      entry.id == id and @has(entry) and any block in blocks { entry.block.overlaps(block) }
    }
  }

  if blocks is [only] { return @overlapping(only).sorted() }
  var ids = Set<Size>()
  for at, block in blocks {
    invariant every id: Size {
      ids.has(id) == any entry: Entry<n> {
        entry.id == id and @has(entry) and any i in 0..at { entry.block.overlaps(blocks[i]) }
      }
    }

    ids.extend(@overlapping(block))
  }

  ids.keys().sorted()
}

// Whether over `count` of the blocks share a cell with this one. It looks at no more than it has
// to.
pub fn Finder.overlaps_more_than<n>(self, count: Size, block: Block<n>) -> Bool {
  var left = count
  @trees.any(tree => tree.uses_up(edit left, block))
}

fn Tree.uses_up<n>(self, edit left: Size, block: Block<n>) -> Bool {
  if not @bounds.overlaps(block) { return false }
  match @node {
    :leaf(entries) => {
      left = Size.of(left - entries.count(entry => entry.block.overlaps(block))) else return true
      false
    }
    :branch(halves) => halves.any(half => half.uses_up(edit left, block))
  }
}

// Whether one of the blocks has all of this one.
pub fn Finder.any_contains<n>(self, block: Block<n>) -> Bool {
  claim result == any entry: Entry<n> { @has(entry) and entry.block.contains(block) }

  @trees.any(tree => tree.any_contains(block))
}

fn Tree.any_contains<n>(self, block: Block<n>) -> Bool {
  claim result == any entry: Entry<n> { @holds(entry) and entry.block.contains(block) }

  prove every entry: Entry<n> {
    if @holds(entry) and entry.block.contains(block) { @bounds.contains(block) }
  } by {
    bounds_contain(self, entry)
  }

  if not @bounds.contains(block) { return false }
  match @node {
    :leaf(entries) => entries.any(entry => entry.block.contains(block))
    :branch(halves) => halves.any(half => half.any_contains(block))
  }
}

fn Tree.gather<n>(self, block: Block<n>, edit found: List<Entry<n>>) {
  claim found.size >= old found.size
  claim every entry: Entry<n> {
    found.has(entry) == ((old found).has(entry) or (@holds(entry) and entry.block.overlaps(block)))
  }

  prove every entry: Entry<n> {
    if @holds(entry) and entry.block.overlaps(block) { @bounds.overlaps(block) }
  } by {
    bounds_contain(self, entry)
  }

  if not @bounds.overlaps(block) { return }
  match @node {
    :leaf(entries) => for at, entry in entries {
      invariant every other: Entry<n> {
        found.has(other)
          == ((old found).has(other)
            or (other.block.overlaps(block) and any i in 0..at { entries[i] == other }))
      }

      if entry.block.overlaps(block) { found.push(entry) }
    }
    :branch(halves) => for at, half in halves {
      invariant every other: Entry<n> {
        found.has(other)
          == ((old found).has(other)
            or (other.block.overlaps(block) and any i in 0..at { halves[i].holds(other) }))
      }

      half.gather(block, edit found)
    }
  }
}

fn build<n>(edit entries: [Entry<n>]) -> Tree<n> {
  require n > 0, entries.size > 0
  claim every entry: Entry<n> { result.holds(entry) == (old entries).has(entry) }
  claim every outer: Block<n> {
    if every entry in old entries { outer.contains(entry.block) } { outer.contains(result.bounds) }
  }

  decreases entries.size

  var bounds = entries[0].block
  for at, entry in entries {
    invariant every i in 0..at { bounds.contains(entries[i].block) }

    bounds = bounds.joined(entry.block)
  }

  if entries.size <= leaf_capacity {
    return Tree { bounds, size: entries.size, node: :leaf(copy entries) }
  }

  // Split on the axis where the halves overlap least, so that a search seldom has to enter both.
  var best = plan_cut(entries, 0)
  for axis in 1..n {
    cut = plan_cut(entries, axis)
    if cut.overlap < best.overlap { best = cut }
  }

  halve(edit entries, best)
  middle = entries.size / 2
  prove every entry: Entry<n> { entries.has(entry) == (old entries).has(entry) }

  halves: List<Tree<n>> = [build(edit entries[..middle]), build(edit entries[middle..])]
  Tree { bounds, size: entries.size, node: :branch(halves) }
}

// A way to halve some entries: the first half has those that begin lowest on the axis, and
// `overlap` of them reach `border`, where the second half begins.
data Cut { axis: Size, border: Int, overlap: Int }

fn plan_cut<n>(entries: [Entry<n>], axis: Size) -> Cut {
  require axis < n, entries.size > 0
  claim result.axis == axis

  middle = entries.size / 2
  var firsts = entries.map(entry => entry.block.sides[axis].first)
  sorted.select_nth(edit firsts, middle, (a, b) => a < b)
  border = firsts[middle]
  clear = entries.count(entry => entry.block.sides[axis].last < border)
  Cut { axis, border, overlap: middle - clear }
}

fn halve<n>(edit entries: [Entry<n>], cut: Cut) {
  require cut.axis < n
  claim is_permutation(entries, old entries)

  Cut { axis, border, .. } = cut

  // Those below the border go first, and then those on it.
  var placed: Size = 0
  for at in 0..entries.size {
    if entries[at].block.sides[axis].first < border {
      entries.swap(placed, at)
      placed += 1
    }
  }

  for at in placed..entries.size {
    if entries[at].block.sides[axis].first == border {
      entries.swap(placed, at)
      placed += 1
    }
  }
}

// Whether the finder has just these blocks, with their positions as their ids.
pub spec fn Finder.lists<n>(self, blocks: [Block<n>]) -> Bool {
  @size == blocks.size and every entry: Entry<n> { @has(entry) == is_listed(entry, blocks, 0) }
}

pub spec fn Finder.has<n>(self, entry: Entry<n>) -> Bool { any_holds(@trees, entry) }

pub spec fn is_listed<n>(entry: Entry<n>, blocks: [Block<n>], first_id: Int) -> Bool {
  first_id <= entry.id < first_id + blocks.size and blocks[entry.id - first_id] == entry.block
}

spec fn any_holds<n>(trees: [Tree<n>], entry: Entry<n>) -> Bool {
  any tree in trees { tree.holds(entry) }
}

spec fn Tree.holds<n>(self, entry: Entry<n>) -> Bool {
  match @node {
    :leaf(entries) => entries.has(entry)
    :branch(halves) => any half in halves { half.holds(entry) }
  }
}

proof fn bounds_contain<n>(tree: Tree<n>, entry: Entry<n>) {
  claim if tree.holds(entry) { tree.bounds.contains(entry.block) }

  if tree.node is :branch(halves) {
    prove every half in halves {
      if half.holds(entry) { half.bounds.contains(entry.block) }
    } by {
      bounds_contain(half, entry)
    }
  }
}
