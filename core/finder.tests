import random { Rng }
import ./range { Range }

fn random_block(edit rng: Rng) -> Block<2> {
  x = rng.below(100)
  y = rng.below(100)
  Block([Range(x, x + rng.below(12)), Range(y, y + rng.below(12))])
}

test "a finder agrees with a scan of every block" (seed: Int) {
  var rng = random.new(seed), finder = Finder<2>.new(), blocks = List<Block<2>>()
  for _ in 0..15 {
    var batch = List<Block<2>>()
    for _ in 0..rng.below(20) { batch.push(random_block(edit rng)) }
    finder.add(batch)
    blocks.extend(batch)

    query = random_block(edit rng)
    ids = List.filled_by(blocks.size, id => Size(id))
    expect finder.overlapping(query).sorted() == ids.filter(id => blocks[id].overlaps(query))
    for count in 0..5 {
      expect finder.overlaps_more_than(count, query) == (finder.overlapping(query).size > count)
    }
  }
}

test "blocks that come in ever smaller batches still make few trees" {
  var finder = Finder<1>.new()
  for size in reverse 1..=60 { finder.add(List.filled_by(size, i => Block.of_cell([i]))) }
  expect finder.size == 1830 and finder.trees.size <= 11
}
