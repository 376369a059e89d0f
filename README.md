# unused
A Stet package that deals numbers from enormous ranges in uniformly random order, without repeats. It never lists the domain, so sampling a trillion rows costs only the rows that you draw.

Add it to a program with `stet add PATH/TO/THIS/FOLDER local/unused`, and then:

```stet
import local/unused { Block, Deck, Grid, Range }

fn main() {
  seed = Random.bytes(8).load_le64(0)  // A fixed seed repeats the same order.

  // A range includes both of its ends.
  var rows = Deck(seed, [Range(1, 1_000_000_000_000)], holes: [Range(500, 599)])
  rows.claim(42)
  row = rows.draw() else return  // This is none when every value has been dealt.
  rows.put_back(row)
  rows.add([Range(1_000_000_000_000, 1_000_000_000_200)])  // 200 of these are new.

  resumed = Deck.restore(rows.save())
  Console.print("{resumed.remaining()}")  // 1000000000099

  // A block has a range for each axis, and a cell is an array of coordinates.
  side = Range(0, 999_999)
  var plots = Grid(seed, [Block([side, side])], holes: [Block([Range(10, 19), side])])
  [x, y] = plots.draw() else return
  Console.print("{x}, {y}")
}
```

demo/main.stet is a longer example, which `stet run demo/main.stet` runs.

## Calls
A `Deck` deals Ints, and a `Grid<n>` deals cells of type `[Int; n]`. They have the same methods, and a grid takes blocks where a deck takes ranges.

| Call | What it does |
|-|-|
| `Range(first, last)` | Makes a range. It fails with `Backward` if `last` is below `first`. |
| `Block([rows, columns, …])`, `Block.of_cell(cell)` | Make a block. |
| `Deck(seed, ranges, holes: […])` | Makes a deck of what's in any range and in no hole. They may overlap. |
| `draw()` | Deals a random available value, or returns none. |
| `claim(value)` | Deals that value. It fails with `:outside` or `:already_dealt`. |
| `put_back(value)` | Returns a dealt value. It fails with `:outside` or `:not_dealt`. |
| `add(ranges, holes: […])` | Adds the values that aren't in the domain yet, and returns how many there were. **That includes values of earlier holes,** unless you name those again. |
| `status(value)` | Says whether it's `:available`, `:dealt` or `:outside` the domain. |
| `remaining()`, `size()` | Count the available values, and all of the domain's, in an i128. |
| `save()`, `Deck.restore(saved)`, `Grid<n>.restore(saved)` | Turn the whole state into checksummed bytes, and back. Restoring fails with `:damaged` or `:invalid`. |

A call that fails changes nothing. A deck can hold every Int. A grid can hold 2^127 - 1 cells, and making or growing one past that fails with `TooLarge`. Either can be a field of your own type that `is Bytes`, though that has no checksum.

A copy or a restored save deals just what the original would. So keep one in use, and save it before you act on a value that must never come up again. The generator uses 64 bits of the seed and can be predicted from its output, so don't deal secrets with it.

## Costs
Each value has an index, and a sparse Fisher-Yates shuffle deals the indexes. It stores only those that are out of place: about 100 bytes of memory for each dealt value, which are reused once it's put back. The domain is kept as pieces that don't overlap. A hole in a range adds at most one piece. A hole in a grid adds up to two for each axis, if it's alone or each has a stretch of one axis to itself. Holes that cross multiply, so 500 missing rows and 500 missing columns leave at least 501 × 501 pieces. `add` visits each piece that it overlaps.

test/scale.stet printed these times on one machine:

| Work | Time |
|-|-|
| A million draws from a trillion values | 0.2 s |
| Saving and restoring those | 0.3 s |
| Cutting 100,000 holes in a range | 0.01 s |
| Cutting 100,000 cells out of a million by a million grid | 0.2 s |
| Putting back 100,000 cells of that grid | 0.3 s |

## What's proved
These hold for a `Deck`, and for a `Grid` of one, two or three dimensions. The prover takes each number of dimensions separately, so for another, put a claim on your own function that calls the grid.
- A new one has just the values that are in its ranges and in none of its holes, and all are available. Its generator is the one that its seed gives, and `claim`, `put_back` and `add` leave that alone.
- A draw or a claim only deals an available value, and a dealt value stays dealt until it's put back. Neither they nor `put_back` change any other value, or `size()`.
- A draw gives none just when nothing is available. A claim succeeds just when its value is available, and `put_back` just when its value is dealt. A refusal gives the right reason, and a call that fails changes nothing.
- `add` makes just its new values available, and changes no other. `size()` and `remaining()` both grow by the number that it returns.
- The remaining count is exact: the available values match the numbers below it one to one.
- A draw picks one of those numbers and deals its match. So every available value is equally likely if that pick is even, which is only tested.
- The ranges or blocks and the shuffle that go into a save are accepted when they're read back, and give every value the status and the number that it had. Turning them and the generator into bytes and back is only tested.
- No index, sum or conversion in the package's own code can fail, in `add` and `restore` too, whatever bytes are restored. That leaves out counters that would have to outgrow memory. A deck's `status`, `draw`, `claim` and `put_back` can't panic at all.

The proofs are about calls that return, and take the claims of Stet's libraries as given. They don't rule out running out of memory, a deck reaching its sorted map's limit of 2^48 separate ranges, or a grid's recursion running out of stack.

## What's only tested
- That picks are even, by chi-squared tests on whole orders, and on small and huge ranges and grids.
- That each of a seed's low 64 bits changes what's dealt.
- That a restored deck or grid is the one that was saved, and carries on as it does, and that the first version's saves are still read and written alike.
- That a grid fails with `TooLarge` only when it's past its limit.
- Grids of four and six dimensions. Those of one to four are compared with a model that lists every cell, around zero and at both ends of Int.
- How many pieces a grid keeps, for blocks or holes in layers or inside each other, and for a block that grows.
- That what's saved depends on what's dealt, and not on the size of the domain. Memory itself was only measured by hand.

## What's checked at run time
- Every restore checks the checksum, and that the state is sound.
- Making or adding to a grid with no dimensions is refused by a `require`.
