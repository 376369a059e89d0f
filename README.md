# unused
This Stet package deals numbers from enormous ranges in uniformly random order, without repeats. It never lists the numbers, so sampling from a trillion rows takes memory only for the rows that you draw. It can deal the cells of a grid in the same way.

## Example
In your program's folder, run `stet add PATH/TO/THIS/FOLDER local/unused`. Then put this in src/main.stet, and run `stet run`.

```stet
import local/unused { Block, Deck, Grid, Range }

fn main() {
  seed = Random.bytes(8).load_le64(0)  // A fixed seed repeats the same order.

  // A range includes both of its ends. Rows 40 to 139 were deleted, so they're never dealt.
  var rows = Deck(seed, [Range(1, 1_000_000_000_000)])
  rows.exclude([Range(40, 139)])
  for _ in 0..3 {
    row = rows.draw() else break  // This is none once every row has been dealt.
    Console.print("check row {row}")
  }

  // A later run carries on from the save. By then the table has 200 more rows.
  var resumed = Deck.restore(rows.save())
  resumed.add([Range(1, 1_000_000_000_200)])
  Console.print("{resumed.remaining()} rows are left")  // 1000000000097 rows are left

  // A block has a range for each axis, and a cell is an array of coordinates.
  side = Range(0, 999_999)
  var plots = Grid(seed, [Block([side, side])], holes: [Block([Range(10, 19), side])])
  [x, y] = plots.draw() else return
  Console.print("survey plot {x}, {y}")
}
```

There is a longer example in this folder, which `stet run demo/main.stet` runs.

## Calls
A `Deck` deals Ints, and a `Grid<n>` deals cells of type `[Int; n]`, where n is at least 1. They have the same methods, and a grid takes blocks where a deck takes ranges. The values that one has, dealt or not, are its *domain*. A call that fails changes nothing.

| Call | What it does |
|-|-|
| `Range(first, last)` | Makes a range. It fails with `Backward` if `last` is below `first`. |
| `Block([rows, columns, …])`, `Block.of_cell(cell)` | Make a block. |
| `Deck(seed, ranges, holes: […])` | Makes a deck of what's in any range and in no hole. They may overlap. |
| `draw()` | Deals a random available value, or returns none. |
| `claim(value)` | Deals that value. It fails with `:outside` or `:already_dealt`. |
| `put_back(value)` | Returns a dealt value, which leaves the domain if it's excluded. It fails with `:outside` or `:not_dealt`. |
| `start_round()` | Takes back every dealt value, returns how many there were, and never fails. The whole domain can then be dealt again, in a new order and with no new seed. Added ranges, holes and exclusions stay. **A dealt value that's excluded is counted, and leaves the domain,** as with `put_back`. |
| `add(ranges, holes: […])` | Adds the values that aren't in the domain yet, and returns how many there were. **That includes values of earlier holes,** unless you name those again. It never adds an excluded value. |
| `exclude(ranges)` | Excludes their values for good, even those that aren't in the domain yet, and never fails. Available ones leave the domain, and dealt ones stay dealt until they're put back or a round starts. It returns an `Exclusion`, with how many it `removed`, and all the `dealt` values that it covers in ascending order. |
| `is_excluded(value)` | Says whether any exclusion has covered it, whatever its status. |
| `status(value)` | Says whether it's `:available`, `:dealt` or `:outside` the domain. |
| `remaining()`, `size()` | Count the available values, and all of the domain's, in an i128. |
| `save()`, `Deck.restore(saved)`, `Grid<n>.restore(saved)` | Turn the whole state, including the generator, into checksummed bytes and back. Restoring fails with `:damaged` or `:invalid`. |

## Limits
[docs/costs.md](docs/costs.md) has the measurements behind these.

### For decks and grids
- **Each dealt value takes about 100 bytes,** until it's put back or a round starts.
- **The order can be predicted** from what has been dealt, and only the seed's low 64 bits count. Don't deal secrets with it.
- **A copy or a restored save deals just what the original would.** Keep only one in use, and save it before you act on a value that must never come up again.
- **A deck or grid can be a field of your own type that `is Bytes`, but has no checksum there.** A flipped bit may make a dealt value available again. Check those bytes yourself, or store what `save()` returns.
- **An exclusion can't be undone.** To leave values out for now, name them as holes.
- **Many small calls may take time by the square of their number.** Each exclusion goes through all that's dealt and all of the domain's pieces, so exclude many ranges at once. A range or block that's described again goes through a piece for each time that it grew, so add just what's new.
- **A deck can hold every Int,** in up to 2^48 separate ranges. **A grid can hold 2^127 - 1 cells,** counting an excluded one only while it's dealt. Making or growing one past that fails with `TooLarge`.
- **Earlier versions may refuse this one's saves,** though this one restores all of theirs. Read [docs/upgrading.md](docs/upgrading.md) before you change versions.

### For grids
A *slice* is a hole or an exclusion that limits one axis alone, such as a whole row. On every other axis it covers all that the call's blocks reach, or for an exclusion, all that the grid does. Slices only cost by their number, but other shapes can use up all of your memory. **The safe way to write a slice is with `Range(Int.min_value(), Int.max_value())` on its other axes.**
- **Holes, exclusions and blocks that cross each other multiply, unless they're slices.** A row that stops one cell short isn't a slice, and nor is one that goes through just one of a grid's blocks. Where that row has to stay in the other blocks, give each block a grid of its own.
- **Adds that cover the same cells with different slices on many axes multiply too,** and so do strips that are added across each other in turn. Name the same slices in each add, and add crossing strips in one call.
- **Excluded slices with unrelated ends multiply once the grid grows past those ends.** Write them in the safe way. If their values should come back in the cells that you add later, end them just where the grid ends now. That stays small, but hundreds of such steps take seconds.
- **Adding many rows across thousands of left-out columns is slow** if the columns have ends, or differ from one add to the next, and so are its save and restore. Write them in the safe way, and keep them the same.
- **A grid whose missing planes were filled cell by cell may take minutes to restore,** though it was made in seconds. Add whole planes where you can.

## What's proved
These hold for a `Deck`, and for a `Grid` of one, two or three dimensions. For another number, put a claim on your own function that calls the grid.
- **A new one** has just the values that are in its ranges and in none of its holes. All are available, and nothing is excluded.
- **No repeats.** A draw or a claim only deals an available value, which stays dealt until it's put back or a round starts. Neither changes any other value, or `size()`.
- **`put_back`** makes its value available, and changes no other. An excluded value leaves the domain instead, so `size()` falls by one and `remaining()` stays.
- **Refusals.** A draw gives none just when nothing is available. A claim succeeds just when its value is available, and `put_back` just when its value is dealt. A refusal gives the right reason, and a call that fails changes nothing.
- **`start_round`** returns how many values were dealt. Afterwards none is, `remaining()` equals `size()`, and every value of the domain is available, except that the excluded ones have left it. The shuffle is reset, and keeps nothing of the last round's order.
- **`add`** makes just its new values that aren't excluded available, and changes no other. `size()` and `remaining()` both grow by the number that it returns.
- **`exclude`** takes just the available values that it covers out of the domain, and changes no other value's status. `size()` and `remaining()` both fall by the number that it reports. It lists just the dealt values that it covers, once each and in ascending order, and it can't fail.
- **Exclusions last.** A value is excluded just if an exclusion has covered it, and is then never available.
- **The remaining count is exact.**
- **Fairness, in part.** Each available value has its own number below `remaining()`, and a draw picks one number and deals that value. The generator starts from your seed, and `claim`, `put_back`, `start_round`, `add` and `exclude` leave it alone. That the picks come from it, and are even and independent, is only tested.
- **Saving, in part.** The domain, the exclusions and the shuffle can be rebuilt from the lists that go into a save, and every value keeps its status and its number. Writing those lists and the generator as bytes, and reading them back, is only tested.
- **Panics.** `start_round` can't panic, and nor can a deck's `status`, `is_excluded`, `draw`, `claim` and `put_back`. In the other calls, no index, sum or conversion of the package's own can fail, whatever bytes are restored, apart from a few sums that are checked at run time.

The proofs take the claims of Stet's libraries as given. They say nothing about what a call costs, or that it ends, so it could run out of memory, and a grid could run out of stack.

`stet prove` lists some places as not proved "since this program doesn't build their code". That's because the demo and the benchmarks each use only a part of a grid's code. Nothing above is left unproved by it: `stet prove proved.stet` builds all of that code for one to three dimensions, and lists no such place.

## What's only tested
- Picks are even, and a new round's order doesn't depend on the last one's. Chi-squared tests check that on small and huge domains, with holes and exclusions.
- A seed repeats its order, and each of its low 64 bits changes what's dealt.
- A restored deck or grid is the one that was saved, and carries on as it does. Earlier versions' saves are still read and deal alike, inside your own types too.
- A grid fails with `TooLarge` only when it's past its limit. The proofs about making and growing a grid only cover calls that succeed.
- Grids of more than three dimensions follow the rules above. Those of one to four are compared with a model that lists every cell.
- Repeating an exclusion leaves the save as it was, and a new round leaves the save that putting each value back would.
- A save's size depends on what's dealt and described, and slices don't multiply it. Long series of adds and rounds are quick. Memory itself was only measured by hand.

## What's checked at run time
- Every restore checks the checksum, and that the state is sound, so that no excluded value can be drawn from it.
- A few sums of counts and positions, such as a cell's place in its block, are checked for overflow.
- Making, adding to or excluding from a grid with no dimensions is refused by a `require`.

## Working on the package
[core/README.md](core/README.md) says how the code fits together, and NOTES.md has the rules that it must keep. To check a change, run `stet prove --thorough` and then `stet test --thorough --scripts`.
