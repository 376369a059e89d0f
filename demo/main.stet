// Samples the rows of a huge table across a restart, and then picks plots from a map.

import unused { Block, Deck, Grid, Range }

// With a fixed seed, every run prints the same. `Random.bytes(8).load_le64(0)` gives a fresh one.
const seed = 2027

fn sample_rows() {
  var rows = Deck(seed, [Range(1, 1_000_000_000_000)])
  rows.exclude([Range(1_000, 1_999)])  // These were deleted.
  rows.claim(42)                       // This one was checked by hand.
  for _ in 0..3 {
    row = rows.draw() else break
    Console.print("check row {row}")
  }

  Console.print("{rows.remaining()} rows are left")
  saved = rows.save()

  // By the next run the table has grown, and row 42 has to be checked again. The deleted rows
  // stay out.
  var resumed = Deck.restore(saved)
  added = resumed.add([Range(1, 1_000_000_500_000)])
  resumed.put_back(42)
  Console.print("{added} rows are new, and {resumed.remaining()} are left")
}

fn pick_plots() {
  land = Block([Range(0, 4), Range(0, 7)])
  lake = Block([Range(1, 3), Range(2, 4)])
  var plots = Grid(seed, [land], holes: [lake])
  for _ in 0..6 {
    [row, column] = plots.draw() else break
    Console.print("survey row {row}, column {column}")
  }

  for row in 0..=4 {
    marks = List.filled_by(8, column => match plots.status([row, column]) {
      :available => "."
      :dealt => "#"
      :outside => "~"
    })

    Console.print(marks.join(" "))
  }
}

fn main() {
  sample_rows()
  pick_plots()
}
