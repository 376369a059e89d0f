// Draws many values or cells at once, for tests and benchmarks.

import unused { Deck, Grid }

pub fn draw_values(edit deck: Deck, count: Int) -> List<Int> {
  List.filled_by(count, _ => deck.draw() else panic("the deck ran out"))
}

pub fn draw_cells<n>(edit grid: Grid<n>, count: Int) -> List<[Int; n]> {
  List.filled_by(count, _ => grid.draw() else panic("the grid ran out"))
}

pub fn draw_all_values(edit deck: Deck) -> List<Int> {
  var values = List<Int>()
  while deck.draw() is some(value) { values.push(value) }
  values
}

pub fn draw_all_cells<n>(edit grid: Grid<n>) -> List<[Int; n]> {
  var cells = List<[Int; n]>()
  while grid.draw() is some(cell) { cells.push(cell) }
  cells
}
