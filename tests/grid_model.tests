// Compares a grid with a map that lists every cell.

import unused { Grid, Status }
import ./small_blocks { Coordinate, Corners, all_cells, is_in_any, to_blocks }

type Cell = [Int; 3]
type Model = Map<Cell, Status>
type Place = [Coordinate; 3]
data Domain { blocks: List<Corners>, holes: List<Corners> }

// A named cell has seldom been dealt, so `put_back_first` picks one that has.
type Step =
  | draw
  | claim_cell(Place)
  | put_back(Place)
  | put_back_first
  | add(Domain)
  | save_and_restore

fn add_to(edit model: Model, domain: Domain) -> Int {
  var added = 0
  for cell in all_cells {
    is_described = is_in_any(domain.blocks, cell) and not is_in_any(domain.holes, cell)
    if is_described and model[cell] == :outside {
      model[cell] = :available
      added += 1
    }
  }

  added
}

fn claim_cell(edit grid: Grid<3>, edit model: Model, cell: Cell) {
  match model[cell] {
    :available => {
      grid.claim(cell)
      model[cell] = :dealt
    }
    :dealt => expect grid.claim(cell) fails :already_dealt
    :outside => expect grid.claim(cell) fails :outside
  }
}

fn put_back(edit grid: Grid<3>, edit model: Model, cell: Cell) {
  match model[cell] {
    :dealt => {
      grid.put_back(cell)
      model[cell] = :available
    }
    :available => expect grid.put_back(cell) fails :not_dealt
    :outside => expect grid.put_back(cell) fails :outside
  }
}

fn draw(edit grid: Grid<3>, edit model: Model) {
  if grid.draw() is some(cell) {
    expect model.get(cell) == :available
    model[cell] = :dealt
  } else {
    expect model.all((_, status) => status != :available)
  }
}

fn take_step(edit grid: Grid<3>, edit model: Model, step: Step) {
  match step {
    :draw => draw(edit grid, edit model)
    :claim_cell([x, y, z]) => claim_cell(edit grid, edit model, [x, y, z])
    :put_back([x, y, z]) => put_back(edit grid, edit model, [x, y, z])
    :put_back_first => if all_cells.first_where(cell => model[cell] == :dealt) is some(cell) {
      put_back(edit grid, edit model, cell)
    }
    :add(domain) => {
      expect grid.add(to_blocks(domain.blocks), to_blocks(domain.holes))
        == add_to(edit model, domain)
    }
    :save_and_restore => {
      var original = copy grid
      grid = Grid<3>.restore(grid.save())
      var restored = copy grid
      for _ in 0..=all_cells.size { expect restored.draw() == original.draw() }
    }
  }
}

test "a grid agrees with the model after every step" (
  seed: Int,
  domain: Domain,
  steps: List<Step>,
) {
  var grid = Grid(seed, to_blocks(domain.blocks), to_blocks(domain.holes))
  var model = Map.of(all_cells, cell => (cell, Status.outside))
  _ = add_to(edit model, domain)
  for step in steps {
    take_step(edit grid, edit model, step)
    expect grid.remaining() == model.count((_, status) => status == :available)
    expect grid.size() == model.count((_, status) => status != :outside)
    for cell, status in model { expect grid.status(cell) == status }
  }

  while grid.remaining() > 0 { draw(edit grid, edit model) }
  expect model.all((_, status) => status != :available)
}
