// Compares a grid with a map that lists every cell, and a set of those that are excluded.

import unused { Exclusion, Grid, Status }
import ./small_blocks { Coordinate, Corners, Strip, World }

type Model<n> = Map<[Int; n], Status>
type Cells<n> = Set<[Int; n]>
data Domain<n> { blocks: List<Corners<n>>, slices: [Strip?; n], others: List<Corners<n>> }

fn Domain.holes<n>(self) -> List<Corners<n>> {
  @slices.filter_map(slice => slice?.corners<n>()) + @others
}

// A named cell has seldom been dealt, so `put_back_first` picks one that has.
type Step<n> =
  | draw
  | claim_cell([Coordinate; n])
  | put_back([Coordinate; n])
  | put_back_first
  | add(Domain<n>)
  | exclude(List<Corners<n>>)
  | exclude_slice(Strip)
  | start_round
  | save_and_restore

fn add_to<n>(edit model: Model<n>, domain: Domain<n>, excluded: Cells<n>, world: World<n>) -> Int {
  holes = domain.holes()
  var added = 0
  for cell in world.cells() {
    is_described = world.is_in_any(domain.blocks, cell) and not world.is_in_any(holes, cell)
    if is_described and model[cell] == :outside and not excluded.has(cell) {
      model[cell] = :available
      added += 1
    }
  }

  added
}

fn exclude<n>(
  edit grid: Grid<n>,
  edit model: Model<n>,
  edit excluded: Cells<n>,
  blocks: [Corners<n>],
  world: World<n>,
) {
  var expected = Exclusion<[Int; n]> { removed: 0, dealt: [] }
  for cell in world.cells() {
    if not world.is_in_any(blocks, cell) { continue }
    excluded.add(cell)
    if model[cell] == :dealt { expected.dealt.push(cell) }
    if model[cell] == :available {
      model[cell] = :outside
      expected.removed += 1
    }
  }

  expect grid.exclude(world.blocks(blocks)) == expected
}

fn claim_cell<n>(edit grid: Grid<n>, edit model: Model<n>, cell: [Int; n]) {
  match model[cell] {
    :available => {
      grid.claim(cell)
      model[cell] = :dealt
    }
    :dealt => expect grid.claim(cell) fails :already_dealt
    :outside => expect grid.claim(cell) fails :outside
  }
}

fn put_back<n>(edit grid: Grid<n>, edit model: Model<n>, excluded: Cells<n>, cell: [Int; n]) {
  match model[cell] {
    :dealt => {
      grid.put_back(cell)
      model[cell] = if excluded.has(cell) { :outside } else { :available }
    }
    :available => expect grid.put_back(cell) fails :not_dealt
    :outside => expect grid.put_back(cell) fails :outside
  }
}

fn start_round<n>(edit grid: Grid<n>, edit model: Model<n>, excluded: Cells<n>) {
  dealt = model.keys().filter(cell => model[cell] == :dealt)
  expect grid.start_round() == dealt.size
  for cell in dealt {
    model[cell] = if excluded.has(cell) { :outside } else { :available }
  }
}

fn draw<n>(edit grid: Grid<n>, edit model: Model<n>) {
  if grid.draw() is some(cell) {
    expect model.get(cell) == :available
    model[cell] = :dealt
  } else {
    expect model.all((_, status) => status != :available)
  }
}

fn take_step<n>(
  edit grid: Grid<n>,
  edit model: Model<n>,
  edit excluded: Cells<n>,
  step: Step<n>,
  world: World<n>,
) {
  match step {
    :draw => draw(edit grid, edit model)
    :claim_cell(place) => claim_cell(edit grid, edit model, world.cell(place))
    :put_back(place) => put_back(edit grid, edit model, excluded, world.cell(place))
    :put_back_first => if world.cells().first_where(cell => model[cell] == :dealt) is some(cell) {
      put_back(edit grid, edit model, excluded, cell)
    }
    :add(domain) => {
      expect grid.add(world.blocks(domain.blocks), world.blocks(domain.holes()))
        == add_to(edit model, domain, excluded, world)
    }
    :exclude(blocks) => exclude(edit grid, edit model, edit excluded, blocks, world)
    :exclude_slice(strip) => {
      exclude(edit grid, edit model, edit excluded, [strip.corners<n>()], world)
    }
    :start_round => start_round(edit grid, edit model, excluded)
    :save_and_restore => {
      var original = copy grid
      grid = Grid<n>.restore(grid.save())
      var restored = copy grid
      for _ in 0..=model.size { expect restored.draw() == original.draw() }
    }
  }
}

// Everything that's generated for one run.
data Run<n> { seed: Int, world: World<n>, domain: Domain<n>, steps: List<Step<n>> }

fn compare<n>(run: Run<n>) {
  Run { seed, world, domain, steps } = run
  var grid = Grid(seed, world.blocks(domain.blocks), world.blocks(domain.holes()))
  var model = Map.of(world.cells(), cell => (cell, Status.outside))
  var excluded = Set<[Int; n]>()
  _ = add_to(edit model, domain, excluded, world)
  for step in steps {
    take_step(edit grid, edit model, edit excluded, step, world)
    expect grid.remaining() == model.count((_, status) => status == :available)
    expect grid.size() == model.count((_, status) => status != :outside)
    for cell, status in model {
      expect grid.status(cell) == status and grid.is_excluded(cell) == excluded.has(cell)
    }
  }

  while grid.remaining() > 0 { draw(edit grid, edit model) }
  expect model.all((_, status) => status != :available)
}

test "a grid agrees with the model after every step, in one dimension" (run: Run<1>) {
  compare(run)
}

test "a grid agrees with the model after every step, in two dimensions" (run: Run<2>) {
  compare(run)
}

test "a grid agrees with the model after every step, in three dimensions" (run: Run<3>) {
  set_time_limit(120s)
  compare(run)
}

test "a grid agrees with the model after every step, in four dimensions" (run: Run<4>) {
  set_time_limit(120s)
  compare(run)
}
