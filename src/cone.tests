type SmallSide = Int where 1 <= it <= 9

fn positions(grid: Grid) -> List<Position> {
  List.filled_by(grid.block_count(), index => grid.position_of(index))
}

fn round_cone(spread: Spread, benches: Size) -> Cone {
  Cone(List.filled(benches, Spreads.all_round(spread)))
}

fn cone_of(grid: Grid, cone: Cone, lower: Position) -> List<Position> {
  positions(grid).filter(upper => cone.needs(lower, upper))
}

// All that `next` leads to from `start`, in any number of moves.
fn reached(start: Position, next: fn(Position) -> List<Position>) -> Set<Position> {
  var found = Set<Position>(), pending: List<Position> = [start]
  while pending.pop() is some(from) {
    for to in next(from) {
      if found.add(to) { pending.push(to) }
    }
  }

  found
}

// Where the basic steps lead from one block, without leaving the grid.
fn stepped_to(grid: Grid, steps: [List<Step>], from: Position) -> List<Position> {
  steps[from.bench].filter_map(step => {
    (x, y) = (from.x + step.dx, from.y + step.dy)
    if not (0 <= x < grid.width and 0 <= y < grid.length) { return none }
    some(Position { x, y, bench: from.bench - step.up })
  })
}

test "the cone is round, widens with each bench, and includes its edge" {
  grid = Grid { width: 11, length: 11, benches: 7 }
  needed = cone_of(grid, round_cone(1, 7), Position { x: 5, y: 5, bench: 5 })

  // These are the numbers of lattice points in circles of radius 5, 4, 3, 2 and 1.
  expect List.filled_by(7, bench => needed.count(upper => upper.bench == bench))
    == [81, 49, 29, 13, 5, 0, 0]
}

test "a steep wall steps back only every second bench" {
  lower = Position { x: 0, y: 0, bench: 2 }
  expect not round_cone(0.5, 3).needs(lower, Position { x: 1, y: 0, bench: 1 })
  expect round_cone(0.5, 3).needs(lower, Position { x: 1, y: 0, bench: 0 })
  expect not round_cone(0.49, 3).needs(lower, Position { x: 1, y: 0, bench: 0 })
}

test "each side steps back by its own spreads, on the benches above the block" {
  cone = Cone([
    Spreads { north: 1, east: 2, south: 3, west: 4 },
    Spreads { north: 0.5, east: 1, south: 1, west: 1.25 },
    Spreads.all_round(4),
  ])

  grid = Grid { width: 21, length: 21, benches: 3 }
  needed = cone_of(grid, cone, Position { x: 10, y: 10, bench: 2 })
  (xs, ys) = (needed.map(upper => upper.x - 10), needed.map(upper => upper.y - 10))
  expect [ys.max(), xs.max(), ys.min(), xs.min()] == [1, 3, -4, -5]
}

test "the edge is exact in the deepest cone, whose squares don't fit in 64 bits" {
  lower = Position { x: 0, y: 0, bench: 249 }
  expect round_cone(4, 250).needs(lower, Position { x: 249, y: 249, bench: 0 })

  // 240² + 70² = 250²
  edge = Position { x: 240, y: 70, bench: 49 }
  var spreads = List.filled(250, Spreads.all_round(1.25))
  expect Cone(spreads).needs(lower, edge)
  spreads[100].north = 1.24
  expect not Cone(spreads).needs(lower, edge)
}

test "the basic steps reach exactly the cone" (
  width: SmallSide,
  length: SmallSide,
  benches: SmallSide,
  spread: Spread,
  column: u8,
) {
  (grid, cone) = (Grid { width, length, benches }, round_cone(spread, benches))
  start = grid.position_of(grid.block_count() - 1 - Int(column) % (width * length))
  steps = cone.basic_steps(grid)
  expect reached(start, from => stepped_to(grid, steps, from)) == Set.of(cone_of(grid, cone, start))
}

test "with any walls, the basic steps stay in the cone, and reach the cones of its blocks" (
  width: SmallSide,
  length: SmallSide,
  benches: SmallSide,
  spreads: [Spreads; 9],
  first_change: SmallSide,
  column: u8,
) {
  grid = Grid { width, length, benches }
  cone =
    Cone(List.filled_by(benches, bench => spreads[if bench < first_change { 0 } else { bench }]))
  start = grid.position_of(grid.block_count() - 1 - Int(column) % (width * length))
  steps = cone.basic_steps(grid)
  expect stepped_to(grid, steps, start).all(upper => cone.needs(start, upper))
  expect reached(start, from => stepped_to(grid, steps, from))
    == reached(start, from => cone_of(grid, cone, from))
}

expect round_cone(1, 10).basic_steps(Grid { width: 40, length: 40, benches: 10 })[9].size == 25
