type SmallSide = Int where 1 <= it <= 9

fn positions(grid: Grid) -> List<Position> {
  List.filled_by(grid.block_count(), index => grid.position_of(index))
}

// All that basic steps lead to from `start`, without leaving the grid.
fn reached(grid: Grid, spread: Spread, start: Position) -> Set<Position> {
  steps = basic_steps(grid, spread)
  var found = Set<Position>(), pending: List<Position> = [start]
  while pending.pop() is some(from) {
    for step in steps {
      (x, y, bench) = (from.x + step.dx, from.y + step.dy, from.bench - step.up)
      if not (0 <= x < grid.width and 0 <= y < grid.length and bench >= 0) { continue }
      if found.add(Position { x, y, bench }) { pending.push(Position { x, y, bench }) }
    }
  }

  found
}

test "the cone is round, widens with each bench, and includes its edge" {
  grid = Grid { width: 11, length: 11, benches: 7 }
  needed = positions(grid).filter(upper => needs(1, Position { x: 5, y: 5, bench: 5 }, upper))

  // These are the numbers of lattice points in circles of radius 5, 4, 3, 2 and 1.
  expect List.filled_by(7, bench => needed.count(upper => upper.bench == bench))
    == [81, 49, 29, 13, 5, 0, 0]
}

test "a steep wall steps back only every second bench" {
  lower = Position { x: 0, y: 0, bench: 2 }
  expect not needs(0.5, lower, Position { x: 1, y: 0, bench: 1 })
  expect needs(0.5, lower, Position { x: 1, y: 0, bench: 0 })
  expect not needs(0.49, lower, Position { x: 1, y: 0, bench: 0 })
}

test "the basic steps reach exactly the cone" (
  width: SmallSide,
  length: SmallSide,
  benches: SmallSide,
  spread: Spread,
  column: u8,
) {
  grid = Grid { width, length, benches }
  start = grid.position_of(grid.block_count() - 1 - Int(column) % (width * length))
  cone = positions(grid).filter(upper => needs(spread, start, upper))
  expect reached(grid, spread, start) == Set.of(cone)
}

expect basic_steps(Grid { width: 40, length: 40, benches: 10 }, 1).size == 25
