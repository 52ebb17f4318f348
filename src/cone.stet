// The cone of blocks that have to be removed before one block can be dug.
import ./grid { Coordinate, Grid, Position }
import ./rules

pub const max_spread = 4

pub type Widths = Decimal(2)

// How many block widths the pit's wall steps back with each bench.
pub type Spread = Widths where 0 < it <= max_spread

// East is rising X, and north is rising Y.
pub type Direction = north | east | south | west

// The spread of each side of the pit, on one bench.
pub data Spreads { north: Spread, east: Spread, south: Spread, west: Spread }

pub fn Spreads.all_round(spread: Spread) -> Spreads {
  Spreads { north: spread, east: spread, south: spread, west: spread }
}

fn Spreads.toward(self, side: Direction) -> Spread {
  match side {
    :north => @north
    :east => @east
    :south => @south
    :west => @west
  }
}

// How far a wall steps back over several benches, in hundredths of a width.
type Setback = Int where 0 <= it <= 100 * max_spread * grid.max_side

type Offset = Int where -grid.max_side <= it <= grid.max_side

// The way from a block to another one.
pub data Step { dx: Offset, dy: Offset, up: Offset }

pub type Cone {
  pub readonly spreads: List<Spreads>,  // one for each bench, from the top
  setbacks: List<[Setback; 4]>,         // for each bench and side, over all the benches above it
}
  claim @setbacks.size == @spreads.size
  claim every bench, by_side in @setbacks {
    every side: Direction {
      by_side[Int(side)] == rules.setback(@spreads, side, 0, bench)
    }
  }

pub fn Cone.new(take spreads: List<Spreads>) -> Cone {
  require spreads.size <= grid.max_side
  claim result.spreads == spreads

  setbacks = List.filled_by(spreads.size, bench => [
    total_setback(spreads[..bench], :north),
    total_setback(spreads[..bench], :east),
    total_setback(spreads[..bench], :south),
    total_setback(spreads[..bench], :west),
  ])

  Cone { spreads, setbacks }
}

fn total_setback(benches: [Spreads], side: Direction) -> Setback {
  benches.sum(spreads => spreads.toward(side).units)
}

// How far one side of the cone of a block on bench `lower` has stepped back by bench `upper`.
pub fn Cone.setback(self, side: Direction, upper: Coordinate, lower: Coordinate) -> Setback {
  require upper <= lower < @spreads.size
  claim result == rules.setback(@spreads, side, upper, lower)

  @setbacks[lower][Int(side)] - @setbacks[upper][Int(side)]
}

// Whether digging the block at `lower` means removing the one at `upper` first.
pub fn Cone.needs(self, lower: Position, upper: Position) -> Bool {
  require lower.bench < @spreads.size
  claim never panics  // So no walls overflow it.
  claim result == rules.is_in_cone(self, lower, upper)

  if upper.bench >= lower.bench { return false }
  (dx, dy) = (upper.x - lower.x, upper.y - lower.y)
  a = @setback(if dx >= 0 { :east } else { :west }, upper.bench, lower.bench)
  b = @setback(if dy >= 0 { :north } else { :south }, upper.bench, lower.bench)

  // This is (dx / a)² + (dy / b)² ≤ 1, multiplied out. The squares can take 67 bits.
  squared(100 * dx * b) + squared(100 * dy * a) <= squared(a * b)
}

fn squared(number: Int) -> i128 { i128(number) * i128(number) }

// For each bench, the few steps from its blocks that reach their whole cones, with the shortest
// rise first. They're taken one after another, each from the bench that the last one led to. A cone
// can hold most of the model, so a search follows only these.
pub fn Cone.basic_steps(self, grid: Grid) -> List<List<Step>> {
  var by_bench = List.filled(grid.benches, List<Step>())
  for (x_sign, y_sign) in [(-1, -1), (-1, 1), (1, -1), (1, 1)] {
    depths = @quarter_depths(grid, x_sign, y_sign)
    for bench, edit steps in by_bench {
      for step in quarter_steps(grid, depths, bench) {
        steps.push(Step { dx: x_sign * step.dx, dy: y_sign * step.dy, up: step.up })
      }
    }
  }

  for edit steps in by_bench {
    steps.sort_by(step => (step.up, step.dx.abs(), step.dy.abs(), step.dx, step.dy))
    steps.dedup()  // A step along an axis is in more than one quarter.
  }

  by_bench
}

// One quarter of each bench's cone. The entry for the position (x, y, bench) is the number of
// benches that the cone of a block on that bench takes from the column that's x and y widths away.
fn Cone.quarter_depths(self, grid: Grid, x_sign: Int, y_sign: Int) -> List<u8> {
  benches = List.filled_by(grid.benches, bench => bench)
  corner = Position {
    x: if x_sign > 0 { 0 } else { grid.width - 1 },
    y: if y_sign > 0 { 0 } else { grid.length - 1 },
    bench: 0,
  }

  List.filled_by(grid.block_count(), index => {
    away = grid.position_of(index)
    lower = Position { ..corner, bench: away.bench }
    (x, y) = (corner.x + x_sign * away.x, corner.y + y_sign * away.y)
    u8(benches[..lower.bench].partition_point(bench => @needs(lower, Position { x, y, bench })))
  })
}

// The basic steps from one bench, for one quarter of the cone. Two steps only stand in for a third
// if all three lead the same way, since the block between them could otherwise be outside the grid.
fn quarter_steps(grid: Grid, depths: [u8], bench: Coordinate) -> List<Step> {
  var steps = List<Step>()
  for dx in 0..grid.width {
    for dy in 0..grid.length {
      depth = depths[grid.index_of(Position { x: dx, y: dy, bench })]
      if depth == 0 { break }

      is_implied = steps.any(first => {
        if first.dx > dx or first.dy > dy { return false }
        rest = Position { x: dx - first.dx, y: dy - first.dy, bench: bench - first.up }
        depths[grid.index_of(rest)] >= depth
      })

      if not is_implied { steps.push(Step { dx, dy, up: bench + 1 - Int(depth) }) }
    }
  }

  steps
}
