// The cone of blocks that have to be removed before one block can be dug.
import ./grid { Coordinate, Grid, Position }
import ./rules

part proofs/cone

pub const max_spread = 4

pub type Widths = Decimal(2)

// How many block widths the pit's wall steps back with each bench.
pub type Spread = Widths where 0 < it <= max_spread

// East is rising X, and north is rising Y.
pub type Direction = north | east | south | west

// The spread of each side of the pit, on one bench.
pub data Spreads { north: Spread, east: Spread, south: Spread, west: Spread }

pub fn Spreads.all_round(spread: Spread) -> Spreads {
  Spreads { north: spread, east: spread, south: spread, west: spread }
}

fn Spreads.toward(self, side: Direction) -> Spread {
  match side {
    :north => @north
    :east => @east
    :south => @south
    :west => @west
  }
}

// How far a wall steps back over several benches, in hundredths of a width.
type Setback = Int where 0 <= it <= 100 * max_spread * grid.max_side

type Distance = Int where -grid.max_side < it < grid.max_side

// It's 16 bits because awkward walls can take more steps than the model has blocks.
type Offset = i16 where -grid.max_side <= it <= grid.max_side

// The way from a block to another one.
pub data Step { dx: Offset, dy: Offset, up: Offset }

pub type Cone {
  pub readonly spreads: List<Spreads>,  // one for each bench, from the top
  setbacks: List<[Setback; 4]>,         // for each bench and side, over all the benches above it
}
  claim @setbacks.size == @spreads.size
  claim every bench, by_side in @setbacks {
    every side: Direction {
      by_side[Int(side)] == rules.setback(@spreads, side, 0, bench)
    }
  }

pub fn Cone.new(take spreads: List<Spreads>) -> Cone {
  require spreads.size <= grid.max_side
  claim result.spreads == spreads

  setbacks = List.filled_by(spreads.size, bench => [
    total_setback(spreads[..bench], :north),
    total_setback(spreads[..bench], :east),
    total_setback(spreads[..bench], :south),
    total_setback(spreads[..bench], :west),
  ])

  Cone { spreads, setbacks }
}

fn total_setback(benches: [Spreads], side: Direction) -> Setback {
  benches.sum(spreads => spreads.toward(side).units)
}

// How far one side of the cone of a block on bench `lower` has stepped back by bench `upper`.
fn Cone.setback(self, side: Direction, upper: Coordinate, lower: Coordinate) -> Setback {
  proved require upper <= lower < @spreads.size
  claim result == rules.setback(@spreads, side, upper, lower)

  @setbacks[lower][Int(side)] - @setbacks[upper][Int(side)]
}

// Whether digging the block at `lower` means removing the one at `upper` first.
pub fn Cone.needs(self, lower: Position, upper: Position) -> Bool {
  require lower.bench < @spreads.size
  claim result == rules.is_in_cone(self, lower, upper)

  @reaches(lower.bench, upper.bench, upper.x - lower.x, upper.y - lower.y)
}

// The same, for blocks on the benches `lower` and `upper` that are dx and dy widths apart.
fn Cone.reaches(self, lower: Coordinate, upper: Coordinate, dx: Distance, dy: Distance) -> Bool {
  proved require lower < @spreads.size
  claim never panics  // So no walls overflow it.
  claim result == rules.reaches(self, lower, upper, dx, dy)

  if upper >= lower { return false }
  a = @setback(if dx >= 0 { :east } else { :west }, upper, lower)
  b = @setback(if dy >= 0 { :north } else { :south }, upper, lower)

  // This is (dx / a)² + (dy / b)² ≤ 1, multiplied out. The squares can take 67 bits.
  squared(100 * dx * b) + squared(100 * dy * a) <= squared(a * b)
}

fn squared(number: Int) -> i128 { i128(number) * i128(number) }

// The number of benches that the cone of a block on bench `lower` takes from another column.
fn Cone.depth_at(self, lower: Coordinate, dx: Distance, dy: Distance) -> Coordinate {
  require lower < @spreads.size
  claim every upper: Coordinate {
    if rules.reaches(self, lower, upper, dx, dy) { upper < result }
  }

  depth = lower.partition_point(upper => @reaches(lower, upper, dx, dy))
  prove depth == lower or not @reaches(lower, depth, dx, dy)
  prove not rules.reaches(self, lower, depth, dx, dy)
  prove every upper: Coordinate {
    if rules.reaches(self, lower, upper, dx, dy) { upper < depth }
  } by {
    if depth <= upper and rules.reaches(self, lower, upper, dx, dy) {
      widens(self, depth, upper, lower, lower, dx, dy)
    }
  }

  depth
}

// The depths that a cone takes from the columns around its block, as far as they could be in the
// grid. The block's own column is `depths[south][west]`.
pub data Footprint {
  west: Coordinate,
  east: Coordinate,
  south: Coordinate,
  north: Coordinate,
  depths: List<List<u8>>,
}

pub fn Cone.footprint(self, grid: Grid, bench: Coordinate) -> Footprint {
  require bench < @spreads.size
  claim result.holds_cone(self, grid, bench)

  west = min(@setback(:west, 0, bench) / 100, grid.width - 1)
  east = min(@setback(:east, 0, bench) / 100, grid.width - 1)
  south = min(@setback(:south, 0, bench) / 100, grid.length - 1)
  north = min(@setback(:north, 0, bench) / 100, grid.length - 1)
  depths = List.filled_by(
    south + north + 1,
    y => List.filled_by(west + east + 1, x => u8(@depth_at(bench, x - west, y - south))),
  )

  prove every upper: Coordinate, dx: Int, dy: Int {
    if dx.abs() < grid.width
        and dy.abs() < grid.length
        and rules.reaches(self, bench, upper, dx, dy) {
      -west <= dx <= east and -south <= dy <= north and upper < depths[south + dy][west + dx]
    }
  } by {
    if rules.reaches(self, bench, upper, dx, dy) { is_within_setbacks(self, bench, upper, dx, dy) }
  }

  Footprint { west, east, south, north, depths }
}

pub spec fn Footprint.is_rectangle(self) -> Bool {
  @depths.size == @south + @north + 1 and every row in @depths { row.size == @west + @east + 1 }
}

pub spec fn Footprint.holds_cone(self, cone: Cone, grid: Grid, bench: Coordinate) -> Bool {
  @is_rectangle() and every upper: Coordinate, dx: Int, dy: Int {
    if dx.abs() < grid.width
        and dy.abs() < grid.length
        and rules.reaches(cone, bench, upper, dx, dy) {
      -@west <= dx <= @east and -@south <= dy <= @north and upper < @depths[@south + dy][@west + dx]
    }
  }
}

// For each bench, the steps from its blocks that reach their whole cones, with the shortest rise
// first. They're taken one after another, each from the bench that the last one led to. A cone can
// hold most of the model, so a search follows only these.
pub fn Cone.basic_steps(self, grid: Grid) -> List<List<Step>> {
  // Down to the first change of walls, each bench's cone is the next one's with its top cut off. So
  // a model without walls needs the steps of just one bench worked out.
  shared = @spreads.find_where(spreads => spreads != @spreads[0]) else grid.benches - 1

  var by_bench = List.filled(grid.benches, List<Step>())
  for (x_sign, y_sign) in [(-1, -1), (-1, 1), (1, -1), (1, 1)] {
    var rises = List<Rises>()
    for bench in shared..grid.benches {
      rises.push(@quarter_rises(grid, bench, x_sign, y_sign))
      for Step { dx, dy, up } in quarter_steps(rises) {
        by_bench[bench].push(Step { dx: Offset(x_sign * dx), dy: Offset(y_sign * dy), up })
      }
    }
  }

  for edit steps in by_bench {
    steps.sort_by(step => (step.up, step.dx.abs(), step.dy.abs(), step.dx, step.dy))
    steps.dedup()  // A step along an axis is in more than one quarter.
  }

  for bench in 0..shared {
    by_bench[bench] = by_bench[shared].filter(step => step.up <= bench)
  }

  by_bench
}

// How many benches up a cone first reaches the column that's [dx][dy] widths away, or none if
// that's above the grid.
type Rises = List<List<Offset?>>

fn Cone.quarter_rises(self, grid: Grid, bench: Coordinate, x_sign: Int, y_sign: Int) -> Rises {
  List.filled_by(grid.width, dx => List.filled_by(grid.length, dy => {
    depth = @depth_at(bench, x_sign * dx, y_sign * dy)
    if depth == 0 { none } else { some(Offset(bench + 1 - depth)) }
  }))
}

// The basic steps in one quarter, from the last bench in `rises`. The first one there also stands
// for the benches above it.
//
// Two steps only stand in for a third if all three lead the same way, since the block between them
// could otherwise be outside the grid.
fn quarter_steps(rises: [Rises]) -> List<Step> {
  own = rises.size - 1
  var steps = List<Step>()
  for dx, column_rises in rises[own] {
    for dy, rise in column_rises {
      up = rise else break
      is_implied = steps.any(
        first => first.dx <= dx
          and first.dy <= dy
          and rises[max(own - first.up, 0)][dx - first.dx][dy - first.dy] is some(rest)
          and first.up + rest <= up
      )
      if not is_implied { steps.push(Step { dx: Offset(dx), dy: Offset(dy), up }) }
    }
  }

  steps
}
