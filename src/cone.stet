// The cone of blocks that have to be removed before one block can be dug.
import ./grid { Grid, Position }
import ./rules

pub const max_spread = 4

pub type Widths = Decimal(2)

// How many block widths the pit's wall steps back with each bench.
pub type Spread = Widths where 0 < it <= max_spread

type Offset = Int where -grid.max_side <= it <= grid.max_side

// The way from a block to another one.
pub data Step { dx: Offset, dy: Offset, up: Offset }

// A block is in the cone if its center is, and the cone's edge counts as inside.
pub fn Step.is_in_cone(self, spread: Spread) -> Bool {
  radius = spread.units * @up  // in hundredths of a width
  @up > 0 and 10_000 * (@dx * @dx + @dy * @dy) <= radius * radius
}

// Whether digging the block at `lower` means removing the one at `upper` first.
pub fn needs(spread: Spread, lower: Position, upper: Position) -> Bool {
  claim result == rules.is_in_cone(spread, lower, upper)

  step = Step { dx: upper.x - lower.x, dy: upper.y - lower.y, up: lower.bench - upper.bench }
  step.is_in_cone(spread)
}

// Returns the few steps that reach the whole cone when they're taken one after another, with the
// shortest rise first. A cone can hold most of the model, so a search follows only these.
pub fn basic_steps(grid: Grid, spread: Spread) -> List<Step> {
  var steps: List<Step> = [Step { dx: 0, dy: 0, up: 1 }]
  for step in sideways_steps(grid, spread) {
    for dx in both_signs(step.dx) {
      for dy in both_signs(step.dy) { steps.push(Step { dx, dy, up: step.up }) }
    }
  }

  steps.sorted_by(step => step.up)
}

// The basic steps for one quarter of the cone. Two steps only stand in for a third if all three
// lead the same way, since the block between them could otherwise be outside the grid.
fn sideways_steps(grid: Grid, spread: Spread) -> List<Step> {
  rises =
    List.filled_by(grid.width, dx => List.filled_by(grid.length, dy => rise(grid, spread, dx, dy)))

  var steps = List<Step>()
  for dx in 0..grid.width {
    for dy in 0..grid.length {
      up = rises[dx][dy] else break
      if dx == 0 and dy == 0 { continue }

      is_implied = steps.any(
        first => first.dx <= dx
          and first.dy <= dy
          and rises[dx - first.dx][dy - first.dy] is some(rest)
          and first.up + rest <= up
      )
      if not is_implied { steps.push(Step { dx, dy, up }) }
    }
  }

  steps
}

// How many benches up the cone first reaches a column, or none if that's above the grid.
fn rise(grid: Grid, spread: Spread, dx: Offset, dy: Offset) -> Offset? {
  for up in 1..grid.benches {
    if (Step { dx, dy, up }).is_in_cone(spread) { return up }
  }

  none
}

fn both_signs(offset: Offset) -> List<Offset> {
  if offset == 0 { [0] } else { [-offset, offset] }
}
