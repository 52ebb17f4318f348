// The rules of a pit, in the terms that claims use. None of this runs, and it calls none of the
// code that it judges.
import ./cone { Cone, Direction, Spread, Spreads }
import ./grid { Column, Grid, Position }
import ./model { Block, Costs, Model, Price, Rock, Upload, Wall }
import ./outline { Outline }

pub spec fn is_in_grid(grid: Grid, at: Position) -> Bool {
  at.x < grid.width and at.y < grid.length and at.bench < grid.benches
}

pub spec fn has_column(grid: Grid, column: Column) -> Bool {
  column.x < grid.width and column.y < grid.length
}

// The model has one block at each position in its grid, and none anywhere else.
pub spec fn fills_its_grid(model: Model) -> Bool {
  every at: Position {
    model.blocks.count(block => block.at == at) == Int(is_in_grid(model.grid, at))
  }
}

// The model holds each block as it was uploaded, with air elsewhere, and each wall likewise, with
// the header's spread elsewhere. It keeps just the columns that the upload did.
pub spec fn is_model_of(model: Model, upload: Upload) -> Bool {
  header = upload.header
  (model.grid, model.spread, model.costs) == (header.grid, header.spread, header.costs)
    and fills_its_grid(model)
    and identical(model.kept_columns, upload.kept_columns)
    and (every block in upload.given { model.blocks.has(block) })
    and (every block in model.blocks { upload.given.has(block) or is_air(block.rock) })
    and (every wall in upload.walls { has_wall(model, wall) })
    and every bench, spreads in model.cone.spreads {
      is_all_round(spreads, header.spread) or upload.walls.any(wall => covers(wall, bench))
    }
}

pub spec fn covers(wall: Wall, bench: Int) -> Bool { wall.first <= bench <= wall.last }

pub spec fn share_a_bench(a: Wall, b: Wall) -> Bool { covers(a, b.first) or covers(b, a.first) }

pub spec fn has_wall(model: Model, wall: Wall) -> Bool {
  wall.last < model.grid.benches and every bench, spreads in model.cone.spreads {
    if covers(wall, bench) { spreads == wall.spreads }
  }
}

pub spec fn is_all_round(spreads: Spreads, spread: Spread) -> Bool {
  spreads.north == spread
    and spreads.east == spread
    and spreads.south == spread
    and spreads.west == spread
}

pub spec fn is_air(rock: Rock) -> Bool { rock.tonnes == 0 and rock.metal == 0 }

// Only rock is kept. The air in a kept column is like any other.
pub spec fn is_kept(columns: Set<Column>, block: Block) -> Bool {
  columns.has(Column { x: block.at.x, y: block.at.y }) and not is_air(block.rock)
}

pub spec fn hundredths_toward(spreads: Spreads, side: Direction) -> Int {
  match side {
    :north => spreads.north.units
    :east => spreads.east.units
    :south => spreads.south.units
    :west => spreads.west.units
  }
}

// The sum of one side's spreads, from bench `upper` to the one above `lower`, in hundredths.
pub spec fn setback(benches: [Spreads], side: Direction, upper: Int, lower: Int) -> Int {
  if not (0 <= upper <= lower <= benches.size) { return 0 }
  benches[upper..lower].sum(spreads => hundredths_toward(spreads, side))
}

// (dx / a)² + (dy / b)² ≤ 1, where the radii a and b are in hundredths.
pub spec fn is_in_ellipse(dx: Int, dy: Int, a: Int, b: Int) -> Bool {
  10_000 * (dx * dx * b * b + dy * dy * a * a) <= a * a * b * b
}

pub spec fn east_or_west(dx: Int) -> Direction {
  if dx < 0 { :west } else { :east }
}

pub spec fn north_or_south(dy: Int) -> Direction {
  if dy < 0 { :south } else { :north }
}

// Whether a block on bench `lower` needs the one on bench `upper` that's dx and dy widths away.
pub spec fn reaches(cone: Cone, lower: Int, upper: Int, dx: Int, dy: Int) -> Bool {
  a = setback(cone.spreads, east_or_west(dx), upper, lower)
  b = setback(cone.spreads, north_or_south(dy), upper, lower)
  upper < lower and is_in_ellipse(dx, dy, a, b)
}

pub spec fn is_in_cone(cone: Cone, lower: Position, upper: Position) -> Bool {
  reaches(cone, lower.bench, upper.bench, upper.x - lower.x, upper.y - lower.y)
}

// No side of `flat` is steeper than that of `steep`, on any bench.
pub spec fn is_as_flat(flat: Cone, steep: Cone) -> Bool {
  flat.spreads.size == steep.spreads.size and every bench, spreads in steep.spreads {
    every side: Direction {
      hundredths_toward(spreads, side) <= hundredths_toward(flat.spreads[bench], side)
    }
  }
}

// The outline has a depth for each column, and none is below the model's floor.
pub spec fn has_shape_of(outline: Outline, grid: Grid) -> Bool {
  outline.rows.size == grid.length and every row in outline.rows {
    row.size == grid.width and every depth in row { depth <= grid.benches }
  }
}

pub spec fn is_inside(outline: Outline, at: Position) -> Bool {
  at.y < outline.rows.size
    and at.x < outline.rows[at.y].size
    and at.bench < outline.rows[at.y][at.x]
}

pub spec fn is_uncovered(grid: Grid, cone: Cone, outline: Outline, lower: Position) -> Bool {
  every upper: Position {
    if is_in_grid(grid, upper) and is_in_cone(cone, lower, upper) { is_inside(outline, upper) }
  }
}

// Every block in the cone above a dug block is dug too.
pub spec fn has_safe_walls(grid: Grid, cone: Cone, outline: Outline) -> Bool {
  every lower: Position {
    if is_in_grid(grid, lower) and is_inside(outline, lower) {
      is_uncovered(grid, cone, outline, lower)
    }
  }
}

// A block is milled or dumped, whichever is better.
pub spec fn cents_of(rock: Rock, costs: Costs, price: Price) -> Int {
  dumped = -costs.mining.units * rock.tonnes
  max(dumped, dumped + price.units * rock.metal - costs.milling.units * rock.tonnes)
}

// Sets of blocks are lists that say whether each of the model's blocks is dug.
pub spec fn dug_by(model: Model, outline: Outline) -> [Bool] {
  model.blocks.map(block => is_inside(outline, block.at))
}

// Adds up the amounts of the blocks that are dug.
pub spec fn total(amounts: [Int], dug: [Bool]) -> Int {
  range_list(0, amounts.size).sum(i => share(amounts, dug, i))
}

pub spec fn share(amounts: [Int], dug: [Bool], i: Int) -> Int {
  if 0 <= i < amounts.size and i < dug.size and dug[i] { amounts[i] } else { 0 }
}

pub spec fn cents_in(model: Model, price: Price, dug: [Bool]) -> Int {
  total(model.blocks.map(block => cents_of(block.rock, model.costs, price)), dug)
}

pub spec fn tonnes_in(model: Model, dug: [Bool]) -> Int {
  total(model.blocks.map(block => Int(block.rock.tonnes)), dug)
}

pub spec fn blocks_in(model: Model, dug: [Bool]) -> Int { total(model.blocks.map(_ => 1), dug) }

pub spec fn can_be_dug(model: Model, dug: [Bool]) -> Bool {
  has_its_cones(model, dug) and leaves_kept_rock(model, dug)
}

pub spec fn leaves_kept_rock(model: Model, dug: [Bool]) -> Bool {
  dug.size == model.blocks.size and every i, block in model.blocks {
    if dug[i] { not is_kept(model.kept_columns, block) }
  }
}

pub spec fn has_its_cones(model: Model, dug: [Bool]) -> Bool {
  dug.size == model.blocks.size and every i, lower in model.blocks {
    every j, upper in model.blocks {
      if dug[i] and is_in_cone(model.cone, lower.at, upper.at) { dug[j] }
    }
  }
}

// It's worth more, or is worth the same and isn't larger.
pub spec fn is_as_good(model: Model, price: Price, dug: [Bool], other: [Bool]) -> Bool {
  (cents, other_cents) = (cents_in(model, price, dug), cents_in(model, price, other))
  cents > other_cents or (cents == other_cents and blocks_in(model, dug) <= blocks_in(model, other))
}

pub spec fn is_best(model: Model, price: Price, dug: [Bool]) -> Bool {
  can_be_dug(model, dug) and every other: List<Bool> {
    if can_be_dug(model, other) { is_as_good(model, price, dug, other) }
  }
}
