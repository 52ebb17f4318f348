// Why it's enough to check one block in each column, against the columns near it.
part of outline

spec fn is_safe(outline: Outline, grid: Grid, cone: Cone, at: Position) -> Bool {
  if rules.is_in_grid(grid, at) and rules.is_inside(outline, at) {
    rules.is_uncovered(grid, cone, outline, at)
  } else {
    true
  }
}

// The column is as deep as the footprint needs it to be.
spec fn is_cleared(
  outline: Outline,
  footprint: Footprint,
  lower: Position,
  x: Int,
  y: Int,
) -> Bool {
  (dx, dy) = (x - lower.x, y - lower.y)
  not (-footprint.west <= dx <= footprint.east and -footprint.south <= dy <= footprint.north)
    or footprint.depths[footprint.south + dy][footprint.west + dx] <= outline.rows[y][x]
}

proof fn column_is_safe(
  outline: Outline,
  grid: Grid,
  cone: Cone,
  footprint: Footprint,
  floor: Position,
) {
  require floor.bench < cone.spreads.size, floor.x < grid.width, floor.y < grid.length
  require rules.has_shape_of(outline, grid), footprint.holds_cone(cone, grid, floor.bench)
  require every y in 0..grid.length {
    every x in 0..grid.width { is_cleared(outline, footprint, floor, x, y) }
  }

  claim every at: Position {
    if at.x == floor.x and at.y == floor.y and at.bench <= floor.bench {
      rules.is_uncovered(grid, cone, outline, at)
    }
  } by {
    prove every upper: Position {
      if rules.is_in_cone(cone, at, upper) { rules.is_in_cone(cone, floor, upper) }
    } by {
      (dx, dy) = (upper.x - at.x, upper.y - at.y)
      widens(cone, upper.bench, upper.bench, at.bench, floor.bench, dx, dy)
    }
  }
}
