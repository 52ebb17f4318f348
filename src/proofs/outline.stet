// Why it's enough to check one block in each column, against the columns near it.
part of outline

spec fn is_safe(outline: Outline, grid: Grid, spread: Spread, at: Position) -> Bool {
  if rules.is_in_grid(grid, at) and rules.is_inside(outline, at) {
    rules.is_uncovered(grid, spread, outline, at)
  } else {
    true
  }
}

spec fn is_cleared(
  outline: Outline,
  grid: Grid,
  spread: Spread,
  lower: Position,
  at: Position,
) -> Bool {
  not (rules.is_in_grid(grid, at) and rules.is_in_cone(spread, lower, at))
    or rules.is_inside(outline, at)
}

proof fn widens_once(spread: Spread, dx: Int, dy: Int, near: Int, far: Int) {
  claim if near <= far and rules.reaches(spread, dx, dy, near) {
    rules.reaches(spread, dx, dy, far)
  }
}

proof fn cone_widens(spread: Spread, dx: Int, dy: Int, far: Int) {
  claim every near: Int {
    if near <= far and rules.reaches(spread, dx, dy, near) { rules.reaches(spread, dx, dy, far) }
  }
}

proof fn offset_is_within_radius(offset: Int, radius: Int) {
  claim if radius >= 0 and 10_000 * offset * offset <= radius * radius {
    -radius <= 100 * offset <= radius
  }
}

proof fn cone_is_within_reach(spread: Spread, lower: Position) {
  reach = spread.units * lower.bench / 100
  claim every at: Position {
    if rules.is_in_cone(spread, lower, at) {
      -reach <= at.x - lower.x <= reach and -reach <= at.y - lower.y <= reach
    }
  } by {
    offset_is_within_radius(at.x - lower.x, spread.units * lower.bench)
    offset_is_within_radius(at.y - lower.y, spread.units * lower.bench)
  }
}

proof fn column_is_safe(outline: Outline, grid: Grid, spread: Spread, floor: Position) {
  require rules.is_uncovered(grid, spread, outline, floor)
  claim every at: Position {
    if at.x == floor.x and at.y == floor.y and at.bench <= floor.bench {
      rules.is_uncovered(grid, spread, outline, at)
    }
  } by {
    prove every upper: Position {
      if rules.is_in_cone(spread, at, upper) { rules.is_in_cone(spread, floor, upper) }
    } by {
      widens_once(
        spread,
        upper.x - at.x,
        upper.y - at.y,
        at.bench - upper.bench,
        floor.bench - upper.bench,
      )
    }
  }
}
