// Why it's enough to check one block in each column, against the columns near it.
part of outline

spec fn is_safe(outline: Outline, grid: Grid, cone: Cone, at: Position) -> Bool {
  if rules.is_in_grid(grid, at) and rules.is_inside(outline, at) {
    rules.is_uncovered(grid, cone, outline, at)
  } else {
    true
  }
}

spec fn is_cleared(
  outline: Outline,
  grid: Grid,
  cone: Cone,
  lower: Position,
  at: Position,
) -> Bool {
  not (rules.is_in_grid(grid, at) and rules.is_in_cone(cone, lower, at))
    or rules.is_inside(outline, at)
}

proof fn cone_widens(cone: Cone, lower: Position, top: Position) {
  require lower.bench < cone.spreads.size
  claim every at: Position {
    if at.x == top.x
        and at.y == top.y
        and at.bench >= top.bench
        and rules.is_in_cone(cone, lower, at) {
      rules.is_in_cone(cone, lower, top)
    }
  }
}

proof fn cone_is_within_reach(cone: Cone, lower: Position) {
  require lower.bench < cone.spreads.size
  claim every at: Position {
    if rules.is_in_cone(cone, lower, at) {
      -reach(cone, :west, lower) <= at.x - lower.x <= reach(cone, :east, lower)
        and -reach(cone, :south, lower) <= at.y - lower.y <= reach(cone, :north, lower)
    }
  }
}

proof fn column_is_safe(outline: Outline, grid: Grid, cone: Cone, floor: Position) {
  require floor.bench < cone.spreads.size, rules.is_uncovered(grid, cone, outline, floor)
  claim every at: Position {
    if at.x == floor.x and at.y == floor.y and at.bench <= floor.bench {
      rules.is_uncovered(grid, cone, outline, at)
    }
  }
}
