// Why it's enough to check one block in each column, against the columns near it.
part of outline

spec fn is_safe(outline: Outline, grid: Grid, cone: Cone, at: Position) -> Bool {
  if rules.is_in_grid(grid, at) and rules.is_inside(outline, at) {
    rules.is_uncovered(grid, cone, outline, at)
  } else {
    true
  }
}

proof fn column_is_safe(outline: Outline, grid: Grid, cone: Cone, floor: Position) {
  require floor.bench < cone.spreads.size, rules.is_uncovered(grid, cone, outline, floor)
  claim every at: Position {
    if at.x == floor.x and at.y == floor.y and at.bench <= floor.bench {
      rules.is_uncovered(grid, cone, outline, at)
    }
  }
}
