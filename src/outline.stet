// The shape of a pit, as the number of benches that are dug in each column of blocks.
import ./cone { Cone, Direction }
import ./grid { Grid, Position }
import ./rules

part proofs/outline

pub type Depth = u8 where it <= grid.max_side

pub data Outline { rows: List<List<Depth>> }

pub fn Outline.level(grid: Grid, depth: Depth) -> Outline {
  Outline { rows: List.filled(grid.length, List<Depth>.filled(grid.width, depth)) }
}

pub fn Outline.holds(self, at: Position) -> Bool { at.bench < @rows[at.y][at.x] }

// Deepens a column, if it has to, so that it holds the block.
pub fn Outline.dig_to(edit self, at: Position) {
  edit depth = @rows[at.y][at.x]
  depth = max(depth, u8(at.bench + 1))
}

pub fn Outline.fits(self, grid: Grid) -> Bool {
  claim result == rules.has_shape_of(self, grid)

  @rows.size == grid.length
    and @rows.all(row => row.size == grid.width and row.all(depth => depth <= grid.benches))
}

// Whether no dug block has an undug one in its cone. This goes by the cone itself, and not by its
// basic steps, so that it would catch a mistake in those.
pub fn Outline.is_stable(self, grid: Grid, cone: Cone) -> Bool {
  require @fits(grid)
  claim if result { rules.has_safe_walls(grid, cone, self) }

  for y in 0..grid.length {
    invariant every at: Position {
      if at.y < y { is_safe(self, grid, cone, at) }
    }

    for x in 0..grid.width {
      // The cone of a column's deepest block holds the cones of all the others.
      depth = Int(@rows[y][x])
      if depth == 0 { continue }
      floor = Position { x, y, bench: depth - 1 }
      if not @clears_cone(grid, cone, floor) { return false }
      proof column_is_safe(self, grid, cone, floor)
    }
  }

  true
}

fn Outline.clears_cone(self, grid: Grid, cone: Cone, lower: Position) -> Bool {
  require @fits(grid)
  claim if result { rules.is_uncovered(grid, cone, self, lower) }

  (north, south) = (reach(cone, :north, lower), reach(cone, :south, lower))
  (east, west) = (reach(cone, :east, lower), reach(cone, :west, lower))
  proof cone_is_within_reach(cone, lower)
  for y in max(lower.y - south, 0)..min(lower.y + north + 1, grid.length) {
    invariant every at: Position {
      if at.y < y { is_cleared(self, grid, cone, lower, at) }
    }

    for x in max(lower.x - west, 0)..min(lower.x + east + 1, grid.width) {
      invariant every at: Position {
        if at.y == y and at.x < x { is_cleared(self, grid, cone, lower, at) }
      }

      // If the cone misses a column's top undug block, it misses those below it too.
      bench = Int(@rows[y][x])
      if bench < lower.bench and cone.needs(lower, Position { x, y, bench }) { return false }

      proof cone_widens(cone, lower, Position { x, y, bench })
    }
  }

  true
}

// How many columns a block's cone reaches to one side, on the top bench.
fn reach(cone: Cone, side: Direction, lower: Position) -> Int {
  cone.setback(side, 0, lower.bench) / 100
}
