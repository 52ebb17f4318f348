// The shape of a pit, as the number of benches that are dug in each column of blocks.
import ./cone { Cone, Footprint, widens }
import ./grid { Coordinate, Grid, Position }
import ./rules

part proofs/outline

pub type Depth = u8 where it <= grid.max_side

pub data Outline { rows: List<List<Depth>> }

pub fn Outline.level(grid: Grid, depth: Depth) -> Outline {
  Outline { rows: List.filled(grid.length, List<Depth>.filled(grid.width, depth)) }
}

pub fn Outline.holds(self, at: Position) -> Bool { at.bench < @rows[at.y][at.x] }

// Deepens a column, if it has to, so that it holds the block.
pub fn Outline.dig_to(edit self, at: Position) {
  edit depth = @rows[at.y][at.x]
  depth = max(depth, u8(at.bench + 1))
}

pub fn Outline.fits(self, grid: Grid) -> Bool {
  claim result == rules.has_shape_of(self, grid)

  @rows.size == grid.length
    and @rows.all(row => row.size == grid.width and row.all(depth => depth <= grid.benches))
}

// Whether no dug block has an undug one in its cone. This goes by the cone itself, and not by its
// basic steps, so that it would catch a mistake in those.
pub fn Outline.is_stable(self, grid: Grid, cone: Cone) -> Bool {
  require @fits(grid)
  claim if result { rules.has_safe_walls(grid, cone, self) }

  // The cone of a column's deepest block holds the cones of all the others.
  for bench in 0..grid.benches {
    invariant every at: Position {
      if rules.is_in_grid(grid, at) and @rows[at.y][at.x] <= bench { is_safe(self, grid, cone, at) }
    }

    if not @clears_floors(grid, cone, bench) { return false }
  }

  true
}

// Checks the columns whose deepest dug block is on this bench.
fn Outline.clears_floors(self, grid: Grid, cone: Cone, bench: Coordinate) -> Bool {
  proved require rules.has_shape_of(self, grid)
  claim if result {
    every at: Position {
      if rules.is_in_grid(grid, at) and @rows[at.y][at.x] == bench + 1 {
        is_safe(self, grid, cone, at)
      }
    }
  }

  floor_depth = u8(bench + 1)
  if not @rows.any(row => row.has(floor_depth)) { return true }

  footprint = cone.footprint(grid, bench)
  for y in 0..grid.length {
    invariant every at: Position {
      if rules.is_in_grid(grid, at) and at.y < y and @rows[at.y][at.x] == floor_depth {
        is_safe(self, grid, cone, at)
      }
    }

    for x in 0..grid.width {
      invariant every at: Position {
        if at.y == y and at.x < x and @rows[at.y][at.x] == floor_depth {
          is_safe(self, grid, cone, at)
        }
      }

      if @rows[y][x] != floor_depth { continue }
      floor = Position { x, y, bench }
      if not @clears_cone(grid, footprint, floor) { return false }
      proof column_is_safe(self, grid, cone, footprint, floor)
    }
  }

  true
}

fn Outline.clears_cone(self, grid: Grid, footprint: Footprint, lower: Position) -> Bool {
  proved require rules.has_shape_of(self, grid), footprint.is_rectangle()
  claim if result {
    every y in 0..grid.length {
      every x in 0..grid.width { is_cleared(self, footprint, lower, x, y) }
    }
  }

  (left, bottom) = (lower.x - footprint.west, lower.y - footprint.south)
  (from, to) = (max(left, 0), min(lower.x + footprint.east + 1, grid.width))
  for y in max(bottom, 0)..min(lower.y + footprint.north + 1, grid.length) {
    needed = footprint.depths[y - bottom][from - left..to - left]
    if not is_as_deep(@rows[y][from..to], needed) { return false }
  }

  true
}

fn is_as_deep(dug: [Depth], needed: [u8]) -> Bool {
  require dug.size == needed.size
  claim if result {
    every i in 0..dug.size { needed[i] <= dug[i] }
  }

  // With no way out of it, this loop compares many columns at a time.
  var shortfall: u8 = 0
  for i in 0..dug.size { shortfall = max(shortfall, needed[i].saturating_sub(dug[i])) }

  shortfall == 0
}
