// The shape of a pit, as the number of benches that are dug in each column of blocks.
import ./grid { Grid, Position }

pub type Depth = u8 where it <= grid.max_side

pub data Outline { rows: List<List<Depth>> }

pub fn Outline.level(grid: Grid, depth: Depth) -> Outline {
  Outline { rows: List.filled(grid.length, List<Depth>.filled(grid.width, depth)) }
}

pub fn Outline.holds(self, at: Position) -> Bool { at.bench < @rows[at.y][at.x] }

// Deepens a column, if it has to, so that it holds the block.
pub fn Outline.dig_to(edit self, at: Position) {
  edit depth = @rows[at.y][at.x]
  depth = max(depth, u8(at.bench + 1))
}
