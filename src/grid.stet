// The box of blocks that a model covers, and where each block is in it.

pub const max_side = 250
pub const max_blocks = 250_000

pub type Side = Int where 1 <= it <= max_side
pub type Coordinate = Int where 0 <= it < max_side

// A bench is a level of the mine. Bench 0 is the top one.
pub data Position { x: Coordinate, y: Coordinate, bench: Coordinate }

// The positions at one X and Y, on every bench.
pub data Column { x: Coordinate, y: Coordinate }

pub data Grid { width: Side, length: Side, benches: Side }
  where width * length * benches <= max_blocks

pub fn Grid.block_count(self) -> Size { @width * @length * @benches }

pub fn Grid.has(self, at: Position) -> Bool {
  at.x < @width and at.y < @length and at.bench < @benches
}

// Blocks are numbered along each row, then row by row, and then from the top bench down.
pub fn Grid.index_of(self, at: Position) -> Size {
  require @has(at)
  claim result < @block_count() and @position_of(result) == at

  (at.bench * @length + at.y) * @width + at.x
}

pub fn Grid.position_of(self, index: Size) -> Position {
  require index < @block_count()

  row = index / @width
  Position { x: index % @width, y: row % @length, bench: row / @length }
}

test "every block has a position of its own" {
  grid = Grid { width: 3, length: 4, benches: 5 }
  for index in 0..60 { expect grid.index_of(grid.position_of(index)) == index }
  expect grid.position_of(13) == Position { x: 1, y: 0, bench: 1 }
}
