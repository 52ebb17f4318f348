// A block model: what's in the ground, and what each block is worth at a given metal price.
//
// The ranges here keep every value exact. The most that a pit can be worth is 2.5e18 cents, which
// fits in a Money.
import ./cone { Cone, Spread, Spreads, Step }
import ./grid { Column, Coordinate, Grid, Position }
import ./rules

pub const max_tonnes = 1_000_000
pub const max_metal = 1_000_000
pub const max_price = 100_000
pub const max_cost = 10_000

pub type Money = Decimal(2)

pub type Tonnes = Int where 0 <= it <= max_tonnes
pub type Metal = Int where 0 <= it <= max_metal  // in whatever unit the price is for
pub type Price = Money where 0 <= it <= max_price
pub type Cost = Money where 0 <= it <= max_cost  // for a tonne

pub data Costs { mining: Cost, milling: Cost }
pub data Rock { tonnes: Tonnes, metal: Metal }
pub data Block { at: Position, rock: Rock }

// The spreads of benches `first` to `last`, both included.
pub data Wall { first: Coordinate, last: Coordinate, spreads: Spreads } where first <= last

const air = Rock { tonnes: 0, metal: 0 }

// Rock that wouldn't pay for its milling goes to the waste dump, but still has to be mined.
pub fn Rock.value(self, costs: Costs, price: Price) -> Money {
  claim result.units == rules.cents_of(self, costs, price)

  milled = price * @metal - costs.milling * @tonnes
  max(milled, 0) - costs.mining * @tonnes
}

// All that has to be known of a model before its blocks arrive.
pub data Header { grid: Grid, spread: Spread, costs: Costs }

pub type Model {
  pub readonly grid: Grid,
  pub readonly spread: ProofOnly<Spread>,  // the header's, which code has to get from the cone
  pub readonly cone: Cone,
  pub readonly costs: Costs,
  pub readonly blocks: List<Block>,      // one for each position, in the grid's order
  pub readonly steps: List<List<Step>>,  // the cone's basic steps from each bench
  pub readonly kept_columns: ProofOnly<Set<Column>>,
  pub readonly is_kept: List<Bool>,  // for each block, whether it's rock in a kept column
}
  claim @cone.spreads.size == @grid.benches
  claim @blocks.size == @grid.block_count()
  claim every index, block in @blocks { @grid.has(block.at) and @grid.index_of(block.at) == index }
  claim @is_kept.size == @blocks.size
  claim every index, block in @blocks { @is_kept[index] == rules.is_kept(@kept_columns, block) }

// A model whose blocks, walls and kept columns are still arriving.
pub type Upload {
  pub readonly header: Header,
  pub readonly given: ProofOnly<List<Block>> = proof_only([]),  // every block that's been accepted
  pub readonly walls: List<Wall> = [],
  pub readonly kept_columns: Set<Column> = Set(),
  rocks: List<Rock?>,
}
  claim @rocks.size == @header.grid.block_count()
  claim every block in @given {
    @header.grid.has(block.at) and @rocks[@header.grid.index_of(block.at)] == block.rock
  }
  claim every index, held in @rocks {
    if held is some(rock) {
      @given.has(Block { at: @header.grid.position_of(index), rock })
    }
  }
  claim every wall in @walls { wall.last < @header.grid.benches }
  claim every i, wall in @walls {
    every j in 0..i { not rules.share_a_bench(wall, @walls[j]) }
  }

// Why a block, a wall or a kept column doesn't fit its upload.
pub type Misplaced =
  | block_outside
  | block_given_twice
  | wall_outside
  | walls_overlap
  | column_outside

pub fn Upload.new(header: Header) -> Upload {
  claim result.header == header and result.given.is_empty() and result.walls.is_empty()
  claim result.kept_columns.is_empty()

  Upload { header, rocks: List<Rock?>.filled(header.grid.block_count(), none) }
}

pub fn Upload.add_block(edit self, block: Block) {
  claim @header == old @header and @walls == old @walls
  claim identical(@kept_columns, old @kept_columns)
  claim @given == if succeeds { old @given + [block] } else { old @given }

  // A block is refused for just these reasons.
  claim (fails :block_outside) == not rules.is_in_grid(@header.grid, block.at)
  claim (fails :block_given_twice) == (old @given).any(other => other.at == block.at)

  if not @header.grid.has(block.at) { fail Misplaced.block_outside }
  edit rock = @rocks[@header.grid.index_of(block.at)]
  if rock is not none { fail Misplaced.block_given_twice }
  rock = block.rock
  @given = proof_only(@given + [block])
}

pub fn Upload.add_wall(edit self, wall: Wall) {
  claim @header == old @header and @given == old @given
  claim identical(@kept_columns, old @kept_columns)
  claim @walls == if succeeds { old @walls + [wall] } else { old @walls }

  // A wall is refused for just these reasons.
  claim fails
    == (wall.last >= @header.grid.benches
      or (old @walls).any(other => rules.share_a_bench(wall, other)))

  if wall.last >= @header.grid.benches { fail Misplaced.wall_outside }
  if @walls.any(other => other.first <= wall.last and wall.first <= other.last) {
    fail Misplaced.walls_overlap
  }

  @walls.push(wall)
}

// A column that's kept again takes no more memory, so there's no limit on how often it may be.
pub fn Upload.keep(edit self, column: Column) {
  claim @header == old @header and @given == old @given and @walls == old @walls
  claim every other: Column {
    @kept_columns.has(other) == ((old @kept_columns).has(other) or (succeeds and other == column))
  }

  // A column is refused for just this reason.
  claim fails == not rules.has_column(@header.grid, column)

  if column.x >= @header.grid.width or column.y >= @header.grid.length {
    fail Misplaced.column_outside
  }

  @kept_columns.add(column)
}

// A bench that no wall covers has the header's spread all round.
fn Upload.spreads_at(self, bench: Size) -> Spreads {
  @walls.first_where(wall => wall.first <= bench <= wall.last)?.spreads
    else Spreads.all_round(@header.spread)
}

// A block that wasn't given is air.
pub fn Upload.finish(self) -> Model {
  claim rules.is_model_of(result, self)

  Header { grid, spread, costs } = @header
  blocks = List.filled_by(grid.block_count(), index => Block {
    at: grid.position_of(index),
    rock: @rocks[index] else air,
  })

  is_kept = blocks.map(
    block => block.rock != air and @kept_columns.has(Column { x: block.at.x, y: block.at.y })
  )

  cone = Cone(List.filled_by(grid.benches, bench => @spreads_at(bench)))
  model = Model {
    grid,
    spread: proof_only(spread),
    cone,
    costs,
    blocks,
    steps: cone.basic_steps(grid),
    kept_columns: proof_only(@kept_columns),
    is_kept,
  }

  proof each_position_has_one_block(model)
  model
}

proof fn each_position_has_one_block(model: Model) {
  claim rules.fills_its_grid(model)

  prove every at: Position {
    model.blocks.count(block => block.at == at) == Int(rules.is_in_grid(model.grid, at))
  } by {
    prove if rules.is_in_grid(model.grid, at) { model.blocks[model.grid.index_of(at)].at == at }
  }
}

// A block's score is its value, scaled up, less one. The scale is more than the number of blocks,
// so the pit with the highest score is the most valuable one, and the smallest if there's a tie.
pub const score_scale = grid.max_blocks + 1

pub fn Model.score(self, index: Size, price: Price) -> i128 {
  i128(@blocks[index].rock.value(@costs, price).units) * score_scale - 1
}
