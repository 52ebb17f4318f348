import sim
import ./cone { Spread, Spreads }
import ./grid { Grid }
import ./model { Block, Costs, Header, Rock, Upload }
import ./pit { Pit }
import ./reference { BenchWalls, SmallPrice, SmallSide, TinySide, random_model }

fn finish(take search: Search, model: Model, bounds: Bounds, effort: Int) -> Pit {
  while not search.advance(model, effort) {}
  pit.certify(model, search.price, bounds, search.proposal(model, bounds))
    else panic("it was refused")
}

fn found_alone(model: Model, price: Price, effort: Int = 1_000_000) -> Pit {
  bounds = Bounds(model, price, [])
  finish(Search(model, price, bounds), model, bounds, effort)
}

fn dug_by(model: Model, found: Pit) -> List<Bool> {
  model.blocks.map(block => found.outline.holds(block.at))
}

test "it finds the pit that trying every set of blocks does" (
  width: TinySide,
  benches: TinySide,
  is_section: Bool,
  spread: Spread,
  walls: BenchWalls,
  seed: u32,
  dollars: SmallPrice,
) {
  grid = if is_section {
    Grid { width: width + 1, length: 1, benches }
  } else {
    Grid { width: 2, length: 2, benches }
  }

  kept = reference.none_then_some_columns(grid, seed)
  model = random_model(grid, spread, seed, walls, kept)
  price = Price(dollars)
  expect dug_by(model, found_alone(model, price))
    == reference.best_by_trying_all(model, price, kept)
}

test "it finds the pit that the graph library does, however often it's stopped" (
  width: SmallSide,
  length: SmallSide,
  benches: SmallSide,
  spread: Spread,
  walls: BenchWalls,
  seed: u32,
  dollars: SmallPrice,
  effort: u8,
) {
  grid = Grid { width, length, benches }
  kept = reference.none_then_some_columns(grid, seed)
  model = random_model(grid, spread, seed, walls, kept)
  price = Price(dollars)
  expect dug_by(model, found_alone(model, price, Int(effort) + 1))
    == reference.best_by_library(model, price, kept)
}

test "narrowing a search at any point leaves just the blocks between two pits, and the same answer" (
  width: SmallSide,
  benches: SmallSide,
  spread: Spread,
  walls: BenchWalls,
  seed: u32,
  dollars: SmallPrice,
  others: List<(SmallPrice, u8)>,
) {
  grid = Grid { width, length: 5, benches }
  model = random_model(grid, spread, seed, walls, reference.none_then_some_columns(grid, seed))
  price = Price(dollars)
  var finished = List<Pit>(), search = Search(model, price, Bounds(model, price, []))
  var inner_size = 0, outer_size = model.blocks.size
  for (other_dollars, effort) in others {
    _ = search.advance(model, 4 * Int(effort))
    other = found_alone(model, Price(other_dollars))
    size = dug_by(model, other).count(is_dug => is_dug)
    if other_dollars <= dollars { inner_size = max(inner_size, size) }
    if other_dollars >= dollars { outer_size = min(outer_size, size) }

    finished.push(other)
    search.narrow(model, Bounds(model, price, finished))
    expect search.undecided.size == outer_size - inner_size
  }

  expect finish(search, model, Bounds(model, price, finished), 100) == found_alone(model, price)
}

fn flatter_of(a: Spreads, b: Spreads) -> Spreads {
  Spreads {
    north: max(a.north, b.north),
    east: max(a.east, b.east),
    south: max(a.south, b.south),
    west: max(a.west, b.west),
  }
}

test "flatter walls never make a pit worth more" (
  width: SmallSide,
  benches: SmallSide,
  pairs: [(Spreads, Spreads); 8],
  seed: u32,
  dollars: SmallPrice,
) {
  grid = Grid { width, length: 5, benches }
  kept = reference.none_then_some_columns(grid, seed)
  steep = random_model(grid, 1, seed, pairs.map(((own, _)) => some(own)), kept)
  flat =
    random_model(grid, 1, seed, pairs.map(((own, other)) => some(flatter_of(own, other))), kept)
  expect found_alone(flat, Price(dollars)).value <= found_alone(steep, Price(dollars)).value
}

type Width = Int where 1 <= it <= 250
type Benches = Int where 1 <= it <= 20
type Grade = Int where 0 <= it <= 200

// A cross-section whose grade changes evenly from one of `grades` to the next. At a price of 1, a
// grade of 100 breaks even.
fn graded_section(grid: Grid, spread: Spread, walls: BenchWalls, grades: [Grade; 3]) -> Model {
  var upload = Upload(Header { grid, spread, costs: Costs { mining: 1, milling: 0 } })
  reference.add_walls(edit upload, walls)
  for index in 0..grid.block_count() {
    at = grid.position_of(index)
    (half, past) = (2 * at.x / grid.width, 2 * at.x % grid.width)
    metal = grades[half] + (grades[half + 1] - grades[half]) * past / grid.width
    upload.add_block(Block { at, rock: Rock { tonnes: 100, metal } })
  }

  upload.finish()
}

// The server decides how many clients fit from the size of the largest model.
test "a search's memory depends on the number of blocks, wherever the ore is" (
  width: Width,
  benches: Benches,
  spread: Spread,
  walls: BenchWalls,
  grades: [Grade; 3],
  seed: u32,
) {
  grid = Grid { width, length: 1, benches }
  for model in [
    graded_section(grid, spread, walls, grades),
    random_model(grid, spread, seed, walls),
  ] {
    bounds = Bounds(model, 1, [])
    bytes = sim.bytes_allocated(() => {
      var search = Search(model, 1, bounds)
      while not search.advance(model, 1_000_000) {}
    })

    expect bytes <= 80 * grid.block_count() + 2000
  }
}
