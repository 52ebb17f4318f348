// Models for tests, and two plain ways to find their best pits. Those are written from README.md's
// words, and use none of the program's own rules.
import graph
import random
import ./cone { Spread, Spreads }
import ./grid { Column, Grid, Position }
import ./model { Block, Costs, Header, Model, Price, Rock, Upload, Wall }

pub type TinySide = Int where 1 <= it <= 3
pub type SmallSide = Int where 1 <= it <= 8

// Amounts are small and whole, so that pits often tie.
pub type SmallPrice = Int where 0 <= it <= 12

// Spreads for some of the benches, from the top.
pub type BenchWalls = List<Spreads?>

pub fn add_walls(edit upload: Upload, walls: BenchWalls) {
  for bench, given in walls.first_items(upload.header.grid.benches) {
    spreads = given else continue
    upload.add_wall(Wall { first: bench, last: bench, spreads }) catch _ {
      panic("each bench has one wall")
    }
  }
}

// Runs a test with no kept columns, and then with a few, since many would leave little to dig.
pub fn none_then_some_columns(grid: Grid, seed: u32) -> List<Column> {
  var rng = random.new(~seed)
  List.filled_by(each(0, 1 + rng.below(4)), _ => Column {
    x: rng.below(grid.width),
    y: rng.below(grid.length),
  })
}

pub fn random_model(
  grid: Grid,
  spread: Spread,
  seed: u32,
  walls: BenchWalls = [],
  kept: [Column] = [],
) -> Model {
  var rng = random.new(seed)
  var upload = Upload(Header { grid, spread, costs: Costs { mining: 1, milling: 1 } })
  add_walls(edit upload, walls)
  for column in kept {
    upload.keep(column) catch _ { panic("each column is in the grid") }
  }

  ore_odds = 1 + rng.below(12)
  for index in 0..grid.block_count() {
    metal = if rng.below(ore_odds) == 0 { rng.below(4) } else { 0 }
    upload.add_block(Block {
      at: grid.position_of(index),
      rock: Rock { tonnes: rng.below(4), metal },
    }) catch _ {
      panic("each block is added once")
    }
  }

  upload.finish()
}

pub fn cents_of(model: Model, block: Block, price: Price) -> Int {
  dumped = -model.costs.mining.units * block.rock.tonnes
  milled = dumped - model.costs.milling.units * block.rock.tonnes + price.units * block.rock.metal
  if milled > dumped { milled } else { dumped }
}

fn is_in_cone(benches: [Spreads], lower: Position, upper: Position) -> Bool {
  var a = 0, b = 0  // in hundredths
  for bench in upper.bench..lower.bench {
    Spreads { north, east, south, west } = benches[bench]
    a += if upper.x > lower.x { east.units } else { west.units }
    b += if upper.y > lower.y { north.units } else { south.units }
  }

  (dx, dy) = (100 * (upper.x - lower.x), 100 * (upper.y - lower.y))
  upper.bench < lower.bench and (dx * b).pow(2) + (dy * a).pow(2) <= (a * b).pow(2)
}

// Every pair of a block and another that has to be removed first.
pub fn all_needs(model: Model) -> List<(Int, Int)> {
  var pairs = List<(Int, Int)>()
  for i, lower in model.blocks {
    for j, upper in model.blocks[..i] {
      if is_in_cone(model.cone.spreads, lower.at, upper.at) { pairs.push((i, j)) }
    }
  }

  pairs
}

fn stays_in_ground(block: Block, kept: [Column]) -> Bool {
  block.rock.tonnes + block.rock.metal > 0
    and kept.any(column => column.x == block.at.x and column.y == block.at.y)
}

// Tries every set of blocks, and says which blocks the best one digs.
pub fn best_by_trying_all(model: Model, price: Price, kept: [Column]) -> List<Bool> {
  needs = all_needs(model)
  var kept_bits = 0
  for index, block in model.blocks { kept_bits |= Int(stays_in_ground(block, kept)) << index }

  var best = List.filled(model.blocks.size, false), best_rank = (0, 0)
  for bits in 0..1 << model.blocks.size {
    if (bits & kept_bits) != 0 { continue }
    if needs.any(((lower, upper)) => ((bits >> lower) & 1) > ((bits >> upper) & 1)) { continue }

    dug = List.filled_by(model.blocks.size, index => ((bits >> index) & 1) == 1)
    var rank = (0, 0)
    for index, block in model.blocks {
      if dug[index] { rank = (rank.0 + cents_of(model, block, price), rank.1 - 1) }
    }

    if rank > best_rank { (best, best_rank) = (dug, rank) }
  }

  best
}

// Picard's network, solved by the graph library, whose capacities have only 32 bits. What the
// source can still reach is the smallest of the best pits.
pub fn best_by_library(model: Model, price: Price, kept: [Column]) -> List<Bool> {
  (source, sink) = (model.blocks.size, model.blocks.size + 1)
  var edges = all_needs(model)
  var capacities = List.filled(edges.size, u32.max_value())
  for index, block in model.blocks {
    cents = if stays_in_ground(block, kept) {
      -Int(u32.max_value())
    } else {
      cents_of(model, block, price)
    }

    edges.push(if cents > 0 { (source, index) } else { (index, sink) })
    capacities.push(u32(cents.abs()))
  }

  network = graph.Network.from_edges(sink + 1, edges) else panic("every node is in range")
  copy network.max_flow(source, sink, capacities).is_source_side[..source]
}
