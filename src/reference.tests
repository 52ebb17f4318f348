// Models for tests, and two plain ways to find their best pits. Those are written from README.md's
// words, and use none of the program's own rules.
import graph
import random
import ./cone { Spread }
import ./grid { Grid }
import ./model { Block, Costs, Header, Model, Price, Rock, Upload }

pub type TinySide = Int where 1 <= it <= 3
pub type SmallSide = Int where 1 <= it <= 8

// Amounts are small and whole, so that pits often tie.
pub type SmallPrice = Int where 0 <= it <= 12

pub fn random_model(grid: Grid, spread: Spread, seed: u32) -> Model {
  var rng = random.new(seed)
  var upload = Upload(Header { grid, spread, costs: Costs { mining: 1, milling: 1 } })
  ore_odds = 1 + rng.below(12)
  for index in 0..grid.block_count() {
    metal = if rng.below(ore_odds) == 0 { rng.below(4) } else { 0 }
    upload.add(Block {
      at: grid.position_of(index),
      rock: Rock { tonnes: rng.below(4), metal },
    }) catch _ {
      panic("each block is added once")
    }
  }

  upload.finish()
}

pub fn cents_of(model: Model, block: Block, price: Price) -> Int {
  dumped = -model.costs.mining.units * block.rock.tonnes
  milled = dumped - model.costs.milling.units * block.rock.tonnes + price.units * block.rock.metal
  if milled > dumped { milled } else { dumped }
}

// Every pair of a block and another that has to be removed first.
pub fn all_needs(model: Model) -> List<(Int, Int)> {
  var pairs = List<(Int, Int)>()
  for i, lower in model.blocks {
    for j, upper in model.blocks[..i] {
      distance = F64((lower.at.x - upper.at.x).pow(2) + (lower.at.y - upper.at.y).pow(2)).sqrt()
      radius = F64(model.spread.units * (lower.at.bench - upper.at.bench)) / 100.0
      if distance <= radius { pairs.push((i, j)) }
    }
  }

  pairs
}

// Tries every set of blocks, and says which blocks the best one digs.
pub fn best_by_trying_all(model: Model, price: Price) -> List<Bool> {
  needs = all_needs(model)
  var best = List.filled(model.blocks.size, false), best_rank = (0, 0)
  for bits in 0..1 << model.blocks.size {
    if needs.any(((lower, upper)) => ((bits >> lower) & 1) > ((bits >> upper) & 1)) { continue }

    dug = List.filled_by(model.blocks.size, index => ((bits >> index) & 1) == 1)
    var rank = (0, 0)
    for index, block in model.blocks {
      if dug[index] { rank = (rank.0 + cents_of(model, block, price), rank.1 - 1) }
    }

    if rank > best_rank { (best, best_rank) = (dug, rank) }
  }

  best
}

// Picard's network, solved by the graph library, whose capacities have only 32 bits. What the
// source can still reach is the smallest of the best pits.
pub fn best_by_library(model: Model, price: Price) -> List<Bool> {
  (source, sink) = (model.blocks.size, model.blocks.size + 1)
  var edges = all_needs(model)
  var capacities = List.filled(edges.size, u32.max_value())
  for index, block in model.blocks {
    cents = cents_of(model, block, price)
    edges.push(if cents > 0 { (source, index) } else { (index, sink) })
    capacities.push(u32(cents.abs()))
  }

  network = graph.Network.from_edges(sink + 1, edges) else panic("every node is in range")
  copy network.max_flow(source, sink, capacities).is_source_side[..source]
}
