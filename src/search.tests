import ./cone { Spread }
import ./grid { Grid }
import ./reference { SmallPrice, SmallSide, TinySide, random_model }

fn dug_by(take search: Search, model: Model, effort: Int) -> List<Bool> {
  while not search.advance(model, effort) {}
  found = pit.certify(model, search.price, search.proposal(model)) else panic("it was refused")
  model.blocks.map(block => found.outline.holds(block.at))
}

test "it finds the pit that trying every set of blocks does" (
  width: TinySide,
  benches: TinySide,
  is_section: Bool,
  spread: Spread,
  seed: u32,
  dollars: SmallPrice,
) {
  grid = if is_section {
    Grid { width: width + 1, length: 1, benches }
  } else {
    Grid { width: 2, length: 2, benches }
  }

  model = random_model(grid, spread, seed)
  price = Price(dollars)
  expect dug_by(Search(model, price), model, 1_000_000)
    == reference.best_by_trying_all(model, price)
}

test "it finds the pit that the graph library does, however often it's stopped" (
  width: SmallSide,
  length: SmallSide,
  benches: SmallSide,
  spread: Spread,
  seed: u32,
  dollars: SmallPrice,
  effort: u8,
) {
  model = random_model(Grid { width, length, benches }, spread, seed)
  price = Price(dollars)
  expect dug_by(Search(model, price), model, Int(effort) + 1)
    == reference.best_by_library(model, price)
}
