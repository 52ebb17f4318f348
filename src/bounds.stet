// What finished pits say about an unfinished one. Pits grow as the price rises, so it contains the
// pit of any lower price, and lies inside the pit of any higher price.
import ./grid { Position }
import ./model { Model, Price }
import ./outline { Outline }
import ./pit { Pit }
import ./proofs/scores { score_in }
import ./rules

part proofs/bounds

pub type Bounds { pub readonly inner: Outline, pub readonly outer: Outline }

pub spec fn Bounds.hold_at(self, model: Model, price: Price) -> Bool {
  is_inner_bound(model, price, rules.dug_by(model, @inner))
    and is_outer_bound(model, price, rules.dug_by(model, @outer))
}

// The tightest bounds come from the nearest price on each side.
pub fn Bounds.new(model: Model, price: Price, finished: [Pit]) -> Bounds {
  proved require every pit in finished { pit.is_right_for(model) }
  claim result.hold_at(model, price)

  Bounds { inner: inner_bound(model, price, finished), outer: outer_bound(model, price, finished) }
}

fn inner_bound(model: Model, price: Price, finished: [Pit]) -> Outline {
  proved require every pit in finished { pit.is_right_for(model) }
  claim is_inner_bound(model, price, rules.dug_by(model, result))

  if finished.max_by(pit => (pit.price <= price, pit.price)) is some(pit) and pit.price <= price {
    proof lower_price_bounds(model, price, pit.price, rules.dug_by(model, pit.outline))
    return pit.outline
  }

  nothing = Outline.level(model.grid, 0)
  proof nothing_bounds(model, price, rules.dug_by(model, nothing))
  nothing
}

fn outer_bound(model: Model, price: Price, finished: [Pit]) -> Outline {
  proved require every pit in finished { pit.is_right_for(model) }
  claim is_outer_bound(model, price, rules.dug_by(model, result))

  if finished.min_by(pit => (pit.price < price, pit.price)) is some(pit) and pit.price >= price {
    proof higher_price_bounds(model, price, pit.price, rules.dug_by(model, pit.outline))
    return pit.outline
  }

  everything = Outline.level(model.grid, u8(model.grid.benches))
  proof everything_bounds(model, price, rules.dug_by(model, everything))
  everything
}

// Whether a block is dug, or none if that still takes a search.
pub fn Bounds.verdict(self, at: Position) -> Bool? {
  if @inner.holds(at) { true } else if not @outer.holds(at) { false } else { none }
}
