// What finished pits say about an unfinished one. Pits grow as the price rises, so it contains the
// pit of any lower price, and lies inside the pit of any higher price.
import ./grid { Position }
import ./model { Model, Price }
import ./outline { Outline }
import ./pit { Pit }

pub type Bounds { pub readonly inner: Outline, pub readonly outer: Outline }

// The tightest bounds come from the nearest price on each side.
pub fn Bounds.new(model: Model, price: Price, finished: [Pit]) -> Bounds {
  var below: Size? = none, above: Size? = none
  for index, pit in finished {
    if pit.price <= price and not (below is some(best) and finished[best].price >= pit.price) {
      below = index
    }

    if pit.price >= price and not (above is some(best) and finished[best].price <= pit.price) {
      above = index
    }
  }

  Bounds {
    inner: if below is some(index) {
      finished[index].outline
    } else {
      Outline.level(model.grid, 0)
    },
    outer: if above is some(index) {
      finished[index].outline
    } else {
      Outline.level(model.grid, u8(model.grid.benches))
    },
  }
}

// Whether a block is dug, or none if that still takes a search.
pub fn Bounds.verdict(self, at: Position) -> Bool? {
  if @inner.holds(at) { true } else if not @outer.holds(at) { false } else { none }
}
