// A finished pit. Nothing that a search says is trusted: the only way to make a Pit is to check the
// search's flow, which is far simpler than finding it.
import ./bounds { Bounds }
import ./cone
import ./forest { Payment }
import ./model { Model, Money, Price }
import ./outline { Outline }
import ./rules

pub type Pit {
  pub readonly price: Price,
  pub readonly outline: Outline,
  pub readonly tonnes: Int,
  pub readonly value: Money,
}

pub spec fn is_sound(model: Model, pit: Pit) -> Bool {
  dug = rules.dug_by(model, pit.outline)
  rules.has_safe_walls(model.grid, model.spread, pit.outline)
    and pit.tonnes == rules.tonnes_in(model, dug)
    and pit.value.units == rules.cents_in(model, pit.price, dug)
}

pub data Proposal { outline: Outline, payments: List<Payment> }

// Returns the proposed pit if its payments show that no pit scores higher.
//
// Any pit that digs a block also digs the blocks that it pays, so payments can't lower a pit's
// score. If they leave no debt inside this pit and no surplus outside it, no other pit can beat it.
// Blocks that the bounds decide only have to be on the side that the bounds say.
pub fn certify(model: Model, price: Price, bounds: Bounds, proposal: Proposal) -> Pit? {
  claim if result is some(pit) { pit.price == price and is_sound(model, pit) }

  outline = proposal.outline
  if not outline.fits(model.grid) or not outline.is_stable(model.grid, model.spread) { return none }

  balances = try balances_after(model, price, proposal)
  for index, block in model.blocks {
    is_dug = outline.holds(block.at)
    is_settled = match bounds.verdict(block.at) {
      some(verdict) => is_dug == verdict
      none => if is_dug { balances[index] >= 0 } else { balances[index] <= 0 }
    }

    if not is_settled { return none }
  }

  weigh(model, price, outline)
}

// Each block's score after the payments, or none if one of them isn't allowed.
fn balances_after(model: Model, price: Price, proposal: Proposal) -> List<i128>? {
  var balances = List.filled_by(model.blocks.size, index => model.score(index, price))
  for payment in proposal.payments {
    if not is_allowed(model, proposal.outline, payment) { return none }
    balances[payment.lower] -= payment.amount
    balances[payment.upper] += payment.amount
  }

  balances
}

// A payment has to go up the payer's cone, and mustn't cross the pit's wall.
fn is_allowed(model: Model, outline: Outline, payment: Payment) -> Bool {
  (lower, upper) = (model.blocks[payment.lower].at, model.blocks[payment.upper].at)
  payment.amount >= 0
    and cone.needs(model.spread, lower, upper)
    and outline.holds(lower) == outline.holds(upper)
}

fn weigh(model: Model, price: Price, outline: Outline) -> Pit {
  claim result.price == price and result.outline == outline
  claim result.tonnes == rules.tonnes_in(model, rules.dug_by(model, outline))
  claim result.value.units == rules.cents_in(model, price, rules.dug_by(model, outline))

  var tonnes = 0, value: Money = 0
  for block in model.blocks {
    if outline.holds(block.at) {
      tonnes += block.rock.tonnes
      value += block.rock.value(model.costs, price)
    }
  }

  Pit { price, outline, tonnes, value }
}
