// A finished pit. Nothing that a search says is trusted: the only way to make a Pit is to check the
// search's flow, which is far simpler than finding it.
import ./bounds { Bounds }
import ./cone
import ./forest { Payment }
import ./grid { Column, Position }
import ./model { Block, Model, Money, Price, max_cost, max_metal, max_price, max_tonnes }
import ./outline { Outline }
import ./proofs/scores
import ./rules
import ./wire

part proofs/pit

pub type Pit {
  pub readonly price: Price,
  pub readonly outline: Outline,
  pub readonly tonnes: Int,
  pub readonly value: Money,
}

pub spec fn Pit.is_right_for(self, model: Model) -> Bool {
  dug = rules.dug_by(model, @outline)
  rules.has_shape_of(@outline, model.grid)
    and rules.has_safe_walls(model.grid, model.cone, @outline)
    and rules.is_best(model, @price, dug)
    and @tonnes == rules.tonnes_in(model, dug)
    and @value.units == rules.cents_in(model, @price, dug)
}

// A higher price's pit contains every lower price's pit.
pub proof fn pits_are_nested(model: Model, low: Pit, high: Pit) {
  require low.is_right_for(model), high.is_right_for(model), low.price <= high.price
  claim every block in model.blocks {
    if rules.is_inside(low.outline, block.at) { rules.is_inside(high.outline, block.at) }
  }

  // So none of the depths in its reply is less.
  claim every y, row in low.outline.rows {
    every x, depth in row { depth <= high.outline.rows[y][x] }
  }

  (inner, outer) = (rules.dug_by(model, low.outline), rules.dug_by(model, high.outline))
  scores.best_pits_nest(model, low.price, inner, high.price, outer)
  depths_are_nested(model, low.outline, high.outline)
}

// A price has only one right answer, so other calls can't change it.
pub proof fn a_price_has_one_pit(model: Model, a: Pit, b: Pit) {
  require a.is_right_for(model), b.is_right_for(model), a.price == b.price
  claim a.outline == b.outline
  claim a.tonnes == b.tonnes and a.value == b.value

  pits_are_nested(model, a, b)
  pits_are_nested(model, b, a)
}

// Making walls flatter never makes the pit at any price worth more.
pub proof fn flatter_walls_never_gain(steep: Model, flat: Model, before: Pit, after: Pit) {
  require flat.blocks == steep.blocks,
    flat.costs == steep.costs,
    flat.kept_columns == steep.kept_columns,
    rules.is_as_flat(flat.cone, steep.cone)
  require before.is_right_for(steep), after.is_right_for(flat), before.price == after.price
  claim after.value <= before.value

  // The steeper walls would have allowed the same pit.
  cone.flatter_is_wider(flat.cone, steep.cone)
}

// If an upload has a `keep` line for a column, every pit stops above any rock that it puts there.
pub proof fn kept_rock_stays(lines: [Text], model: Model, pit: Pit, column: Column, block: Block) {
  require wire.says_model(lines, model), pit.is_right_for(model)
  require lines.any(line => wire.says_keep(line, column))
  require lines.any(line => wire.says_block(line, block))
  require (block.at.x, block.at.y) == (column.x, column.y),
    block.rock.tonnes > 0 or block.rock.metal > 0
  claim pit.outline.rows[column.y][column.x] <= block.at.bench

  prove model.kept_columns.has(column)
  prove model.blocks.has(block)
}

// Nobody is told to dig at a loss, or for nothing.
pub proof fn digging_pays(model: Model, pit: Pit) {
  require pit.is_right_for(model)
  claim pit.value >= 0
  claim every block in model.blocks {
    if rules.is_inside(pit.outline, block.at) { pit.value > 0 }
  }

  dug = rules.dug_by(model, pit.outline)
  scores.best_pit_pays(model, pit.price, dug)
}

pub data Proposal { outline: Outline, payments: List<Payment> }

// Returns the proposed pit if its payments show that no pit scores higher.
//
// Any pit that digs a block also digs the blocks that it pays, so payments can't lower a pit's
// score. If they leave no debt inside this pit and no surplus outside it, no other pit can beat it.
// Kept rock, and blocks that the bounds decide, only have to be on the right side.
pub fn certify(model: Model, price: Price, bounds: Bounds, proposal: Proposal) -> Pit? {
  proved require bounds.hold_at(model, price)
  claim if result is some(pit) { pit.price == price and pit.is_right_for(model) }

  outline = proposal.outline
  if not outline.fits(model.grid) or not outline.is_stable(model.grid, model.cone) { return none }

  balances = try balances_after(model, price, proposal)
  for index, block in model.blocks {
    is_dug = outline.holds(block.at)
    is_settled = if model.is_kept[index] {
      not is_dug  // No pit can dig kept rock, so it may be paid any amount.
    } else if bounds.verdict(block.at) is some(must_be_dug) {
      is_dug == must_be_dug
    } else {
      if is_dug { balances[index] >= 0 } else { balances[index] <= 0 }
    }

    if not is_settled { return none }
  }

  proof settled_pit_is_best(model, price, bounds, outline, as_amounts(balances))
  weigh(model, price, outline)
}

// Each block's score after the payments, or none if one of them isn't allowed.
fn balances_after(model: Model, price: Price, proposal: Proposal) -> List<i128>? {
  spec dug = rules.dug_by(model, proposal.outline)
  claim if result is some(after) { is_fair(model, price, dug, as_amounts(after)) }

  var balances = List.filled_by(model.blocks.size, index => model.score(index, price))
  prove as_amounts(balances) == scores.scores(model, price)
  for payment in proposal.payments {
    // No payment changes this pit's score, or lowers another's.
    invariant is_fair(model, price, dug, as_amounts(balances))

    if not is_allowed(model, proposal.outline, payment) { return none }

    spec before = as_amounts(balances)
    proof payment_is_fair(model, price, dug, before, payment)
    balances[payment.lower] -= payment.amount
    balances[payment.upper] += payment.amount
    prove as_amounts(balances) == paid(before, payment.lower, payment.upper, Int(payment.amount))
  }

  balances
}

// A payment has to go up the payer's cone, and mustn't cross the pit's wall.
fn is_allowed(model: Model, outline: Outline, payment: Payment) -> Bool {
  (lower, upper) = (model.blocks[payment.lower].at, model.blocks[payment.upper].at)
  payment.amount >= 0
    and model.cone.needs(lower, upper)
    and outline.holds(lower) == outline.holds(upper)
}

fn weigh(model: Model, price: Price, outline: Outline) -> Pit {
  proved require rules.has_shape_of(outline, model.grid)
  claim never panics  // So no total overflows.
  claim result.price == price and result.outline == outline
  claim result.tonnes == rules.tonnes_in(model, rules.dug_by(model, outline))
  claim result.value.units == rules.cents_in(model, price, rules.dug_by(model, outline))

  var tonnes = 0, value: Money = 0
  for index, block in model.blocks {
    invariant -100 * max_cost * max_tonnes * index
      <= value.units
      <= 100 * max_price * max_metal * index

    if outline.holds(block.at) {
      tonnes += block.rock.tonnes
      value += block.rock.value(model.costs, price)
    }
  }

  Pit { price, outline, tonnes, value }
}
