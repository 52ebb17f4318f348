// Why a pit that passes the check is the best one.
part of pit

spec fn as_amounts(balances: [i128]) -> [Int] { balances.map(balance => Int(balance)) }

// The payments have left this pit's score as it was, and have lowered no other's.
spec fn is_fair(model: Model, price: Price, dug: [Bool], balances: [Int]) -> Bool {
  balances.size == model.blocks.size
    and rules.total(balances, dug) == scores.score_in(model, price, dug)
    and every other: List<Bool> {
      if rules.can_be_dug(model, other) {
        scores.score_in(model, price, other) <= rules.total(balances, other)
      }
    }
}

spec fn paid(balances: [Int], lower: Size, upper: Size, amount: Int) -> [Int] {
  require lower < balances.size, upper < balances.size

  debited = balances.with_item_at(lower, balances[lower] - amount)
  debited.with_item_at(upper, debited[upper] + amount)
}

proof fn total_with(amounts: [Int], dug: [Bool], at: Size, amount: Int) {
  require at < amounts.size, dug.size == amounts.size
  claim rules.total(amounts.with_item_at(at, amount), dug)
    == rules.total(amounts, dug) + if dug[at] { amount - amounts[at] } else { 0 }
}

proof fn total_when_paid(balances: [Int], dug: [Bool], lower: Size, upper: Size, amount: Int) {
  require lower < balances.size, upper < balances.size, dug.size == balances.size
  claim rules.total(paid(balances, lower, upper, amount), dug)
    == rules.total(balances, dug)
      - (if dug[lower] { amount } else { 0 })
      + (if dug[upper] { amount } else { 0 })

  debited = balances.with_item_at(lower, balances[lower] - amount)
  total_with(debited, dug, upper, debited[upper] + amount)
}

proof fn payment_is_fair(
  model: Model,
  price: Price,
  dug: [Bool],
  balances: [Int],
  payment: Payment,
) {
  require payment.lower < balances.size, payment.upper < balances.size, dug.size == balances.size
  require is_fair(model, price, dug, balances),
    payment.amount >= 0,
    dug[payment.lower] == dug[payment.upper]
  require rules.is_in_cone(
    model.cone,
    model.blocks[payment.lower].at,
    model.blocks[payment.upper].at,
  )
  claim is_fair(
    model,
    price,
    dug,
    paid(balances, payment.lower, payment.upper, Int(payment.amount)),
  )

  total_when_paid(balances, dug, payment.lower, payment.upper, Int(payment.amount))
}

spec fn is_settled_at(bounds: Bounds, outline: Outline, at: Position, balance: Int) -> Bool {
  is_dug = rules.is_inside(outline, at)
  if rules.is_inside(bounds.inner, at) { return is_dug }
  if not rules.is_inside(bounds.outer, at) { return not is_dug }
  if is_dug { balance >= 0 } else { balance <= 0 }
}

// Another pit loses nothing by being cut to the outer bound and grown to the inner one. What it
// then has beyond this pit is in debt, and what it lacks is in credit.
proof fn settled_pit_is_best(
  model: Model,
  price: Price,
  bounds: Bounds,
  outline: Outline,
  balances: [Int],
) {
  require bounds.hold_at(model, price), rules.has_safe_walls(model.grid, model.cone, outline)
  require is_fair(model, price, rules.dug_by(model, outline), balances)
  require rules.leaves_kept_rock(model, rules.dug_by(model, outline))
  require every i, block in model.blocks {
    model.is_kept[i] or is_settled_at(bounds, outline, block.at, balances[i])
  }

  claim rules.is_best(model, price, rules.dug_by(model, outline))

  dug = rules.dug_by(model, outline)
  (inner, outer) = (rules.dug_by(model, bounds.inner), rules.dug_by(model, bounds.outer))
  prove rules.can_be_dug(model, dug)
  prove every other: List<Bool> {
    if rules.can_be_dug(model, other) { rules.is_as_good(model, price, dug, other) }
  } by {
    cut = scores.both(other, outer)
    grown = scores.either(cut, inner)
    scores.pits_combine(model, other, outer)
    scores.pits_combine(model, cut, inner)

    // The bounds hold, and so do the payments.
    prove scores.score_in(model, price, other)
      <= scores.score_in(model, price, cut)
      <= scores.score_in(model, price, grown)
      <= rules.total(balances, grown)
    scores.totals_compare(balances, grown, balances, dug)
    scores.better_scores_higher(model, price, dug, other)
  }
}

// The deepest dug position in each column is one of the model's blocks.
proof fn depths_are_nested(model: Model, inner: Outline, outer: Outline) {
  require rules.has_shape_of(inner, model.grid), rules.has_shape_of(outer, model.grid)
  require every block in model.blocks {
    if rules.is_inside(inner, block.at) { rules.is_inside(outer, block.at) }
  }

  claim every y, row in inner.rows {
    every x, depth in row { depth <= outer.rows[y][x] }
  } by {
    if depth > 0 {
      floor = Position { x, y, bench: Int(depth) - 1 }
      prove model.blocks[model.grid.index_of(floor)].at == floor
    }
  }
}
