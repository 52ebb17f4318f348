// Lemmas about sets of blocks and their scores, which the other proofs share.
import ../model { Model, Price, score_scale }
import ../rules { blocks_in, can_be_dug, cents_in, has_its_cones, is_best, share, total }

pub spec fn scores(model: Model, price: Price) -> [Int] {
  model.blocks.map(block => rules.cents_of(block.rock, model.costs, price) * score_scale - 1)
}

pub spec fn score_in(model: Model, price: Price, dug: [Bool]) -> Int {
  total(scores(model, price), dug)
}

pub spec fn either(a: [Bool], b: [Bool]) -> [Bool] {
  range_list(0, a.size).map(i => a[i] or (i < b.size and b[i]))
}

pub spec fn both(a: [Bool], b: [Bool]) -> [Bool] {
  range_list(0, a.size).map(i => a[i] and i < b.size and b[i])
}

pub spec fn only_first(a: [Bool], b: [Bool]) -> [Bool] {
  range_list(0, a.size).map(i => a[i] and not (i < b.size and b[i]))
}

pub proof fn pits_combine(model: Model, a: [Bool], b: [Bool]) {
  require can_be_dug(model, a), has_its_cones(model, b)
  claim can_be_dug(model, both(a, b))
  claim if can_be_dug(model, b) { can_be_dug(model, either(a, b)) }
}

pub proof fn totals_split(amounts: [Int], a: [Bool], b: [Bool]) {
  require a.size == amounts.size, b.size == amounts.size
  claim total(amounts, a) == total(amounts, both(a, b)) + total(amounts, only_first(a, b))
  claim total(amounts, either(b, a)) == total(amounts, b) + total(amounts, only_first(a, b))
}

pub proof fn totals_compare(a: [Int], in_a: [Bool], b: [Int], in_b: [Bool]) {
  require a.size == b.size, every i in 0..a.size { share(a, in_a, i) <= share(b, in_b, i) }
  claim total(a, in_a) <= total(b, in_b)
}

pub proof fn scores_rise(model: Model, low: Price, high: Price, dug: [Bool]) {
  require low <= high
  claim score_in(model, low, dug) <= score_in(model, high, dug)

  totals_compare(scores(model, low), dug, scores(model, high), dug)
}

pub proof fn score_is_value_then_size(model: Model, price: Price, dug: [Bool]) {
  claim score_in(model, price, dug)
    == score_scale * cents_in(model, price, dug) - blocks_in(model, dug)
  claim 0 <= blocks_in(model, dug) < score_scale
}

pub proof fn better_scores_higher(model: Model, price: Price, dug: [Bool], other: [Bool]) {
  claim rules.is_as_good(model, price, dug, other)
    == (score_in(model, price, other) <= score_in(model, price, dug))

  score_is_value_then_size(model, price, dug)
  score_is_value_then_size(model, price, other)
}

pub proof fn best_scores_highest(model: Model, price: Price, best: [Bool], other: [Bool]) {
  require is_best(model, price, best), can_be_dug(model, other)
  claim score_in(model, price, other) <= score_in(model, price, best)

  better_scores_higher(model, price, best, other)
}

// Any part of a best pit that another pit leaves out pays its way.
pub proof fn what_is_left_out_pays(model: Model, price: Price, best: [Bool], other: [Bool]) {
  require is_best(model, price, best), can_be_dug(model, other)
  claim score_in(model, price, only_first(best, other)) >= 0

  best_scores_highest(model, price, best, both(best, other))
  totals_split(scores(model, price), best, other)
}

// What another pit digs beyond a best pit doesn't.
pub proof fn what_is_added_loses(model: Model, price: Price, best: [Bool], other: [Bool]) {
  require is_best(model, price, best), can_be_dug(model, other)
  claim score_in(model, price, only_first(other, best)) <= 0

  best_scores_highest(model, price, best, either(best, other))
  totals_split(scores(model, price), other, best)
}

proof fn dug_block_counts(model: Model, dug: [Bool]) {
  require dug.size == model.blocks.size
  claim every i in 0..dug.size {
    if dug[i] { blocks_in(model, dug) > 0 }
  }
}

// What only the lower price's pit digs would pay at that price and not at the higher one. So it
// scores exactly 0, which only an empty set of blocks does.
pub proof fn best_pits_nest(model: Model, low: Price, inner: [Bool], high: Price, outer: [Bool]) {
  require low <= high, is_best(model, low, inner), is_best(model, high, outer)
  claim every i in 0..inner.size {
    if inner[i] { outer[i] }
  }

  outside = only_first(inner, outer)
  what_is_left_out_pays(model, low, inner, outer)
  what_is_added_loses(model, high, outer, inner)
  scores_rise(model, low, high, outside)
  score_is_value_then_size(model, low, outside)
  dug_block_counts(model, outside)
}

pub proof fn best_pit_pays(model: Model, price: Price, best: [Bool]) {
  require is_best(model, price, best)
  claim cents_in(model, price, best) >= 0
  claim every is_dug in best {
    if is_dug { cents_in(model, price, best) > 0 }
  }

  nothing = model.blocks.map(_ => false)
  best_scores_highest(model, price, best, nothing)
  prove score_in(model, price, nothing) == 0
  score_is_value_then_size(model, price, best)
}
