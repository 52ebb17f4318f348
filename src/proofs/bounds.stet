// Why a search loses nothing by keeping between two finished pits.
part of bounds

// No pit scores less for having this one added to it.
spec fn is_inner_bound(model: Model, price: Price, inner: [Bool]) -> Bool {
  rules.can_be_dug(model, inner) and every other: List<Bool> {
    if rules.can_be_dug(model, other) {
      score_in(model, price, other) <= score_in(model, price, scores.either(other, inner))
    }
  }
}

// No pit scores less for being cut down to what's inside this one, which may hold kept rock.
spec fn is_outer_bound(model: Model, price: Price, outer: [Bool]) -> Bool {
  rules.has_its_cones(model, outer) and every other: List<Bool> {
    if rules.can_be_dug(model, other) {
      score_in(model, price, other) <= score_in(model, price, scores.both(other, outer))
    }
  }
}

proof fn lower_price_bounds(model: Model, price: Price, low: Price, inner: [Bool]) {
  require low <= price, rules.is_best(model, low, inner)
  claim is_inner_bound(model, price, inner)

  prove every other: List<Bool> {
    if rules.can_be_dug(model, other) {
      score_in(model, price, other) <= score_in(model, price, scores.either(other, inner))
    }
  } by {
    scores.what_is_left_out_pays(model, low, inner, other)
    scores.scores_rise(model, low, price, scores.only_first(inner, other))
    scores.totals_split(scores.scores(model, price), inner, other)
  }
}

proof fn higher_price_bounds(model: Model, price: Price, high: Price, outer: [Bool]) {
  require price <= high, rules.is_best(model, high, outer)
  claim is_outer_bound(model, price, outer)

  prove every other: List<Bool> {
    if rules.can_be_dug(model, other) {
      score_in(model, price, other) <= score_in(model, price, scores.both(other, outer))
    }
  } by {
    scores.what_is_added_loses(model, high, outer, other)
    scores.scores_rise(model, price, high, scores.only_first(other, outer))
    scores.totals_split(scores.scores(model, price), other, outer)
  }
}

proof fn nothing_bounds(model: Model, price: Price, inner: [Bool]) {
  require inner.size == model.blocks.size, every is_dug in inner { not is_dug }
  claim is_inner_bound(model, price, inner)
}

proof fn everything_bounds(model: Model, price: Price, outer: [Bool]) {
  require outer.size == model.blocks.size, every is_dug in outer { is_dug }
  claim is_outer_bound(model, price, outer)
}
