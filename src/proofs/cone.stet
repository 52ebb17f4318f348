// Why a cone only widens, as it rises, as its block gets deeper and as its walls get flatter.
part of cone

proof fn term_grows(x: Int, y: Int, a: Int, b: Int, wider: Int) {
  require x >= 0, b >= 0, 0 < a <= wider, x * b + y * a <= a * b
  claim x * b + y * wider <= wider * b
}

proof fn ellipse_grows(dx: Int, dy: Int, a: Int, b: Int, wider_a: Int, wider_b: Int) {
  require 0 < a <= wider_a, 0 < b <= wider_b, rules.is_in_ellipse(dx, dy, a, b)
  claim rules.is_in_ellipse(dx, dy, wider_a, wider_b)

  (x, y) = (10_000 * dx * dx, 10_000 * dy * dy)

  // Widen one radius, and then the other.
  term_grows(x, y, a * a, b * b, wider_a * wider_a)
  term_grows(y, x, b * b, wider_a * wider_a, wider_b * wider_b)
}

proof fn offset_is_within_radius(offset: Int, other: Int, a: Int, b: Int) {
  require a > 0, b > 0, rules.is_in_ellipse(offset, other, a, b)
  claim -a <= 100 * offset <= a
}

proof fn setback_grows(cone: Cone, side: Direction, top: Int, upper: Int, lower: Int, floor: Int) {
  require 0 <= top <= upper < lower <= floor < cone.spreads.size
  claim 0
    < rules.setback(cone.spreads, side, upper, lower)
    <= rules.setback(cone.spreads, side, top, floor)
}

pub proof fn widens(cone: Cone, top: Int, upper: Int, lower: Int, floor: Int, dx: Int, dy: Int) {
  require 0 <= top <= upper, lower <= floor < cone.spreads.size
  require rules.reaches(cone, lower, upper, dx, dy)
  claim rules.reaches(cone, floor, top, dx, dy)

  (x_side, y_side) = (rules.east_or_west(dx), rules.north_or_south(dy))
  setback_grows(cone, x_side, top, upper, lower, floor)
  setback_grows(cone, y_side, top, upper, lower, floor)
  ellipse_grows(
    dx,
    dy,
    rules.setback(cone.spreads, x_side, upper, lower),
    rules.setback(cone.spreads, y_side, upper, lower),
    rules.setback(cone.spreads, x_side, top, floor),
    rules.setback(cone.spreads, y_side, top, floor),
  )
}

proof fn is_within_setbacks(cone: Cone, lower: Int, upper: Int, dx: Int, dy: Int) {
  require 0 <= upper, lower < cone.spreads.size, rules.reaches(cone, lower, upper, dx, dy)
  claim 100 * dx.abs() <= rules.setback(cone.spreads, rules.east_or_west(dx), 0, lower)
  claim 100 * dy.abs() <= rules.setback(cone.spreads, rules.north_or_south(dy), 0, lower)

  (x_side, y_side) = (rules.east_or_west(dx), rules.north_or_south(dy))
  (a, b) =
    (rules.setback(cone.spreads, x_side, 0, lower), rules.setback(cone.spreads, y_side, 0, lower))
  widens(cone, 0, upper, lower, lower, dx, dy)

  // The cone is widest on the top bench, and there each offset is within its radius.
  offset_is_within_radius(dx, dy, a, b)
  offset_is_within_radius(dy, dx, b, a)
}

proof fn flatter_steps_back_more(flat: Cone, steep: Cone, side: Direction, upper: Int, lower: Int) {
  require rules.is_as_flat(flat, steep), 0 <= upper <= lower < steep.spreads.size
  decreases lower - upper
  claim rules.setback(steep.spreads, side, upper, lower)
    <= rules.setback(flat.spreads, side, upper, lower)

  if upper < lower { flatter_steps_back_more(flat, steep, side, upper, lower - 1) }
}

pub proof fn flatter_is_wider(flat: Cone, steep: Cone) {
  require rules.is_as_flat(flat, steep)
  claim every lower: Position, upper: Position {
    if lower.bench < steep.spreads.size and rules.is_in_cone(steep, lower, upper) {
      rules.is_in_cone(flat, lower, upper)
    }
  } by {
    (dx, dy, top, floor) = (upper.x - lower.x, upper.y - lower.y, upper.bench, lower.bench)
    (x_side, y_side) = (rules.east_or_west(dx), rules.north_or_south(dy))
    setback_grows(steep, x_side, top, top, floor, floor)

    // Both radii grow.
    flatter_steps_back_more(flat, steep, y_side, top, floor)
    flatter_steps_back_more(flat, steep, x_side, top, floor)
    ellipse_grows(
      dx,
      dy,
      rules.setback(steep.spreads, x_side, top, floor),
      rules.setback(steep.spreads, y_side, top, floor),
      rules.setback(flat.spreads, x_side, top, floor),
      rules.setback(flat.spreads, y_side, top, floor),
    )
  }
}
