import ./cone { Spreads }
import ./reference { SmallSide, random_model }

test "an outline is stable just if it digs the cone of every block in it" (
  width: SmallSide,
  length: SmallSide,
  benches: SmallSide,
  spreads: [Spreads; 8],
  targets: [u16; 3],
  is_undercut: Bool,
) {
  grid = Grid { width, length, benches }
  model = random_model(grid, 1, 0, spreads.map(own => some(own)))
  needs = reference.all_needs(model)
  [first, second, raised] = targets.map(target => model.blocks[Int(target) % model.blocks.size].at)
    else panic("there are three")

  // Dig two blocks and all that they need, and then perhaps put one block back.
  var outline = Outline.level(grid, 0)
  outline.dig_to(first)
  outline.dig_to(second)
  for (lower, upper) in reverse needs {
    if outline.holds(model.blocks[lower].at) { outline.dig_to(model.blocks[upper].at) }
  }

  if is_undercut and outline.rows[raised.y][raised.x] > 0 { outline.rows[raised.y][raised.x] -= 1 }

  dug = model.blocks.map(block => outline.holds(block.at))
  expect outline.is_stable(grid, model.cone)
    == needs.all(((lower, upper)) => dug[upper] or not dug[lower])
}
