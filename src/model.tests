const costs = Costs { mining: 2, milling: 8 }

test "ore is milled only if that pays" {
  rock = Rock { tonnes: 100, metal: 40 }
  expect rock.value(costs, 30.01) == 200.40
  expect rock.value(costs, 21) == -160
  expect rock.value(costs, 20) == -200
  expect rock.value(costs, 0) == -200
}

test "blocks may come in any order, once each, and the rest are air" {
  var upload = Upload(Header { grid: Grid { width: 3, length: 1, benches: 1 }, spread: 1, costs })
  east = Block { at: Position { x: 2, y: 0, bench: 0 }, rock: Rock { tonnes: 5, metal: 1 } }
  west = Block { at: Position { x: 0, y: 0, bench: 0 }, rock: air }
  upload.add_block(east)
  upload.add_block(west)

  expect upload.add_block(west) fails :block_given_twice
  expect upload.add_block(Block {
    ..east,
    at: Position { x: 0, y: 1, bench: 0 },
  }) fails :block_outside

  expect upload.finish().blocks.map(block => block.rock) == [air, air, east.rock]
}

fn wall(first: Coordinate, last: Coordinate) -> Wall {
  Wall {
    first,
    last,
    spreads: Spreads { north: 0.5, east: 2, south: 3, west: Spread(1 + first % 4) },
  }
}

test "walls may come in any order, but not overlap, and other benches have the header's spread" {
  var upload = Upload(Header { grid: Grid { width: 1, length: 1, benches: 6 }, spread: 1, costs })
  (deep, shallow) = (wall(2, 4), wall(1, 1))
  for next in each([deep, shallow], [shallow, deep]) { upload.add_wall(next) }

  for refused in [deep, wall(0, 1), wall(3, 3), wall(4, 5), wall(0, 5)] {
    expect upload.add_wall(refused) fails :walls_overlap
  }

  expect upload.add_wall(wall(5, 6)) fails :wall_outside
  plain = Spreads.all_round(1)
  expect upload.finish().cone.spreads
    == [plain, shallow.spreads, deep.spreads, deep.spreads, deep.spreads, plain]
}

test "just the rock in a kept column is kept, whether its blocks come before or after" {
  var upload = Upload(Header { grid: Grid { width: 2, length: 1, benches: 4 }, spread: 1, costs })
  east = Column { x: 1, y: 0 }
  (is_kept_before, is_kept_after) = each((true, false), (false, true), (true, true))
  if is_kept_before { upload.keep(east) }
  upload.add_block(Block {
    at: Position { x: 0, y: 0, bench: 2 },
    rock: Rock { tonnes: 1, metal: 1 },
  })

  upload.add_block(Block { at: Position { x: 1, y: 0, bench: 1 }, rock: air })
  upload.add_block(Block {
    at: Position { x: 1, y: 0, bench: 2 },
    rock: Rock { tonnes: 1, metal: 0 },
  })

  upload.add_block(Block {
    at: Position { x: 1, y: 0, bench: 3 },
    rock: Rock { tonnes: 0, metal: 1 },
  })

  if is_kept_after { upload.keep(east) }

  expect upload.keep(Column { x: 2, y: 0 }) fails :column_outside
  expect upload.keep(Column { x: 0, y: 1 }) fails :column_outside
  expect upload.finish().is_kept == [false, false, false, false, false, true, false, true]
}
