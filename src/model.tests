const costs = Costs { mining: 2, milling: 8 }

test "ore is milled only if that pays" {
  rock = Rock { tonnes: 100, metal: 40 }
  expect rock.value(costs, 30.01) == 200.40
  expect rock.value(costs, 21) == -160
  expect rock.value(costs, 20) == -200
  expect rock.value(costs, 0) == -200
}

test "blocks may come in any order, once each, and the rest are air" {
  var upload = Upload(Header { grid: Grid { width: 3, length: 1, benches: 1 }, spread: 1, costs })
  east = Block { at: Position { x: 2, y: 0, bench: 0 }, rock: Rock { tonnes: 5, metal: 1 } }
  west = Block { at: Position { x: 0, y: 0, bench: 0 }, rock: air }
  upload.add(east)
  upload.add(west)

  expect upload.add(west) fails :given_twice
  expect upload.add(Block { ..east, at: Position { x: 0, y: 1, bench: 0 } }) fails :outside_model
  expect upload.finish().blocks.map(block => block.rock) == [air, air, east.rock]
}
