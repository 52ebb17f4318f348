import ./grid { Column, Grid }
import ./model { Block, Costs, Header, Rock, Upload, score_scale }

// Blocks 0 to 3 are the top bench, and every block costs 1.00 to mine. Block 5 has a unit of metal,
// and needs blocks 0, 1 and 2.
fn section(kept: [Column] = []) -> Model {
  grid = Grid { width: 4, length: 1, benches: 2 }
  var upload = Upload(Header { grid, spread: 1, costs: Costs { mining: 1, milling: 0 } })
  for index in 0..8 {
    rock = Rock { tonnes: 1, metal: Int(index == 5) }
    upload.add_block(Block { at: grid.position_of(index), rock }) catch _ {
      panic("it's added once")
    }
  }

  for column in kept {
    upload.keep(column) catch _ { panic("it's in the grid") }
  }

  upload.finish()
}

// Each payment is just enough to remove one block of waste.
fn check(
  price: Price,
  depths: List<outline.Depth>,
  payments: [(Size, Size)],
  finished: [Pit] = [],
  kept: [Column] = [],
) -> Pit? {
  amount = i128(100 * score_scale + 1)
  certify(section(kept), price, Bounds(section(kept), price, finished), Proposal {
    outline: Outline { rows: [depths] },
    payments: payments.map(((lower, upper)) => Payment { lower, upper, amount }),
  })
}

const stripping: List<(Size, Size)> = [(5, 0), (5, 1), (5, 2)]

test "the best pit is accepted, and weighed" {
  found = check(4.01, [1, 2, 1, 0], stripping) else panic("it was refused")
  expect (found.tonnes, found.value) == (4, 0.01)
}

test "a pit that only breaks even is refused, and the empty one accepted" {
  expect check(4, [1, 2, 1, 0], stripping) is none
  expect check(4, [0, 0, 0, 0], stripping) is not none
}

test "a pit that's too small, too large, undercut or the wrong shape is refused" {
  expect check(9, [0, 0, 0, 0], stripping) is none
  expect check(9, [1, 2, 1, 1], stripping) is none
  expect check(9, [1, 2, 0, 0], stripping[..2]) is none
  expect check(9, [1, 2, 1], stripping) is none
}

test "payments can't hide a worse pit" {
  expect check(9, [1, 2, 1, 1], stripping + [(5, 3)]) is none  // Block 3 is outside the cone.
  expect check(1.5, [0, 1, 0, 0], [(5, 1)]) is none            // Block 5 is outside the pit.

  // Block 6 needs block 3, but can't be paid by it.
  refund = Payment { lower: 6, upper: 3, amount: -1 }
  expect not is_allowed(section(), Outline { rows: [[0, 0, 0, 0]] }, refund)
}

test "a block that another pit decides needs no payments, but has to be on the right side" {
  at_5 = check(5, [1, 2, 1, 0], stripping) else panic("it was refused")
  expect check(9, [1, 2, 1, 0], [], [at_5])?.value == 5
  expect check(9, [0, 0, 0, 0], [], [at_5]) is none
  expect check(4.5, [1, 2, 1, 1], stripping, [at_5]) is none
  expect check(4, [1, 2, 1, 0], stripping, [at_5]) is none
}

test "a pit that digs kept rock is refused, and only kept rock may be paid more than it costs" {
  kept = [Column { x: 0, y: 0 }]
  expect check(9, [1, 2, 1, 0], stripping, kept: kept) is none

  all_to_block_0 = List<(Size, Size)>.filled(8, (5, 0))
  expect check(9, [0, 0, 0, 0], all_to_block_0, kept: kept)?.value == 0
  expect check(9, [0, 0, 0, 0], all_to_block_0, kept: [Column { x: 3, y: 0 }]) is none
}
