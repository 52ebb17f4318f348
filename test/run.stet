// Runs the largest models through the built server, over real sockets.
import exec
import random
import tasks
import ./harness { Grid, Money, Pit, Position, block, exchange }

const block_tonnes = 1000

fn main() {
  with_server(memory: "2G", () => {
    _ = tasks.all(
      () => check_walled_deposit(),
      () => check_road(),
      () => check_largest_numbers(walls: ""),
      () => check_largest_numbers(walls: wall_on_every_bench()),
      () => check_cut_short(),
      () => check_every_column_kept(),
    )
  })

  // This one has memory for just one client.
  with_server(memory: "320M", () => {
    check_rising_grade()
    check_awkward_walls()
    check_one_kept_block()
    check_lost_client(stops_sending: false)
    check_lost_client(stops_sending: true)
  })
}

fn with_server<E>(memory: Setting, check: fn() fails E) {
  server = harness.start(exec.Start {
    output: :pipe,
    error: :inherit,
    settings: [exec.EnvVar { name: "STET_MEMORY", value: memory }],
  })

  check()
  harness.stop(server)
}

// No wall here is steeper than the model's own spread.
fn check_walled_deposit() {
  walls = "wall 12 20 north 1.2 east 1.6 south 1.2 west 1.2\n"
    + "wall 0 3 north 1.8 east 2.5 south 1.7 west 1.9\n"
    + "wall 4 9 north 1.3 east 1.75 south 1.2 west 1.43\n"

  (steep, flat) = (check_deposit(""), check_deposit(walls))
  for i, pit in flat {
    if pit.value > steep[i].value { panic("flatter walls made a pit worth more") }
  }

  if flat[39].value == steep[39].value { panic("the walls made no difference") }
}

// The road runs north through the ore body, and the wall has to slope away from it on both sides.
fn check_road() {
  road_x = 40
  pits = check_deposit(List.filled_by(100, y => "keep {road_x} {y}\n").join(""))
  if pits[39].tonnes == 0 { panic("nothing was dug beside the road") }
  for pit in pits {
    for row in pit.rows {
      for x, depth in row {
        distance = (x - road_x).abs()
        if depth > (10 * distance).ceil_div(12) { panic("a pit digs or undercuts the road") }
      }
    }
  }
}

// Forty prices at once, on an ore body in 250,000 blocks. Returns their pits, from the lowest
// price.
fn check_deposit(other_lines: Str) -> List<Pit> {
  grid = Grid { width: 100, length: 100, benches: 25 }
  var rng = random.new(1), metals = List<(Position, Int)>()
  upload = harness.upload(grid, "spread 1.2 mining 2 milling 8", other_lines, at => {
    richness = 3000 - 4 * ((at.x - 50).pow(2) + (at.y - 50).pow(2)) - 20 * (at.bench - 15).pow(2)
    metal = if richness > 0 { rng.below(richness) } else { 0 }
    metals.push((at, metal))
    block(at, block_tonnes, metal)
  })

  prices = List.filled_by(40, i => Money(5 + i))
  pits = ask(upload, grid, prices).sorted_by(pit => pit.price)
  if pits.map(pit => pit.price) != prices { panic("each price wasn't answered once") }
  if pits[0].tonnes == pits[39].tonnes { panic("the pit didn't grow") }
  if pits.sum(pit => pit.searched) > 10 * 250_000 { panic("the searches weren't narrowed") }

  for i, pit in pits {
    var tonnes = 0, value: Money = 0
    for (at, metal) in metals {
      if at.bench >= pit.rows[at.y][at.x] { continue }
      tonnes += block_tonnes
      value += max(pit.price * metal - Money(8 * block_tonnes), 0) - Money(2 * block_tonnes)
    }

    if (tonnes, value) != (pit.tonnes, pit.value) { panic("the totals aren't the outline's") }
    if i > 0 and not contains(pit, pits[i - 1]) { panic("the pits aren't nested") }
  }

  alone = ask(upload, grid, [prices[14]])
  if alone != [Pit { ..pits[14], searched: 250_000 }] { panic("narrowing changed an answer") }
  pits
}

fn contains(outer: Pit, inner: Pit) -> Bool {
  for y, row in inner.rows {
    for x, depth in row {
      if outer.rows[y][x] < depth { return false }
    }
  }

  true
}

// These are within a few hundredths of the flattest, so their sums are nearly the largest.
fn wall_on_every_bench() -> Text {
  List
    .filled_by(
      250,
      bench => "wall {bench} {bench} north 4 east 3.9{bench % 10} south 3.99 west 4\n",
    )
    .join("")
}

const deep_grid = Grid { width: 250, length: 4, benches: 250 }

fn richest_block(at: Position) -> Text { block(at, tonnes: 1_000_000, metal: 1_000_000) }

// The most blocks, with the most metal, at the highest price, and as many calls as are allowed.
fn check_largest_numbers(walls: Str) {
  upload =
    harness.upload(deep_grid, "spread 4 mining 0.01 milling 0", walls, at => richest_block(at))
  prices = List.filled_by(500, i => Money(100_000 - i))
  pits = ask(upload, deep_grid, prices).sorted_by(pit => -pit.price)
  if pits.map(pit => pit.price) != prices { panic("each price wasn't answered once") }
  if pits[0].value != 24_999_997_500_000_000 { panic("the largest value is wrong") }
  if not pits.all(pit => pit.tonnes == 250_000_000_000) { panic("the largest tonnage is wrong") }
}

// One kept tonne at a corner is in the cones of most of the richest model's blocks.
fn check_one_kept_block() {
  upload = harness.upload(
    deep_grid,
    "spread 4 mining 0 milling 0",
    "block 0 0 0 1 0\nkeep 0 0\n",
    at => if (at.x, at.y) == (0, 0) { "" } else { richest_block(at) },
  )

  pits = ask(upload, deep_grid, [0.01, 1, 99_999.99, 100_000])
  expected = List.filled_by(
    4,
    y => List.filled_by(250, x => 250.partition_point(bench => (4 * bench).pow(2) < x * x + y * y)),
  )

  if pits.map(pit => pit.rows) != List.filled(4, expected) {
    panic("a pit isn't all the ore that's clear of the kept block")
  }
}

// The most columns, each kept four times.
fn check_every_column_kept() {
  grid = Grid { width: 250, length: 250, benches: 4 }
  upload = harness.upload(
    grid,
    "spread 1 mining 0 milling 0",
    "",
    at => block(at, tonnes: 1, metal: 1_000_000) + "keep {at.x} {at.y}\n",
  )

  [pit] = ask(upload, grid, [100_000]) else panic("the price wasn't answered once")
  if not pit.is_empty() { panic("kept rock was dug") }
}

// Ore at one end pays for waste at the other, so searches are slow and reach high labels.
fn rising_grade(grid: Grid, spread: Str) -> Text {
  harness.upload(
    grid,
    "spread {spread} mining 1 milling 0",
    "",
    at => block(at, block_tonnes, metal: 2000 * at.x / (grid.width - 1)),
  )
}

fn check_rising_grade() {
  prices: List<Money> = [0.99, 1, 1.01, 1.02]
  grid = Grid { width: 250, length: 10, benches: 100 }
  pits = ask(rising_grade(grid, spread: "0.5"), grid, prices)
  if pits.map(pit => pit.price).sorted() != prices { panic("each price wasn't answered once") }
}

// Four searches run at once under the costliest walls, for one block of ore under air.
fn check_awkward_walls() {
  upload = harness.awkward_upload("block 10 25 100 1 1\n")
  pits = ask(upload, harness.awkward_grid, [2, 3, 4, 5]).sorted_by(pit => pit.price)
  if pits.map(pit => pit.value) != [1, 2, 3, 4] { panic("the ore wasn't dug at each price") }
}

// A client is lost early in a search of about a minute, and its place has to go to the next.
fn check_lost_client(stops_sending: Bool) {
  grid = Grid { width: 31, length: 32, benches: 250 }
  client = harness.send(rising_grade(grid, spread: "0.7") + "price 1\n")
  if client.next()?.starts_with("ready") != true { panic("the model was refused") }
  if stops_sending { Net.shutdown(client) }
  _ = tasks.sleep(500ms)
  if has_room() { panic("the server has room for a second client") }

  Net.reset_on_close(client)
  Net.close(client)
  deadline = Clock.monotonic() + 10s
  while not has_room() {
    if Clock.monotonic() > deadline { panic("a lost client's search went on") }
    _ = tasks.sleep(100ms)
  }
}

fn has_room() -> Bool {
  match exchange("model 1 1 1 spread 1 mining 0 milling 0\nend\n") {
    "ready 1\n" => true
    "error the server is full\n" => false
    else => panic("a model was neither accepted nor turned away")
  }
}

// A real socket has lost a half-closed client's last reply where a simulated one didn't.
fn check_cut_short() {
  blocks = "model 1 1 1 spread 1 mining 0 milling 0\nblock 0 0 0 1 1\n"
  if exchange(blocks) != "error line 3: the input ended partway through the upload\n" {
    panic("an unfinished upload wasn't reported")
  }

  expected = "ready 1\npit 1.00 tonnes 1 value 1.00 searched 1\n1\n"
    + "error line 5: the input ended partway through a line\n"
  if exchange(blocks + "end\nprice 1\nprice 2") != expected {
    panic("an unfinished call wasn't reported")
  }
}

fn ask(upload: Str, grid: Grid, prices: [Money]) -> List<Pit> {
  harness.parse_pits(exchange(upload + prices.map(price => "price {price}\n").join("")), grid)
}
