// Uploads and calls that several files of scenes send, and the replies that they get.

pub const header = "model 5 1 2 spread 1 mining 2 milling 8\n"

// A cross-section with one block of ore on the second bench, and a cheaper one beside it.
pub const section = header
  + "block 0 0 0 100 0\nblock 1 0 0 100 0\nblock 2 0 0 100 0\nblock 3 0 0 100 0\n"
  + "block 1 0 1 100 80\nblock 2 0 1 100 40\nend\n"

// The richer block and its cone break even at 20.00, and the other block then does at 30.00.
pub fn empty_pit(searched: Int) -> Text {
  "pit 20.00 tonnes 0 value 0.00 searched {searched}\n0 0 0 0 0\n"
}

pub fn small_pit(searched: Int) -> Text {
  "pit 30.00 tonnes 400 value 800.00 searched {searched}\n1 2 1 0 0\n"
}

pub fn large_pit(searched: Int) -> Text {
  "pit 30.01 tonnes 600 value 801.20 searched {searched}\n1 2 2 1 0\n"
}

pub const one_block_header = "model 1 1 1 spread 1 mining 1 milling 0\n"
pub const one_block = one_block_header + "block 0 0 0 1 1\nend\n"
pub const one_block_pit = "pit 10.00 tonnes 1 value 9.00 searched 1\n1\n"

// Every block is a tonne that costs 1.00 to mine, and just those at `ore` have a unit of metal.
// The other lines go before the blocks and after them.
pub fn with_ore(
  size: (Int, Int, Int),
  ore: [(Int, Int, Int)],
  before: Str,
  after: Str = "",
) -> Text {
  (width, length, benches) = size
  var upload = "model {width} {length} {benches} spread 1 mining 1 milling 0\n{before}"
  for index in 0..width * length * benches {
    (x, y, bench) = (index % width, index / width % length, index / width / length)
    upload.add("block {x} {y} {bench} 1 {Int(ore.has((x, y, bench)))}\n")
  }

  upload + after + "end\n"
}

pub fn round_wall(benches: Str, spread: Str) -> Text {
  "wall {benches} north {spread} east {spread} south {spread} west {spread}\n"
}

// It's all air, and each of its answers takes about 2 KB.
pub const wide_model = "model 250 4 1 spread 1 mining 1 milling 1\nend\n"

pub fn rising_prices(count: Size) -> Text { List.filled_by(count, i => "price {i + 1}\n").join("") }

// Work takes no time in a scene, so calls only stay open while their client is slow to read. The
// server waits once 64 KB are unread.
pub const many_calls =
  wide_model + List.filled_by(100, cents => "price 1.{cents.zero_pad(2)}\n").join("")

// Each of these has an answer of 125 KB.
pub const large_calls = "model 250 250 1 spread 1 mining 1 milling 0\nend\n" + rising_prices(40)

// Each stops partway through a line or an upload, and is paired with the replies that it has
// earned.
pub fn unfinished_input() -> (Text, Text) {
  each(
    ("model 5 1", ""),
    (header, ""),
    (header + "block 0 0", ""),
    (header + "block 0 0 0 100 0\n", ""),
    (section + "price 3", "ready 10\n"),
    (section + "price 30\nprice 3", "ready 10\n" + small_pit(searched: 10)),
  )
}

pub const idle_goodbye = "error the connection was idle for too long\n"
