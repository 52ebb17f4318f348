// Lines that are refused, and input that's cut short.
import server/scenarios
import /src/main { with_server }
import ./helpers/client { Client, Heard, send, send_only }
import ./helpers/samples {
  header, one_block, one_block_header, one_block_pit, round_wall, section, small_pit, with_ore,
}

with scenarios

const unknown_line =
  "expected block X Y BENCH TONNES METAL, wall FIRST LAST north N east E south S west W, "
    + "keep X Y, or end"

const bad_spread = "the spread must be from 0.01 to 4, with at most two decimal places"
const bad_coordinate = "a coordinate must be a whole number from 0 to 249"

type GoodLines = Int where 0 <= it <= 10
type Padding = Int where 0 <= it <= 1000

// Each case is a bad line and its error. The line is sent on a new connection, between `before` and
// `after`. The server has to give `replies` to the lines before it, report it, and close.
fn expect_refusals(before: Str, cases: [(Text, Text)], replies: Str = "", after: Str = "") {
  line_number = before.count("\n") + 1
  for (line, error) in cases {
    expect Client("{before}{line}\n{after}").listen()
      == Heard { text: "{replies}error line {line_number}: {error}\n", state: :closed }
  }
}

test "a bad upload is refused with its line, and the connection is closed" {
  with_server(() => {
    expect_refusals("", [
      ("end", "expected model WIDTH LENGTH BENCHES spread WIDTHS mining COST milling COST"),
      ("model 0 1 2 spread 1 mining 2 milling 8", "a side must be a whole number from 1 to 250"),
      ("model 250 250 5 spread 1 mining 2 milling 8", "a model may have at most 250000 blocks"),
      ("model 5 1 2 spread 0 mining 2 milling 8", bad_spread),
      (
        "model 5 1 2 spread 1 mining 2 milling 8.001",
        "a cost must be from 0 to 10000, with at most two decimal places",
      ),
    ])

    expect_refusals(header, [
      ("block 0 0 0 1", unknown_line),
      ("block -1 0 0 1 1", bad_coordinate),
      ("block 0 0 0 1.5 1", "tonnes must be a whole number from 0 to 1000000"),
      ("block 0 0 0 1 1000001", "metal must be a whole number from 0 to 1000000"),
      ("block 0 0 2 1 1", "the block is outside the model"),
      ("x".repeat(257), "a line may have at most 256 bytes"),
    ])

    block = "block 0 0 0 1 1"
    expect_refusals("{header}{block}\n", [(block, "the block was given before")])
  })
}

test "a whole number has no point or exponent" {
  with_server(() => {
    expect_refusals(one_block_header, [
      ("block 0 0 0 1e0 1", "tonnes must be a whole number from 0 to 1000000"),
      ("block 0 0 0 1 1.0", "metal must be a whole number from 0 to 1000000"),
    ])
  })
}

test "a blank line, a call or a second header in an upload is refused" {
  with_server(() => {
    line = each("", "price 10", one_block_header.trim())
    expect_refusals(one_block_header, [(line, unknown_line)])
  })
}

test "a blank line or a line of an upload is refused among the calls" {
  with_server(() => {
    line = each("", "end", "block 0 0 0 1 1", one_block_header.trim())
    replies = "ready 1\n" + one_block_pit
    expect_refusals(one_block + "price 10\n", [(line, "expected price PRICE")], replies)
  })
}

test "walls may meet, but not overlap, even with the same spreads" {
  with_server(() => {
    upload = with_ore((3, 3, 4), [(0, 0, 0)], round_wall("0 1", "1") + round_wall("1 3", "1"))
    expect Client(upload).listen() == Heard {
      text: "error line 3: an earlier wall covers one of these benches\n",
      state: :closed,
    }

    expect send("b", upload.replace("wall 1 3", "wall 2 3")) == "ready 36\n"
  })
}

test "a bad wall is refused with its line, and the connection is closed" {
  with_server(() => {
    expect_refusals("model 3 3 4 spread 1 mining 1 milling 0\n", [
      ("wall 2 1 north 1 east 1 south 1 west 1", "the first bench can't be greater than the last"),
      (
        "wall 0 4 north 1 east 1 south 1 west 1",
        "the wall covers a bench that's outside the model",
      ),
      ("wall -1 3 north 1 east 1 south 1 west 1", "a bench must be a whole number from 0 to 249"),
      ("wall 0 3 north 0 east 1 south 1 west 1", bad_spread),
      ("wall 0 3 north 1 east 4.01 south 1 west 1", bad_spread),
      ("wall 0 3 north 1 east 1 south 1.005 west 1", bad_spread),
      ("wall 0 3 east 1 north 1 south 1 west 1", unknown_line),
      ("wall 0 3 north 1 east 1 south 1", unknown_line),
    ])
  })
}

test "a wall outside the upload is refused, after the calls before it are answered" {
  with_server(() => {
    wall = round_wall("0 1", "1")
    expect send_only(wall + section).starts_with("error line 1: expected model ")
    expect send_only(section + "price 30\n" + wall)
      == "ready 10\n{small_pit(10)}error line 10: expected price PRICE\n"
  })
}

test "a bad keep line is refused with its number, and the connection is closed" {
  with_server(() => {
    expect_refusals("model 3 2 1 spread 1 mining 1 milling 0\n", [
      ("keep 3 0", "the column is outside the model"),
      ("keep 0 2", "the column is outside the model"),
      ("keep -1 0", bad_coordinate),
      ("keep 0.5 0", bad_coordinate),
      ("keep 1", unknown_line),
      ("keep 1 1 0", unknown_line),
    ])
  })
}

test "a keep line outside the upload is refused, after the calls before it are answered" {
  with_server(() => {
    expect send_only("keep 1 0\n" + section).starts_with("error line 1: expected model ")
    expect send_only(section + "price 30\nkeep 1 0\n")
      == "ready 10\n{small_pit(10)}error line 10: expected price PRICE\n"
  })
}

test "a bad call closes the connection, after the calls before it are answered" {
  with_server(() => {
    bad_price = "a price must be from 0 to 100000, with at most two decimal places"
    cases: List<(Text, Text)> = [
      ("price -1", bad_price),
      ("price 1.005", bad_price),
      ("price 100000.01", bad_price),
      ("price", "expected price PRICE"),
    ]

    expect_refusals(section + "price 30\n", cases, "ready 10\n{small_pit(10)}", after: "price 20\n")
  })
}

test "a line may have 256 bytes before its ending, and no more" {
  with_server(() => {
    ending = each("\n", "\r\n")
    expect send_only(section + "price 30".pad_end(256) + ending + "price 20".pad_end(257) + ending)
      == "ready 10\n{small_pit(10)}error line 10: a line may have at most 256 bytes\n"
  })
}

test "any bad line is reported with its number, after the replies to the lines before it" (
  good_lines: GoodLines,
  junk: Text,
  padding: Padding,
  has_newline: Bool,
) {
  with_server(() => {
    lines = (section + "price 30\nprice 30\n").lines()
    var sent = lines[..good_lines].map(line => "{line}\n").join("")
    sent.add("?" + junk.replace("\n", " ") + " ".repeat(padding))
    if has_newline { sent.add("\nprice 20\n") }

    replies = if good_lines < 8 { "" } else { "ready 10\n" + small_pit(10).repeat(good_lines - 8) }
    heard = send_only(sent)
    expect heard.starts_with("{replies}error line {good_lines + 1}: ")
    expect heard.ends_with("\n") and heard.count("\n") == replies.count("\n") + 1
  })
}

test "a last call with no newline is refused, after the others are answered" {
  with_server(() => {
    expect send_only(section + "price 30\nprice 2")
      == "ready 10\n{small_pit(10)}error line 10: the input ended partway through a line\n"
  })
}

test "wherever its input is cut short, a client is told" {
  with_server(() => {
    whole = (section + "price 30\n").replace("\n", each("\n", "\r\n"))
    for size in 1..=whole.size {
      sent = whole[..size]
      lines = sent.count("\n")
      var expected = ""
      if lines >= 8 { expected.add("ready 10\n") }
      if lines == 9 { expected.add(small_pit(searched: 10)) }
      if not sent.ends_with("\n") {
        expected.add("error line {lines + 1}: the input ended partway through a line\n")
      } else if lines < 8 {
        expected.add("error line {lines + 1}: the input ended partway through the upload\n")
      }

      expect send_only(sent) == expected
    }
  })
}

test "a client that sends nothing, or speaks HTTP, gets no reply" {
  with_server(() => {
    expect send_only("") == ""
    expect send_only("POST / HTTP/1.1\r\n\r\n{section}") == ""
  })
}
