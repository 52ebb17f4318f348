// These tests run the real main on a simulated network and clock.
import decimal
import tasks
import unix
import server/scenarios { checkpoint, close, send_sigterm, wait, write_bytes }
import ./client { Client, Heard }
import ./send_queue { BytesRead, Tally, WithSendQueue }

const unknown_line =
  "expected block X Y BENCH TONNES METAL, wall FIRST LAST north N east E south S west W, "
    + "keep X Y, or end"

const header = "model 5 1 2 spread 1 mining 2 milling 8\n"

// A cross-section with one block of ore on the second bench, and a cheaper one beside it.
const section = header
  + "block 0 0 0 100 0\nblock 1 0 0 100 0\nblock 2 0 0 100 0\nblock 3 0 0 100 0\n"
  + "block 1 0 1 100 80\nblock 2 0 1 100 40\nend\n"

// The richer block and its cone break even at 20.00, and the other block then does at 30.00.
fn empty_pit(searched: Int) -> Text {
  "pit 20.00 tonnes 0 value 0.00 searched {searched}\n0 0 0 0 0\n"
}

fn small_pit(searched: Int) -> Text {
  "pit 30.00 tonnes 400 value 800.00 searched {searched}\n1 2 1 0 0\n"
}

fn large_pit(searched: Int) -> Text {
  "pit 30.01 tonnes 600 value 801.20 searched {searched}\n1 2 2 1 0\n"
}

const one_block = "model 1 1 1 spread 1 mining 1 milling 0\nblock 0 0 0 1 1\nend\n"
const one_block_pit = "pit 10.00 tonnes 1 value 9.00 searched 1\n1\n"

const host = "127.0.0.1"
const arguments: List<Text> = ["--listen", "{host}:{scenarios.port}"]

fn with_server(scene: fn()) { with_program(main, scene) }

// The real server has room for as many clients as fit in memory, and a scene's memory has no limit.
fn with_room_for_one(scene: fn()) { with_program(serve_one_client, scene) }

fn serve_one_client() -> u8 {
  _ = listener.serve(
    host,
    scenarios.port,
    listener.Options { ..talk.options, max_connections: 1 },
    _ => {},
    connection => talk.handle_connection(edit connection),
    talk.send_goodbye,
  )
  0
}

fn with_program(program: concurrent fn() -> u8, scene: fn()) {
  scenarios.run(program, settings: arguments.map(word => word[..]), scene)
}

// For a scene that sends the server other signals than SIGTERM.
fn with_process(scene: fn(scenarios.HostProcess)) {
  scenarios.run(main, autostart: false, () => {
    server = scenarios.start_command(arguments.join(" "))
    wait(1s)
    scene(server)
  })
}

// Sends text on the named connection, which stays open, and returns what arrives within a second.
fn send(connection: Str, text: Str) -> Text {
  write_bytes(connection, text, 1s).bytes().utf8_lossy()
}

// Sends the text and closes the sending side. Returns all that the server says before it closes.
fn send_only(text: Str) -> Text {
  caller = Client(text)
  caller.stop_sending()
  heard = caller.listen()
  expect heard.state == :closed
  heard.text
}

test "a model is accepted however its lines are split" with scenarios {
  with_server(() => {
    expect send("a", section[..50]) == ""
    expect send("a", section[50..].replace("\n", "\r\n")) == "ready 10\n"
  })
}

// Each case is a bad line and its error. The line is sent on a new connection, between `before` and
// `after`. The server has to give `replies` to the lines before it, report it, and close.
fn expect_refusals(before: Str, cases: [(Text, Text)], replies: Str = "", after: Str = "") {
  line_number = before.count("\n") + 1
  for (line, error) in cases {
    expect Client("{before}{line}\n{after}").listen()
      == Heard { text: "{replies}error line {line_number}: {error}\n", state: :closed }
  }
}

const bad_spread = "the spread must be from 0.01 to 4, with at most two decimal places"
const bad_coordinate = "a coordinate must be a whole number from 0 to 249"

test "a bad upload is refused with its line, and the connection is closed" with scenarios {
  with_server(() => {
    expect_refusals("", [
      ("end", "expected model WIDTH LENGTH BENCHES spread WIDTHS mining COST milling COST"),
      ("model 0 1 2 spread 1 mining 2 milling 8", "a side must be a whole number from 1 to 250"),
      ("model 250 250 5 spread 1 mining 2 milling 8", "a model may have at most 250000 blocks"),
      ("model 5 1 2 spread 0 mining 2 milling 8", bad_spread),
      (
        "model 5 1 2 spread 1 mining 2 milling 8.001",
        "a cost must be from 0 to 10000, with at most two decimal places",
      ),
    ])

    expect_refusals(header, [
      ("block 0 0 0 1", unknown_line),
      ("block -1 0 0 1 1", bad_coordinate),
      ("block 0 0 0 1.5 1", "tonnes must be a whole number from 0 to 1000000"),
      ("block 0 0 0 1 1000001", "metal must be a whole number from 0 to 1000000"),
      ("block 0 0 2 1 1", "the block is outside the model"),
      ("x".repeat(257), "a line may have at most 256 bytes"),
    ])

    block = "block 0 0 0 1 1"
    expect_refusals("{header}{block}\n", [(block, "the block was given before")])
  })
}

test "a call returns its pit, and a tie goes to the smaller one" with scenarios {
  with_server(() => {
    expect send("a", section) == "ready 10\n"
    expect send("a", "price 20\n") == empty_pit(searched: 10)
    expect send("a", "price 30.01\n") == large_pit(searched: 10)
    expect send("a", "price 30\n") == small_pit(searched: 6)
  })
}

test "an outline has a line for each row, and counts the air that it passes through"
    with scenarios {
  with_server(() => {
    upload = "model 4 3 2 spread 1 mining 1 milling 0\nblock 2 0 1 7 5\nend\n"
    expect send("a", upload + "price 2\n")
      == "ready 24\npit 2.00 tonnes 7 value 3.00 searched 24\n0 1 2 1\n0 0 1 0\n0 0 0 0\n"
  })
}

test "a pit may go down through all 250 benches" with scenarios {
  with_server(() => {
    expect send_only("model 1 1 250 spread 1 mining 0 milling 0\nblock 0 0 249 1 1\nend\nprice 1\n")
      == "ready 250\npit 1.00 tonnes 1 value 1.00 searched 250\n250\n"
  })
}

// Every block is a tonne that costs 1.00 to mine, and just those at `ore` have a unit of metal.
// The other lines go before the blocks and after them.
fn with_ore(size: (Int, Int, Int), ore: [(Int, Int, Int)], before: Str, after: Str = "") -> Text {
  (width, length, benches) = size
  var upload = "model {width} {length} {benches} spread 1 mining 1 milling 0\n{before}"
  for index in 0..width * length * benches {
    (x, y, bench) = (index % width, index / width % length, index / width / length)
    upload.add("block {x} {y} {bench} 1 {Int(ore.has((x, y, bench)))}\n")
  }

  upload + after + "end\n"
}

// The totals and the outline of the pit at one price, on one line.
fn pit_at(upload: Str, price: Str) -> Text {
  lines = send_only("{upload}price {price}\n").lines()
  ["pit", _, "tonnes", tonnes, "value", value, "searched", _] =
    lines[1].words().list() else panic("the reply isn't a pit")

  "{tonnes} t, {value}: " + lines[2..].join(" / ")
}

fn round_wall(benches: Str, spread: Str) -> Text {
  "wall {benches} north {spread} east {spread} south {spread} west {spread}\n"
}

test "the east and west walls differ, and a tie still goes to the smaller pit" with scenarios {
  with_server(() => {
    upload = with_ore((7, 1, 3), [(2, 0, 2)], "wall 0 2 north 1 east 2 south 1 west 0.5\n")
    expect pit_at(upload, "10") == "0 t, 0.00: 0 0 0 0 0 0 0"
    expect pit_at(upload, "10.01") == "10 t, 0.01: 0 1 3 2 2 1 1"
  })
}

test "walls differ by depth, in either order, and a bench that's left out has the model's spread"
    with scenarios {
  with_server(() => {
    (deep, shallow) = (round_wall("2 3", "0.5"), round_wall("0 0", "2"))
    (before, after) = each((deep, shallow), (shallow, deep))
    expect pit_at(with_ore((9, 1, 4), [(4, 0, 3)], before, after), "20")
      == "12 t, 8.00: 0 1 1 2 4 2 1 1 0"
  })
}

test "the wall on a block's own bench doesn't widen its cone" with scenarios {
  with_server(() => {
    upload = with_ore((9, 1, 4), [(4, 0, 3)], each(round_wall("3 3", "4"), ""))
    expect pit_at(upload, "20") == "16 t, 4.00: 0 1 2 3 4 3 2 1 0"
  })
}

test "a cone's outline is four quarters of ellipses" with scenarios {
  with_server(() => {
    upload = with_ore((5, 4, 2), [(1, 1, 1)], "wall 0 0 north 2 east 3 south 1 west 1\n")
    expect pit_at(upload, "20") == "11 t, 9.00: 0 1 0 0 0 / 1 2 1 1 1 / 0 1 1 1 0 / 0 1 0 0 0"
  })
}

test "a block that's exactly on an ellipse's edge is dug" with scenarios {
  with_server(() => {
    (east, expected) = each(
      ("2.5", "14 t, 6.00: 3 2 2 1 1 1 / 1 1 1 1 0 0"),
      ("2.49", "12 t, 8.00: 3 2 2 1 1 0 / 1 1 1 0 0 0"),
    )

    walls = "wall 0 0 north 1 east 2.5 south 0.01 west 0.01\n"
      + "wall 1 1 north 0.25 east {east} south 0.01 west 0.01\n"
    expect pit_at(with_ore((6, 2, 3), [(0, 0, 2)], walls), "20") == expected
  })
}

test "a dug block's cone is dug, even beyond the cone of the block that needed it" with scenarios {
  with_server(() => {
    walls = "wall 0 0 north 3 east 0.01 south 0.01 west 0.01\n"
      + "wall 1 1 north 0.01 east 3 south 0.01 west 0.01\n"
    expect pit_at(with_ore((4, 4, 3), [(0, 0, 2)], walls), "30")
      == "21 t, 9.00: 3 2 2 2 / 1 1 1 1 / 1 1 1 1 / 1 1 1 1"
  })
}

test "walls may meet, but not overlap, even with the same spreads" with scenarios {
  with_server(() => {
    upload = with_ore((3, 3, 4), [(0, 0, 0)], round_wall("0 1", "1") + round_wall("1 3", "1"))
    expect Client(upload).listen() == Heard {
      text: "error line 3: an earlier wall covers one of these benches\n",
      state: :closed,
    }

    expect send("b", upload.replace("wall 1 3", "wall 2 3")) == "ready 36\n"
  })
}

test "a bad wall is refused with its line, and the connection is closed" with scenarios {
  with_server(() => {
    expect_refusals("model 3 3 4 spread 1 mining 1 milling 0\n", [
      ("wall 2 1 north 1 east 1 south 1 west 1", "the first bench can't be greater than the last"),
      (
        "wall 0 4 north 1 east 1 south 1 west 1",
        "the wall covers a bench that's outside the model",
      ),
      ("wall -1 3 north 1 east 1 south 1 west 1", "a bench must be a whole number from 0 to 249"),
      ("wall 0 3 north 0 east 1 south 1 west 1", bad_spread),
      ("wall 0 3 north 1 east 4.01 south 1 west 1", bad_spread),
      ("wall 0 3 north 1 east 1 south 1.005 west 1", bad_spread),
      ("wall 0 3 east 1 north 1 south 1 west 1", unknown_line),
      ("wall 0 3 north 1 east 1 south 1", unknown_line),
    ])
  })
}

test "a wall outside the upload is refused, after the calls before it are answered" with scenarios {
  with_server(() => {
    wall = round_wall("0 1", "1")
    expect send_only(wall + section).starts_with("error line 1: expected model ")
    expect send_only(section + "price 30\n" + wall)
      == "ready 10\n{small_pit(10)}error line 10: expected price PRICE\n"
  })
}

test "ore at the surface is dug right up to a kept column" with scenarios {
  with_server(() => {
    upload = with_ore((5, 1, 1), [(1, 0, 0), (2, 0, 0), (3, 0, 0)], "keep 2 0\n")
    expect send_only(upload) == "ready 5\n"
    expect pit_at(upload, "10") == "2 t, 18.00: 0 1 0 1 0"
    expect pit_at(upload.replace("keep 2 0\n", ""), "10") == "3 t, 27.00: 0 1 1 1 0"
  })
}

test "buried ore is kept, whether that's asked before its block or after" with scenarios {
  with_server(() => {
    (before, after) = each(("keep 5 0\n", ""), ("", "keep 5 0\n"))
    upload = with_ore((7, 1, 2), [(1, 0, 1), (5, 0, 1)], before, after)
    expect pit_at(upload, "10") == "4 t, 6.00: 1 2 1 0 0 0 0"
    expect pit_at(upload, "4") == "0 t, 0.00: 0 0 0 0 0 0 0"
  })
}

test "a column is kept by its X and Y, may be kept again, and all may be kept" with scenarios {
  with_server(() => {
    ore = List.filled_by(6, index => (index % 3, index / 3, 0))
    expect pit_at(with_ore((3, 2, 1), ore, "keep 2 0\nkeep 0 1\nkeep 2 0\n"), "10")
      == "4 t, 36.00: 1 1 0 / 0 1 1"

    keep_all = ore.map(((x, y, _)) => "keep {x} {y}\n").join("")
    expect pit_at(with_ore((3, 2, 1), ore, keep_all), "10") == "0 t, 0.00: 0 0 0 / 0 0 0"
  })
}

test "kept rock stays however rich it is, even if it has no tonnes" with scenarios {
  with_server(() => {
    upload = "model 3 1 1 spread 1 mining 1 milling 0\n"
      + "block 0 0 0 1 1000000\nblock 1 0 0 1 1000000\nblock 2 0 0 0 1000000\n"
      + "keep 0 0\nkeep 2 0\nend\n"
    expect pit_at(upload, "100000") == "1 t, 99999999999.00: 0 1 0"
  })
}

test "the air in a kept column is dug as usual, down to its first rock" with scenarios {
  with_server(() => {
    blocks = "block 1 0 0 1 0\nblock 2 0 0 1 0\nblock 1 0 1 1 1\nblock 2 0 1 1 0\n"
    west = each("", "keep 0 0\n", "keep 0 0\nblock 0 0 0 0 0\n", "keep 0 0\nblock 0 0 1 1 1\n")
    expect pit_at("model 3 1 2 spread 1 mining 1 milling 0\n{blocks}{west}end\n", "10")
      == "3 t, 7.00: 1 2 1"
  })
}

test "the wall slopes away from a kept column, and ore under that slope stays" with scenarios {
  with_server(() => {
    expect pit_at(with_ore((3, 1, 2), [(1, 0, 1)], "keep 0 0\n"), "100000") == "0 t, 0.00: 0 0 0"
    expect pit_at(with_ore((4, 1, 2), [(1, 0, 1), (2, 0, 1)], "keep 0 0\n"), "10")
      == "4 t, 6.00: 0 1 2 1"

    // A steeper wall gets closer.
    (before, after) =
      each(("keep 0 0\n", round_wall("0 0", "0.5")), (round_wall("0 0", "0.5"), "keep 0 0\n"))
    expect pit_at(with_ore((3, 1, 2), [(1, 0, 1)], before, after), "10") == "2 t, 8.00: 0 2 0"
  })
}

test "ore stays if a block in its cone needs kept rock, even from beyond that cone" with scenarios {
  with_server(() => {
    walls = "wall 0 0 north 3 east 0.01 south 0.01 west 0.01\n"
      + "wall 1 1 north 0.01 east 3 south 0.01 west 0.01\n"
    expect pit_at(with_ore((4, 4, 3), [(0, 0, 2)], walls, "keep 3 3\n"), "100000")
      == "0 t, 0.00: 0 0 0 0 / 0 0 0 0 / 0 0 0 0 / 0 0 0 0"
  })
}

test "a bad keep line is refused with its number, and the connection is closed" with scenarios {
  with_server(() => {
    expect_refusals("model 3 2 1 spread 1 mining 1 milling 0\n", [
      ("keep 3 0", "the column is outside the model"),
      ("keep 0 2", "the column is outside the model"),
      ("keep -1 0", bad_coordinate),
      ("keep 0.5 0", bad_coordinate),
      ("keep 1", unknown_line),
      ("keep 1 1 0", unknown_line),
    ])
  })
}

test "a keep line outside the upload is refused, after the calls before it are answered"
    with scenarios {
  with_server(() => {
    expect send_only("keep 1 0\n" + section).starts_with("error line 1: expected model ")
    expect send_only(section + "price 30\nkeep 1 0\n")
      == "ready 10\n{small_pit(10)}error line 10: expected price PRICE\n"
  })
}

test "a bad call closes the connection, after the calls before it are answered" with scenarios {
  with_server(() => {
    bad_price = "a price must be from 0 to 100000, with at most two decimal places"
    cases: List<(Text, Text)> = [
      ("price -1", bad_price),
      ("price 1.005", bad_price),
      ("price 100000.01", bad_price),
      ("price", "expected price PRICE"),
    ]

    expect_refusals(section + "price 30\n", cases, "ready 10\n{small_pit(10)}", after: "price 20\n")
  })
}

test "calls that are opened together are answered as they finish" with scenarios {
  with_server(() => {
    replies = send("a", section + "price 20\nprice 25\nprice 30\nprice 30.01\nprice 40\nprice 50\n")
    expect replies.lines().filter(line => line.starts_with("pit")) == [
      "pit 30.01 tonnes 600 value 801.20 searched 10",
      "pit 25.00 tonnes 400 value 400.00 searched 10",
      "pit 50.00 tonnes 600 value 3200.00 searched 10",
      "pit 20.00 tonnes 0 value 0.00 searched 10",
      "pit 30.00 tonnes 400 value 800.00 searched 2",
      "pit 40.00 tonnes 600 value 2000.00 searched 0",
    ]
  })
}

// With `only: []` there are no faults, and just the order of the server's tasks changes.
test "clients that call at once each get the pit of their own model" with scenarios {
  with_server(() => {
    replies = simulate(
      only: [],
      () => tasks.map_index(
        3,
        i => send(
          "client-{i}",
          "model 1 1 1 spread 1 mining 0 milling 0\nblock 0 0 0 1 {i + 1}\nend\nprice 1\n",
        ),
      ),
    )

    for i, reply in replies {
      expect reply == "ready 1\npit 1.00 tonnes 1 value {i + 1}.00 searched 1\n1\n"
    }
  })
}

test "half a line doesn't hold up the calls before it" with scenarios {
  with_server(() => {
    expect send("a", section + "price 30.01\nprice 3") == "ready 10\n" + large_pit(searched: 10)
    expect send("a", "0\n") == small_pit(searched: 6)
  })
}

type Cents = Int where 1990 <= it <= 3010
type SomePrices = List<Cents> where it.size <= 20
type PieceSize = Int where 1 <= it <= 100

// The section's best pit, worked out by hand, without the number of blocks that were searched.
fn section_pit(cents: Cents) -> (Text, Text) {
  (tonnes, value, depths) = match cents {
    1990..=2000 => (0, 0, "0 0 0 0 0")
    2001..=3000 => (400, 80 * cents - 160_000, "1 2 1 0 0")
    else => (600, 120 * cents - 280_000, "1 2 2 1 0")
  }

  ("pit {decimal.text(cents, 2)} tonnes {tonnes} value {decimal.text(value, 2)}", depths)
}

test "however its calls are split, a client gets the right answer to each, once" (
  prices: SomePrices,
  piece_size: PieceSize,
  has_crlf: Bool,
) with scenarios {
  with_server(() => {
    ending = if has_crlf { "\r\n" } else { "\n" }
    calls = prices.map(cents => "price {decimal.text(cents, 2)}{ending}").join("")
    caller = Client("")
    for piece in (section + calls).bytes.chunks(piece_size) {
      caller.send(piece.utf8_lossy())
      wait(1ms)
    }

    caller.stop_sending()
    heard = caller.listen()
    lines = heard.text.lines()
    expect lines[0] == "ready 10" and heard.state == :closed
    expect lines[1..].chunks(2)
        .map(reply => (copy reply[0].cut_text(" searched").0, copy reply[1]))
        .sorted()
      == prices.map(cents => section_pit(cents)).sorted()
  })
}

test "a line may have 256 bytes before its ending, and no more" with scenarios {
  with_server(() => {
    ending = each("\n", "\r\n")
    expect send_only(section + "price 30".pad_end(256) + ending + "price 20".pad_end(257) + ending)
      == "ready 10\n{small_pit(10)}error line 10: a line may have at most 256 bytes\n"
  })
}

type GoodLines = Int where 0 <= it <= 10
type Padding = Int where 0 <= it <= 1000

test "any bad line is reported with its number, after the replies to the lines before it" (
  good_lines: GoodLines,
  junk: Text,
  padding: Padding,
  has_newline: Bool,
) with scenarios {
  with_server(() => {
    lines = (section + "price 30\nprice 30\n").lines()
    var sent = lines[..good_lines].map(line => "{line}\n").join("")
    sent.add("?" + junk.replace("\n", " ") + " ".repeat(padding))
    if has_newline { sent.add("\nprice 20\n") }

    replies = if good_lines < 8 { "" } else { "ready 10\n" + small_pit(10).repeat(good_lines - 8) }
    heard = send_only(sent)
    expect heard.starts_with("{replies}error line {good_lines + 1}: ")
    expect heard.ends_with("\n") and heard.count("\n") == replies.count("\n") + 1
  })
}

test "each repeat of a price gets a whole answer, and the call after the 500th is refused"
    with scenarios {
  with_server(() => {
    caller = Client(one_block + "price 10\n".repeat(501))
    if each(false, true) { caller.stop_sending() }
    heard = caller.listen()
    expect heard.state == :closed
    expect heard.text.replace("searched 0", "searched 1")  // A repeat may give either.
      == "ready 1\n"
        + one_block_pit.repeat(500)
        + "error line 504: a connection may open at most 500 calls\n"
  })
}

test "a last call with no newline is refused, after the others are answered" with scenarios {
  with_server(() => {
    expect send_only(section + "price 30\nprice 2")
      == "ready 10\n{small_pit(10)}error line 10: the input ended partway through a line\n"
  })
}

test "wherever its input is cut short, a client is told" with scenarios {
  with_server(() => {
    whole = (section + "price 30\n").replace("\n", each("\n", "\r\n"))
    for size in 1..=whole.size {
      sent = whole[..size]
      lines = sent.count("\n")
      var expected = ""
      if lines >= 8 { expected.add("ready 10\n") }
      if lines == 9 { expected.add(small_pit(searched: 10)) }
      if not sent.ends_with("\n") {
        expected.add("error line {lines + 1}: the input ended partway through a line\n")
      } else if lines < 8 {
        expected.add("error line {lines + 1}: the input ended partway through the upload\n")
      }

      expect send_only(sent) == expected
    }
  })
}

test "a client that sends nothing, or speaks HTTP, gets no reply" with scenarios {
  with_server(() => {
    expect send_only("") == ""
    expect send_only("POST / HTTP/1.1\r\n\r\n{section}") == ""
  })
}

test "a client that leaves partway doesn't disturb the next" with scenarios {
  with_server(() => {
    _ = write_bytes("a", section + "price 30\n".repeat(100), 0s)
    close("a")
    expect send("b", section[..60]) == ""
    close("b")
    expect send("c", section + "price 30\n") == "ready 10\n" + small_pit(searched: 10)
  })
}

test "a model is kept through ten minutes of silence, and no longer" with scenarios {
  with_server(() => {
    expect send("a", section + "price 20\n") == "ready 10\n" + empty_pit(searched: 10)
    wait(590s)
    expect send("a", "price 30\n") == small_pit(searched: 10)
    wait(610s)
    expect send("a", "") == idle_goodbye
  })
}

test "a shutdown doesn't wait for an idle client" with scenarios {
  with_server(() => {
    expect send("a", section) == "ready 10\n"
    since = checkpoint()
    send_sigterm()
    expect since.exit_codes() == [0]
    expect checkpoint().at - since.at < 1000
    expect send("a", "") == stopping_goodbye
  })
}

const idle_goodbye = "error the connection was idle for too long\n"
const stopping_goodbye = "error the server is stopping\n"

// Each stops partway through a line or an upload, and is paired with the replies that it has
// earned.
fn unfinished_input() -> (Text, Text) {
  each(
    ("model 5 1", ""),
    (header, ""),
    (header + "block 0 0", ""),
    (header + "block 0 0 0 100 0\n", ""),
    (section + "price 3", "ready 10\n"),
    (section + "price 30\nprice 3", "ready 10\n" + small_pit(searched: 10)),
  )
}

test "silence partway through a line or an upload is allowed for 30 s" with scenarios {
  with_server(() => {
    (sent, replies) = unfinished_input()
    caller = Client(sent)
    wait(28s)
    expect caller.listen() == Heard { text: replies, state: :open }
    wait(1s)
    expect caller.listen() == Heard { text: idle_goodbye, state: :closed }
  })
}

test "a client has ten minutes to begin its upload" with scenarios {
  with_server(() => {
    caller = Client("")
    wait(598s)
    expect caller.listen() == Heard { text: "", state: :open }
    wait(1s)
    expect caller.listen() == Heard { text: idle_goodbye, state: :closed }
  })
}

test "an upload may take any time, if it's never silent for 30 s" with scenarios {
  with_server(() => {
    caller = Client("")
    for piece in (section + "price 30\n").bytes.chunks(6) {
      caller.send(piece.utf8_lossy())
      wait(29s)
    }

    expect caller.listen() == Heard { text: "ready 10\n" + small_pit(searched: 10), state: :open }
  })
}

// It's all air, and each of its answers takes about 2 KB.
const wide_model = "model 250 4 1 spread 1 mining 1 milling 1\nend\n"

// Work takes no time in a scene, so calls only stay open while their client is slow to read. The
// server waits once 64 KB are unread.
const many_calls =
  wide_model + List.filled_by(100, cents => "price 1.{cents.zero_pad(2)}\n").join("")

test "a client that's waiting for an answer isn't idle" with scenarios {
  with_server(() => {
    caller = Client(many_calls)
    var text = ""
    for _ in 0..30 {
      wait(25s)
      text.add(caller.listen(max_bytes: 4000).text)
    }

    rest = caller.listen()
    expect (text + rest.text).count("pit 1.") == 100
    expect rest.state == :open

    // Its ten minutes begin at the last answer.
    wait(590s)
    expect caller.listen() == Heard { text: "", state: :open }
    wait(15s)
    expect caller.listen() == Heard { text: idle_goodbye, state: :closed }
  })
}

test "a client that stalls partway through a line still gets its open calls' answers"
    with scenarios {
  with_server(() => {
    caller = Client(many_calls + "price 2")
    wait(45s)
    heard = caller.listen()
    expect heard.text.count("pit") == 100
    expect heard.text.ends_with(" 0\n" + idle_goodbye)
    expect heard.state == :closed
  })
}

test "a call that's made while others are open is answered, and one that's cut short isn't"
    with scenarios {
  with_server(() => {
    caller = Client(many_calls)
    wait(1s)
    caller.send("price 2\nprice 3")
    caller.stop_sending()
    heard = caller.listen()
    expect ["pit", "pit 1.", "pit 2.00"].map(start => heard.text.count(start)) == [101, 100, 1]
    expect heard.text.ends_with(" 0\nerror line 104: the input ended partway through a line\n")
    expect heard.state == :closed
  })
}

fn rising_prices(count: Size) -> Text { List.filled_by(count, i => "price {i + 1}\n").join("") }

// Each of these has an answer of 125 KB.
const large_calls = "model 250 250 1 spread 1 mining 1 milling 0\nend\n" + rising_prices(40)

// The prices, from the lowest, of replies that each have to be a whole empty pit, 250 blocks wide.
fn empty_pit_prices(replies: Str, length: Size) -> List<Int> {
  row = List.filled(250, "0").join(" ")
  prices = replies.lines().chunks(1 + length).map(reply => {
    ["pit", price, "tonnes", "0", "value", "0.00", "searched", _] =
      reply[0].words().list() else panic("a reply isn't an empty pit")

    expect reply.count(line => line == row) == length
    price.trim_suffix(".00").to_int() else panic("a price isn't whole")
  })

  prices.sorted()
}

fn one_to(last: Size) -> List<Int> { List.filled_by(last, i => i + 1) }

test "a client that pauses, or reads slowly, keeps its answers and its model" with scenarios {
  set_time_limit(120s)
  with_server(() => {
    caller = Client(large_calls)
    (pauses, pause) = each((1, 75s), (1, 9m), (150, 1s))
    var text = ""
    for _ in 0..pauses {
      wait(pause)
      text.add(caller.listen(max_bytes: 1000).text)
    }

    rest = caller.listen()
    expect rest.state == :open
    caller.send("price 41\n")
    text.add(rest.text + caller.listen().text)
    expect empty_pit_prices(text.trim_prefix("ready 62500\n"), length: 250) == one_to(41)
  })
}

type CallCount = Int where 1 <= it <= 60
type PauseSeconds = Int where 0 <= it < 600
type Pauses = List<PauseSeconds> where it.size <= 4

// What a client does after its calls.
type Ending = stays | stops_sending | sends_bad_line | stalls_in_a_line

// Its answers take from 2 KB to 120 KB, so a pause finds the server writing, or done with that.
test "however its input ends, a client loses nothing by pauses of under ten minutes" (
  count: CallCount,
  pauses: Pauses,
  ending: Ending,
) with scenarios {
  set_time_limit(120s)
  with BytesRead = Tally {}, Net = WithSendQueue {} {
    with_server(() => {
      caller = Client(wide_model + rising_prices(count))
      (last_sent, last_heard) = match ending {
        :stays | :stops_sending => ("", "")
        :sends_bad_line => ("?\n", "error line {count + 3}: expected price PRICE\n")
        :stalls_in_a_line => ("price 1", idle_goodbye)
      }

      caller.send(last_sent)
      if ending is :stops_sending { caller.stop_sending() }

      var text = ""
      for seconds in pauses {
        wait(1s * seconds)

        // Once all its answers could have reached it, another pause would count as idle time.
        if 2000 * count - text.size <= 20_000 + send_queue.client_room { break }
        text.add(caller.listen(max_bytes: 20_000).text)
      }

      if ending is :stays { caller.send("price {count + 1}\n") }
      text.add(caller.listen().text)
      wait(31s)
      rest = caller.listen()
      text.add(rest.text)
      expect rest.state == if ending is :stays { :open } else { :closed }
      expect text.ends_with(last_heard)
      expect empty_pit_prices(text.trim_prefix("ready 1000\n").trim_suffix(last_heard), length: 4)
        == one_to(count + Int(ending is :stays))
    })
  }
}

test "a client isn't idle while its last answers are queued, but can't hold them up for ever"
    with scenarios {
  with BytesRead = Tally {}, Net = WithSendQueue {} {
    with_server(() => {
      caller = Client(wide_model + rising_prices(20))
      wait(9m)
      first = caller.listen(max_bytes: 10_000)
      (pause, state) = each((598s, client.State.open), (602s, client.State.reset))
      wait(pause)
      rest = caller.listen()
      expect rest.state == state
      if state is :open {
        expect (first.text + rest.text).count("pit") == 20
        wait(590s)
        expect caller.listen() == Heard { text: "", state: :open }
        wait(15s)
        expect caller.listen() == Heard { text: idle_goodbye, state: :closed }
      }
    })
  }
}

test "a goodbye waits for a client whose answers have left it no room" with scenarios {
  with BytesRead = Tally {}, Net = WithSendQueue {} {
    with_server(() => {
      // The replies to these fall just short of `client_room`.
      caller = Client(wide_model + "price 1\nprice 2\nprice 3")
      _ = caller.listen(max_bytes: 10)
      wait(5m)
      heard = caller.listen()
      expect heard.text.count("pit") == 2 and heard.text.ends_with(idle_goodbye)
      expect heard.state == :closed
    })
  }
}

test "a shutdown doesn't wait out a client's pause" with scenarios {
  with_server(() => {
    caller = Client(large_calls)
    wait(5m)
    since = checkpoint()
    send_sigterm()
    expect checkpoint().at - since.at <= 4000
    expect since.exit_codes() == [0]
    expect caller.listen().state == :reset
  })
}

test "a shutdown lets open calls finish for three seconds" with scenarios {
  with_server(() => {
    caller = Client(many_calls)
    is_sending = each(true, false)
    if not is_sending { caller.stop_sending() }
    wait(1s)
    since = checkpoint()
    (_, heard) = tasks.all(
      () => send_sigterm(),
      () => {
        wait(3s)
        caller.listen()
      },
    )

    expect heard.text.count("pit 1.") == 100
    expect heard.text.ends_with(if is_sending { " 0\n" + stopping_goodbye } else { " 0\n" })
    expect heard.state == :closed
    expect since.exit_codes() == [0]
  })
}

test "a shutdown resets a connection whose calls are still open after that" with scenarios {
  with_server(() => {
    caller = Client(many_calls)
    if each(true, false) { caller.stop_sending() }
    wait(1s)
    since = checkpoint()
    send_sigterm()
    expect 3000 <= checkpoint().at - since.at <= 4000
    expect since.exit_codes() == [0]
    expect caller.listen().state == :reset
  })
}

test "a shutdown partway through a line or an upload is reported" with scenarios {
  with_server(() => {
    (sent, replies) = unfinished_input()
    caller = Client(sent)
    expect caller.listen() == Heard { text: replies, state: :open }
    send_sigterm()
    expect caller.listen() == Heard { text: stopping_goodbye, state: :closed }
  })
}

test "the server carries on after SIGHUP" with scenarios {
  with_process(server => {
    expect send("a", one_block) == "ready 1\n"
    server.signal(:hup)
    server.signal(:hup)
    expect send("a", "price 10\n") == one_block_pit
    expect send("b", one_block + "price 10\n") == "ready 1\n" + one_block_pit
  })
}

fn any_signal() -> unix.SignalKind { each(:hup, :term, :int) }

// These come close together, since a Ctrl-C later in a shutdown kills the server outright.
test "signals cut no calls off unseen, and only SIGTERM and Ctrl-C stop the server" with scenarios {
  set_time_limit(120s)
  with_process(server => {
    caller = Client(many_calls)
    caller.stop_sending()
    signals = [any_signal(), any_signal()]
    for signal in signals {
      wait(100ms)
      server.signal(signal)
    }

    is_stopping = signals != [:hup, :hup]
    is_late = each(false, true)
    if is_late { wait(5s) }
    heard = caller.listen()
    if is_stopping and is_late {
      expect heard.state == :reset
    } else {
      expect heard.state == :closed and heard.text.count("pit") == 100
    }

    expect server.wait_for_exit(5s) == if is_stopping { some(0) } else { none }
  })
}

const turned_away = Heard { text: "error the server is full\n", state: :closed }

test "a full server turns a new client away, and keeps the one that it has" with scenarios {
  with_room_for_one(() => {
    expect send("a", section) == "ready 10\n"
    wait(1m)
    expect Client(section).listen() == turned_away
    expect send("a", "price 30\n") == small_pit(searched: 10)
  })
}

test "a full server gives away the place of a client that's sent no line in 5 s" with scenarios {
  with_room_for_one(() => {
    silent = Client("")
    wait(4s)
    expect Client(section).listen() == turned_away
    wait(2s)
    expect Client(section).listen() == Heard { text: "ready 10\n", state: :open }
    expect silent.listen() == turned_away
  })
}

test "a client that reads none of its answers for ten minutes is reset, and loses its place"
    with scenarios {
  with_room_for_one(() => {
    stuck = Client(large_calls)
    wait(599s)
    expect Client(section).listen() == turned_away
    wait(2s)
    expect Client(section).listen() == Heard { text: "ready 10\n", state: :open }
    expect stuck.listen().state == :reset
  })
}
