// Calls that are open together, and input that arrives in pieces.
import decimal
import tasks
import server/scenarios { close, wait, write_bytes }
import /src/main { with_server }
import ./helpers/client { Client, send }
import ./helpers/samples { large_pit, many_calls, one_block, one_block_pit, section, small_pit }

with scenarios

type Cents = Int where 1990 <= it <= 3010
type SomePrices = List<Cents> where it.size <= 20
type PieceSize = Int where 1 <= it <= 100

// The section's best pit, worked out by hand, without the number of blocks that were searched.
fn section_pit(cents: Cents) -> (Text, Text) {
  (tonnes, value, depths) = match cents {
    1990..=2000 => (0, 0, "0 0 0 0 0")
    2001..=3000 => (400, 80 * cents - 160_000, "1 2 1 0 0")
    else => (600, 120 * cents - 280_000, "1 2 2 1 0")
  }

  ("pit {decimal.text(cents, 2)} tonnes {tonnes} value {decimal.text(value, 2)}", depths)
}

test "a model is accepted however its lines are split" {
  with_server(() => {
    expect send("a", section[..50]) == ""
    expect send("a", section[50..].replace("\n", "\r\n")) == "ready 10\n"
  })
}

test "calls that are opened together are answered as they finish" {
  with_server(() => {
    replies = send("a", section + "price 20\nprice 25\nprice 30\nprice 30.01\nprice 40\nprice 50\n")
    expect replies.lines().filter(line => line.starts_with("pit")) == [
      "pit 30.01 tonnes 600 value 801.20 searched 10",
      "pit 25.00 tonnes 400 value 400.00 searched 10",
      "pit 50.00 tonnes 600 value 3200.00 searched 10",
      "pit 20.00 tonnes 0 value 0.00 searched 10",
      "pit 30.00 tonnes 400 value 800.00 searched 2",
      "pit 40.00 tonnes 600 value 2000.00 searched 0",
    ]
  })
}

// With `only: []` there are no faults, and just the order of the server's tasks changes.
test "clients that call at once each get the pit of their own model" {
  with_server(() => {
    replies = simulate(
      only: [],
      () => tasks.map_index(
        3,
        i => send(
          "client-{i}",
          "model 1 1 1 spread 1 mining 0 milling 0\nblock 0 0 0 1 {i + 1}\nend\nprice 1\n",
        ),
      ),
    )

    for i, reply in replies {
      expect reply == "ready 1\npit 1.00 tonnes 1 value {i + 1}.00 searched 1\n1\n"
    }
  })
}

test "half a line doesn't hold up the calls before it" {
  with_server(() => {
    expect send("a", section + "price 30.01\nprice 3") == "ready 10\n" + large_pit(searched: 10)
    expect send("a", "0\n") == small_pit(searched: 6)
  })
}

test "however its calls are split, a client gets the right answer to each, once" (
  prices: SomePrices,
  piece_size: PieceSize,
  has_crlf: Bool,
) {
  with_server(() => {
    ending = if has_crlf { "\r\n" } else { "\n" }
    calls = prices.map(cents => "price {decimal.text(cents, 2)}{ending}").join("")
    caller = Client("")
    for piece in (section + calls).bytes.chunks(piece_size) {
      caller.send(piece.utf8_lossy())
      wait(1ms)
    }

    caller.stop_sending()
    heard = caller.listen()
    lines = heard.text.lines()
    expect lines[0] == "ready 10" and heard.state == :closed
    expect lines[1..].chunks(2)
        .map(reply => (copy reply[0].cut_text(" searched").0, copy reply[1]))
        .sorted()
      == prices.map(cents => section_pit(cents)).sorted()
  })
}

test "a call that's made while others are open is answered, and one that's cut short isn't" {
  with_server(() => {
    caller = Client(many_calls)
    wait(1s)
    caller.send("price 2\nprice 3")
    caller.stop_sending()
    heard = caller.listen()
    expect ["pit", "pit 1.", "pit 2.00"].map(start => heard.text.count(start)) == [101, 100, 1]
    expect heard.text.ends_with(" 0\nerror line 104: the input ended partway through a line\n")
    expect heard.state == :closed
  })
}

test "each repeat of a price gets a whole answer, and the call after the 500th is refused" {
  with_server(() => {
    caller = Client(one_block + "price 10\n".repeat(501))
    if each(false, true) { caller.stop_sending() }
    heard = caller.listen()
    expect heard.state == :closed
    expect heard.text.replace("searched 0", "searched 1")  // A repeat may give either.
      == "ready 1\n"
        + one_block_pit.repeat(500)
        + "error line 504: a connection may open at most 500 calls\n"
  })
}

test "calls at one price are answered together, however it's spelled" {
  with_server(() => {
    heard = send("a", one_block + "price 10\nprice 20\nprice 10.00\nprice 1e1\n")
    (at_10, at_20) = (one_block_pit.repeat(3), "pit 20.00 tonnes 1 value 19.00 searched 1\n1\n")
    expect ["ready 1\n{at_10}{at_20}", "ready 1\n{at_20}{at_10}"].has(heard)
  })
}

test "a client that leaves partway doesn't disturb the next" {
  with_server(() => {
    _ = write_bytes("a", section + "price 30\n".repeat(100), 0s)
    close("a")
    expect send("b", section[..60]) == ""
    close("b")
    expect send("c", section + "price 30\n") == "ready 10\n" + small_pit(searched: 10)
  })
}
