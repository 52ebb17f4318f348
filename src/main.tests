// These tests run the real main on a simulated network and clock.
import server/scenarios { write_bytes }

const header = "model 5 1 2 spread 1 mining 2 milling 8\n"

// A cross-section with one block of ore on the second bench, and a cheaper one beside it.
const section = header
  + "block 0 0 0 100 0\nblock 1 0 0 100 0\nblock 2 0 0 100 0\nblock 3 0 0 100 0\n"
  + "block 1 0 1 100 80\nblock 2 0 1 100 40\nend\n"

// The richer block and its cone break even at 20.00, and the other block then does at 30.00.
const empty_pit = "pit 20.00 tonnes 0 value 0.00\n0 0 0 0 0\n"
const small_pit = "pit 30.00 tonnes 400 value 800.00\n1 2 1 0 0\n"
const large_pit = "pit 30.01 tonnes 600 value 801.20\n1 2 2 1 0\n"

fn with_server(scenario: fn()) {
  scenarios.run(main, settings: ["--listen", "127.0.0.1:8090"], scenario)
}

// Sends text on the named connection, which stays open, and returns what arrives within a second.
fn send(connection: Str, text: Str) -> Text {
  write_bytes(connection, text, 1s).bytes().utf8_lossy()
}

test "a model is accepted however its lines are split" with scenarios {
  with_server(() => {
    expect send("a", section[..50]) == ""
    expect send("a", section[50..].replace("\n", "\r\n")) == "ready 10\n"
  })
}

test "a bad upload is refused with its line, and the connection is closed" with scenarios {
  with_server(() => {
    for i, (lines, error) in [
      (
        "end\n",
        "line 1: expected model WIDTH LENGTH BENCHES spread WIDTHS mining COST milling COST",
      ),
      (header.replace("5", "0"), "line 1: a side must be a whole number from 1 to 250"),
      (header.replace("5 1 2", "250 250 5"), "line 1: a model may have at most 250000 blocks"),
      (
        header.replace("spread 1", "spread 0"),
        "line 1: the spread must be from 0.01 to 4, with at most two decimal places",
      ),
      (
        header.replace("8", "8.001"),
        "line 1: a cost must be from 0 to 10000, with at most two decimal places",
      ),
      (header + "block 0 0 0 1\n", "line 2: expected block X Y BENCH TONNES METAL, or end"),
      (header + "block -1 0 0 1 1\n", "line 2: a coordinate must be a whole number from 0 to 249"),
      (header + "block 0 0 0 1.5 1\n", "line 2: tonnes must be a whole number from 0 to 1000000"),
      (
        header + "block 0 0 0 1 1000001\n",
        "line 2: metal must be a whole number from 0 to 1000000",
      ),
      (header + "block 0 0 2 1 1\n", "line 2: the block is outside the model"),
      (header + "block 0 0 0 1 1\nblock 0 0 0 1 1\n", "line 3: the block was given before"),
      (header + "x".repeat(257) + "\n", "a line may have at most 256 bytes"),
    ] {
      reply = write_bytes("client-{i}", lines, 1s)
      expect reply.bytes().utf8_lossy() == "error {error}\n"
      expect reply.is_closed()
    }
  })
}

test "a call returns its pit, and a tie goes to the smaller one" with scenarios {
  with_server(() => {
    expect send("a", section) == "ready 10\n"
    expect send("a", "price 20\n") == empty_pit
    expect send("a", "price 30.01\n") == large_pit
    expect send("a", "price 30\n") == small_pit
  })
}

test "an outline has a line for each row, and counts the air that it passes through"
    with scenarios {
  with_server(() => {
    upload = "model 4 3 2 spread 1 mining 1 milling 0\nblock 2 0 1 7 5\nend\n"
    expect send("a", upload + "price 2\n")
      == "ready 24\npit 2.00 tonnes 7 value 3.00\n0 1 2 1\n0 0 1 0\n0 0 0 0\n"
  })
}

test "a bad call closes the connection, after the calls before it are answered" with scenarios {
  with_server(() => {
    bad_price = "a price must be from 0 to 100000, with at most two decimal places"
    for i, (line, error) in [
      ("price -1", bad_price),
      ("price 1.005", bad_price),
      ("price 100000.01", bad_price),
      ("price", "expected price PRICE"),
    ] {
      reply = write_bytes("client-{i}", "{section}price 30\n{line}\nprice 20\n", 1s)
      expect reply.bytes().utf8_lossy() == "ready 10\n{small_pit}error line 10: {error}\n"
      expect reply.is_closed()
    }
  })
}
