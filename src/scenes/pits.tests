// The pit that a model gets, with and without walls and kept columns.
import server/scenarios
import /src/main { with_server }
import ./helpers/client { send, send_only }
import ./helpers/samples { empty_pit, large_pit, round_wall, section, small_pit, with_ore }

with scenarios

// The totals and the outline of the pit at one price, on one line.
fn pit_at(upload: Str, price: Str) -> Text {
  lines = send_only("{upload}price {price}\n").lines()
  ["pit", _, "tonnes", tonnes, "value", value, "searched", _] =
    lines[1].words().list() else panic("the reply isn't a pit")

  "{tonnes} t, {value}: " + lines[2..].join(" / ")
}

test "a call returns its pit, and a tie goes to the smaller one" {
  with_server(() => {
    expect send("a", section) == "ready 10\n"
    expect send("a", "price 20\n") == empty_pit(searched: 10)
    expect send("a", "price 30.01\n") == large_pit(searched: 10)
    expect send("a", "price 30\n") == small_pit(searched: 6)
  })
}

test "an outline has a line for each row, and counts the air that it passes through" {
  with_server(() => {
    upload = "model 4 3 2 spread 1 mining 1 milling 0\nblock 2 0 1 7 5\nend\n"
    expect send("a", upload + "price 2\n")
      == "ready 24\npit 2.00 tonnes 7 value 3.00 searched 24\n0 1 2 1\n0 0 1 0\n0 0 0 0\n"
  })
}

test "a pit may go down through all 250 benches" {
  with_server(() => {
    expect send_only("model 1 1 250 spread 1 mining 0 milling 0\nblock 0 0 249 1 1\nend\nprice 1\n")
      == "ready 250\npit 1.00 tonnes 1 value 1.00 searched 250\n250\n"
  })
}

test "an upload's numbers may have signs, zeros and exponents, and its words any spacing" {
  with_server(() => {
    plain = "model +3 01 002 spread 1e0 mining 1.000 milling +0\n"
      + "wall 00 +0 north 1 east 5e-1 south 1 west 1.000\nkeep +2 00\n"
      + "block 00 0 0 +1 0\nblock +1 0 01 01 010\nend\n"
    spaced = plain.replace("wall ", " wall\t").replace("end", "end ")
    expect send_only(each(plain, spaced) + "price 1\n")
      == "ready 6\npit 1.00 tonnes 2 value 8.00 searched 6\n1 2 0\n"
  })
}

test "poor ore over rich ore is dumped until it pays to mill it" {
  with_server(() => {
    upload = "model 1 1 2 spread 1 mining 1 milling 5\nblock 0 0 0 10 4\nblock 0 0 1 10 20\nend\n"
    expect pit_at(upload, "3.50") == "0 t, 0.00: 0"
    expect pit_at(upload, "3.51") == "20 t, 0.20: 2"
    expect pit_at(upload, "10") == "20 t, 130.00: 2"
    expect pit_at(upload, "20") == "20 t, 360.00: 2"
  })
}

test "waste that's free to dig stays unless ore needs it" {
  with_server(() => {
    upload = "model 3 1 2 spread 1 mining 0 milling 0\n"
      + "block 0 0 0 5 0\nblock 1 0 0 5 0\nblock 2 0 0 5 0\nblock 0 0 1 5 1\nblock 2 0 1 5 0\nend\n"
    expect pit_at(upload, "0") == "0 t, 0.00: 0 0 0"
    expect pit_at(upload, "0.01") == "15 t, 0.01: 2 1 0"
  })
}

test "the east and west walls differ, and a tie still goes to the smaller pit" {
  with_server(() => {
    upload = with_ore((7, 1, 3), [(2, 0, 2)], "wall 0 2 north 1 east 2 south 1 west 0.5\n")
    expect pit_at(upload, "10") == "0 t, 0.00: 0 0 0 0 0 0 0"
    expect pit_at(upload, "10.01") == "10 t, 0.01: 0 1 3 2 2 1 1"
  })
}

test "walls differ by depth, in either order, and a bench that's left out has the model's spread" {
  with_server(() => {
    (deep, shallow) = (round_wall("2 3", "0.5"), round_wall("0 0", "2"))
    (before, after) = each((deep, shallow), (shallow, deep))
    expect pit_at(with_ore((9, 1, 4), [(4, 0, 3)], before, after), "20")
      == "12 t, 8.00: 0 1 1 2 4 2 1 1 0"
  })
}

test "the wall on a block's own bench doesn't widen its cone" {
  with_server(() => {
    upload = with_ore((9, 1, 4), [(4, 0, 3)], each(round_wall("3 3", "4"), ""))
    expect pit_at(upload, "20") == "16 t, 4.00: 0 1 2 3 4 3 2 1 0"
  })
}

test "a cone's outline is four quarters of ellipses" {
  with_server(() => {
    upload = with_ore((5, 4, 2), [(1, 1, 1)], "wall 0 0 north 2 east 3 south 1 west 1\n")
    expect pit_at(upload, "20") == "11 t, 9.00: 0 1 0 0 0 / 1 2 1 1 1 / 0 1 1 1 0 / 0 1 0 0 0"
  })
}

test "a block that's exactly on an ellipse's edge is dug" {
  with_server(() => {
    (east, expected) = each(
      ("2.5", "14 t, 6.00: 3 2 2 1 1 1 / 1 1 1 1 0 0"),
      ("2.49", "12 t, 8.00: 3 2 2 1 1 0 / 1 1 1 0 0 0"),
    )

    walls = "wall 0 0 north 1 east 2.5 south 0.01 west 0.01\n"
      + "wall 1 1 north 0.25 east {east} south 0.01 west 0.01\n"
    expect pit_at(with_ore((6, 2, 3), [(0, 0, 2)], walls), "20") == expected
  })
}

test "a dug block's cone is dug, even beyond the cone of the block that needed it" {
  with_server(() => {
    walls = "wall 0 0 north 3 east 0.01 south 0.01 west 0.01\n"
      + "wall 1 1 north 0.01 east 3 south 0.01 west 0.01\n"
    expect pit_at(with_ore((4, 4, 3), [(0, 0, 2)], walls), "30")
      == "21 t, 9.00: 3 2 2 2 / 1 1 1 1 / 1 1 1 1 / 1 1 1 1"
  })
}

test "ore at the surface is dug right up to a kept column" {
  with_server(() => {
    upload = with_ore((5, 1, 1), [(1, 0, 0), (2, 0, 0), (3, 0, 0)], "keep 2 0\n")
    expect send_only(upload) == "ready 5\n"
    expect pit_at(upload, "10") == "2 t, 18.00: 0 1 0 1 0"
    expect pit_at(upload.replace("keep 2 0\n", ""), "10") == "3 t, 27.00: 0 1 1 1 0"
  })
}

test "buried ore is kept, whether that's asked before its block or after" {
  with_server(() => {
    (before, after) = each(("keep 5 0\n", ""), ("", "keep 5 0\n"))
    upload = with_ore((7, 1, 2), [(1, 0, 1), (5, 0, 1)], before, after)
    expect pit_at(upload, "10") == "4 t, 6.00: 1 2 1 0 0 0 0"
    expect pit_at(upload, "4") == "0 t, 0.00: 0 0 0 0 0 0 0"
  })
}

test "a column is kept by its X and Y, may be kept again, and all may be kept" {
  with_server(() => {
    ore = List.filled_by(6, index => (index % 3, index / 3, 0))
    expect pit_at(with_ore((3, 2, 1), ore, "keep 2 0\nkeep 0 1\nkeep 2 0\n"), "10")
      == "4 t, 36.00: 1 1 0 / 0 1 1"

    keep_all = ore.map(((x, y, _)) => "keep {x} {y}\n").join("")
    expect pit_at(with_ore((3, 2, 1), ore, keep_all), "10") == "0 t, 0.00: 0 0 0 / 0 0 0"
  })
}

test "kept rock stays however rich it is, even if it has no tonnes" {
  with_server(() => {
    upload = "model 3 1 1 spread 1 mining 1 milling 0\n"
      + "block 0 0 0 1 1000000\nblock 1 0 0 1 1000000\nblock 2 0 0 0 1000000\n"
      + "keep 0 0\nkeep 2 0\nend\n"
    expect pit_at(upload, "100000") == "1 t, 99999999999.00: 0 1 0"
  })
}

test "the air in a kept column is dug as usual, down to its first rock" {
  with_server(() => {
    blocks = "block 1 0 0 1 0\nblock 2 0 0 1 0\nblock 1 0 1 1 1\nblock 2 0 1 1 0\n"
    west = each("", "keep 0 0\n", "keep 0 0\nblock 0 0 0 0 0\n", "keep 0 0\nblock 0 0 1 1 1\n")
    expect pit_at("model 3 1 2 spread 1 mining 1 milling 0\n{blocks}{west}end\n", "10")
      == "3 t, 7.00: 1 2 1"
  })
}

test "the wall slopes away from a kept column, and ore under that slope stays" {
  with_server(() => {
    expect pit_at(with_ore((3, 1, 2), [(1, 0, 1)], "keep 0 0\n"), "100000") == "0 t, 0.00: 0 0 0"
    expect pit_at(with_ore((4, 1, 2), [(1, 0, 1), (2, 0, 1)], "keep 0 0\n"), "10")
      == "4 t, 6.00: 0 1 2 1"

    // A steeper wall gets closer.
    (before, after) =
      each(("keep 0 0\n", round_wall("0 0", "0.5")), (round_wall("0 0", "0.5"), "keep 0 0\n"))
    expect pit_at(with_ore((3, 1, 2), [(1, 0, 1)], before, after), "10") == "2 t, 8.00: 0 2 0"
  })
}

test "ore stays if a block in its cone needs kept rock, even from beyond that cone" {
  with_server(() => {
    walls = "wall 0 0 north 3 east 0.01 south 0.01 west 0.01\n"
      + "wall 1 1 north 0.01 east 3 south 0.01 west 0.01\n"
    expect pit_at(with_ore((4, 4, 3), [(0, 0, 2)], walls, "keep 3 3\n"), "100000")
      == "0 t, 0.00: 0 0 0 0 / 0 0 0 0 / 0 0 0 0 / 0 0 0 0"
  })
}
