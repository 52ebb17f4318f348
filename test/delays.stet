// Checks that slow work on the built server doesn't hold up quick calls. Work takes no time in a
// scene.
import decimal
import net
import random
import tasks
import ./harness { Grid, block, listen }

fn main() {
  server = harness.start()
  check_served_during([harness.awkward_upload()])
  check_served_during(drawn_uploads())
  check_repeated_price()
  harness.stop(server)
}

// The largest models, from the widest to the deepest, each with no wall, with one, and with one on
// every bench.
fn drawn_uploads() -> List<Text> {
  var rng = random.new(1), uploads = List<Text>()
  for (width, length, benches) in [(250, 250, 4), (100, 100, 25), (50, 50, 100), (25, 40, 250)] {
    header = "model {width} {length} {benches} spread {draw_spread(edit rng)} mining 1 milling 0\n"
    one_wall = draw_wall(edit rng, 1, benches - 1)
    all_walls = List.filled_by(benches, bench => draw_wall(edit rng, bench, bench)).join("")
    for walls in ["", one_wall, all_walls] { uploads.push("{header}{walls}end\n") }
  }

  uploads
}

fn draw_wall(edit rng: random.Rng, first: Int, last: Int) -> Text {
  sides = ["north", "east", "south", "west"].map(side => "{side} {draw_spread(edit rng)}")
  "wall {first} {last} {sides.join(" ")}\n"
}

fn draw_spread(edit rng: random.Rng) -> Text { decimal.text(1 + rng.below(400), 2) }

// Clients with one block keep calling, until the uploads are accepted on other connections.
fn check_served_during(uploads: [Text]) {
  tasks.cancel_when(
    () => tasks.each_index(uploads.size, i => {
      _ = tasks.sleep(100ms * (i + 1))
      if read_lines(harness.send(uploads[i]), 1) != "ready 250000\n" {
        panic("an upload was refused")
      }
    }),
    () => {
      while not tasks.is_canceled() { tasks.uncanceled(2m, () => check_quick_calls()) }
    },
  )
}

fn check_quick_calls() {
  client = harness.send("") catch _ { panic("the server is listening") }
  upload = "model 1 1 1 spread 1 mining 1 milling 0\nblock 0 0 0 1 1\nend\n"
  check_quick_reply(client, upload, "ready 1\n", line_count: 1)
  for _ in 0..400 {
    check_quick_reply(client, "price 10\n", "pit 10.00 tonnes 1 value 9.00 ", line_count: 2)
    _ = tasks.sleep(5ms)
  }
}

fn check_quick_reply(client: net.Conn, request: Str, start: Str, line_count: Size) {
  asked = Clock.monotonic()
  _ = Net.write(client, request)
  if not read_lines(client, line_count).starts_with(start) { panic("a quick reply is wrong") }
  waited = Clock.monotonic() - asked
  if waited > 250ms { panic("an upload held up another client for {waited}") }
}

fn read_lines(client: net.Conn, count: Size) -> Text {
  var received = List<u8>()
  while received.count(byte => byte == '\n') < count {
    if Net.read(client, edit received, 4096) is not :ok(_) { panic("a reply was cut off") }
  }

  received.utf8_lossy()
}

// This vein takes about 20 s to search at 10.00.
fn check_repeated_price() {
  grid = Grid { width: 50, length: 50, benches: 100 }
  upload = harness.upload(
    grid,
    "spread 1.19 mining 1 milling 0",
    "",
    at => block(at, tonnes: 1000, metal: if at.x == 25 { 5000 } else { 0 }),
  )

  client = harness.send(upload + "price 10\n".repeat(4))
  first = client.next() else panic("the model got no reply")
  _ = tasks.sleep(500ms)
  client.add("price 0\n".bytes)
  Net.shutdown(client)

  pits = harness.parse_pits(listen(client, first).text, grid)
  if pits.size != 5 { panic("each call wasn't answered once") }
  if pits[0].price != 0 or not pits[0].is_empty() { panic("a repeated price held up another") }
  for pit in pits[1..] {
    if (pit.price, pit.tonnes, pit.value) != (10, 27_500_000, 27_500_000)
        or pit.rows.any(row => row[25] != 22) {
      panic("a repeat didn't get its pit")
    }
  }
}
