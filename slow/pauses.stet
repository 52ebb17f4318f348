// Pauses in reading, on the real clock, since a scene can only imitate what the system does with
// replies that it has queued. This takes 14 minutes:
//
//     stet build && PROGRAM=tmp/main PORT=7071 stet run slow/pauses.stet
import net
import tasks
import /test/harness { Grid, Heard, Money, listen }

// The server may see no sign of a read that doesn't empty the client's buffer of 128 KB.
const visible_read = 150_000

const grid = Grid { width: 250, length: 250, benches: 1 }

fn main() {
  server = harness.start()

  // Forty answers keep the server writing. Three fit in the system's buffers, so it's done at once.
  _ = tasks.all(
    () => check_model_is_kept(calls: 40, pauses: [75s]),
    () => check_model_is_kept(calls: 40, pauses: [9m]),
    () => check_model_is_kept(calls: 40, pauses: List.filled(150, 1s), bytes_between: 1000),
    () => check_model_is_kept(calls: 3, pauses: [7m, 7m]),
    () => check_last_answers_arrive(last_line: "", error: ""),
    () => check_last_answers_arrive(
      last_line: "?\n",
      error: "error line 6: expected price PRICE\n",
    ),
    () => tasks.map([3, 40], calls => check_reset(calls)),
  )

  harness.stop(server)
}

fn ask(calls: Size) -> net.Conn {
  prices = List.filled_by(calls, i => "price {i + 1}\n").join("")
  harness.send(harness.upload(grid, "spread 1 mining 1 milling 0", "", _ => "") + prices)
}

fn check_model_is_kept(calls: Size, pauses: [Duration], bytes_between: Int = visible_read) {
  client = ask(calls)
  var received = List<u8>()
  for pause in pauses {
    _ = tasks.sleep(pause)
    wanted = received.size + bytes_between
    while received.size < wanted {
      if Net.read(client, edit received, wanted - received.size) is not :ok(_) {
        panic("a pause ended the connection")
      }
    }
  }

  client.add("price {calls + 1}\n".bytes)
  Net.shutdown(client)
  check_answers(listen(client, received), calls + 1)
}

fn check_last_answers_arrive(last_line: Str, error: Str) {
  client = ask(3)
  client.add(last_line.bytes)
  Net.shutdown(client)
  _ = tasks.sleep(590s)
  check_answers(listen(client), 3, error)
}

fn check_reset(calls: Size) {
  client = ask(calls)
  _ = tasks.sleep(11m)
  if not listen(client).was_reset { panic("a client that read nothing wasn't reset") }
}

fn check_answers(heard: Heard, calls: Size, error: Str = "") {
  if heard.was_reset { panic("a pause lost an answer") }
  replies = heard.text.strip_suffix(error) else panic("a pause lost the error")
  pits = harness.parse_pits(replies, grid)
  if not pits.all(pit => pit.is_empty()) { panic("a pit in the air isn't empty") }
  if pits.map(pit => pit.price).sorted() != List.filled_by(calls, i => Money(i + 1)) {
    panic("each price wasn't answered once")
  }
}
