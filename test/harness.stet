// What the scripts share. The built program's path is in PROGRAM, and a free port is in PORT.
import exec
import net
import settings

pub type Money = Decimal(2)

pub data Grid { width: Size, length: Size, benches: Size }
pub data Position { x: Int, y: Int, bench: Int }
pub data Pit { price: Money, tonnes: Int, value: Money, searched: Int, rows: List<List<Int>> }
pub data Heard { text: Text, was_reset: Bool }

pub fn Pit.is_empty(self) -> Bool {
  @tonnes == 0 and @value == 0 and @rows.all(row => row.all(depth => depth == 0))
}

fn server_port() -> net.Port { settings.port("PORT") else panic("PORT isn't set") }

// Returns once the server is listening.
pub fn start(options: exec.Start = exec.Start { output: :pipe, error: :inherit }) -> exec.Child {
  program = Env.get("PROGRAM") else panic("PROGRAM isn't set")
  command = exec.any_program(program, ["--listen", "127.0.0.1:{server_port()}"])
  :started(server) = exec.start(command, options) else panic("the server didn't start")
  if Exec.stream(server, :output)?.next() is none { panic("the server didn't start") }
  server
}

pub fn stop(server: exec.Child) {
  if exec.stop(server, :term, 10s) is not :exited(0) { panic("the server didn't stop cleanly") }
}

// Opens a connection, and sends the request.
pub fn send(request: Str) -> net.Conn {
  client = net.connect("127.0.0.1", server_port())
  client.add(request.bytes)
  client
}

// Reads until the connection ends. `first` is what had been read already.
pub fn listen(client: net.Conn, first: [u8] = []) -> Heard {
  var received = copy first, was_reset = false
  {
    while client.next() is some(piece) { received.extend(piece) }
  } catch _ {
    was_reset = true
  }

  Heard { text: received.utf8_lossy(), was_reset }
}

// Sends everything, closes the sending side, and reads until the server closes its own.
pub fn exchange(request: Str) -> Text {
  client = send(request)
  Net.shutdown(client)
  heard = listen(client)
  if heard.was_reset { panic("a connection was reset") }
  heard.text
}

// A whole upload. `terms` are its spread and costs, and `other_lines` come before the blocks.
// `lines_at` is called for each position in turn, along each row and from the top bench down.
pub fn upload(grid: Grid, terms: Str, other_lines: Str, lines_at: fn(Position) -> Text) -> Text {
  var text = "model {grid.width} {grid.length} {grid.benches} {terms}\n{other_lines}"
  for bench in 0..grid.benches {
    for y in 0..grid.length {
      for x in 0..grid.width { text.add(lines_at(Position { x, y, bench })) }
    }
  }

  text + "end\n"
}

pub fn block(at: Position, tonnes: Int, metal: Int) -> Text {
  "block {at.x} {at.y} {at.bench} {tonnes} {metal}\n"
}

pub const awkward_grid = Grid { width: 20, length: 50, benches: 250 }

// Of the walls that were tried, these take the most basic steps, about two for each block. They
// take over a second to accept.
pub fn awkward_upload(blocks: Str = "") -> Text {
  wall = "wall 1 249 north 0.99 east 3.59 south 0.99 west 3.59\n"
  upload(awkward_grid, "spread 1 mining 1 milling 0", wall + blocks, _ => "")
}

// The replies have to be `ready`, and then nothing but whole pits of this grid.
pub fn parse_pits(replies: Str, grid: Grid) -> List<Pit> {
  lines = replies.lines()
  if lines[0] != "ready {grid.width * grid.length * grid.benches}" {
    panic("the model was refused")
  }

  if not replies.ends_with("\n") { panic("a reply was cut off") }
  lines[1..].chunks(1 + grid.length).map(reply => parse_pit(reply, grid))
}

fn parse_pit(lines: [Str], grid: Grid) -> Pit {
  ["pit", price, "tonnes", tonnes, "value", value, "searched", searched] =
    lines[0].split(' ').list() else panic("a reply isn't a pit")

  rows = lines[1..].map(row => row.split(' ').map(depth => whole(depth)))
  if rows.map(row => row.size) != List.filled(grid.length, grid.width) {
    panic("an outline has the wrong shape")
  }

  Pit {
    price: money(price),
    tonnes: whole(tonnes),
    value: money(value),
    searched: whole(searched),
    rows,
  }
}

fn money(word: Str) -> Money {
  if Money.read(word) is some(amount) and word == "{amount}" { return amount }
  panic("a reply has a bad amount")
}

fn whole(word: Str) -> Int {
  if word.to_int() is some(number) and word == "{number}" { return number }
  panic("a reply has a bad number")
}
