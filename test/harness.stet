// What the scripts share. The built program's path is in PROGRAM, and a free port is in PORT.
import exec
import net
import settings

pub data Grid { width: Size, length: Size, benches: Size }
pub data Position { x: Int, y: Int, bench: Int }

pub data Heard { text: Text, was_reset: Bool }

fn server_port() -> net.Port { settings.port("PORT") else panic("PORT isn't set") }

// Returns once the server is listening.
pub fn start(options: exec.Start = exec.Start { output: :pipe, error: :inherit }) -> exec.Child {
  program = Env.get("PROGRAM") else panic("PROGRAM isn't set")
  command = exec.any_program(program, ["--listen", "127.0.0.1:{server_port()}"])
  :started(server) = exec.start(command, options) else panic("the server didn't start")
  if Exec.stream(server, :output)?.next() is none { panic("the server didn't start") }
  server
}

pub fn stop(server: exec.Child) {
  if exec.stop(server, :term, 10s) is not :exited(0) { panic("the server didn't stop cleanly") }
}

// Opens a connection, and sends the request.
pub fn send(request: Str) -> net.Conn {
  client = net.connect("127.0.0.1", server_port())
  client.add(request.bytes)
  client
}

// Reads until the connection ends. `first` is what had been read already.
pub fn listen(client: net.Conn, first: [u8] = []) -> Heard {
  var received = copy first, was_reset = false
  {
    while client.next() is some(piece) { received.extend(piece) }
  } catch _ {
    was_reset = true
  }

  Heard { text: received.utf8_lossy(), was_reset }
}

// Sends everything, closes the sending side, and reads until the server closes its own.
pub fn exchange(request: Str) -> Text {
  client = send(request)
  Net.shutdown(client)
  heard = listen(client)
  if heard.was_reset { panic("a connection was reset") }
  heard.text
}

// A whole upload. `terms` are its spread and costs, and `other_lines` come before the blocks.
// `lines_at` is called for each position in turn, along each row and from the top bench down.
pub fn upload(grid: Grid, terms: Str, other_lines: Str, lines_at: fn(Position) -> Text) -> Text {
  var text = "model {grid.width} {grid.length} {grid.benches} {terms}\n{other_lines}"
  for bench in 0..grid.benches {
    for y in 0..grid.length {
      for x in 0..grid.width { text.add(lines_at(Position { x, y, bench })) }
    }
  }

  text + "end\n"
}

pub fn block(at: Position, tonnes: Int, metal: Int) -> Text {
  "block {at.x} {at.y} {at.bench} {tonnes} {metal}\n"
}

pub const awkward_grid = Grid { width: 20, length: 50, benches: 250 }

// Of the walls that were tried, these take the most basic steps, about two for each block. They
// take over a second to accept.
pub fn awkward_upload(blocks: Str = "") -> Text {
  wall = "wall 1 249 north 0.99 east 3.59 south 0.99 west 3.59\n"
  upload(awkward_grid, "spread 1 mining 1 milling 0", wall + blocks, _ => "")
}
