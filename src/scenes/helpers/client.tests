// How scenes talk to the server.
import net
import tasks
import server/scenarios { write_bytes }

// Sends text on the named connection, which stays open, and returns what arrives within a second.
pub fn send(connection: Str, text: Str) -> Text {
  write_bytes(connection, text, 1s).bytes().utf8_lossy()
}

// Sends the text and closes the sending side. Returns all that the server says before it closes.
pub fn send_only(text: Str) -> Text {
  caller = Client(text)
  caller.stop_sending()
  heard = caller.listen()
  expect heard.state == :closed
  heard.text
}

pub type State = open | closed | reset

// What arrived, and the state that the server had then left the connection in.
pub data Heard { text: Text, state: State }

// It can do what a named connection can't: close just its sending side, read slowly, and tell a
// reset from a close.
pub type Client { socket: net.Conn }

// Connects, and sends the text.
pub fn Client.new(text: Str) -> Client {
  client = Client {
    socket: net.connect("127.0.0.1", scenarios.port) catch _ { panic("the server is listening") },
  }

  client.send(text)
  client
}

pub fn Client.send(self, text: Str) { expect Net.write(@socket, text) is :sent }

pub fn Client.stop_sending(self) { Net.shutdown(@socket) }

// Reads until the connection ends, `max_bytes` have arrived, or nothing has for a second.
pub fn Client.listen(self, max_bytes: Int = 1 << 30) -> Heard {
  var bytes = List<u8>(), state = State.open
  while state is :open and bytes.size < max_bytes {
    wanted = min(max_bytes - bytes.size, 1 << 16)
    match tasks.limit_waits(1s, () => Net.read(@socket, edit bytes, wanted)) {
      :ok(_) => {}
      :closed => state = :closed
      :malformed => state = :reset
      :timed_out | :canceled => break
    }
  }

  Heard { text: bytes.utf8_lossy(), state }
}
