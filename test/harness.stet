// What the scripts share. The built program's path is in PROGRAM, and a free port is in PORT.
import exec
import net
import settings

// These walls take over a second to accept.
pub const awkward_upload = "model 20 50 250 spread 1 mining 1 milling 0\n"
  + "wall 1 249 north 0.99 east 3.59 south 0.99 west 3.59\nend\n"

pub data Heard { text: Text, was_reset: Bool }

pub fn server_port() -> net.Port { settings.port("PORT") else panic("PORT isn't set") }

// Returns once the server is listening.
pub fn start(options: exec.Start = exec.Start { output: :pipe, error: :inherit }) -> exec.Child {
  program = Env.get("PROGRAM") else panic("PROGRAM isn't set")
  command = exec.any_program(program, ["--listen", "127.0.0.1:{server_port()}"])
  :started(server) = exec.start(command, options) else panic("the server didn't start")
  if Exec.stream(server, :output)?.next() is none { panic("the server didn't start") }
  server
}

pub fn stop(server: exec.Child) {
  if exec.stop(server, :term, 10s) is not :exited(0) { panic("the server didn't stop cleanly") }
}

// Opens a connection, and sends the request.
pub fn send(request: Str) -> net.Conn {
  client = net.connect("127.0.0.1", server_port())
  client.add(request.bytes)
  client
}

// Reads until the connection ends. `first` is what had been read already.
pub fn listen(client: net.Conn, first: [u8] = []) -> Heard {
  var received = copy first, was_reset = false
  {
    while client.next() is some(piece) { received.extend(piece) }
  } catch _ {
    was_reset = true
  }

  Heard { text: received.utf8_lossy(), was_reset }
}
