// Stops the built server in the middle of its searches, which a scene can't do. The program's path
// is in PROGRAM, and a free port is in PORT.
import exec
import net
import random
import settings
import tasks

data Heard { text: Text, was_reset: Bool }

fn main() {
  brief = stop_during(scattered_ore(side: 20) + calls(8))
  if brief.was_reset or brief.text.count("pit") != 8 { panic("short searches weren't finished") }
  if not brief.text.ends_with("\nerror the server is stopping\n") { panic("there was no goodbye") }

  // These take most of a minute on four cores.
  long = stop_during(scattered_ore(side: 100) + calls(500))
  if not long.was_reset { panic("a connection with open calls wasn't reset") }
}

// Scattered ore under the widest cone is the slowest kind to search.
fn scattered_ore(side: Int) -> Text {
  var rng = random.new(1), upload = "model {side} {side} 25 spread 4 mining 2 milling 8\n"
  for index in 0..side * side * 25 {
    metal = if rng.below(20) == 0 { rng.below(3000) } else { 0 }
    upload.add("block {index % side} {index / side % side} {index / side / side} 1000 {metal}\n")
  }

  upload + "end\n"
}

fn calls(count: Size) -> Text {
  List.filled_by(count, i => "price {25 + i / 25}.{(i % 25 * 4).zero_pad(2)}\n").join("")
}

// Sends the request to a new server, and stops that as soon as it has accepted the model.
fn stop_during(request: Str) -> Heard {
  program = Env.get("PROGRAM") else panic("PROGRAM isn't set")
  port = settings.port("PORT") else panic("PORT isn't set")
  command = exec.any_program(program, ["--listen", "127.0.0.1:{port}"])
  :started(server) = exec.start(command, exec.Start { output: :pipe, error: :inherit })
    else panic("the server didn't start")
  if Exec.stream(server, :output)?.next() is none { panic("the server didn't start") }

  client = net.connect("127.0.0.1", port)
  client.add(request.bytes)
  first = client.next() else panic("the model got no reply")
  if not first.starts_with("ready") { panic("the model was refused") }

  (stopped, heard) = tasks.all(() => exec.stop(server, :term, 10s), () => listen(client, first))
  if stopped is not :exited(0) { panic("the server didn't stop cleanly") }
  heard
}

fn listen(client: net.Conn, first: [u8]) -> Heard {
  var received = copy first, was_reset = false
  {
    while client.next() is some(piece) { received.extend(piece) }
  } catch _ {
    was_reset = true
  }

  Heard { text: received.utf8_lossy(), was_reset }
}
