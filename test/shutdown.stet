// Stops the built server, or closes its terminal, in the middle of its work, which a scene
// can't do.
import exec
import random
import tasks
import ./harness { Grid, Heard, block, listen }

fn main() {
  brief = stop_during(scattered_ore(side: 20) + calls(8))
  if brief.was_reset or brief.text.count("pit") != 8 { panic("short searches weren't finished") }
  if not brief.text.ends_with("\nerror the server is stopping\n") { panic("there was no goodbye") }

  // These take most of a minute on four cores.
  long = stop_during(scattered_ore(side: 100) + calls(500))
  if not long.was_reset { panic("a connection with open calls wasn't reset") }

  check_stop_during_upload()
  check_closed_terminal()
}

fn check_stop_during_upload() {
  server = harness.start()
  client = harness.send(harness.awkward_upload())
  _ = tasks.sleep(300ms)
  (_, heard) = tasks.all(() => harness.stop(server), () => listen(client))
  if heard.was_reset
      or heard.text.trim_prefix("ready 250000\n") != "error the server is stopping\n" {
    panic("an upload got no goodbye")
  }
}

// The system sends SIGHUP, and from then on the server's writes to its log fail.
fn check_closed_terminal() {
  server = harness.start(exec.Start {
    output: :terminal,
    error: :terminal,
    input_permit: exec.any_input(),
  })

  request = scattered_ore(side: 30) + calls(8)
  early = harness.send(request)
  Net.shutdown(early)
  first = early.next() else panic("the model got no reply")

  Net.close(Exec.stream(server, :output) else panic("the server has a terminal"))
  check_answered(listen(early, first))
  late = harness.send(request)
  Net.shutdown(late)
  check_answered(listen(late))
  harness.stop(server)
}

fn check_answered(heard: Heard) {
  if heard.was_reset or heard.text.count("pit") != 8 { panic("a closed terminal cut calls off") }
}

// Each price takes a short search, so the model's size and the number of calls set how long it all
// takes.
fn scattered_ore(side: Size) -> Text {
  var rng = random.new(1)
  grid = Grid { width: side, length: side, benches: 25 }
  harness.upload(grid, "spread 4 mining 2 milling 8", "", at => {
    metal = if rng.below(20) == 0 { rng.below(3000) } else { 0 }
    block(at, 1000, metal)
  })
}

fn calls(count: Size) -> Text {
  List.filled_by(count, i => "price {25 + i / 25}.{(i % 25 * 4).zero_pad(2)}\n").join("")
}

// Sends the request to a new server, and stops that as soon as it has accepted the model.
fn stop_during(request: Str) -> Heard {
  server = harness.start()
  client = harness.send(request)
  first = client.next() else panic("the model got no reply")
  if not first.starts_with("ready") { panic("the model was refused") }

  (_, heard) = tasks.all(() => harness.stop(server), () => listen(client, first))
  heard
}
