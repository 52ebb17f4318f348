// Checks that slow work on the built server doesn't hold up quick calls. Work takes no time in a
// scene.
import tasks
import ./harness { listen }

fn main() {
  server = harness.start()
  check_repeated_price()
  harness.stop(server)
}

// This vein takes about 20 s to search at 10.00.
fn check_repeated_price() {
  var upload = "model 50 50 100 spread 1.19 mining 1 milling 0\n"
  for index in 0..250_000 {
    metal = if index % 50 == 25 { 5000 } else { 0 }
    upload.add("block {index % 50} {index / 50 % 50} {index / 2500} 1000 {metal}\n")
  }

  client = harness.send(upload + "end\n" + "price 10\n".repeat(4))
  first = client.next() else panic("the model got no reply")
  _ = tasks.sleep(500ms)
  client.add("price 0\n".bytes)
  Net.shutdown(client)

  heard = listen(client, first)
  lines = heard.text.lines()
  if lines.size != 1 + 5 * 51 { panic("each call wasn't answered once") }
  if not lines[1].starts_with("pit 0.00 tonnes 0 value 0.00 ") {
    panic("a repeated price held up another")
  }

  for reply in lines[1 + 51..].chunks(51) {
    if not reply[0].starts_with("pit 10.00 tonnes 27500000 value 27500000.00 ")
        or reply[1..].any(row => row.words().get(25) != "22") {
      panic("a repeat didn't get its pit")
    }
  }
}
