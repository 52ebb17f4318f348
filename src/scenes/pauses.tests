// Clients that are slow to read their answers.
import server/scenarios { wait }
import /src/main { with_server }
import ./helpers/client { Client, Heard }
import ./helpers/samples { idle_goodbye, large_calls, rising_prices, wide_model }
import ./helpers/send_queue { BytesRead, Tally, WithSendQueue }

with scenarios

type CallCount = Int where 1 <= it <= 60
type PauseSeconds = Int where 0 <= it < 600
type Pauses = List<PauseSeconds> where it.size <= 4

// What a client does after its calls.
type Ending = stays | stops_sending | sends_bad_line | stalls_in_a_line

// The prices, from the lowest, of replies that each have to be a whole empty pit, 250 blocks wide.
fn empty_pit_prices(replies: Str, length: Size) -> List<Int> {
  row = List.filled(250, "0").join(" ")
  prices = replies.lines().chunks(1 + length).map(reply => {
    ["pit", price, "tonnes", "0", "value", "0.00", "searched", _] =
      reply[0].words().list() else panic("a reply isn't an empty pit")

    expect reply.count(line => line == row) == length
    price.trim_suffix(".00").to_int() else panic("a price isn't whole")
  })

  prices.sorted()
}

fn one_to(last: Size) -> List<Int> { List.filled_by(last, i => i + 1) }

test "a client that pauses, or reads slowly, keeps its answers and its model" {
  set_time_limit(120s)
  with_server(() => {
    caller = Client(large_calls)
    (pauses, pause) = each((1, 75s), (1, 9m), (150, 1s))
    var text = ""
    for _ in 0..pauses {
      wait(pause)
      text.add(caller.listen(max_bytes: 1000).text)
    }

    rest = caller.listen()
    expect rest.state == :open
    caller.send("price 41\n")
    text.add(rest.text + caller.listen().text)
    expect empty_pit_prices(text.trim_prefix("ready 62500\n"), length: 250) == one_to(41)
  })
}

// Its answers take from 2 KB to 120 KB, so a pause finds the server writing, or done with that.
test "however its input ends, a client loses nothing by pauses of under ten minutes" (
  count: CallCount,
  pauses: Pauses,
  ending: Ending,
) {
  set_time_limit(120s)
  with BytesRead = Tally {}, Net = WithSendQueue {} {
    with_server(() => {
      caller = Client(wide_model + rising_prices(count))
      (last_sent, last_heard) = match ending {
        :stays | :stops_sending => ("", "")
        :sends_bad_line => ("?\n", "error line {count + 3}: expected price PRICE\n")
        :stalls_in_a_line => ("price 1", idle_goodbye)
      }

      caller.send(last_sent)
      if ending is :stops_sending { caller.stop_sending() }

      var text = ""
      for seconds in pauses {
        wait(1s * seconds)

        // Once all its answers could have reached it, another pause would count as idle time.
        if 2000 * count - text.size <= 20_000 + send_queue.client_room { break }
        text.add(caller.listen(max_bytes: 20_000).text)
      }

      if ending is :stays { caller.send("price {count + 1}\n") }
      text.add(caller.listen().text)
      wait(31s)
      rest = caller.listen()
      text.add(rest.text)
      expect rest.state == if ending is :stays { :open } else { :closed }
      expect text.ends_with(last_heard)
      expect empty_pit_prices(text.trim_prefix("ready 1000\n").trim_suffix(last_heard), length: 4)
        == one_to(count + Int(ending is :stays))
    })
  }
}

test "a client isn't idle while its last answers are queued, but can't hold them up for ever" {
  with BytesRead = Tally {}, Net = WithSendQueue {} {
    with_server(() => {
      caller = Client(wide_model + rising_prices(20))
      wait(9m)
      first = caller.listen(max_bytes: 10_000)
      (pause, state) = each((598s, client.State.open), (602s, client.State.reset))
      wait(pause)
      rest = caller.listen()
      expect rest.state == state
      if state is :open {
        expect (first.text + rest.text).count("pit") == 20
        wait(590s)
        expect caller.listen() == Heard { text: "", state: :open }
        wait(15s)
        expect caller.listen() == Heard { text: idle_goodbye, state: :closed }
      }
    })
  }
}

test "a goodbye waits for a client whose answers have left it no room" {
  with BytesRead = Tally {}, Net = WithSendQueue {} {
    with_server(() => {
      // The replies to these fall just short of `client_room`.
      caller = Client(wide_model + "price 1\nprice 2\nprice 3")
      _ = caller.listen(max_bytes: 10)
      wait(5m)
      heard = caller.listen()
      expect heard.text.count("pit") == 2 and heard.text.ends_with(idle_goodbye)
      expect heard.state == :closed
    })
  }
}
