// How long a client may be silent.
import server/scenarios { wait }
import /src/main { with_server }
import ./helpers/client { Client, Heard, send }
import ./helpers/samples {
  empty_pit, idle_goodbye, many_calls, section, small_pit, unfinished_input,
}

with scenarios

test "a client has ten minutes to begin its upload" {
  with_server(() => {
    caller = Client("")
    wait(598s)
    expect caller.listen() == Heard { text: "", state: :open }
    wait(1s)
    expect caller.listen() == Heard { text: idle_goodbye, state: :closed }
  })
}

test "an upload may take any time, if it's never silent for 30 s" {
  with_server(() => {
    caller = Client("")
    for piece in (section + "price 30\n").bytes.chunks(6) {
      caller.send(piece.utf8_lossy())
      wait(29s)
    }

    expect caller.listen() == Heard { text: "ready 10\n" + small_pit(searched: 10), state: :open }
  })
}

test "silence partway through a line or an upload is allowed for 30 s" {
  with_server(() => {
    (sent, replies) = unfinished_input()
    caller = Client(sent)
    wait(28s)
    expect caller.listen() == Heard { text: replies, state: :open }
    wait(1s)
    expect caller.listen() == Heard { text: idle_goodbye, state: :closed }
  })
}

test "a client that stalls partway through a line still gets its open calls' answers" {
  with_server(() => {
    caller = Client(many_calls + "price 2")
    wait(45s)
    heard = caller.listen()
    expect heard.text.count("pit") == 100
    expect heard.text.ends_with(" 0\n" + idle_goodbye)
    expect heard.state == :closed
  })
}

test "a model is kept through ten minutes of silence, and no longer" {
  with_server(() => {
    expect send("a", section + "price 20\n") == "ready 10\n" + empty_pit(searched: 10)
    wait(590s)
    expect send("a", "price 30\n") == small_pit(searched: 10)
    wait(610s)
    expect send("a", "") == idle_goodbye
  })
}

test "a client that's waiting for an answer isn't idle" {
  with_server(() => {
    caller = Client(many_calls)
    var text = ""
    for _ in 0..30 {
      wait(25s)
      text.add(caller.listen(max_bytes: 4000).text)
    }

    rest = caller.listen()
    expect (text + rest.text).count("pit 1.") == 100
    expect rest.state == :open

    // Its ten minutes begin at the last answer.
    wait(590s)
    expect caller.listen() == Heard { text: "", state: :open }
    wait(15s)
    expect caller.listen() == Heard { text: idle_goodbye, state: :closed }
  })
}
