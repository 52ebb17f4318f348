// Shutdowns, and the signals that do and don't start one.
import tasks
import unix
import server/scenarios { checkpoint, send_sigterm, wait }
import /src/main { with_process, with_server }
import ./helpers/client { Client, Heard, send }
import ./helpers/samples {
  large_calls, many_calls, one_block, one_block_pit, section, unfinished_input,
}

with scenarios

const stopping_goodbye = "error the server is stopping\n"

fn any_signal() -> unix.SignalKind { each(:hup, :term, :int) }

test "a shutdown doesn't wait for an idle client" {
  with_server(() => {
    expect send("a", section) == "ready 10\n"
    since = checkpoint()
    send_sigterm()
    expect since.exit_codes() == [0]
    expect checkpoint().at - since.at < 1000
    expect send("a", "") == stopping_goodbye
  })
}

test "a shutdown doesn't wait out a client's pause" {
  with_server(() => {
    caller = Client(large_calls)
    wait(5m)
    since = checkpoint()
    send_sigterm()
    expect checkpoint().at - since.at <= 4000
    expect since.exit_codes() == [0]
    expect caller.listen().state == :reset
  })
}

test "a shutdown lets open calls finish for three seconds" {
  with_server(() => {
    caller = Client(many_calls)
    is_sending = each(true, false)
    if not is_sending { caller.stop_sending() }
    wait(1s)
    since = checkpoint()
    (_, heard) = tasks.all(
      () => send_sigterm(),
      () => {
        wait(3s)
        caller.listen()
      },
    )

    expect heard.text.count("pit 1.") == 100
    expect heard.text.ends_with(if is_sending { " 0\n" + stopping_goodbye } else { " 0\n" })
    expect heard.state == :closed
    expect since.exit_codes() == [0]
  })
}

test "a shutdown resets a connection whose calls are still open after that" {
  with_server(() => {
    caller = Client(many_calls)
    if each(true, false) { caller.stop_sending() }
    wait(1s)
    since = checkpoint()
    send_sigterm()
    expect 3000 <= checkpoint().at - since.at <= 4000
    expect since.exit_codes() == [0]
    expect caller.listen().state == :reset
  })
}

test "a shutdown partway through a line or an upload is reported" {
  with_server(() => {
    (sent, replies) = unfinished_input()
    caller = Client(sent)
    expect caller.listen() == Heard { text: replies, state: :open }
    send_sigterm()
    expect caller.listen() == Heard { text: stopping_goodbye, state: :closed }
  })
}

test "the server carries on after SIGHUP" {
  with_process(server => {
    expect send("a", one_block) == "ready 1\n"
    server.signal(:hup)
    server.signal(:hup)
    expect send("a", "price 10\n") == one_block_pit
    expect send("b", one_block + "price 10\n") == "ready 1\n" + one_block_pit
  })
}

// These come close together, since a Ctrl-C later in a shutdown kills the server outright.
test "signals cut no calls off unseen, and only SIGTERM and Ctrl-C stop the server" {
  set_time_limit(120s)
  with_process(server => {
    caller = Client(many_calls)
    caller.stop_sending()
    signals = [any_signal(), any_signal()]
    for signal in signals {
      wait(100ms)
      server.signal(signal)
    }

    is_stopping = signals != [:hup, :hup]
    is_late = each(false, true)
    if is_late { wait(5s) }
    heard = caller.listen()
    if is_stopping and is_late {
      expect heard.state == :reset
    } else {
      expect heard.state == :closed and heard.text.count("pit") == 100
    }

    expect server.wait_for_exit(5s) == if is_stopping { some(0) } else { none }
  })
}
