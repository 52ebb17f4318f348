// The rest of a connection, in which the client opens calls and is sent their pits.
import server/listener { Connection }
import ./lifetime { is_broken_off }
import ./model { Price }
import ./protocol
import ./reading { Input }
import ./study { Answer, Study, TooManyCalls }
import ./wire

// A round of this size takes about 50 ms, which is long beside the copy of each search that it
// makes.
const round_effort = 10_000_000

// Takes calls until the input ends. However it ends, the calls that are open are answered first, so
// a client may close its sending side after its last call.
pub fn answer_calls(edit connection: Connection, edit input: Input, edit study: Study) {
  // Unless it's broken off, it leaves no call open and no answer held back.
  claim answer_round failed _ or every price: Price { study.owed(price) == 0 }
  claim after answer_round(_, _) returned _ { Connection.flush called }

  loop {
    open_calls(edit connection, edit input, edit study) catch end {
      while study.has_open_calls() { answer_round(edit connection, edit study) }

      // Otherwise the listener takes the last answer for half a reply, and resets the connection.
      connection.mark_idle()
      connection.flush()
      fail end
    }

    answer_round(edit connection, edit study)
  }
}

// Opens every call that has arrived, and waits for one if there's nothing else to do.
fn open_calls(edit connection: Connection, edit input: Input, edit study: Study) {
  // Each price that's read opens one call, at that price.
  claim protocol.parse_call failed _ or Study.open.calls.size == protocol.parse_call.calls.size
  claim before Study.open(_, price) {
    last protocol.parse_call returned asked
      and asked == price
      and Study.open.calls.size + 1 == protocol.parse_call.calls.size
  }

  // Each line that's read goes to the parser once, as it is.
  claim before next_call(_, _, _) { next_call.calls.size == protocol.parse_call.calls.size }
  claim before protocol.parse_call(line) {
    last next_call returned some(sent)
      and sent == line
      and protocol.parse_call.calls.size + 1 == next_call.calls.size
  }

  // It stops for just these reasons.
  claim if succeeds { last next_call returned none }
  claim if fails {
    next_call failed _ or protocol.parse_call failed _ or Study.open failed _
  }

  while next_call(edit connection, edit input, study.has_open_calls()) is some(line) {
    study.open(protocol.parse_call(line)) catch TooManyCalls(_) { fail protocol.too_many_calls() }
  }
}

fn next_call(edit connection: Connection, edit input: Input, has_open_calls: Bool) -> Text? {
  // It returns the line that the listener gave it, if there was one.
  claim lifetime.wait_unless_input failed _
    or Input.next.calls.size + Input.next_if_arrived.calls.size == 1
  claim Connection.read_line.calls.size <= 1
  claim Connection.read_line_or.calls.size <= 1
  claim if Connection.read_line failed _ or Connection.read_line_or failed _ { fails }
  claim every Connection.read_line(_, _) returned line { succeeds and result == line.utf8_lossy() }
  claim every Connection.read_line_or(_, _, _, _) returned arrived {
    succeeds and result == arrived.map(line => line.utf8_lossy())
  }

  if has_open_calls {
    lifetime.stop_idle_clock(edit connection)
    input.next_if_arrived(edit connection)
  } else {
    lifetime.start_idle_clock(edit connection)
    input.next(edit connection)
  }
}

fn answer_round(edit connection: Connection, edit study: Study) {
  // Each of the round's answers is sent, once.
  claim Study.run_round.calls.size <= 1
  claim never uses Connection.send except [send_answer]
  claim before send_answer(_, answer) {
    last Study.run_round returned answers and answers.get(send_answer.calls.size) == answer
  }

  claim if succeeds {
    last Study.run_round returned answers and send_answer.calls.size == answers.size
  }

  claim if send_answer failed _ { fails }

  // No round starts for a client that's known to be lost, or once a shutdown's time has run out.
  claim before Study.run_round(_, _) { last Net.peek returned state and state != :broken }
  claim before Study.run_round(_, _) { last is_broken_off returned false }

  // It gives up for no other reason.
  claim if fails {
    Connection.flush failed _ or send_answer failed _ or is_broken_off returned true
  }

  // Earlier replies don't wait for the round.
  claim before Study.run_round(_, _) { Connection.flush returned _ }

  connection.flush()
  if is_broken_off(connection.socket) { fail listener.EndReason.aborted }
  for answer in study.run_round(round_effort) { send_answer(edit connection, answer) }
}

fn send_answer(edit connection: Connection, answer: Answer) {
  proved require every row in answer.pit.outline.rows { not row.is_empty() }

  // Each of its calls gets a whole reply.
  claim before Connection.send(_, sent) { wire.says_answer(sent, answer) }
  claim before Connection.send(_, _) { Connection.send.calls.size < answer.calls_answered }
  claim if succeeds { Connection.send.calls.size == answer.calls_answered }
  claim fails == (Connection.send failed _)

  reply = protocol.pit_reply(answer)
  for _ in 0..answer.calls_answered { connection.send(reply) }
}
