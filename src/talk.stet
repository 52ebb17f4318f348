// Handles one connection, which uploads a model and then asks for its pits. The model is never
// seen by another connection.
import cores
import net
import tasks
import server/listener { Connection }
import ./delivery { is_broken_off }
import ./grid { Column }
import ./model { Block, Header, Model, Price, Upload, Wall }
import ./protocol { BadLine, max_line_size }
import ./rules
import ./study { Answer, Study, TooManyCalls }
import ./wire

part proofs/talk

// A round of this size takes about 50 ms, which is long beside the copy of each search that it
// makes.
const round_effort = 10_000_000

// The model is lost with its connection, so leave people time to think.
const idle_timeout = 10m
const idle_goodbye = "error the connection was idle for too long\n"

const never_woken = tasks.Notify.new()

pub const options: listener.Options = listener.Options {
  idle_timeout,
  read_timeout: 30s,
  write_timeout: delivery.max_pause,
  shutdown_timeout: 4s,
  files_per_connection: 0,
  memory_per_connection: 160 << 20,
  limits: tasks.Limits { cpu: :per_slice(10s), memory: 256 << 20 },
}

// Counts the lines that have been read, so that an error can say which one was bad.
type Input { line_number: Int = 0 }

fn Input.next(edit self, edit connection: Connection) -> Text {
  claim if succeeds and old is_between_lines(connection) {
    is_between_lines(connection) and lines_read(connection) == old lines_read(connection) + [result]
  }

  spec before = connection.consumed
  line = connection.read_line(max_line_size) catch reason { @end(connection, reason) }
  proof one_more_line(before, line, connection.had_crlf)
  @line_number += 1
  line.utf8_lossy()
}

fn Input.next_if_arrived(edit self, edit connection: Connection) -> Text? {
  arrived = connection.read_line_or(max_line_size, never_woken, () => true) catch reason {
    @end(connection, reason)
  }

  line = try arrived
  @line_number += 1
  line.utf8_lossy()
}

// Part of a line is never acted on, since `price 2` may be the start of `price 25`.
fn Input.end(edit self, connection: Connection, reason: listener.EndReason) -> never {
  @line_number += 1
  match reason {
    :too_long => fail protocol.long_line()
    :closed if connection.buffered_size() > 0 => fail protocol.unfinished_line()
    else => fail reason
  }
}

spec fn is_right_answer(reply: [u8], model: Model) -> Bool {
  last protocol.pit_reply(answer) returned _
    and wire.says_answer(reply, answer)
    and answer.pit.is_right_for(model)
}

pub fn handle_connection(edit connection: Connection) {
  // It reads one model, from the start of its input.
  claim receive_model.calls.size <= 1
  claim before receive_model(current, _) { current.consumed == (old connection).consumed }

  // All that it sends is an error, that model's size, or a right pit for that model.
  claim before Connection.send(_, reply) {
    reply.starts_with("error ")
      or (last receive_model returned model
        and (wire.says_ready(reply, model) or is_right_answer(reply, model)))
  }

  claim never uses network except [
    Connection.read_line,
    Connection.read_line_or,
    Connection.send,
    Connection.flush,
    Net.peek,
    delivery.wait_unless_input,
    delivery.wait_to_close,
  ]

  // Input is only thrown away once the conversation is over, and none is read after that.
  claim converse.calls.size <= 1
  claim before delivery.wait_to_close(_) { converse failed _ }
  claim never uses Connection.read_line except [converse]
  claim never uses Connection.read_line_or except [converse]

  // It goes on to that model's calls, and keeps them all in one study.
  claim after receive_model(_, _) returned _ { Connection.send failed _ or answer_calls called }
  claim Study.new.calls.size <= 1

  // Calls are read, opened and answered only where their claims count them.
  claim never uses Connection.read_line except [receive_model, next_call]
  claim never uses Connection.read_line_or except [next_call]
  claim never uses next_call except [open_calls]
  claim never uses Study.open except [open_calls]
  claim never uses Study.run_round except [answer_round]
  claim never uses protocol.pit_reply except [send_answer]
  claim never uses send_answer except [answer_round]

  var input = Input {}
  connection.mark_idle()

  // A bad line closes the connection, since the client may be speaking some other protocol.
  converse(edit connection, edit input) catch end {
    match end {
      BadLine(bad) => connection.send(protocol.error_reply(input.line_number, bad))
      listener.EndReason(:idle) => connection.send(idle_goodbye)
      listener.EndReason(:closed) => {}
      listener.EndReason(reason) => fail reason
    }

    connection.flush()
    delivery.wait_to_close(connection.socket)
  }
}

// This only ends by failing, with the reason that the connection has to close.
fn converse(edit connection: Connection, edit input: Input) {
  claim never uses delivery.wait_to_close

  model = receive_model(edit connection, edit input)
  connection.send(protocol.ready_reply(model))
  var study = Study(model)
  answer_calls(edit connection, edit input, edit study)
}

fn receive_model(edit connection: Connection, edit input: Input) -> Model {
  // The model is the one that the client's bytes describe, however they were split.
  spec is_new = (old connection).consumed.is_empty() and not (old connection).needs_crlf()
  claim if succeeds and is_new { wire.says_model(lines_read(connection), result) }

  var upload = Upload(protocol.parse_header(input.next(edit connection)))
  loop {
    invariant if is_new {
      is_between_lines(connection)
        and says_upload(
          lines_read(connection),
          upload.header,
          upload.given,
          upload.walls,
          upload.kept_columns,
        )
    }

    line = input.next(edit connection) catch listener.EndReason.closed {
      fail protocol.unfinished_upload()
    }

    match protocol.parse_upload_line(line) {
      :block(block) => upload.add(block) catch reason { fail protocol.misplaced(reason) }
      :wall(wall) => upload.add_wall(wall) catch reason { fail protocol.misplaced_wall(reason) }
      :keep(column) => upload.keep(column) catch _ { fail protocol.misplaced_column() }
      :end => {
        model = finish_upload(upload)
        proof upload_says_model(
          lines_read(connection),
          upload.header,
          upload.given,
          upload.walls,
          model,
        )
        return model
      }
    }
  }
}

// Walls can take seconds to work out, so that's done on a helper thread. A model without any takes
// about 10 ms, which is less than it could wait for one.
fn finish_upload(upload: Upload) -> Model {
  claim if succeeds {
    rules.is_model_of(result, upload.header, upload.given, upload.walls, upload.kept_columns)
  }

  if upload.walls.is_empty() { return upload.finish() }

  // Only a shutdown cancels the work.
  cores.compute(() => upload.finish()) else fail listener.EndReason.draining
}

// Takes calls until the input ends. However it ends, the calls that are open are answered first, so
// a client may close its sending side after its last call.
fn answer_calls(edit connection: Connection, edit input: Input, edit study: Study) {
  // Unless it's broken off, it leaves no call open and no answer held back.
  claim answer_round failed _ or every price: Price { study.owed(price) == 0 }
  claim after answer_round(_, _) returned _ { Connection.flush called }

  loop {
    open_calls(edit connection, edit input, edit study) catch end {
      while study.has_open_calls() { answer_round(edit connection, edit study) }

      // Otherwise the listener takes the last answer for half a reply, and resets the connection.
      connection.mark_idle()
      connection.flush()
      fail end
    }

    answer_round(edit connection, edit study)
  }
}

// Opens every call that has arrived, and waits for one if there's nothing else to do.
fn open_calls(edit connection: Connection, edit input: Input, edit study: Study) {
  // Each price that's read opens one call, at that price.
  claim protocol.parse_call failed _ or Study.open.calls.size == protocol.parse_call.calls.size
  claim before Study.open(_, price) {
    last protocol.parse_call returned asked
      and asked == price
      and Study.open.calls.size + 1 == protocol.parse_call.calls.size
  }

  // Each line that's read goes to the parser once, as it is.
  claim before next_call(_, _, _) { next_call.calls.size == protocol.parse_call.calls.size }
  claim before protocol.parse_call(line) {
    last next_call returned some(sent)
      and sent == line
      and protocol.parse_call.calls.size + 1 == next_call.calls.size
  }

  // It stops for just these reasons.
  claim if succeeds { last next_call returned none }
  claim if fails {
    next_call failed _ or protocol.parse_call failed _ or Study.open failed _
  }

  while next_call(edit connection, edit input, study.has_open_calls()) is some(line) {
    study.open(protocol.parse_call(line)) catch TooManyCalls(_) { fail protocol.too_many_calls() }
  }
}

fn next_call(edit connection: Connection, edit input: Input, has_open_calls: Bool) -> Text? {
  // It returns the line that the listener gave it, if there was one.
  claim delivery.wait_unless_input failed _
    or Input.next.calls.size + Input.next_if_arrived.calls.size == 1
  claim Connection.read_line.calls.size <= 1
  claim Connection.read_line_or.calls.size <= 1
  claim if Connection.read_line failed _ or Connection.read_line_or failed _ { fails }
  claim every Connection.read_line(_, _) returned line { succeeds and result == line.utf8_lossy() }
  claim every Connection.read_line_or(_, _, _, _) returned arrived {
    succeeds and result == arrived.map(line => line.utf8_lossy())
  }

  if has_open_calls {
    connection.idle_timeout = forever  // A client that's waiting for an answer isn't idle.
    input.next_if_arrived(edit connection)
  } else {
    connection.idle_timeout = idle_timeout
    connection.mark_idle()
    delivery.wait_unless_input(edit connection)  // Nor is one that's still being sent answers.
    input.next(edit connection)
  }
}

fn answer_round(edit connection: Connection, edit study: Study) {
  // Each of the round's answers is sent, once.
  claim Study.run_round.calls.size <= 1
  claim never uses Connection.send except [send_answer]
  claim before send_answer(_, answer) {
    last Study.run_round returned answers and answers.get(send_answer.calls.size) == answer
  }

  claim if succeeds {
    last Study.run_round returned answers and send_answer.calls.size == answers.size
  }

  claim if send_answer failed _ { fails }

  // No round starts for a client that's known to be lost, or once a shutdown's time has run out.
  claim before Study.run_round(_, _) { last Net.peek returned state and state != :broken }
  claim before Study.run_round(_, _) { last is_broken_off returned false }

  // It gives up for no other reason.
  claim if fails {
    Connection.flush failed _ or send_answer failed _ or is_broken_off returned true
  }

  // Earlier replies don't wait for the round.
  claim before Study.run_round(_, _) { Connection.flush returned _ }

  connection.flush()
  if is_broken_off(connection.socket) { fail listener.EndReason.aborted }
  for answer in study.run_round(round_effort) { send_answer(edit connection, answer) }
}

fn send_answer(edit connection: Connection, answer: Answer) {
  proved require every row in answer.pit.outline.rows { not row.is_empty() }

  // Each of its calls gets a whole reply.
  claim before Connection.send(_, sent) { wire.says_answer(sent, answer) }
  claim before Connection.send(_, _) { Connection.send.calls.size < answer.call_count }
  claim if succeeds { Connection.send.calls.size == answer.call_count }
  claim fails == (Connection.send failed _)

  reply = protocol.pit_reply(answer)
  for _ in 0..answer.call_count { connection.send(reply) }
}

// The listener calls this whenever a connection ends, unless handle_connection returned normally.
pub fn send_goodbye(socket: net.Conn, reason: listener.EndReason) {
  goodbye = match reason {
    :full => "error the server is full\n"
    :draining => "error the server is stopping\n"
    :idle => idle_goodbye
    :too_long => panic("a long line is reported as a BadLine")
    :stopped(_) | :closed | :aborted => return
  }

  _ = Net.write(socket, goodbye)
}
