// Handles one connection, which uploads a model and then asks for its pits. The model is never
// seen by another connection.
import net
import tasks
import server/listener { Connection }
import ./answering { answer_calls }
import ./delivery
import ./model { Model }
import ./protocol { BadLine }
import ./reading { Input }
import ./study { Study }
import ./uploading { receive_model }
import ./wire

// The model is lost with its connection, so leave people time to think.
pub const idle_timeout = 10m
const idle_goodbye = "error the connection was idle for too long\n"

pub const options: listener.Options = listener.Options {
  idle_timeout,
  read_timeout: 30s,
  write_timeout: delivery.max_pause,
  shutdown_timeout: 4s,
  files_per_connection: 0,
  memory_per_connection: 160 << 20,
  limits: tasks.Limits { cpu: :per_slice(10s), memory: 256 << 20 },
}

spec fn is_right_answer(reply: [u8], model: Model) -> Bool {
  last protocol.pit_reply(answer) returned _
    and wire.says_answer(reply, answer)
    and answer.pit.is_right_for(model)
}

pub fn handle_connection(edit connection: Connection) {
  // It reads one model, from the start of its input.
  claim receive_model.calls.size <= 1
  claim before receive_model(current, _) { current.consumed == (old connection).consumed }

  // All that it sends is an error, that model's size, or a right pit for that model.
  claim before Connection.send(_, reply) {
    reply.starts_with("error ")
      or (last receive_model returned model
        and (wire.says_ready(reply, model) or is_right_answer(reply, model)))
  }

  claim never uses network except [
    Connection.read_line,
    Connection.read_line_or,
    Connection.send,
    Connection.flush,
    Net.peek,
    delivery.wait_unless_input,
    delivery.wait_to_close,
  ]

  // Input is only thrown away once the conversation is over, and none is read after that.
  claim converse.calls.size <= 1
  claim before delivery.wait_to_close(_) { converse failed _ }
  claim never uses Connection.read_line except [converse]
  claim never uses Connection.read_line_or except [converse]

  // It goes on to that model's calls, and keeps them all in one study.
  claim after receive_model(_, _) returned _ { Connection.send failed _ or answer_calls called }
  claim Study.new.calls.size <= 1

  // Calls are read, opened and answered only where their claims count them.
  claim never uses Connection.read_line except [receive_model, answering.next_call]
  claim never uses Connection.read_line_or except [answering.next_call]
  claim never uses answering.next_call except [answering.open_calls]
  claim never uses Study.open except [answering.open_calls]
  claim never uses Study.run_round except [answering.answer_round]
  claim never uses protocol.pit_reply except [answering.send_answer]
  claim never uses answering.send_answer except [answering.answer_round]

  var input = Input {}
  connection.mark_idle()

  // A bad line closes the connection, since the client may be speaking some other protocol.
  converse(edit connection, edit input) catch end {
    match end {
      BadLine(bad) => connection.send(protocol.error_reply(input.line_number, bad))
      listener.EndReason(:idle) => connection.send(idle_goodbye)
      listener.EndReason(:closed) => {}
      listener.EndReason(reason) => fail reason
    }

    connection.flush()
    delivery.wait_to_close(connection.socket)
  }
}

// This only ends by failing, with the reason that the connection has to close.
fn converse(edit connection: Connection, edit input: Input) {
  claim never uses delivery.wait_to_close

  model = receive_model(edit connection, edit input)
  connection.send(protocol.ready_reply(model))
  var study = Study(model)
  answer_calls(edit connection, edit input, edit study)
}

// The listener calls this whenever a connection ends, unless handle_connection returned normally.
pub fn send_goodbye(socket: net.Conn, reason: listener.EndReason) {
  goodbye = match reason {
    :full => "error the server is full\n"
    :draining => "error the server is stopping\n"
    :idle => idle_goodbye
    :too_long => panic("a long line is reported as a BadLine")
    :stopped(_) | :closed | :aborted => return
  }

  _ = Net.write(socket, goodbye)
}
