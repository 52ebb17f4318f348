// Handles one connection, which uploads a model and then asks for its pits. The model is never
// seen by another connection.
import server/listener { Connection }
import ./answering { answer_calls }
import ./lifetime
import ./model { Model }
import ./protocol { BadLine }
import ./reading { Input }
import ./study { Study }
import ./uploading { receive_model }
import ./wire

spec fn is_right_answer(reply: [u8], model: Model) -> Bool {
  last protocol.pit_reply(answer) returned _
    and wire.says_answer(reply, answer)
    and answer.pit.is_right_for(model)
}

pub fn handle_connection(edit connection: Connection) {
  // It reads one model, from the start of its input.
  claim receive_model.calls.size <= 1
  claim before receive_model(current, _) { current.consumed == (old connection).consumed }

  // All that it sends is an error, that model's size, or a right pit for that model.
  claim before Connection.send(_, reply) {
    reply.starts_with("error ")
      or (last receive_model returned model
        and (wire.says_ready(reply, model) or is_right_answer(reply, model)))
  }

  claim never uses network except [
    Connection.read_line,
    Connection.read_line_or,
    Connection.send,
    Connection.flush,
    Net.peek,
    lifetime.wait_unless_input,
    lifetime.wait_to_close,
  ]

  // Input is only thrown away once the conversation is over, and none is read after that.
  claim converse.calls.size <= 1
  claim before lifetime.wait_to_close(_) { converse failed _ }
  claim never uses Connection.skip except [Connection.read_line, Connection.read_line_or]
  claim never uses Connection.read_line except [converse]
  claim never uses Connection.read_line_or except [converse]

  // It goes on to that model's calls, and keeps them all in one study.
  claim after receive_model(_, _) returned _ { Connection.send failed _ or answer_calls called }
  claim Study.new.calls.size <= 1

  // Calls are read, opened and answered only where their claims count them.
  claim never uses Connection.read_line except [receive_model, answering.next_call]
  claim never uses Connection.read_line_or except [answering.next_call]
  claim never uses answering.next_call except [answering.open_calls]
  claim never uses Study.open except [answering.open_calls]
  claim never uses Study.run_round except [answering.answer_round]
  claim never uses protocol.pit_reply except [answering.send_answer]
  claim never uses answering.send_answer except [answering.answer_round]

  var input = Input {}
  connection.mark_idle()

  // A bad line closes the connection, since the client may be speaking some other protocol.
  converse(edit connection, edit input) catch end {
    match end {
      BadLine(bad) => lifetime.refuse(edit connection, protocol.error_reply(input.line_number, bad))
      listener.EndReason(reason) => lifetime.end(edit connection, reason)
    }
  }
}

// This only ends by failing, with the reason that the connection has to close.
fn converse(edit connection: Connection, edit input: Input) {
  claim never uses lifetime.wait_to_close

  model = receive_model(edit connection, edit input)
  connection.send(protocol.ready_reply(model))
  var study = Study(model)
  answer_calls(edit connection, edit input, edit study)
}
