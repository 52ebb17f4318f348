// Handles one connection, which uploads a model and then asks for its pits. The model is never
// seen by another connection.
import cores
import net
import tasks
import server/listener
import ./bounds { Bounds }
import ./model { Model, Price, Upload }
import ./pit { Pit }
import ./protocol { BadLine, max_line_size }
import ./search { Search }

pub const options: listener.Options = listener.Options {
  idle_timeout: 10m,  // The model is lost with the connection, so leave people time to think.
  read_timeout: 30s,
  shutdown_timeout: 4s,
  files_per_connection: 0,
  memory_per_connection: 32 << 20,
  limits: tasks.Limits { cpu: :per_slice(10s), memory: 64 << 20 },
}

// Counts the lines that have been read, so that an error can say which one was bad.
type Input { line_number: Int = 0 }

fn Input.next(edit self, edit connection: listener.Connection) -> Text {
  @line_number += 1
  connection.read_line(max_line_size).utf8_lossy()
}

pub fn handle_connection(edit connection: listener.Connection) {
  var input = Input {}
  connection.mark_idle()

  // A bad line closes the connection, since the client may be speaking some other protocol.
  {
    model = receive_model(edit connection, edit input)
    connection.send(protocol.ready_reply(model))
    answer_calls(edit connection, edit input, model)
  } catch BadLine(bad) {
    connection.send(protocol.error_reply(input.line_number, bad))
  }
}

fn receive_model(edit connection: listener.Connection, edit input: Input) -> Model {
  var upload = Upload(protocol.parse_header(input.next(edit connection)))
  while protocol.parse_block(input.next(edit connection)) is some(block) {
    upload.add(block) catch reason { fail protocol.misplaced(reason) }
  }

  upload.finish()
}

fn answer_calls(edit connection: listener.Connection, edit input: Input, model: Model) {
  loop {
    connection.mark_idle()
    price = protocol.parse_call(input.next(edit connection))
    connection.flush()
    found = cores.compute(() => best_pit(model, price)) else fail listener.EndReason.aborted
    connection.send(protocol.pit_reply(found))
  }
}

fn best_pit(model: Model, price: Price) -> Pit {
  bounds = Bounds(model, price, [])
  var search = Search(model, price, bounds)
  while not search.advance(model, Int.max_value()) {}
  pit.certify(model, price, bounds, search.proposal(model, bounds))
    else panic("a search ended with a wrong pit")
}

// The listener calls this whenever a connection ends, unless handle_connection returned normally.
pub fn send_goodbye(socket: net.Conn, reason: listener.EndReason) {
  goodbye = match reason {
    :full => "error the server is full\n"
    :draining => "error the server is stopping\n"
    :idle => "error the connection was idle for too long\n"
    :too_long => "error a line may have at most {max_line_size} bytes\n"
    :stopped(_) | :closed | :aborted => return
  }

  _ = Net.write(socket, goodbye)
}
