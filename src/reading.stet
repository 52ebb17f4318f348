// Reads a connection's lines.
import tasks
import server/listener { Connection }
import ./protocol { max_line_size }
import ./wire

part proofs/reading

// The listener's calls that can return without input also wait for a wake from another task. A
// connection has no other task, so they're given a key that nothing wakes.
const never_woken = tasks.Notify.new()

// Counts the lines that have been read, so that an error can say which one was bad.
pub data Input { line_number: Int = 0 }

pub fn Input.next(edit self, edit connection: Connection) -> Text {
  claim if succeeds and old is_between_lines(connection) {
    is_between_lines(connection) and lines_read(connection) == old lines_read(connection) + [result]
  }

  spec before = connection.consumed
  line = connection.read_line(max_line_size) catch reason { @end(connection, reason) }
  proof one_more_line(before, line, connection.had_crlf)
  @line_number += 1
  line.utf8_lossy()
}

// Returns none at once if there isn't a whole line yet.
pub fn Input.next_if_arrived(edit self, edit connection: Connection) -> Text? {
  arrived = connection.read_line_or(max_line_size, never_woken, () => true) catch reason {
    @end(connection, reason)
  }

  line = try arrived
  @line_number += 1
  line.utf8_lossy()
}

// Part of a line is never acted on, since `price 2` may be the start of `price 25`.
fn Input.end(edit self, connection: Connection, reason: listener.EndReason) -> never {
  @line_number += 1
  match reason {
    :too_long => fail protocol.long_line()
    :closed if connection.buffered_size() > 0 => fail protocol.unfinished_line()
    else => fail reason
  }
}

// Waits up to `time` for any input, and reads none of it.
pub fn has_input_within(edit connection: Connection, time: Duration) -> Bool {
  connection.wait_for_input_or(never_woken, time, () => false) is :input
}
