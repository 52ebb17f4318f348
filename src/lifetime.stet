// When a connection ends, and what its client is told. There are three ways for it to end:
// - Its input is over, because the client has sent a bad line, closed its sending side or been
//   silent for too long. Once its open calls are answered, `refuse` or `end` closes it.
// - The server is full or is stopping. The listener calls `send_goodbye`, and then closes it.
// - It's broken off, and is reset with no goodbye. That's when the client is lost or holds up its
//   answers for too long, when a shutdown runs out of time, and at a resource limit or a panic.
import net
import tasks
import server/listener { Connection, EndReason }
import ./reading

// The model is lost with its connection, so leave people time to think.
const max_idle = 10m

// Reading gets as long as thinking does, since a reset loses the model too.
const max_pause = 10m

// This only sets the number of places, which is as many as fit in half of the server's memory. It's
// about what the largest models take, and isn't enforced.
const planned_memory = 160 << 20

// A connection that takes more than this is broken off. It's well above the most that any model has
// been seen to take, which is 175 MB.
const max_memory = 256 << 20

pub const options: listener.Options = listener.Options {
  idle_timeout: max_idle,
  read_timeout: 30s,  // for silence partway through a line or an upload
  write_timeout: max_pause,
  shutdown_timeout: 4s,  // The listener keeps the last 0.6 s of this for goodbyes.
  files_per_connection: 0,
  memory_per_connection: planned_memory,
  limits: tasks.Limits { cpu: :per_slice(10s), memory: max_memory },
}

const idle_goodbye = "error the connection was idle for too long\n"

// A client that's waiting for an answer isn't idle.
pub fn stop_idle_clock(edit connection: Connection) { connection.idle_timeout = forever }

// Nor is one that's still being sent answers, so this returns once they've reached it, or it has
// sent more input. The next read then has the idle limit.
pub fn start_idle_clock(edit connection: Connection) {
  connection.idle_timeout = max_idle
  connection.mark_idle()
  wait_unless_input(edit connection)
}

// Whether the client is known to be lost, or a shutdown has run out of time. Nothing more can be
// delivered then, so this stops the connection's searches as well as the waits for a slow reader.
pub fn is_broken_off(socket: net.ConnId) -> Bool {
  tasks.is_canceled() or Net.peek(socket) is :broken
}

// Reports a bad line, and closes the connection.
pub fn refuse(edit connection: Connection, error: Str) {
  connection.send(error)
  close(edit connection)
}

// Closes a connection whose input is over, and leaves any other to the listener.
pub fn end(edit connection: Connection, reason: EndReason) {
  match reason {
    // This is sent here because the listener's goodbye wouldn't wait for a slow reader.
    :idle => connection.send(idle_goodbye)
    :closed => {}
    :full | :draining | :too_long | :stopped(_) | :aborted => fail reason
  }

  close(edit connection)
}

// The listener calls this for a client that it has no place for, and for a connection that `refuse`
// or `end` didn't close.
pub fn send_goodbye(socket: net.Conn, reason: EndReason) {
  goodbye = match reason {
    :full => "error the server is full\n"
    :draining => "error the server is stopping\n"
    // `end` deals with the limits on silence. The listener may also give this reason, in place of
    // :full, when it hands a silent client's place to a newcomer.
    :idle => idle_goodbye
    :too_long => panic("a long line is reported as a BadLine")
    :stopped(_) | :closed | :aborted => return
  }

  _ = Net.write(socket, goodbye)
}

// The listener closes the socket itself, when the connection's handler returns after this.
fn close(edit connection: Connection) {
  connection.flush()
  wait_to_close(connection.socket)
}

// Waits for the replies to reach the client. Its input is thrown away meanwhile, since it may not
// read until it has sent everything.
fn wait_to_close(socket: net.ConnId) {
  claim never uses network except [Net.read, Net.unacked_bytes, Net.peek]

  var queue = Queue(socket)
  while queue.time_to_wait() is some(time) {
    var unwanted = List<u8>()
    if tasks.limit_waits(time, () => Net.read(socket, edit unwanted, 1 << 16)) is :closed {
      _ = tasks.sleep(time)
    }
  }
}

// Waits for the replies to reach the client, or for any input, which it leaves to be read.
fn wait_unless_input(edit connection: Connection) {
  claim never uses network except [Connection.wait_for_input_or, Net.unacked_bytes, Net.peek]

  var queue = Queue(connection.socket)
  while queue.time_to_wait() is some(time) {
    if reading.has_input_within(edit connection, time) { return }
  }
}

// The replies that have been sent, but are still on this machine. The system holds a few hundred KB
// of those, and drops them some minutes after a close, or as soon as the client sends any more.
//
// It doesn't say when the queue shrinks, so that has to be looked at now and then.
type Queue { socket: net.ConnId, size: Int, last_shrank: MonotonicTime }

fn Queue.new(socket: net.ConnId) -> Queue {
  Queue { socket, size: Net.unacked_bytes(socket), last_shrank: Clock.monotonic() }
}

// How long to wait before looking again. It's none once the queue is empty, and in a shutdown,
// which has its own limit. Fails if the client is lost, or has paused for too long.
fn Queue.time_to_wait(edit self) -> Duration? {
  size = Net.unacked_bytes(@socket)
  if size == 0 or listener.is_draining() { return none }
  if size < @size { self = Queue(@socket) }

  paused = Clock.monotonic() - @last_shrank
  if paused >= max_pause or is_broken_off(@socket) { fail EndReason.aborted }
  min(paused + 1ms, 1s)  // A client that isn't slow is hardly kept waiting.
}
