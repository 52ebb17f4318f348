// Waits for replies to reach a client that's slow to read them.
//
// A reply that's been sent may still be in this machine's queue, which holds a few hundred KB. The
// system drops that queue some minutes after a close, or as soon as the client sends any more.
import net
import tasks
import server/listener { Connection }

// Reading gets as long as thinking does, since a reset loses the model too.
pub const max_pause = 10m

const never_woken = tasks.Notify.new()

// Also returns as soon as there's any input to read.
pub fn wait_unless_input(edit connection: Connection) {
  claim never uses network except [Connection.wait_for_input_or, Net.unacked_bytes, Net.peek]

  var queue = Queue(connection.socket)
  while queue.time_to_wait() is some(time) {
    if connection.wait_for_input_or(never_woken, time, () => false) is :input { return }
  }
}

// Input is thrown away meanwhile, since a client may not read until it has sent everything.
pub fn wait_to_close(socket: net.ConnId) {
  claim never uses network except [Net.read, Net.unacked_bytes, Net.peek]

  var queue = Queue(socket)
  while queue.time_to_wait() is some(time) {
    var unwanted = List<u8>()
    if tasks.limit_waits(time, () => Net.read(socket, edit unwanted, 1 << 16)) is :closed {
      _ = tasks.sleep(time)
    }
  }
}

pub fn is_broken_off(socket: net.ConnId) -> Bool {
  tasks.is_canceled() or Net.peek(socket) is :broken
}

// The system doesn't say when a socket's queue shrinks, so it has to be looked at now and then.
type Queue { socket: net.ConnId, size: Int, last_shrank: MonotonicTime }

fn Queue.new(socket: net.ConnId) -> Queue {
  Queue { socket, size: Net.unacked_bytes(socket), last_shrank: Clock.monotonic() }
}

// How long to wait before looking again. It's none once the queue is empty, and in a shutdown,
// which has its own limit. Fails if the client is lost, or has paused for too long.
fn Queue.time_to_wait(edit self) -> Duration? {
  size = Net.unacked_bytes(@socket)
  if size == 0 or listener.is_draining() { return none }
  if size < @size { self = Queue(@socket) }

  paused = Clock.monotonic() - @last_shrank
  if paused >= max_pause or is_broken_off(@socket) { fail listener.EndReason.aborted }
  min(paused + 1ms, 1s)  // A client that isn't slow is hardly kept waiting.
}
