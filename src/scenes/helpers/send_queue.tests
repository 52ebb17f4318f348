// A scene's network delivers all that it accepts. A real system keeps what the client has no room
// for in a queue, and drops that some minutes after the server closes. This network has such a
// queue, for one client, and drops it at once.
import net

pub const client_room = 4096

pub shared port BytesRead = Tally { add, total }

pub data Tally { count: Int = 0 }

fn Tally.add(edit self, more: Int) { @count += more }

fn Tally.total(self) -> Int { @count }

pub data WithSendQueue {}

pub WithSendQueue is Net {
  fn read(self, c: net.Conn, edit into: List<u8>, max_bytes: Int) -> Net.read {
    outcome = Net.read(c, edit into, max_bytes)
    if not is_servers_end(c) and outcome is :ok(count) { BytesRead.add(count) }
    outcome
  }

  fn unacked_bytes(self, c: net.Conn) -> Int { queued(c) }

  fn close(self, c: net.Conn) {
    if queued(c) > 0 { net.reset(c) } else { Net.close(c) }
  }

  fn shutdown(self, c: net.Conn) {
    if queued(c) > 0 { net.reset(c) } else { Net.shutdown(c) }
  }

  forward listen, listen_as, accept, connect, connect_public, write, write_pieces, write_counted
  forward read_some, peek, write_some, wait_for_any, wait_for_close, bytes_written, peer_key
  forward cancel_on_close, cancel_holder, reset_on_close, is_open, keep_open, attach_to_task
}

fn is_servers_end(c: net.Conn) -> Bool { Net.is_open(c) and Net.peer_key(c) is not none }

fn queued(c: net.Conn) -> Int {
  if is_servers_end(c) {
    max(Net.bytes_written(c) - BytesRead.total() - client_room, 0)
  } else {
    0
  }
}
