// pits --listen HOST:PORT
//
// Finds the most valuable open pit in a block model, for each metal price that a client asks about.

import cli
import net
import sockets
import tasks
import server/listener
import ./lifetime
import ./talk

data Options is cli.Cli {
  listen: net.Address,  // where clients connect
}

// The exit code is 2 for a bad option, and 1 for any other failure.
fn main() {
  Options { listen: address } = cli.read<Options>("pits")

  // Nothing is saved, so closing the server's terminal mustn't take everyone's models with it.
  has_listened = sockets.ignore_signals([:hup], () => serve(address))
  if not has_listened { tasks.quit(1) }
}

fn serve(address: net.Address) -> Bool {
  listener.serve(
    address.host,
    address.port,
    lifetime.options,
    port => Console.line("listening on {address.line_with_port(port)}"),
    connection => talk.handle_connection(edit connection),
    lifetime.send_goodbye,
  )
}
