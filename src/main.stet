// lash-it-rigid --listen HOST:PORT
//
// Serves Lash It Rigid to players who connect with a line-by-line client, such as nc or telnet.

import cli
import net
import tasks
import server/listener
import ./autoplay
import ./hall { SharedHall }
import ./session

data Options is cli.Cli {
  listen: net.Address,  // where players connect
}

// The exit code is 2 for a bad option, and 1 for any other failure.
fn main() {
  Options { listen: address } = cli.read<Options>("lash-it-rigid")
  with SharedHall = hall.new() {
    has_listened = listener.serve(
      address.host,
      address.port,
      session.options,
      port => Console.line("listening on {address.line_with_port(port)}"),
      connection => session.handle_connection(edit connection),
      session.send_goodbye,
      background: autoplay.run,
    )
    if not has_listened { tasks.quit(1) }
  }
}
