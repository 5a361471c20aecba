// hotel --listen HOST:PORT
//
// Serves Level the Old Hotel to players who connect with a line-by-line client, such as nc.

import cli
import net
import tasks
import server/listener
import ./hotel { Hotel }
import ./lobby { Lobby, Shared }
import ./talk

// Gauges are read only by the two changes whose every word is accounted for in secrecy.stet.
claim never uses Hotel.corner except [Lobby.run, Lobby.depart]

data Options is cli.Cli {
  listen: net.Address,  // where players connect
}

// The exit code is 2 for a bad option, and 1 for any other failure.
fn main() {
  Options { listen: address } = cli.read<Options>("hotel")
  with Shared = lobby.new() {
    has_listened = listener.serve(
      address.host,
      address.port,
      talk.options,
      port => Console.line("listening on {address.line_with_port(port)}"),
      connection => talk.handle_connection(edit connection),
      talk.send_goodbye,
    )
    if not has_listened { tasks.quit(1) }
  }
}
