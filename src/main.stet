// violet --listen HOST:PORT [--turn-time 3m]
//
// Serves Dating the Violet Windows to line-by-line clients.

import cli
import net
import tasks
import server/listener
import ./hall { Shared }
import ./talk
import ./timekeeper { TurnTime }

data Options is cli.Cli {
  listen: net.Address,       // where players connect
  turn_time: TurnTime = 3m,  // how long a dealer may take over one turn
}

// The exit code is 2 for a bad option, and 1 for any other failure.
fn main() {
  Options { listen: address, turn_time } = cli.read<Options>("violet")
  with Shared = hall.new(turn_time) {
    has_listened = listener.serve(
      address.host,
      address.port,
      talk.options,
      port => Console.line("listening on {address.line_with_port(port)}"),
      connection => talk.handle_connection(edit connection),
      talk.send_goodbye,
      background: timekeeper.run,
    )
    if not has_listened { tasks.quit(1) }
  }
}
