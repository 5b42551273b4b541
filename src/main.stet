// violet --listen HOST:PORT [--turn-time 3m]
//
// Serves Dating the Violet Windows to line-by-line clients.

import cli
import net
import shared_state
import tasks
import server/listener
import ./hall { Hall, Shared }
import ./pass { Pass }
import ./room { Room }
import ./round { Round }
import ./talk
import ./timekeeper { TurnTime }

data Options is cli.Cli {
  listen: net.Address,       // where players connect
  turn_time: TurnTime = 3m,  // how long a dealer may take over one turn
}

// A round gives out records by these two methods, and only to code that secrecy.stet covers.
claim never uses Round.view except [
  Room.look,
  Room.start,
  Room.add_claim,
  Room.challenge,
  Room.move_bot,
]

claim never uses Round.challenge except [Room.challenge]

// Only a guest's own command or welcome shows their hand, and only a command or a bot's move lays
// out everyone's.
claim never uses Room.look except [Hall.obey, Hall.enter]
claim never uses Room.challenge except [Hall.obey, Room.move_bot]

// A pass is only ever put in its guest's welcome.
claim never uses Pass.spell except [Hall.enter]

// A connection that has been replaced has no way to change the hall.
claim never uses shared_state.change except [talk.admit, talk.change_if_newest, timekeeper.run]

// Only a check of the clock brings a person nearer to losing their seat.
claim never uses Room.warn except [Hall.check_clock]
claim never uses Room.begin_last_second except [Hall.check_clock]

// The exit code is 2 for a bad option, and 1 for any other failure.
fn main() {
  Options { listen: address, turn_time } = cli.read<Options>("violet")
  with Shared = hall.new(turn_time) {
    has_listened = listener.serve(
      address.host,
      address.port,
      talk.options,
      port => Console.line("listening on {address.line_with_port(port)}"),
      connection => talk.handle_connection(edit connection),
      talk.send_goodbye,
      background: timekeeper.run,
    )
    if not has_listened { tasks.quit(1) }
  }
}
