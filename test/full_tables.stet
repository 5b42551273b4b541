// Plays many full tables at once against the built server, over real sockets.
import net
import tasks
import ./harness { Guest, sit_down, with_server }

const table_count = 50

// Each round, the players push the attic later, and then challenge.
fn play_game(port: net.Port, room: Str) {
  moves = ["claim attic after 1840", "claim attic after 1860", "claim a after 1880", "challenge"]
  var players = List<Guest>()
  for seat in 0..6 { players.push(sit_down(port, "{room}seat{seat}", room)) }
  players[0].send("start")

  // Six dealers can lose two rounds each, and the next round has to be the last.
  for step in 0..=13 * moves.size {
    var heard = List<Text>()
    for edit player in players { heard.push(player.read_until([" turn", "The game is over"])) }
    if heard.all(text => text.contains("The game is over")) { return }

    turn = heard.find_where(text => text.contains("Your turn")) else panic("nobody is on turn")
    players[turn].send(moves[step % moves.size])
  }

  panic("the game in {room} didn't end")
}

fn main() {
  with_server((port, _) => {
    _ = tasks.map_index(table_count, i => play_game(port, "room{i}"))
  })
}
