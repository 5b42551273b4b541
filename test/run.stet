// Plays many full tables at once against the built server, over real sockets.
import net
import tasks
import ./harness { with_server }

const table_count = 50

type Player { name: Text, socket: net.Conn, unread: Text = "" }

fn Player.send(self, line: Str) { @socket.add("{line}\r\n".bytes) }

// Returns all up to and including the first line that has one of `marks`.
fn Player.read_until(edit self, marks: [Str]) -> Text {
  var heard = ""
  loop {
    end = @unread.find('\n') else {
      bytes = @socket.next() else panic("{@name} was cut off after: {heard}")
      @unread.add(bytes.utf8_lossy())
      continue
    }

    heard.add(@unread[..end + 1])
    @unread = copy @unread[end + 1..]
    if marks.any(mark => heard.contains(mark)) { return heard }
  }
}

fn sit_down(port: net.Port, name: Str, room: Str) -> Player {
  var player = Player { name, socket: net.connect("127.0.0.1", port) }
  player.send(name)
  player.send("join {room}")
  _ = player.read_until(["{name} sits down."])
  player
}

// Each round, the players push the attic later, and then challenge.
fn play_game(port: net.Port, room: Str) {
  moves = ["claim attic after 1840", "claim attic after 1860", "claim a after 1880", "challenge"]
  var players = List<Player>()
  for seat in 0..6 { players.push(sit_down(port, "{room}seat{seat}", room)) }
  players[0].send("start")

  // Six dealers can lose two rounds each, and the next round has to be the last.
  for step in 0..=13 * moves.size {
    var heard = List<Text>()
    for edit player in players { heard.push(player.read_until([" turn", "The game is over"])) }
    if heard.all(text => text.contains("The game is over")) { return }

    turn = heard.find_where(text => text.contains("Your turn")) else panic("nobody is on turn")
    players[turn].send(moves[step % moves.size])
  }

  panic("the game in {room} didn't end")
}

fn main() {
  with_server(port => {
    _ = tasks.map_index(table_count, i => play_game(port, "room{i}"))
  })
}
