// Two hundred tables start together, and the server is paused until the openers' time is up. Those
// who claim during the pause have to keep their seats, and those who are silent have to be warned
// and then lose them.
import exec
import net
import tasks
import ./harness { Guest, sit_down, with_server }

const turn_time = 8s
const table_count = 200
const silent_count = 20

// These count from the start of the turn. The warning is due at 6 seconds.
table Pause      | from: Duration | claim_at: Duration | until: Duration {
  before_warning | 4.5s           | 5.5s               | 9s
  after_warning  | 7.2s           | 7.5s               | 11s
}

fn sleep_until(time: MonotonicTime) { _ = tasks.sleep(time - Clock.monotonic()) }

// Returns the opener's place.
fn start_game(edit players: List<Guest>) -> Int {
  players[0].send("start")
  var openings = List<Text>()
  for edit player in players { openings.push(player.read_until([" turn"])) }
  openings.find_where(text => text.contains("Your turn")) else panic("nobody opens")
}

fn make_claim(edit opener: Guest) {
  opener.send("claim attic before 1860")
  heard = opener.read_until([" claims that ", "lost your seat"])
  if not heard.contains(" claims that ") { panic("an opener claimed in time, and got: {heard}") }
}

fn stay_silent(edit opener: Guest, latest: MonotonicTime) {
  opener.run_out_of_time()
  if Clock.monotonic() > latest { panic("a silent opener kept their seat for too long") }
}

fn play_through(port: net.Port, server: exec.Child, pause: Pause) {
  var tables = tasks.map_index(
    table_count,
    i => ["ann", "bob", "cat"].map(name => sit_down(port, "{name}{i}", "room{i}")),
  )
  began = Clock.monotonic()
  _ = tasks.all(
    () => tasks.each(edit tables, (i, players) => {
      opener = start_game(edit players)
      sleep_until(began + pause.claim_at)
      if i < silent_count {
        stay_silent(edit players[opener], began + pause.until + turn_time)
      } else {
        make_claim(edit players[opener])
      }
    }),
    () => {
      sleep_until(began + pause.from)
      :done = Exec.signal(server, :stop, false) else panic("the server wasn't paused")
      sleep_until(began + pause.until)
      :done = Exec.signal(server, :cont, false) else panic("the server wasn't resumed")
    },
  )
}

fn main() {
  for pause in Pause.all {
    with_server((port, server) => play_through(port, server, pause), turn_time)
  }
}
