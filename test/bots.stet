// Two hundred people each play a game with five computer dealers, all at once, over real sockets.
// Every computer dealer has to move 1 to 3 seconds after its turn began.
import tasks
import ./harness { Guest, with_server }
import ./solo { open_room, wait_for_bots }

const room_count = 200

// The person throws every round that reaches them, to keep the game short.
fn play_game(edit guest: Guest) {
  var times = List<Duration>()
  guest.send("start")
  loop {
    match wait_for_bots(edit guest, edit times) {
      :game_over => break
      :too_timid => guest.send("challenge")
      else => guest.send("claim attic older chapel 80")
    }
  }

  for taken in times {
    if not (1s <= taken <= 3s) { panic("a computer dealer took {taken}") }
  }
}

// The longest game usually takes under half a minute, but that's a matter of chance.
fn main() {
  with_server((port, _) => {
    var guests = tasks.map_index(room_count, i => open_room(port, i))
    tasks.each(edit guests, (_, guest) => play_game(edit guest))
  }, time_limit: 3m)
}
