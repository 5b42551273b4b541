// Two hundred people each play a game with five computer dealers, all at once, over real sockets.
// Every computer dealer has to move 1 to 3 seconds after its turn began.
import net
import tasks
import ./harness { Guest, with_server }

const room_count = 200

fn open_room(port: net.Port, name: Str) -> Guest {
  guest = Guest { name, socket: net.connect("127.0.0.1", port) }
  guest.ask("{name}\njoin {name}\n{"invite\n".repeat(5)}", "bot5. Type start to play.\n")
  guest
}

// What the news of a move ends with.
table Prompt | ending: Str {
  bot_moves  | "'s turn.\n"
  open       | "Your turn: make the first claim.\n"
  reply      | "Your turn: claim or challenge.\n"
  too_timid  | "the pile already imply.\n"
  game_over  | "Type start to play again.\n"
}

fn next_prompt(guest: Guest) -> Prompt {
  var heard = ""
  loop {
    bytes = guest.socket.next() else panic("{guest.name} was cut off after: {heard}")
    heard.add(bytes.utf8_lossy())
    if Prompt.all.first_where(prompt => heard.ends_with(prompt.ending)) is some(prompt) {
      return prompt
    }
  }
}

// The person throws every round that reaches them, to keep the game short.
fn play_game(guest: Guest) {
  guest.send("start\n")
  var prompt = next_prompt(guest)
  loop {
    began = Clock.monotonic()
    match prompt {
      :bot_moves => {}
      :open | :reply => guest.send("claim attic older chapel 80\n")
      :too_timid => guest.send("challenge\n")
      :game_over => return
    }

    is_bots_turn = prompt is :bot_moves
    prompt = next_prompt(guest)
    taken = Clock.monotonic() - began
    if is_bots_turn and not (1s <= taken <= 3s) { panic("a computer dealer took {taken}") }
  }
}

// The longest game usually takes under half a minute, but that's a matter of chance.
fn main() {
  with_server((port, _) => {
    guests = tasks.map_index(room_count, i => open_room(port, "guest{i}"))
    _ = tasks.map(guests, guest => play_game(guest))
  }, time_limit: 3m)
}
