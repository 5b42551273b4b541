// A person who plays against five computer dealers, and times their moves.
import net
import tasks
import ./harness { Guest, sit_down }

const opening_time = 5s

// Opens room number `at`, and fills it with computer dealers.
pub fn open_room(port: net.Port, at: Int) -> Guest {
  var guest = sit_down(port, "guest{at}", "room{at}")
  guest.ask(List.filled(5, "invite").join("\n"), "bot5. Type start to play.\n")
  guest
}

// What the reply to a move, or the news of one, ends with.
pub table Prompt | ending: Str {
  bot_moves      | "'s turn.\n"
  open           | "Your turn: make the first claim.\n"
  reply          | "Your turn: claim or challenge.\n"
  too_timid      | "the pile already imply.\n"
  game_over      | "Type start to play again.\n"
}

const marks: List<Str> = Prompt.all.map(prompt => prompt.ending) + ["lost your seat"]

// Reads until it's for the person to act, and adds the time of each computer dealer's move on the
// way.
pub fn wait_for_bots(edit guest: Guest, edit times: List<Duration>) -> Prompt {
  var prompt = next_prompt(edit guest)
  while prompt is :bot_moves {
    began = Clock.monotonic()
    prompt = next_prompt(edit guest)
    times.push(Clock.monotonic() - began)
  }

  prompt
}

fn next_prompt(edit guest: Guest) -> Prompt {
  heard = guest.read_until(marks)
  Prompt.all.first_where(prompt => heard.ends_with(prompt.ending))
    else panic("{guest.name} moved at once, but lost their seat")
}

// Plays game after game, to keep a server busy. The rooms open one after another, and this is
// number `at` of `count`. Returns at the person's first turn after `end`, with the computer
// dealers' times.
pub fn play_until(
  port: net.Port,
  at: Int,
  count: Int,
  end: MonotonicTime,
) -> (Guest, List<Duration>) {
  _ = tasks.sleep(opening_time * at / count)
  var guest = open_room(port, at), times = List<Duration>()
  guest.send("start")
  loop {
    match wait_for_bots(edit guest, edit times) {
      :game_over => guest.send("start")
      _ if Clock.monotonic() >= end => return (guest, times)
      :open => guest.send("claim a after 1830")
      else => guest.send("challenge")
    }
  }
}
