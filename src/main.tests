// What the tests in scenes/ share. They run the real main on a simulated network and clock.
import server/scenarios { close, wait, write_bytes }
import ./command { help_text }
import ./referee { listed_under }

pub const name_prompt = "Dating the Violet Windows\nWhat is your name?\n"
pub const bad_name = "! A name is 1 to 16 letters or digits. Try another.\n"
pub const name_taken = "! That name is taken. Try another.\n"
pub const replaced = "! You connected again elsewhere.\n"
pub const too_long = "! That line is too long.\n"
pub const no_room = "! Join a room first.\n"
pub const needs_key = "! That room needs its key.\n"
pub const mid_game = "! That room is in the middle of a game.\n"
pub const room_full = "! That room is full.\n"
pub const too_busy = "! That room is too busy. Try again in a few seconds.\n"
pub const warning = "Time is short. Move soon, or lose your seat.\n"
pub const seat_lost = "You ran out of time, and lost your seat in room parlor.\n"

pub fn welcome(name: Str, pass: Str) -> Text {
  "Welcome, {name}.\nIf you're cut off, give this as your name: {name} {pass}\n{help_text}\n"
}

// With no `turn_time`, the server uses its own default.
pub fn with_server(turn_time: Duration? = none, scenario: fn()) {
  var settings: List<Text> = ["--listen", "127.0.0.1:8090"]
  if turn_time is some(time) { settings.append(["--turn-time", "{time}"]) }
  scenarios.run(main, settings: settings.map(word => word[..]), scenario)
}

// Sends a line on the named connection, which stays open, and returns what has arrived since the
// last time that it was read.
pub fn send(connection: Str, line: Str) -> Text {
  write_bytes(connection, "{line}\n", 1s).bytes().utf8_lossy()
}

pub fn receive(connection: Str) -> Text { write_bytes(connection, "", 1s).bytes().utf8_lossy() }

// Returns what arrives in half a minute, or as soon as that has `mark` in it.
pub fn send_until(connection: Str, lines: Str, mark: Str) -> Text {
  reply = scenarios.write_bytes_until(connection, lines, 30s, heard => heard.bytes().contains(mark))
  reply.bytes().utf8_lossy()
}

// Returns what arrives 1 to 3 seconds after the reply that has just been read, 100 ms ago.
pub fn bot_move(connection: Str) -> Text {
  expect write_bytes(connection, "", 900ms).bytes() == ""
  write_bytes(connection, "", 2s).bytes().utf8_lossy()
}

pub fn catch_up(names: [Str]) {
  for name in names { _ = receive(name) }
}

// Closes a connection, and lets the server notice.
pub fn hang_up(connection: Str) {
  close(connection)
  wait(100ms)
}

// Connects a guest, on a connection that has the guest's name.
pub fn enter(name: Str) { expect send(name, name).contains("Welcome, {name}.") }

// Connects a guest as `enter` does, and returns their pass.
pub fn enter_for_pass(name: Str) -> Text {
  heard = send(name, name)
  pass = heard.lines()[3].last_bytes(12)
  expect heard == name_prompt + welcome(name, pass)
  pass
}

// Brings guests into a room, and reads what they've been sent so far.
pub fn gather(names: [Str], room: Str = "parlor", key: Str = "") {
  for name in names {
    enter(name)
    sit_down(name, room, key)
  }

  catch_up(names)
}

fn sit_down(name: Str, room: Str, key: Str) {
  expect send(name, "join {room} {key}").starts_with("{name} sits down.")
}

// A game that has just begun. `order` is its people in order of play.
pub data Opening {
  began: MonotonicTime,
  order: List<Text>,
  passes: Map<Text, Text>,
  hands: Map<Text, List<Text>>,
}

pub fn Opening.first_three(self) -> (Text, Text, Text) { (@order[0], @order[1], @order[2]) }

// Seats people in the parlor, with ann first and any computer dealers last, and starts a game. Each
// has read its opening, which takes 100 ms for each of them.
pub fn start_game(
  people: [Str] = ["ann", "bob", "cat"],
  key: Str = "",
  bot_count: Int = 0,
  opener: Int = 0,
) -> Opening {
  var passes = Map<Text, Text>(), hands = Map<Text, List<Text>>()
  for name in people {
    passes[name] = enter_for_pass(name)
    sit_down(name, "parlor", key)
  }

  for _ in 0..bot_count { expect send("ann", "invite").contains(" sits down.") }
  began = Clock.monotonic()
  for at, name in people {
    heard = if at == 0 { send_start(opener) } else { receive(name) }
    expect heard.contains("Your turn") == (at == opener)
    hands[name] = listed_under(heard, "Your records:")
  }

  order = (people[opener..] + people[..opener]).map(name => copy name)
  Opening { began, order, passes, hands }
}

// Has ann type `start`, and fixes the draw so that the dealer in seat `opener` opens.
pub fn send_start(opener: Int = 0) -> Text {
  Random.below.answer_next(opener)
  send("ann", "start")
}
