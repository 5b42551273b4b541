// These tests run the real main on a simulated network and clock.
import tasks
import server/scenarios { checkpoint, close, send_sigterm, wait, write_bytes }
import ./command { help_text }
import ./referee { listed_under }

const name_prompt = "Dating the Violet Windows\nWhat is your name?\n"
const bad_name = "! A name is 1 to 16 letters or digits. Try another.\n"
const name_taken = "! That name is taken. Try another.\n"
const replaced = "! You connected again elsewhere.\n"
const too_long = "! That line is too long.\n"
const no_room = "! Join a room first.\n"
const needs_key = "! That room needs its key.\n"
const mid_game = "! That room is in the middle of a game.\n"
const room_full = "! That room is full.\n"
const too_busy = "! That room is too busy. Try again in a few seconds.\n"
const warning = "Time is short. Move soon, or lose your seat.\n"
const seat_lost = "You ran out of time, and lost your seat in room parlor.\n"

// With no `turn_time`, the server uses its own default.
fn with_server(turn_time: Duration? = none, scenario: fn()) {
  var settings: List<Text> = ["--listen", "127.0.0.1:8090"]
  if turn_time is some(time) { settings.append(["--turn-time", "{time}"]) }
  scenarios.run(main, settings: settings.map(word => word[..]), scenario)
}

// Sends a line on the named connection, which stays open, and returns what has arrived since the
// last time that it was read.
fn send(connection: Str, line: Str) -> Text {
  write_bytes(connection, "{line}\n", 1s).bytes().utf8_lossy()
}

fn receive(connection: Str) -> Text { write_bytes(connection, "", 1s).bytes().utf8_lossy() }

// Connects a guest, on a connection that has the guest's name.
fn enter(name: Str) { expect send(name, name).contains("Welcome, {name}.") }

test "a guest is asked until they give a name that's free" with scenarios {
  with_server(() => {
    enter("ann")
    expect receive("b") == name_prompt
    expect send("b", "Ann") == name_taken
    expect send("b", "b b") == bad_name
    expect send("b", "Bob\r").starts_with("Welcome, bob.")
  })
}

test "a name is free again once its guest has quit or hung up" with scenarios {
  with_server(() => {
    enter("ann")
    reply = write_bytes("ann", "quit\n", 1s)
    expect reply.bytes() == "Goodbye.\n" and reply.is_closed()

    expect send("b", "ann").contains("Welcome, ann.")
    close("b")
    wait(1s)
    expect send("c", "ann").contains("Welcome, ann.")
  })
}

fn welcome(name: Str, pass: Str) -> Text {
  "Welcome, {name}.\nIf you're cut off, give this as your name: {name} {pass}\n{help_text}\n"
}

// Connects a guest as `enter` does, and returns their pass.
fn enter_for_pass(name: Str) -> Text {
  heard = send(name, name)
  pass = heard.lines()[3].last_bytes(12)
  expect heard == name_prompt + welcome(name, pass)
  pass
}

test "a bare name gets a new pass each time, and a free name keeps the pass that's given with it"
    with scenarios {
  with_server(() => {
    first = enter_for_pass("ann")
    hang_up("ann")
    expect enter_for_pass("ann") != first
    expect send("bob", "BOB Plum42Pear07") == name_prompt + welcome("bob", "plum42pear07")
  })
}

// Closes a connection, and lets the server notice.
fn hang_up(connection: Str) {
  close(connection)
  wait(100ms)
}

test "of guests who ask for one name at once, just one gets it" with scenarios {
  with_server(() => {
    replies = simulate(only: [], () => tasks.map_index(3, i => send("client-{i}", "ann")))
    expect replies.count(reply => reply.contains("Welcome, ann.")) == 1
    expect replies.count(reply => reply.contains(name_taken)) == 2
  })
}

test "a line that's too long is refused, and the guest stays" with scenarios {
  with_server(() => {
    enter("ann")
    expect send("ann", "x".repeat(5000)) == too_long
    expect send("ann", "quit") == "Goodbye.\n"
  })
}

test "a shutdown tells an idle guest, and doesn't wait" with scenarios {
  with_server(() => {
    enter("ann")
    since = checkpoint()
    send_sigterm()
    expect since.exit_codes() == [0]
    expect checkpoint().at - since.at < 1000
    expect receive("ann") == "! The server is shutting down.\n"
  })
}

// Brings guests into a room, and reads what they've been sent so far.
fn gather(names: [Str], room: Str = "parlor", key: Str = "") {
  for name in names {
    enter(name)
    sit_down(name, room, key)
  }

  catch_up(names)
}

fn sit_down(name: Str, room: Str, key: Str) {
  expect send(name, "join {room} {key}").starts_with("{name} sits down.")
}

test "members hear who comes and goes, and an empty room is gone" with scenarios {
  with_server(() => {
    gather(["ann"])
    enter("bob")
    expect send("bob", "look") == no_room
    expect send("bob", "rooms") == "Room parlor: ann.\n"
    news = "bob sits down. Room parlor: ann, bob. A game needs 1 more.\n"
    expect send("bob", "join parlor") == news and receive("ann") == news
    expect send("bob", "join den") == "! You're in room parlor. Leave it first.\n"

    close("ann")
    expect receive("bob") == "ann leaves.\n"
    expect send("bob", "leave") == "You leave room parlor.\n"
    expect send("bob", "rooms").starts_with("No room has a free seat.")
  })
}

test "of guests who ask for the sixth seat at once, just one gets it" with scenarios {
  with_server(() => {
    gather(["ann", "bob", "cat", "dan", "eve"])
    late = ["fay", "gus", "hal"]
    for name in late { enter(name) }
    replies = simulate(only: [], () => tasks.map(late, name => send(name, "join parlor")))
    expect replies.count(reply => reply.contains("sits down.")) == 1
    expect replies.count(reply => reply == room_full) == 2
  })
}

test "a room takes 20 joins in 10 seconds, whoever makes them" with scenarios {
  with_server(() => {
    for name in ["ann", "bob", "eve"] { enter(name) }
    opened = Clock.monotonic()
    _ = send("ann", "join parlor")
    expect send("eve", "join parlor\nleave\n".repeat(19)).count("eve sits down.") == 19
    _ = receive("ann")
    expect send("eve", "join parlor") == too_busy and send("bob", "join parlor") == too_busy
    expect receive("ann") == ""
    expect send("bob", "join study").starts_with("bob sits down.")

    for second in 2..=9 {
      wait(opened + 1s * second - Clock.monotonic())
      expect send("eve", "join parlor") == too_busy
    }

    wait(opened + 11s - Clock.monotonic())
    expect send("eve", "join parlor").starts_with("eve sits down.")
  })
}

test "of guests who ask for a room's twentieth join at once, just one gets it" with scenarios {
  with_server(() => {
    late = ["fay", "gus", "hal"]
    for name in late[..] + ["eve"] { enter(name) }
    gather(["ann"])
    _ = send("eve", "join parlor\nleave\n".repeat(18))
    replies = simulate(only: [], () => tasks.map(late, name => send(name, "join parlor")))
    expect replies.count(reply => reply.contains("sits down.")) == 1
    expect replies.count(reply => reply == too_busy) == 2
  })
}

test "a busy room can still start, play and be left, and its count goes when it empties"
    with scenarios {
  with_server(() => {
    enter("eve")
    gather(["ann", "bob", "cat"])
    _ = send("eve", "join parlor\nleave\n".repeat(17))
    expect send("eve", "join parlor") == too_busy
    expect send("ann", "start").contains("== A new round ==")
    expect send("eve", "join parlor") == mid_game

    // Whoever opens, one of these is in turn.
    names = ["ann", "bob", "cat"]
    expect names.any(name => send(name, "claim a after 1850").contains("{name} claims"))
    for name in names {
      expect send(name, "leave").ends_with("You leave room parlor.\n")
    }

    expect send("eve", "join parlor").starts_with("eve sits down.")
  })
}

test "a locked room lets in just those who give its key" with scenarios {
  with_server(() => {
    for name in ["ann", "bob", "eve"] { enter(name) }
    expect send("ann", "help").contains("\n  join ROOM KEY ")
    expect send("ann", "join parlor Plum42")
      == "ann sits down. Room parlor: ann. A game needs 2 more.\n"
        + "The room is locked. Others need its key.\n"

    expect send("eve", "join parlor") == needs_key and send("eve", "join parlor plum4") == needs_key
    expect receive("ann") == ""
    news = "bob sits down. Room parlor: ann, bob. A game needs 1 more.\n"
    expect send("bob", "join PARLOR plum42") == news and receive("ann") == news
    expect send("eve", "rooms") == "No room has a free seat. Open one with join ROOM.\n"
  })
}

test "a lock lasts through a game, even for its opener, until the room empties" with scenarios {
  with_server(() => {
    enter("eve")
    _ = start_game(key: "plum42")
    expect send("eve", "join parlor") == needs_key
    expect send("eve", "join parlor plum42") == mid_game
    expect send("ann", "leave") == "You leave room parlor.\n"
    expect receive("bob").ends_with("ann leaves.\nbot1 takes over from ann.\nIt's bot1's turn.\n")
    expect send("ann", "join parlor") == needs_key

    for name in ["bob", "cat"] { _ = send(name, "leave") }
    expect send("eve", "join parlor") == "eve sits down. Room parlor: eve. A game needs 2 more.\n"
    expect send("ann", "rooms") == "Room parlor: eve.\n"
  })
}

test "a key is refused if it's not needed or badly spelled" with scenarios {
  with_server(() => {
    gather(["ann"])
    enter("bob")
    expect send("bob", "join parlor plum42") == "! That room has no key.\n"
    expect send("bob", "look") == no_room
    bad_key = "! A key is 1 to 16 letters or digits.\n"
    expect send("bob", "join study plum-42") == bad_key
    expect send("bob", "join study abcdefghijklmnopq") == bad_key
    expect send("bob", "join study a b") == "! That isn't a command. Type help for the list.\n"
    expect send("ann", "join study plum42") == "! You're in room parlor. Leave it first.\n"
    expect send("ann", "join study plum-42") == bad_key
  })
}

test "wrong keys don't make a room busy" with scenarios {
  with_server(() => {
    for name in ["bob", "eve"] { enter(name) }
    gather(["ann"], key: "plum42")
    guesses = List.filled_by(100, i => "join parlor pear{i}")
    expect send("eve", guesses.join("\n")) == needs_key.repeat(100)
    expect send("bob", "join parlor plum42").starts_with("bob sits down.")
  })
}

test "of guests who open one room at once, each with their own key or none, just one sits"
    with scenarios {
  with_server(() => {
    joins = [("ann", "join parlor plum42"), ("bob", "join parlor pear7"), ("cat", "join parlor")]
    for (name, _) in joins { enter(name) }
    replies = simulate(only: [], () => tasks.map(joins, ((name, line)) => send(name, line)))
    refusal = if replies[2].contains("sits down.") {
      "! That room has no key.\n"
    } else {
      needs_key
    }

    expect replies.count(reply => reply.contains("sits down.")) == 1
    expect replies.count(reply => reply == refusal) == 2
  })
}

// A game that has just begun. `order` is its people in order of play.
data Opening {
  began: MonotonicTime,
  order: List<Text>,
  passes: Map<Text, Text>,
  hands: Map<Text, List<Text>>,
}

fn Opening.first_three(self) -> (Text, Text, Text) { (@order[0], @order[1], @order[2]) }

// Seats people in the parlor, with ann first and any computer dealers last, and starts a game. Each
// has read its opening, which takes 100 ms for each of them.
fn start_game(
  people: [Str] = ["ann", "bob", "cat"],
  key: Str = "",
  bot_count: Int = 0,
  opener: Int = 0,
) -> Opening {
  var passes = Map<Text, Text>(), hands = Map<Text, List<Text>>()
  for name in people {
    passes[name] = enter_for_pass(name)
    sit_down(name, "parlor", key)
  }

  for _ in 0..bot_count { expect send("ann", "invite").contains(" sits down.") }
  began = Clock.monotonic()
  for at, name in people {
    heard = if at == 0 { send_start(opener) } else { receive(name) }
    expect heard.contains("Your turn") == (at == opener)
    hands[name] = listed_under(heard, "Your records:")
  }

  order = (people[opener..] + people[..opener]).map(name => copy name)
  Opening { began, order, passes, hands }
}

// Has ann type `start`, and fixes the draw so that the dealer in seat `opener` opens.
fn send_start(opener: Int = 0) -> Text {
  Random.below.answer_next(opener)
  send("ann", "start")
}

test "a game needs three dealers" with scenarios {
  with_server(() => {
    gather(["ann", "bob"])
    expect send("ann", "start") == "! A game needs 1 more. Type invite for a computer dealer.\n"
    expect send("ann", "claim a after 1850") == "! No game has begun.\n"
    expect send("ann", "challenge") == "! No game has begun.\n"
  })
}

test "a game is played to its end, and another can follow" with scenarios {
  with_server(() => {
    (first, second, third) = start_game(opener: each(0..3)).first_three()
    for losses in 1..=3 {
      _ = send(first, "claim attic older chapel 80")
      expect receive(second)
        == "{first} claims that the attic is at least 80 years older than the chapel.\n"
          + "Your turn: claim or challenge.\n"

      verdict = send(second, "challenge")
      expect verdict.contains("The pile is impossible.")
      expect verdict.contains("{first} loses the round.") and verdict.contains("{first} {losses}")
      expect verdict.contains("The game is over") == (losses == 3)
    }

    expect receive(third).contains("{[second, third].sorted().join(" and ")} share the win.")
    expect send(third, "start").contains("ann 0, bob 0, cat 0.")
  })
}

test "only its sender hears of a refused move" with scenarios {
  with_server(() => {
    (first, second, third) = start_game(opener: each(0..3)).first_three()
    before = send(first, "look")
    expect send(second, "claim a after 1850") == "! It isn't your turn.\n"
    expect send(first, "challenge") == "! There's no claim to challenge yet.\n"
    expect send(first, "claim a after 1825").starts_with("! Too timid.")
    expect send(first, "claim cellar after 1850").starts_with("! The panes are attic,")
    expect send(first, "start") == "! The game has already begun.\n"
    expect receive(third) == "" and send(first, "look") == before
  })
}

test "an outsider can't join a game, or hear it" with scenarios {
  with_server(() => {
    enter("dan")
    (first, _, _) = start_game(opener: each(0..3)).first_three()
    _ = send(first, "claim a after 1850")
    expect send("dan", "join parlor") == mid_game
    expect send("dan", "rooms").starts_with("No room has a free seat.")
  })
}

test "when all challenge at once, there's one verdict" with scenarios {
  with_server(() => {
    (first, second, third) = start_game(opener: each(0..3)).first_three()
    _ = send(first, "claim a after 1850")
    names = [first, second, third]
    replies = simulate(only: [], () => tasks.map(names, name => send(name, "challenge")))
    for at, name in names {
      heard = replies[at] + receive(name)
      expect heard.count(" challenges!") == 1 and heard.contains("{second} challenges!")
    }
  })
}

test "a dealer who hangs up can't deny the others their win" with scenarios {
  with_server(() => {
    _ = start_game()
    for _ in 0..2 {
      _ = send("ann", "claim attic before 1820")
      _ = send("bob", "challenge")
    }

    ann_held = listed_under(send("ann", "claim attic before 1820"), "Your records:")
    bob_held = listed_under(send("bob", "look"), "Your records:")
    _ = receive("cat")
    close("ann")
    for name in ["bob", "cat"] {
      expect receive(name) == "ann leaves.\nbot1 takes over from ann.\n"
    }

    sight = send("bob", "look")
    expect sight.starts_with(
      "Room parlor: bot1, bob, cat.\nLosses (out of 3): bot1 2, bob 0, cat 0.\n"
    )
    expect listed_under(sight, "Your records:") == bob_held
    expect listed_under(sight, "The pile:") == ["the attic was fitted before 1820 (bot1's claim)"]

    verdict = send("bob", "challenge")
    expect listed_under(verdict, "The records are laid out:").filter(line => line.contains("bot1"))
      == ann_held.map(record => "{record} (bot1's record)")
    expect ann_held.size == 3 and verdict.contains("\nbot1 loses the round.\n")
    expect verdict.contains("The game is over: bob and cat share the win.")

    enter("ann")
    expect send("ann", "join parlor")
      == "ann sits down. Room parlor: bot1, bob, cat, ann. Type start to play.\n"
  })
}

test "a dealer who stalls is warned once and then unseated, whatever else they type"
    with scenarios {
  with_server(() => {
    (first, second, _) = start_game(opener: each(0..3)).first_three()
    wait(2m)
    expect send(first, "claim a after 1821").starts_with("! Too timid.")
    wait(45s)
    expect receive(first) == warning
    expect receive(second) == ""

    wait(15s)
    expect receive(first) == seat_lost
    expect receive(second).starts_with("{first} runs out of time, and leaves.\n")
    expect send(first, "join parlor").starts_with("{first} takes over from bot1.\n")
  })
}

test "each turn gets the whole time, and a room with no game has no clock" with scenarios {
  with_server(() => {
    gather(["dan"], room: "den")
    (first, second, third) = start_game(opener: each(0..3)).first_three()
    for (name, move) in [
      (first, "claim a before 1820"),
      (second, "challenge"),
      (first, "claim a after 1850"),
    ] {
      wait(170s)
      _ = send(name, move)
    }

    expect receive(third).ends_with("after 1850.\nIt's {second}'s turn.\n")
    expect receive("dan") == ""
  })
}

test "the turn time can be set, and the rules give it" with scenarios {
  with_server(turn_time: 40s, () => {
    (first, second, _) = start_game(opener: each(0..3)).first_three()
    expect send(second, "rules").ends_with("more than 40s over a turn loses their seat.\n")
    wait(33s)
    expect receive(first) == warning
    wait(9s)
    expect receive(first) == seat_lost
  })
}

test "a dealer can't hold up a game by never finishing a line" with scenarios {
  size = each(10, 5000)
  with_server(() => {
    (first, second, _) = start_game(opener: each(0..3)).first_three()
    _ = write_bytes(first, "x".repeat(size), 1s)
    wait(3m)
    expect receive(second).starts_with("{first} runs out of time, and leaves.\n")
  })
}

test "a challenge and a departure at once are heard in the same order by all" with scenarios {
  with_server(() => {
    (first, second, third) = start_game(opener: each(0..3)).first_three()
    _ = send(first, "claim a after 1850")
    for name in [second, third] { _ = receive(name) }
    moves = [(first, "leave"), (second, "challenge")]
    replies = simulate(only: [], () => tasks.map(moves, ((name, line)) => send(name, line)))
    (challenger, bystander) = (replies[1] + receive(second), receive(third))
    takeover = "{first} leaves.\nbot1 takes over from {first}.\n"
    for heard in [challenger, bystander] {
      if bystander.starts_with(takeover) {
        expect heard.starts_with("{takeover}{second} challenges!") and heard.count(first) == 2
      } else {
        turn = if heard.contains("{first} loses") { "It's bot1's turn.\n" } else { "" }
        expect heard.starts_with("{second} challenges!") and heard.ends_with("{takeover}{turn}")
      }
    }
  })
}

test "a guest who stops reading delays nobody, and loses their seat" with scenarios {
  with_server(() => {
    gather(["ann", "cat", "bob"])

    // This is more news than bob's socket and outbox hold.
    var news = ""
    while news.size < 180_000 {
      _ = send_start()
      for _ in 0..3 {
        news.add(send("ann", "claim a before 1820"))
        expect send("cat", "challenge").contains("ann loses the round.")
      }
    }

    expect receive("ann").ends_with("Type start to play again.\n")
    wait(65s)
    expect receive("ann") == "bob leaves.\n"
  })
}

test "a minute's silence ends a connection only before a name is given" with scenarios {
  with_server(() => {
    enter("ann")
    _ = receive("b")
    wait(55s)
    expect receive("b") == ""
    wait(5s)
    reply = write_bytes("b", "", 1s)
    expect reply.bytes() == "! You were silent for too long.\n" and reply.is_closed()

    wait(10m)
    expect send("ann", "help").starts_with("Commands:")
  })
}

test "a line may have 256 bytes, and a blank one is ignored" with scenarios {
  with_server(() => {
    enter("ann")
    expect send("ann", " \t") == ""
    expect send("ann", "look".pad_end(256)) == no_room
    expect send("ann", "look".pad_end(257)) == too_long

    reply = write_bytes("b", "{"b".pad_end(257)}\n", 1s)
    expect reply.bytes().ends_with(too_long) and reply.is_closed()
  })
}

test "a dealer partway through a line that's too long is still sent the verdict" with scenarios {
  with_server(() => {
    (first, second, third) = start_game(opener: each(0..3)).first_three()
    _ = write_bytes(third, "x".repeat(300), 1s)
    _ = send(first, "claim a before 1820")
    _ = send(second, "challenge")
    expect receive(third).contains("{first} loses the round.")
  })
}

type PieceSize = Int where 0 <= it <= 600

test "a guest hears the news at every point in a line, and the line gets one reply" (
  sizes: [PieceSize; 3],
) with scenarios {
  with_server(() => {
    gather(["ann"])
    enter("bob")
    for size in sizes {
      expect write_bytes("ann", " ".repeat(size), 1s).bytes() == ""
      _ = send("bob", "join parlor\nleave")
      expect receive("ann")
        == "bob sits down. Room parlor: ann, bob. A game needs 1 more.\nbob leaves.\n"
    }

    // The end of a line that's too long isn't taken for a command.
    sight = "Room parlor: ann. A game needs 2 more.\n"
    is_too_long = sizes.sum() + "look".size > 256
    expect send("ann", "look") == if is_too_long { too_long } else { sight }
    expect send("ann", "look") == sight
  })
}

test "dealers who stall in many rooms at once are all warned and unseated on time" with scenarios {
  with_server(turn_time: 40s, () => {
    tables = List.filled_by(8, i => ["ann{i}", "bob{i}", "cat{i}"])
    for i, names in tables { gather([names[0], names[1], names[2]], room: "room{i}") }
    _ = tasks.map(tables, names => {
      _ = send(names[0], "start")
      wait(31s)
      expect tasks.map(names, name => receive(name)).join("").count(warning) == 1
      wait(9s)
      expect tasks.map(names, name => receive(name)).all(text => text.contains(" out of time"))
    })
  })
}

test "any member may invite or dismiss a computer dealer, and no guest has its name"
    with scenarios {
  with_server(() => {
    gather(["ann"])
    expect send("ann", "start") == "! A game needs 2 more. Type invite for a computer dealer.\n"
    expect send("ann", "dismiss") == "! There's no computer dealer here.\n"
    expect send("ann", "invite") == "bot1 sits down. Room parlor: ann, bot1. A game needs 1 more.\n"
    expect send("ann", "invite")
      == "bot2 sits down. Room parlor: ann, bot1, bot2. Type start to play.\n"

    enter("bob")
    expect send("bob", "invite\ndismiss") == no_room.repeat(2)
    expect send("bob", "rooms") == "Room parlor: ann, bot1, bot2.\n"
    _ = send("bob", "join parlor")
    _ = receive("ann")
    expect send("bob", "dismiss") == "bot2 leaves.\n" and receive("ann") == "bot2 leaves.\n"

    gather(["cat"], room: "study")
    expect send("cat", "invite") == "bot1 sits down. Room study: cat, bot1. A game needs 1 more.\n"
    _ = receive("new")
    for name in ["bot1", "bot2", "bot3", "bot4", "BOT5"] { expect send("new", name) == name_taken }

    expect send("new", "bot6").starts_with("Welcome, bot6.")
  })
}

test "a room goes with its last person, along with its game, computer dealers and lock"
    with scenarios {
  with_server(() => {
    enter("eve")
    gather(["ann"], key: "plum42")
    expect send("ann", "invite\n".repeat(5)).count(" sits down.") == 5
    expect send("ann", "invite") == room_full
    expect listed_under(send("ann", "start"), "Your records:").size == 2
    expect send("ann", "invite") == mid_game and send("ann", "dismiss") == mid_game
    expect send("ann", "leave") == "You leave room parlor.\n"
    expect send("eve", "join parlor") == "eve sits down. Room parlor: eve. A game needs 2 more.\n"
    wait(5s)
    expect receive("ann") == "" and receive("eve") == ""
  })
}

// Returns what arrives 1 to 3 seconds after the reply that has just been read, 100 ms ago.
fn bot_move(connection: Str) -> Text {
  expect write_bytes(connection, "", 900ms).bytes() == ""
  write_bytes(connection, "", 2s).bytes().utf8_lossy()
}

test "one person plays a game with two computer dealers, who stay for the next" with scenarios {
  // A turn may begin at any point between the timekeeper's ticks.
  lag = 250ms * each(0..4)
  with_server(() => {
    _ = start_game(["ann"], bot_count: 2)
    var heard = ""
    for _ in 0..3 {
      wait(lag)
      expect send("ann", "claim attic before 1820").ends_with("\nIt's bot1's turn.\n")
      heard = bot_move("ann")
      expect heard.starts_with("bot1 challenges! The records are laid out:\n")
      expect heard.contains("\nann loses the round.\n")
    }

    expect heard.ends_with(
      "Losses (out of 3): ann 3, bot1 0, bot2 0.\n"
        + "The game is over: bot1 and bot2 share the win. Type start to play again.\n"
    )
    expect send("ann", "start").contains("ann 0, bot1 0, bot2 0.")
  })
}

test "of invitations and joins that ask for the sixth seat at once, just one gets it"
    with scenarios {
  with_server(() => {
    enter("fay")
    gather(["ann", "bob", "cat", "dan", "eve"])
    asks = [("ann", "invite"), ("bob", "invite"), ("fay", "join parlor")]
    replies = simulate(only: [], () => tasks.map(asks, ((name, line)) => send(name, line)))
    expect replies.count(reply => reply.ends_with(room_full)) == 2
    expect receive("cat").count("sits down.") == 1
  })
}

test "invitations can make a room busy, but that doesn't prevent a takeover" with scenarios {
  with_server(() => {
    gather(["ann", "bob", "cat"])
    visit = "bot1 sits down. Room parlor: ann, bob, cat, bot1. Type start to play.\nbot1 leaves.\n"
    expect send("ann", "invite\ndismiss\n".repeat(17)) == visit.repeat(17)
    expect send("ann", "invite") == too_busy and receive("bob") == visit.repeat(17)

    _ = send_start()
    _ = receive("bob")
    _ = send("cat", "leave")
    for name in ["ann", "bob"] {
      expect receive(name) == "cat leaves.\nbot1 takes over from cat.\n"
    }
  })
}

test "a takeover restarts the clock only if it was the leaver's turn" with scenarios {
  with_server(turn_time: 8s, () => {
    opening = start_game()
    wait(4s)
    _ = send("cat", "leave")
    expect receive("bob") == "cat leaves.\nbot1 takes over from cat.\n"

    expect write_bytes("bob", "", 10s).bytes()
      == "ann runs out of time, and leaves.\nbot2 takes over from ann.\nIt's bot2's turn.\n"
    expect Clock.monotonic() - opening.began <= 10s
    move = bot_move("bob")
    expect move.starts_with("bot2 claims that ")
      and move.ends_with("\nYour turn: claim or challenge.\n")
    expect listed_under(send("bob", "look"), "Your records:") == opening.hands["bob"]
    _ = receive("ann")
    expect send("ann", "join parlor").starts_with("ann takes over from bot2.\n")
  })
}

test "when five of six leave at once, each seat gets a computer dealer of its own" with scenarios {
  with_server(() => {
    leavers = ["bob", "cat", "dan", "eve", "fay"]
    _ = start_game(["ann"] + leavers[..])
    _ = simulate(only: [], () => tasks.map(leavers, name => send(name, "leave")))
    heard = receive("ann")
    for number in 1..=5 { expect heard.count("bot{number} takes over from ") == 1 }
    expect heard.lines().size == 10 and leavers.all(name => heard.contains(" from {name}.\n"))
    expect send("ann", "look").ends_with("Your turn: make the first claim.\n")
  })
}

test "help and rules explain computer dealers, coming back and the pass" with scenarios {
  with_server(() => {
    enter("ann")
    expect send("ann", "help").contains(each("\n  invite ", "\n  dismiss "))
    expect send("ann", "rules").contains(
      each("one takes over your seat", "you can take it all back", "your name and then your pass")
    )
  })
}

fn catch_up(names: [Str]) {
  for name in names { _ = receive(name) }
}

test "a dealer who leaves can take their seat back, but only once" with scenarios {
  with_server(() => {
    enter("eve")
    held = start_game().hands["ann"]
    _ = send("ann", "claim attic before 1860\nleave")
    catch_up(["bob", "cat"])
    expect send("ann", "join parlor") == """
      ann takes over from bot1.
      Room parlor: ann, bob, cat.
      Losses (out of 3): ann 0, bob 0, cat 0.
      The deeds: every pane was fitted after 1820 and before 1900.
      Your records:
        {held.join("\n  ")}
      The pile:
        the attic was fitted before 1860 (ann's claim)
      It's bob's turn.

      """
    for name in ["bob", "cat"] { expect receive(name) == "ann takes over from bot1.\n" }

    _ = send("ann", "leave")
    for name in ["ann", "eve"] { expect send(name, "join parlor") == mid_game }
    for name in ["bob", "cat"] {
      expect receive(name) == "ann leaves.\nbot1 takes over from ann.\n"
    }

    _ = send("cat", "leave")
    expect send("cat", "join parlor")
      .starts_with("cat takes over from bot2.\nRoom parlor: bot1, bob, cat.\n")
  })
}

test "a dealer who reconnects gets the losses, records and claims that their stand-in has by then"
    with scenarios {
  with_server(() => {
    pass = start_game().passes["ann"]
    _ = send("ann", "claim attic before 1820")
    close("ann")
    _ = receive("bob")
    expect send("bob", "challenge").contains("\nbot1 loses the round.\n")
    move = bot_move("bob").lines()[0]
    made = move.strip_prefix("bot1 claims that ")?.strip_suffix(".") else panic("bot1 didn't claim")

    _ = send("ann", "ann {pass}")
    sight = send("ann", "join parlor")
    held = listed_under(sight, "Your records:")
    expect sight.starts_with("ann takes over from bot1.\n") and held.size == 3
    expect sight.contains("\nLosses (out of 3): ann 1, bob 0, cat 0.\n")
    expect sight.ends_with("\nThe pile:\n  {made} (ann's claim)\nIt's bob's turn.\n")

    laid_out = listed_under(send("bob", "challenge"), "The records are laid out:")
    expect laid_out.filter(line => line.ends_with("(ann's record)"))
      == held.map(record => "{record} (ann's record)")
  })
}

test "whoever takes a leaver's name without their pass is refused like any stranger"
    with scenarios {
  with_server(() => {
    pass = start_game().passes["cat"]
    hang_up("cat")
    _ = send("ann", "claim attic before 1820")
    _ = send("bob", "challenge")
    _ = receive("ann")
    for greeting in ["cat", "cat 000000000000"] {
      heard = send("spy", greeting)
      expect heard.contains("Welcome, cat.") and not heard.contains(pass)
      expect send("spy", "join parlor") == mid_game and send("spy", "quit") == "Goodbye.\n"
      close("spy")
    }

    expect receive("ann") == "" and receive("bob") == ""
    expect send("cat", "CAT {pass.upper_ascii()}") == name_prompt + welcome("cat", pass)
    sight = send("cat", "join parlor")
    expect sight.starts_with("cat takes over from bot1.\n")
    expect sight.contains("\nLosses (out of 3): ann 1, bob 0, cat 0.\n")
    expect listed_under(sight, "Your records:").size == 3
  })
}

test "a dealer whose link died before a deal is shown its records when they come back"
    with scenarios {
  with_server(() => {
    pass = start_game().passes["cat"]
    _ = send("ann", "claim attic before 1820")
    _ = send("bob", "challenge")
    hang_up("cat")  // She has read none of that.
    _ = send("cat", "cat {pass}")
    sight = send("cat", "join parlor")
    expect sight.starts_with("cat takes over from bot1.\n") and sight.contains("\nYour records:\n")
    held = listed_under(sight, "Your records:")
    expect held.size == 3 and listed_under(send("cat", "look"), "Your records:") == held

    _ = send("ann", "claim attic before 1820")
    laid_out = listed_under(send("bob", "challenge"), "The records are laid out:")
    expect laid_out.filter(line => line.ends_with("(cat's record)"))
      == held.map(record => "{record} (cat's record)")
  })
}

test "a dealer who comes back on their stand-in's turn gets a whole turn" with scenarios {
  with_server(turn_time: 8s, () => {
    _ = start_game()
    expect write_bytes("ann", "", 10s).bytes().starts_with(warning)
    expect write_bytes("ann", "", 10s).bytes() == seat_lost
    expect send("ann", "join parlor").ends_with("\nYour turn: make the first claim.\n")
    for name in ["bob", "cat"] {
      expect receive(name)
        .ends_with("\nIt's bot1's turn.\nann takes over from bot1.\nIt's ann's turn.\n")
    }

    wait(5s)
    expect receive("bob") == "" and receive("ann") == warning
    expect send("ann", "claim attic before 1860").starts_with("ann claims that ")
  })
}

test "coming back on another dealer's turn doesn't restart their clock" with scenarios {
  with_server(turn_time: 8s, () => {
    started = start_game().began
    _ = send("cat", "leave")
    wait(5s)
    expect send("cat", "join parlor").ends_with("\nIt's ann's turn.\n")
    expect write_bytes("cat", "", 10s).bytes().starts_with("ann runs out of time, and leaves.\n")
    expect 8s <= Clock.monotonic() - started <= 10s
  })
}

test "coming back takes the room's key, but not a free seat" with scenarios {
  with_server(() => {
    _ = start_game(key: "plum42", bot_count: 3)
    for name in ["cat", "bob"] { _ = send(name, "leave") }
    expect send("cat", "join parlor") == needs_key
    expect send("cat", "join parlor plum42")
      .starts_with("cat takes over from bot4.\nRoom parlor: ann, bot5, cat, bot1, bot2, bot3.\n")
  })
}

test "a busy room refuses a dealer who comes back, and they can try again" with scenarios {
  with_server(() => {
    gather(["ann", "bob", "cat"])
    _ = send("ann", "invite\ndismiss\n".repeat(17))
    _ = send_start()
    _ = send("cat", "leave")
    expect send("cat", "join parlor") == too_busy
    wait(11s)
    expect send("cat", "join parlor").starts_with("cat takes over from bot1.\n")
  })
}

// ann opens each round, and loses it.
fn throw_game() {
  for _ in 0..3 {
    _ = send("ann", "claim attic before 1820")
    expect send("bob", "challenge").contains("\nann loses the round.\n")
  }
}

test "a seat is kept only until its game is over" with scenarios {
  has_next_begun = each(false, true)
  with_server(() => {
    _ = start_game()
    _ = send("cat", "leave")
    throw_game()
    if has_next_begun {
      _ = send("bob", "start")
      expect send("cat", "join parlor") == mid_game
    } else {
      expect send("cat", "join parlor")
        == "cat sits down. Room parlor: ann, bob, bot1, cat. Type start to play.\n"
    }
  })
}

test "a seat can be taken back again in the next game, but not in a later round" with scenarios {
  with_server(() => {
    _ = start_game()
    expect send("cat", "leave\njoin parlor").contains("\ncat takes over from bot1.\n")
    throw_game()
    _ = send_start()
    _ = receive("cat")
    expect send("cat", "leave\njoin parlor").contains("\ncat takes over from bot1.\n")

    _ = send("ann", "claim attic before 1820")
    _ = send("bob", "challenge")
    expect send("cat", "leave\njoin parlor").ends_with(mid_game)
  })
}

test "when five of six come back at once, each gets their own seat and records" with scenarios {
  with_server(() => {
    leavers = ["bob", "cat", "dan", "eve", "fay"]
    hands = start_game(["ann"] + leavers[..]).hands
    for name in leavers { _ = send(name, "leave") }
    replies = simulate(only: [], () => tasks.map(leavers, name => send(name, "join parlor")))
    for at, name in leavers {
      expect replies[at].starts_with("{name} takes over from bot{at + 1}.\n")
      expect listed_under(replies[at], "Your records:") == hands[name]
    }

    expect send("ann", "look").contains("\nRoom parlor: ann, bob, cat, dan, eve, fay.\n")
  })
}

test "if the last person leaves as another comes back, the game goes on or the room is new"
    with scenarios {
  with_server(() => {
    _ = start_game()
    for name in ["bob", "cat"] { _ = send(name, "leave") }
    moves = [("ann", "leave"), ("bob", "join parlor")]
    replies = simulate(only: [], () => tasks.map(moves, ((name, line)) => send(name, line)))
    if replies[0].contains("bob takes over from bot1.") {
      expect send("bob", "look").contains("Room parlor: bot1, bob, bot2.\n")
    } else {
      expect replies[1] == "bob sits down. Room parlor: bob. A game needs 2 more.\n"
    }
  })
}

test "a name and its pass replace a connection that's still open, and nobody else hears of it"
    with scenarios {
  with_server(() => {
    pass = start_game().passes["bob"]
    _ = send("ann", "claim attic before 1860")
    catch_up(["bob", "cat", "new"])
    sight = send("bob", "look")
    for greeting in ["bob", "bob 000000000000", "bot1 000000000000"] {
      expect send("new", greeting) == name_taken
    }

    expect send("new", "bob smith") == bad_name
    expect send("new", "bob {pass}") == welcome("bob", pass) + sight
    expect sight.starts_with("Room parlor: ann, bob, cat.\n")
    expect listed_under(sight, "Your records:").size == 3
    expect sight.ends_with("\nYour turn: claim or challenge.\n")

    reply = write_bytes("bob", "challenge\nleave\n", 1s)
    expect reply.bytes() == replaced and reply.is_closed()
    expect receive("ann") == "" and receive("cat") == "" and send("new", "look") == sight
    expect send("new", "leave\njoin parlor").contains("\nbob takes over from bot1.\n")
    expect send("new", "leave\njoin parlor").ends_with(mid_game)
  })
}

test "a lone person whose link dies gets their locked game back, and keeps it when the link ends"
    with scenarios {
  with_server(() => {
    pass = start_game(["ann"], key: "plum42", bot_count: 2).passes["ann"]
    sight = send("ann", "look")
    expect send("new", "ann {pass}") == name_prompt + welcome("ann", pass) + sight
    hang_up("ann")
    wait(10s)
    expect send("new", "look") == sight and send("eve", "ann") == name_prompt + name_taken
  })
}

test "replacing a connection every second doesn't hold up the clock" with scenarios {
  with_server(turn_time: 8s, () => {
    pass = start_game().passes["ann"]
    _ = send("ann", "claim attic before 1820")
    began = Clock.monotonic()
    _ = send("bob", "challenge")
    _ = receive("cat")
    for second in 1..=7 {
      wait(began + 1s * second - Clock.monotonic())
      expect send("link{second}", "ann {pass}").contains("\nYour turn: make the first claim.\n")
    }

    for name in ["bob", "cat"] {
      expect write_bytes(name, "", 10s).bytes().starts_with("ann runs out of time, and leaves.\n")
      expect 8s <= Clock.monotonic() - began <= 10s
    }
  })
}

type LinkNumber = Int where 0 <= it <= 2
type Greeting = bare | own_pass | other_pass
type LinkStep = greet(Greeting) | join_or_leave | hang_up

// A plain model of who has the name ann.
data Holder { link: Text, pass: Text, is_seated: Bool = false }

test "only the newest connection that gave a name's pass acts for it, or is sent its news" (
  steps: [(LinkNumber, LinkStep); 10],
) with scenarios {
  with_server(() => {
    gather(["bob"])
    var holder: Holder? = none, links: List<Text> = ["first", "second", "third"]
    for link in links { expect receive(link) == name_prompt }
    for at, (number, step) in steps {
      link = links[number]
      ended = if holder?.link == link {
        act_as_holder(edit holder, step)
      } else {
        greet_as_ann(edit holder, link, if step is :greet(how) { how } else { :own_pass })
      }

      if ended is some(gone) and links.find(gone) is some(place) {
        hang_up(gone)
        links[place] = "link{at}"
        expect receive(links[place]) == name_prompt
      }

      // All that bob may have yet to hear is that ann has hung up.
      heard = send("bob", "look")
      expect (if holder is none { heard.trim_prefix("ann leaves.\n") } else { heard })
        == parlor_sight(holder?.is_seated else false)
    }
  })
}

fn parlor_sight(has_ann: Bool) -> Text {
  if has_ann {
    "Room parlor: bob, ann. A game needs 1 more.\n"
  } else {
    "Room parlor: bob. A game needs 2 more.\n"
  }
}

// This and `greet_as_ann` return the link that's to end, if there is one.
fn act_as_holder(edit holder: Holder?, step: LinkStep) -> Text? {
  if step is :hang_up { return holder.take()?.link }
  edit ann = holder else panic("nobody has the name")
  if step is :greet(_) {
    expect send(ann.link, "ann") == "! That isn't a command. Type help for the list.\n"
  } else if ann.is_seated {
    expect send(ann.link, "leave") == "You leave room parlor.\n"
      and receive("bob") == "ann leaves.\n"
    ann.is_seated = false
  } else {
    news = "ann sits down. {parlor_sight(true)}"
    expect send(ann.link, "join parlor") == news and receive("bob") == news
    ann.is_seated = true
  }

  none
}

fn greet_as_ann(edit holder: Holder?, link: Str, how: Greeting) -> Text? {
  given: Text = match how {
    :bare => ""
    :own_pass => holder?.pass else "violet123456"
    :other_pass => link.pad_end(12, 'x')
  }

  reply = send(link, "ann {given}")
  edit ann = holder else {
    pass = if how is :bare { reply.lines()[1].last_bytes(12) } else { given }
    expect reply == welcome("ann", pass)
    holder = Holder { link, pass }
    return none
  }

  if given != ann.pass {
    expect reply == name_taken
    return none
  }

  expect reply == welcome("ann", ann.pass) + if ann.is_seated { parlor_sight(true) } else { "" }
  expect send(ann.link, "leave\njoin parlor") == replaced
  replace(edit ann.link, link)
}

test "a command that races its connection's replacement either comes first or does nothing"
    with scenarios {
  with_server(() => {
    pass = start_game().passes["ann"]
    sight = send("ann", "look")
    _ = receive("new")
    lines: List<(Text, Text)> = [("ann", "dance\nleave"), ("new", "ann {pass}")]
    replies = simulate(only: [], () => tasks.map(lines, ((link, line)) => send(link, line)))
    expect replies[0].ends_with(replaced)
    has_left = receive("bob").starts_with("ann leaves.\n")
    expect replies[1] == welcome("ann", pass) + if has_left { "" } else { sight }
  })
}

test "of connections that give one name and pass at once, just one is left" with scenarios {
  with_server(() => {
    pass = start_game().passes["ann"]
    replies = simulate(only: [], () => tasks.map_index(3, i => send("link{i}", "ann {pass}")))
    expect replies.count(reply => reply.ends_with(replaced)) == 2
    expect replies.count(reply => reply.ends_with("\nYour turn: make the first claim.\n")) == 1
    expect receive("ann") == replaced and receive("bob") == ""
  })
}

type Tenths = Int where 0 <= it <= 78        // Of a second.
type PauseLength = Int where 1 <= it <= 120  // In tenths of a second.

test "a move that's sent in time is accepted, whenever the server pauses and for however long" (
  first: Tenths,
  second: Tenths,
  length: PauseLength,
) with scenarios {
  (pause_at, move_at) = (min(first, second), max(first, second))
  with_server(turn_time: 8s, () => {
    _ = start_game(["ann"], bot_count: 2)
    wait(100ms * pause_at)
    scenarios.main_host().pause(100ms * length)
    wait(100ms * (move_at - pause_at))
    heard = send_until("ann", "look\nclaim attic before 1860\n", "ann claims that ")
    expect heard.contains("ann claims that ") and not heard.contains("lost your seat")
  })
}

// Returns what arrives in half a minute, or as soon as that has `mark` in it.
fn send_until(connection: Str, lines: Str, mark: Str) -> Text {
  reply = scenarios.write_bytes_until(connection, lines, 30s, heard => heard.bytes().contains(mark))
  reply.bytes().utf8_lossy()
}

test "a silent person is warned once and unseated a second or more later, around any pause" (
  pause_at: Tenths,
  length: PauseLength,
) with scenarios {
  with_server(turn_time: 8s, () => {
    began = start_game(["ann"], bot_count: 2).began
    _ = tasks.all(
      () => {
        expect send_until("ann", "", "\n") == warning
        warned = Clock.monotonic()
        expect send_until("ann", "", "\n").starts_with(seat_lost)
        expect Clock.monotonic() - warned >= 1s
        expect 8s <= Clock.monotonic() - began <= max(8s, 100ms * (pause_at + length)) + 2s
      },
      () => {
        wait(100ms * pause_at)
        scenarios.main_host().pause(100ms * length)
      },
    )
  })
}

test "a warning that went to a dead link is repeated on the new one, but only during that turn"
    with scenarios {
  with_server(turn_time: 8s, () => {
    passes = start_game().passes
    (ann, bob) = (passes["ann"], passes["bob"])
    wait(6.3s)
    expect send("second", "ann {ann}").ends_with("\nYour turn: make the first claim.\n{warning}")
    expect send("other", "bob {bob}").ends_with("\nIt's ann's turn.\n")
    _ = send("second", "claim attic before 1860")
    expect send("third", "ann {ann}").ends_with("\nIt's bob's turn.\n")
  })
}

test "a blank line or a third word is refused as a bad name, and the guest is asked again"
    with scenarios {
  with_server(() => {
    expect receive("ann") == name_prompt
    for greeting in ["", "ann plum42pear07 x"] { expect send("ann", greeting) == bad_name }

    expect send("ann", "ann").starts_with("Welcome, ann.\n")
  })
}

test "a guest in no room is told to join one, unless their claim is badly made" with scenarios {
  with_server(() => {
    enter("ann")
    expect send("ann", "claim a before 1700") == "! Give a year from 1820 to 1900.\n"
    for line in ["claim a before 1860", "challenge", "start", "leave"] {
      expect send("ann", line) == no_room
    }
  })
}

test "stand-ins can win in their seats' order, and the last listed is the one dismissed"
    with scenarios {
  with_server(() => {
    _ = start_game(["ann", "bob", "cat", "dan"], opener: 1)
    for name in ["dan", "ann"] { _ = send(name, "leave") }
    var heard = ""
    for _ in 0..3 {
      _ = send("bob", "claim attic before 1820")
      heard = send("cat", "challenge")
    }

    expect heard.contains("\nThe game is over: bot2 and cat and bot1 share the win.")
    expect send("cat", "dismiss") == "bot1 leaves.\n"
    expect send("cat", "look") == "Room parlor: bot2, bob, cat. Type start to play.\n"
  })
}

test "a kept seat takes its owner's name as well as their pass, on any connection" with scenarios {
  with_server(() => {
    pass = start_game().passes["cat"]
    _ = send("cat", "leave")
    expect send("dan", "dan {pass}") == name_prompt + welcome("dan", pass)
    expect send("dan", "join parlor") == mid_game
    expect send("new", "cat {pass}") == name_prompt + welcome("cat", pass)
    expect receive("cat") == replaced
    expect send("new", "join parlor").starts_with("cat takes over from bot1.\n")
  })
}

test "a move in the last second is accepted, and the next turn has a clock of its own"
    with scenarios {
  with_server(turn_time: 8s, () => {
    began = start_game().began
    wait(began + 8.5s - Clock.monotonic())
    news = "ann claims that the attic was fitted before 1860.\n"
    expect send("ann", "claim attic before 1860") == "{warning}{news}It's bob's turn.\n"
    wait(3s)
    expect receive("ann") == "" and receive("bob") == "{news}Your turn: claim or challenge.\n"
  })
}

test "a lone person who runs out of time takes their room's game and lock with them"
    with scenarios {
  with_server(turn_time: 8s, () => {
    began = start_game(["ann"], key: "plum42", bot_count: 2).began
    expect send_until("ann", "", "lost your seat") == warning + seat_lost
    expect Clock.monotonic() - began <= 10s
    expect send("ann", "join parlor") == "ann sits down. Room parlor: ann. A game needs 2 more.\n"
  })
}
