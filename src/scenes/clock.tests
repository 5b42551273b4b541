// The turn's clock: the warning, the last second and the loss of a seat.
import tasks
import server/scenarios { wait, write_bytes }
import /src/main {
  bot_move, gather, receive, seat_lost, send, send_until, start_game, warning, with_server,
}
import /src/referee { listed_under }

test "a dealer who stalls is warned once and then unseated, whatever else they type"
    with scenarios {
  with_server(() => {
    (first, second, _) = start_game(opener: each(0..3)).first_three()
    wait(2m)
    expect send(first, "claim a after 1821").starts_with("! Too timid.")
    wait(45s)
    expect receive(first) == warning
    expect receive(second) == ""

    wait(15s)
    expect receive(first) == seat_lost
    expect receive(second).starts_with("{first} runs out of time, and leaves.\n")
    expect send(first, "join parlor").starts_with("{first} takes over from bot1.\n")
  })
}

test "each turn gets the whole time, and a room with no game has no clock" with scenarios {
  with_server(() => {
    gather(["dan"], room: "den")
    (first, second, third) = start_game(opener: each(0..3)).first_three()
    for (name, move) in [
      (first, "claim a before 1820"),
      (second, "challenge"),
      (first, "claim a after 1850"),
    ] {
      wait(170s)
      _ = send(name, move)
    }

    expect receive(third).ends_with("after 1850.\nIt's {second}'s turn.\n")
    expect receive("dan") == ""
  })
}

test "the turn time can be set, and the rules give it" with scenarios {
  with_server(turn_time: 40s, () => {
    (first, second, _) = start_game(opener: each(0..3)).first_three()
    expect send(second, "rules").ends_with("more than 40s over a turn loses their seat.\n")
    wait(33s)
    expect receive(first) == warning
    wait(9s)
    expect receive(first) == seat_lost
  })
}

test "a dealer can't hold up a game by never finishing a line" with scenarios {
  size = each(10, 5000)
  with_server(() => {
    (first, second, _) = start_game(opener: each(0..3)).first_three()
    _ = write_bytes(first, "x".repeat(size), 1s)
    wait(3m)
    expect receive(second).starts_with("{first} runs out of time, and leaves.\n")
  })
}

test "dealers who stall in many rooms at once are all warned and unseated on time" with scenarios {
  with_server(turn_time: 40s, () => {
    tables = List.filled_by(8, i => ["ann{i}", "bob{i}", "cat{i}"])
    for i, names in tables { gather([names[0], names[1], names[2]], room: "room{i}") }
    _ = tasks.map(tables, names => {
      _ = send(names[0], "start")
      wait(31s)
      expect tasks.map(names, name => receive(name)).join("").count(warning) == 1
      wait(9s)
      expect tasks.map(names, name => receive(name)).all(text => text.contains(" out of time"))
    })
  })
}

test "a lone person who runs out of time takes their room's game and lock with them"
    with scenarios {
  with_server(turn_time: 8s, () => {
    began = start_game(["ann"], key: "plum42", bot_count: 2).began
    expect send_until("ann", "", "lost your seat") == warning + seat_lost
    expect Clock.monotonic() - began <= 10s
    expect send("ann", "join parlor") == "ann sits down. Room parlor: ann. A game needs 2 more.\n"
  })
}

test "a move in the last second is accepted, and the next turn has a clock of its own"
    with scenarios {
  with_server(turn_time: 8s, () => {
    began = start_game().began
    wait(began + 8.5s - Clock.monotonic())
    news = "ann claims that the attic was fitted before 1860.\n"
    expect send("ann", "claim attic before 1860") == "{warning}{news}It's bob's turn.\n"
    wait(3s)
    expect receive("ann") == "" and receive("bob") == "{news}Your turn: claim or challenge.\n"
  })
}

type Tenths = Int where 0 <= it <= 78        // Of a second.
type PauseLength = Int where 1 <= it <= 120  // In tenths of a second.

test "a move that's sent in time is accepted, whenever the server pauses and for however long" (
  first: Tenths,
  second: Tenths,
  length: PauseLength,
) with scenarios {
  (pause_at, move_at) = (min(first, second), max(first, second))
  with_server(turn_time: 8s, () => {
    _ = start_game(["ann"], bot_count: 2)
    wait(100ms * pause_at)
    scenarios.main_host().pause(100ms * length)
    wait(100ms * (move_at - pause_at))
    heard = send_until("ann", "look\nclaim attic before 1860\n", "ann claims that ")
    expect heard.contains("ann claims that ") and not heard.contains("lost your seat")
  })
}

test "a silent person is warned once and unseated a second or more later, around any pause" (
  pause_at: Tenths,
  length: PauseLength,
) with scenarios {
  with_server(turn_time: 8s, () => {
    began = start_game(["ann"], bot_count: 2).began
    _ = tasks.all(
      () => {
        expect send_until("ann", "", "\n") == warning
        warned = Clock.monotonic()
        expect send_until("ann", "", "\n").starts_with(seat_lost)
        expect Clock.monotonic() - warned >= 1s
        expect 8s <= Clock.monotonic() - began <= max(8s, 100ms * (pause_at + length)) + 2s
      },
      () => {
        wait(100ms * pause_at)
        scenarios.main_host().pause(100ms * length)
      },
    )
  })
}

test "a takeover restarts the clock only if it was the leaver's turn" with scenarios {
  with_server(turn_time: 8s, () => {
    opening = start_game()
    wait(4s)
    _ = send("cat", "leave")
    expect receive("bob") == "cat leaves.\nbot1 takes over from cat.\n"

    expect write_bytes("bob", "", 10s).bytes()
      == "ann runs out of time, and leaves.\nbot2 takes over from ann.\nIt's bot2's turn.\n"
    expect Clock.monotonic() - opening.began <= 10s
    move = bot_move("bob")
    expect move.starts_with("bot2 claims that ")
      and move.ends_with("\nYour turn: claim or challenge.\n")
    expect listed_under(send("bob", "look"), "Your records:") == opening.hands["bob"]
    _ = receive("ann")
    expect send("ann", "join parlor").starts_with("ann takes over from bot2.\n")
  })
}

test "a dealer who comes back on their stand-in's turn gets a whole turn" with scenarios {
  with_server(turn_time: 8s, () => {
    _ = start_game()
    expect write_bytes("ann", "", 10s).bytes().starts_with(warning)
    expect write_bytes("ann", "", 10s).bytes() == seat_lost
    expect send("ann", "join parlor").ends_with("\nYour turn: make the first claim.\n")
    for name in ["bob", "cat"] {
      expect receive(name)
        .ends_with("\nIt's bot1's turn.\nann takes over from bot1.\nIt's ann's turn.\n")
    }

    wait(5s)
    expect receive("bob") == "" and receive("ann") == warning
    expect send("ann", "claim attic before 1860").starts_with("ann claims that ")
  })
}

test "coming back on another dealer's turn doesn't restart their clock" with scenarios {
  with_server(turn_time: 8s, () => {
    started = start_game().began
    _ = send("cat", "leave")
    wait(5s)
    expect send("cat", "join parlor").ends_with("\nIt's ann's turn.\n")
    expect write_bytes("cat", "", 10s).bytes().starts_with("ann runs out of time, and leaves.\n")
    expect 8s <= Clock.monotonic() - started <= 10s
  })
}

test "replacing a connection every second doesn't hold up the clock" with scenarios {
  with_server(turn_time: 8s, () => {
    pass = start_game().passes["ann"]
    _ = send("ann", "claim attic before 1820")
    began = Clock.monotonic()
    _ = send("bob", "challenge")
    _ = receive("cat")
    for second in 1..=7 {
      wait(began + 1s * second - Clock.monotonic())
      expect send("link{second}", "ann {pass}").contains("\nYour turn: make the first claim.\n")
    }

    for name in ["bob", "cat"] {
      expect write_bytes(name, "", 10s).bytes().starts_with("ann runs out of time, and leaves.\n")
      expect 8s <= Clock.monotonic() - began <= 10s
    }
  })
}

test "a warning that went to a dead link is repeated on the new one, but only during that turn"
    with scenarios {
  with_server(turn_time: 8s, () => {
    passes = start_game().passes
    (ann, bob) = (passes["ann"], passes["bob"])
    wait(6.3s)
    expect send("second", "ann {ann}").ends_with("\nYour turn: make the first claim.\n{warning}")
    expect send("other", "bob {bob}").ends_with("\nIt's ann's turn.\n")
    _ = send("second", "claim attic before 1860")
    expect send("third", "ann {ann}").ends_with("\nIt's bob's turn.\n")
  })
}
