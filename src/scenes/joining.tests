// Joining and leaving rooms, the limit on joins, and keys.
import tasks
import server/scenarios { close, wait }
import /src/main {
  enter, gather, mid_game, needs_key, no_room, receive, room_full, send, start_game, too_busy,
  with_server,
}

test "members hear who comes and goes, and an empty room is gone" with scenarios {
  with_server(() => {
    gather(["ann"])
    enter("bob")
    expect send("bob", "look") == no_room
    expect send("bob", "rooms") == "Room parlor: ann.\n"
    news = "bob sits down. Room parlor: ann, bob. A game needs 1 more.\n"
    expect send("bob", "join parlor") == news and receive("ann") == news
    expect send("bob", "join den") == "! You're in room parlor. Leave it first.\n"

    close("ann")
    expect receive("bob") == "ann leaves.\n"
    expect send("bob", "leave") == "You leave room parlor.\n"
    expect send("bob", "rooms").starts_with("No room has a free seat.")
  })
}

test "a guest in no room is told to join one, unless their claim is badly made" with scenarios {
  with_server(() => {
    enter("ann")
    expect send("ann", "claim a before 1700") == "! Give a year from 1820 to 1900.\n"
    for line in ["claim a before 1860", "challenge", "start", "leave"] {
      expect send("ann", line) == no_room
    }
  })
}

test "of guests who ask for the sixth seat at once, just one gets it" with scenarios {
  with_server(() => {
    gather(["ann", "bob", "cat", "dan", "eve"])
    late = ["fay", "gus", "hal"]
    for name in late { enter(name) }
    replies = simulate(only: [], () => tasks.map(late, name => send(name, "join parlor")))
    expect replies.count(reply => reply.contains("sits down.")) == 1
    expect replies.count(reply => reply == room_full) == 2
  })
}

test "an outsider can't join a game, or hear it" with scenarios {
  with_server(() => {
    enter("dan")
    (first, _, _) = start_game(opener: each(0..3)).first_three()
    _ = send(first, "claim a after 1850")
    expect send("dan", "join parlor") == mid_game
    expect send("dan", "rooms").starts_with("No room has a free seat.")
  })
}

test "a room takes 20 joins in 10 seconds, whoever makes them" with scenarios {
  with_server(() => {
    for name in ["ann", "bob", "eve"] { enter(name) }
    opened = Clock.monotonic()
    _ = send("ann", "join parlor")
    expect send("eve", "join parlor\nleave\n".repeat(19)).count("eve sits down.") == 19
    _ = receive("ann")
    expect send("eve", "join parlor") == too_busy and send("bob", "join parlor") == too_busy
    expect receive("ann") == ""
    expect send("bob", "join study").starts_with("bob sits down.")

    for second in 2..=9 {
      wait(opened + 1s * second - Clock.monotonic())
      expect send("eve", "join parlor") == too_busy
    }

    wait(opened + 11s - Clock.monotonic())
    expect send("eve", "join parlor").starts_with("eve sits down.")
  })
}

test "of guests who ask for a room's twentieth join at once, just one gets it" with scenarios {
  with_server(() => {
    late = ["fay", "gus", "hal"]
    for name in late[..] + ["eve"] { enter(name) }
    gather(["ann"])
    _ = send("eve", "join parlor\nleave\n".repeat(18))
    replies = simulate(only: [], () => tasks.map(late, name => send(name, "join parlor")))
    expect replies.count(reply => reply.contains("sits down.")) == 1
    expect replies.count(reply => reply == too_busy) == 2
  })
}

test "a busy room can still start, play and be left, and its count goes when it empties"
    with scenarios {
  with_server(() => {
    enter("eve")
    gather(["ann", "bob", "cat"])
    _ = send("eve", "join parlor\nleave\n".repeat(17))
    expect send("eve", "join parlor") == too_busy
    expect send("ann", "start").contains("== A new round ==")
    expect send("eve", "join parlor") == mid_game

    // Whoever opens, one of these is in turn.
    names = ["ann", "bob", "cat"]
    expect names.any(name => send(name, "claim a after 1850").contains("{name} claims"))
    for name in names {
      expect send(name, "leave").ends_with("You leave room parlor.\n")
    }

    expect send("eve", "join parlor").starts_with("eve sits down.")
  })
}

test "a locked room lets in just those who give its key" with scenarios {
  with_server(() => {
    for name in ["ann", "bob", "eve"] { enter(name) }
    expect send("ann", "help").contains("\n  join ROOM KEY ")
    expect send("ann", "join parlor Plum42")
      == "ann sits down. Room parlor: ann. A game needs 2 more.\n"
        + "The room is locked. Others need its key.\n"

    expect send("eve", "join parlor") == needs_key and send("eve", "join parlor plum4") == needs_key
    expect receive("ann") == ""
    news = "bob sits down. Room parlor: ann, bob. A game needs 1 more.\n"
    expect send("bob", "join PARLOR plum42") == news and receive("ann") == news
    expect send("eve", "rooms") == "No room has a free seat. Open one with join ROOM.\n"
  })
}

test "a lock lasts through a game, even for its opener, until the room empties" with scenarios {
  with_server(() => {
    enter("eve")
    _ = start_game(key: "plum42")
    expect send("eve", "join parlor") == needs_key
    expect send("eve", "join parlor plum42") == mid_game
    expect send("ann", "leave") == "You leave room parlor.\n"
    expect receive("bob").ends_with("ann leaves.\nbot1 takes over from ann.\nIt's bot1's turn.\n")
    expect send("ann", "join parlor") == needs_key

    for name in ["bob", "cat"] { _ = send(name, "leave") }
    expect send("eve", "join parlor") == "eve sits down. Room parlor: eve. A game needs 2 more.\n"
    expect send("ann", "rooms") == "Room parlor: eve.\n"
  })
}

test "a key is refused if it's not needed or badly spelled" with scenarios {
  with_server(() => {
    gather(["ann"])
    enter("bob")
    expect send("bob", "join parlor plum42") == "! That room has no key.\n"
    expect send("bob", "look") == no_room
    bad_key = "! A key is 1 to 16 letters or digits.\n"
    expect send("bob", "join study plum-42") == bad_key
    expect send("bob", "join study abcdefghijklmnopq") == bad_key
    expect send("bob", "join study a b") == "! That isn't a command. Type help for the list.\n"
    expect send("ann", "join study plum42") == "! You're in room parlor. Leave it first.\n"
    expect send("ann", "join study plum-42") == bad_key
  })
}

test "wrong keys don't make a room busy" with scenarios {
  with_server(() => {
    for name in ["bob", "eve"] { enter(name) }
    gather(["ann"], key: "plum42")
    guesses = List.filled_by(100, i => "join parlor pear{i}")
    expect send("eve", guesses.join("\n")) == needs_key.repeat(100)
    expect send("bob", "join parlor plum42").starts_with("bob sits down.")
  })
}

test "of guests who open one room at once, each with their own key or none, just one sits"
    with scenarios {
  with_server(() => {
    joins = [("ann", "join parlor plum42"), ("bob", "join parlor pear7"), ("cat", "join parlor")]
    for (name, _) in joins { enter(name) }
    replies = simulate(only: [], () => tasks.map(joins, ((name, line)) => send(name, line)))
    refusal = if replies[2].contains("sits down.") {
      "! That room has no key.\n"
    } else {
      needs_key
    }

    expect replies.count(reply => reply.contains("sits down.")) == 1
    expect replies.count(reply => reply == refusal) == 2
  })
}
