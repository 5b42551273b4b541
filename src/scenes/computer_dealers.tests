// Inviting and dismissing computer dealers, their moves, and their taking over seats.
import tasks
import server/scenarios { close, wait }
import /src/main {
  bot_move, enter, gather, mid_game, name_taken, no_room, receive, room_full, send, send_start,
  start_game, too_busy, with_server,
}
import /src/referee { listed_under }

test "any member may invite or dismiss a computer dealer, and no guest has its name"
    with scenarios {
  with_server(() => {
    gather(["ann"])
    expect send("ann", "start") == "! A game needs 2 more. Type invite for a computer dealer.\n"
    expect send("ann", "dismiss") == "! There's no computer dealer here.\n"
    expect send("ann", "invite") == "bot1 sits down. Room parlor: ann, bot1. A game needs 1 more.\n"
    expect send("ann", "invite")
      == "bot2 sits down. Room parlor: ann, bot1, bot2. Type start to play.\n"

    enter("bob")
    expect send("bob", "invite\ndismiss") == no_room.repeat(2)
    expect send("bob", "rooms") == "Room parlor: ann, bot1, bot2.\n"
    _ = send("bob", "join parlor")
    _ = receive("ann")
    expect send("bob", "dismiss") == "bot2 leaves.\n" and receive("ann") == "bot2 leaves.\n"

    gather(["cat"], room: "study")
    expect send("cat", "invite") == "bot1 sits down. Room study: cat, bot1. A game needs 1 more.\n"
    _ = receive("new")
    for name in ["bot1", "bot2", "bot3", "bot4", "BOT5"] { expect send("new", name) == name_taken }

    expect send("new", "bot6").starts_with("Welcome, bot6.")
  })
}

test "of invitations and joins that ask for the sixth seat at once, just one gets it"
    with scenarios {
  with_server(() => {
    enter("fay")
    gather(["ann", "bob", "cat", "dan", "eve"])
    asks = [("ann", "invite"), ("bob", "invite"), ("fay", "join parlor")]
    replies = simulate(only: [], () => tasks.map(asks, ((name, line)) => send(name, line)))
    expect replies.count(reply => reply.ends_with(room_full)) == 2
    expect receive("cat").count("sits down.") == 1
  })
}

test "invitations can make a room busy, but that doesn't prevent a takeover" with scenarios {
  with_server(() => {
    gather(["ann", "bob", "cat"])
    visit = "bot1 sits down. Room parlor: ann, bob, cat, bot1. Type start to play.\nbot1 leaves.\n"
    expect send("ann", "invite\ndismiss\n".repeat(17)) == visit.repeat(17)
    expect send("ann", "invite") == too_busy and receive("bob") == visit.repeat(17)

    _ = send_start()
    _ = receive("bob")
    _ = send("cat", "leave")
    for name in ["ann", "bob"] {
      expect receive(name) == "cat leaves.\nbot1 takes over from cat.\n"
    }
  })
}

test "one person plays a game with two computer dealers, who stay for the next" with scenarios {
  // A turn may begin at any point between the timekeeper's ticks.
  lag = 250ms * each(0..4)
  with_server(() => {
    _ = start_game(["ann"], bot_count: 2)
    var heard = ""
    for _ in 0..3 {
      wait(lag)
      expect send("ann", "claim attic before 1820").ends_with("\nIt's bot1's turn.\n")
      heard = bot_move("ann")
      expect heard.starts_with("bot1 challenges! The records are laid out:\n")
      expect heard.contains("\nann loses the round.\n")
    }

    expect heard.ends_with(
      "Losses (out of 3): ann 3, bot1 0, bot2 0.\n"
        + "The game is over: bot1 and bot2 share the win. Type start to play again.\n"
    )
    expect send("ann", "start").contains("ann 0, bot1 0, bot2 0.")
  })
}

test "a room goes with its last person, along with its game, computer dealers and lock"
    with scenarios {
  with_server(() => {
    enter("eve")
    gather(["ann"], key: "plum42")
    expect send("ann", "invite\n".repeat(5)).count(" sits down.") == 5
    expect send("ann", "invite") == room_full
    expect listed_under(send("ann", "start"), "Your records:").size == 2
    expect send("ann", "invite") == mid_game and send("ann", "dismiss") == mid_game
    expect send("ann", "leave") == "You leave room parlor.\n"
    expect send("eve", "join parlor") == "eve sits down. Room parlor: eve. A game needs 2 more.\n"
    wait(5s)
    expect receive("ann") == "" and receive("eve") == ""
  })
}

test "a dealer who hangs up can't deny the others their win" with scenarios {
  with_server(() => {
    _ = start_game()
    for _ in 0..2 {
      _ = send("ann", "claim attic before 1820")
      _ = send("bob", "challenge")
    }

    ann_held = listed_under(send("ann", "claim attic before 1820"), "Your records:")
    bob_held = listed_under(send("bob", "look"), "Your records:")
    _ = receive("cat")
    close("ann")
    for name in ["bob", "cat"] {
      expect receive(name) == "ann leaves.\nbot1 takes over from ann.\n"
    }

    sight = send("bob", "look")
    expect sight.starts_with(
      "Room parlor: bot1, bob, cat.\nLosses (out of 3): bot1 2, bob 0, cat 0.\n"
    )
    expect listed_under(sight, "Your records:") == bob_held
    expect listed_under(sight, "The pile:") == ["the attic was fitted before 1820 (bot1's claim)"]

    verdict = send("bob", "challenge")
    expect listed_under(verdict, "The records are laid out:").filter(line => line.contains("bot1"))
      == ann_held.map(record => "{record} (bot1's record)")
    expect ann_held.size == 3 and verdict.contains("\nbot1 loses the round.\n")
    expect verdict.contains("The game is over: bob and cat share the win.")

    enter("ann")
    expect send("ann", "join parlor")
      == "ann sits down. Room parlor: bot1, bob, cat, ann. Type start to play.\n"
  })
}

test "when five of six leave at once, each seat gets a computer dealer of its own" with scenarios {
  with_server(() => {
    leavers = ["bob", "cat", "dan", "eve", "fay"]
    _ = start_game(["ann"] + leavers[..])
    _ = simulate(only: [], () => tasks.map(leavers, name => send(name, "leave")))
    heard = receive("ann")
    for number in 1..=5 { expect heard.count("bot{number} takes over from ") == 1 }
    expect heard.lines().size == 10 and leavers.all(name => heard.contains(" from {name}.\n"))
    expect send("ann", "look").ends_with("Your turn: make the first claim.\n")
  })
}

test "stand-ins can win in their seats' order, and the last listed is the one dismissed"
    with scenarios {
  with_server(() => {
    _ = start_game(["ann", "bob", "cat", "dan"], opener: 1)
    for name in ["dan", "ann"] { _ = send(name, "leave") }
    var heard = ""
    for _ in 0..3 {
      _ = send("bob", "claim attic before 1820")
      heard = send("cat", "challenge")
    }

    expect heard.contains("\nThe game is over: bot2 and cat and bot1 share the win.")
    expect send("cat", "dismiss") == "bot1 leaves.\n"
    expect send("cat", "look") == "Room parlor: bot2, bob, cat. Type start to play.\n"
  })
}
