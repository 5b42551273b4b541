// Taking a seat back from the computer dealer that's keeping it.
import tasks
import server/scenarios { close, wait }
import /src/main {
  bot_move, catch_up, enter, gather, hang_up, mid_game, needs_key, receive, send, send_start,
  start_game, too_busy, with_server,
}
import /src/referee { listed_under }

test "a dealer who leaves can take their seat back, but only once" with scenarios {
  with_server(() => {
    enter("eve")
    held = start_game().hands["ann"]
    _ = send("ann", "claim attic before 1860\nleave")
    catch_up(["bob", "cat"])
    expect send("ann", "join parlor") == """
      ann takes over from bot1.
      Room parlor: ann, bob, cat.
      Losses (out of 3): ann 0, bob 0, cat 0.
      The deeds: every pane was fitted after 1820 and before 1900.
      Your records:
        {held.join("\n  ")}
      The pile:
        the attic was fitted before 1860 (ann's claim)
      It's bob's turn.

      """
    for name in ["bob", "cat"] { expect receive(name) == "ann takes over from bot1.\n" }

    _ = send("ann", "leave")
    for name in ["ann", "eve"] { expect send(name, "join parlor") == mid_game }
    for name in ["bob", "cat"] {
      expect receive(name) == "ann leaves.\nbot1 takes over from ann.\n"
    }

    _ = send("cat", "leave")
    expect send("cat", "join parlor")
      .starts_with("cat takes over from bot2.\nRoom parlor: bot1, bob, cat.\n")
  })
}

test "a dealer who hangs up and returns gets the losses, records and claims of their stand-in"
    with scenarios {
  with_server(() => {
    pass = start_game().passes["ann"]
    _ = send("ann", "claim attic before 1820")
    close("ann")
    _ = receive("bob")
    expect send("bob", "challenge").contains("\nbot1 loses the round.\n")
    move = bot_move("bob").lines()[0]
    made = move.strip_prefix("bot1 claims that ")?.strip_suffix(".") else panic("bot1 didn't claim")

    _ = send("ann", "ann {pass}")
    sight = send("ann", "join parlor")
    held = listed_under(sight, "Your records:")
    expect sight.starts_with("ann takes over from bot1.\n") and held.size == 3
    expect sight.contains("\nLosses (out of 3): ann 1, bob 0, cat 0.\n")
    expect sight.ends_with("\nThe pile:\n  {made} (ann's claim)\nIt's bob's turn.\n")

    laid_out = listed_under(send("bob", "challenge"), "The records are laid out:")
    expect laid_out.filter(line => line.ends_with("(ann's record)"))
      == held.map(record => "{record} (ann's record)")
  })
}

test "a dealer whose link died before a deal is shown its records when they come back"
    with scenarios {
  with_server(() => {
    pass = start_game().passes["cat"]
    _ = send("ann", "claim attic before 1820")
    _ = send("bob", "challenge")
    hang_up("cat")  // She has read none of that.
    _ = send("cat", "cat {pass}")
    sight = send("cat", "join parlor")
    expect sight.starts_with("cat takes over from bot1.\n") and sight.contains("\nYour records:\n")
    held = listed_under(sight, "Your records:")
    expect held.size == 3 and listed_under(send("cat", "look"), "Your records:") == held

    _ = send("ann", "claim attic before 1820")
    laid_out = listed_under(send("bob", "challenge"), "The records are laid out:")
    expect laid_out.filter(line => line.ends_with("(cat's record)"))
      == held.map(record => "{record} (cat's record)")
  })
}

test "coming back takes the room's key, but not a free seat" with scenarios {
  with_server(() => {
    _ = start_game(key: "plum42", bot_count: 3)
    for name in ["cat", "bob"] { _ = send(name, "leave") }
    expect send("cat", "join parlor") == needs_key
    expect send("cat", "join parlor plum42")
      .starts_with("cat takes over from bot4.\nRoom parlor: ann, bot5, cat, bot1, bot2, bot3.\n")
  })
}

test "a busy room refuses a dealer who comes back, and they can try again" with scenarios {
  with_server(() => {
    gather(["ann", "bob", "cat"])
    _ = send("ann", "invite\ndismiss\n".repeat(17))
    _ = send_start()
    _ = send("cat", "leave")
    expect send("cat", "join parlor") == too_busy
    wait(11s)
    expect send("cat", "join parlor").starts_with("cat takes over from bot1.\n")
  })
}

// ann opens each round, and loses it.
fn throw_game() {
  for _ in 0..3 {
    _ = send("ann", "claim attic before 1820")
    expect send("bob", "challenge").contains("\nann loses the round.\n")
  }
}

test "a seat is kept only until its game is over" with scenarios {
  has_next_begun = each(false, true)
  with_server(() => {
    _ = start_game()
    _ = send("cat", "leave")
    throw_game()
    if has_next_begun {
      _ = send("bob", "start")
      expect send("cat", "join parlor") == mid_game
    } else {
      expect send("cat", "join parlor")
        == "cat sits down. Room parlor: ann, bob, bot1, cat. Type start to play.\n"
    }
  })
}

test "a seat can be taken back again in the next game, but not in a later round" with scenarios {
  with_server(() => {
    _ = start_game()
    expect send("cat", "leave\njoin parlor").contains("\ncat takes over from bot1.\n")
    throw_game()
    _ = send_start()
    _ = receive("cat")
    expect send("cat", "leave\njoin parlor").contains("\ncat takes over from bot1.\n")

    _ = send("ann", "claim attic before 1820")
    _ = send("bob", "challenge")
    expect send("cat", "leave\njoin parlor").ends_with(mid_game)
  })
}

test "when five of six come back at once, each gets their own seat and records" with scenarios {
  with_server(() => {
    leavers = ["bob", "cat", "dan", "eve", "fay"]
    hands = start_game(["ann"] + leavers[..]).hands
    for name in leavers { _ = send(name, "leave") }
    replies = simulate(only: [], () => tasks.map(leavers, name => send(name, "join parlor")))
    for at, name in leavers {
      expect replies[at].starts_with("{name} takes over from bot{at + 1}.\n")
      expect listed_under(replies[at], "Your records:") == hands[name]
    }

    expect send("ann", "look").contains("\nRoom parlor: ann, bob, cat, dan, eve, fay.\n")
  })
}

test "if the last person leaves as another comes back, the game goes on or the room is new"
    with scenarios {
  with_server(() => {
    _ = start_game()
    for name in ["bob", "cat"] { _ = send(name, "leave") }
    moves = [("ann", "leave"), ("bob", "join parlor")]
    replies = simulate(only: [], () => tasks.map(moves, ((name, line)) => send(name, line)))
    if replies[0].contains("bob takes over from bot1.") {
      expect send("bob", "look").contains("Room parlor: bot1, bob, bot2.\n")
    } else {
      expect replies[1] == "bob sits down. Room parlor: bob. A game needs 2 more.\n"
    }
  })
}
