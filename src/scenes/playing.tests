// Starting a game, and its claims and challenges.
import tasks
import server/scenarios
import /src/main { enter, gather, receive, send, start_game, with_server }

test "a game needs three dealers" with scenarios {
  with_server(() => {
    gather(["ann", "bob"])
    expect send("ann", "start") == "! A game needs 1 more. Type invite for a computer dealer.\n"
    expect send("ann", "claim a after 1850") == "! No game has begun.\n"
    expect send("ann", "challenge") == "! No game has begun.\n"
  })
}

test "a game is played to its end, and another can follow" with scenarios {
  with_server(() => {
    (first, second, third) = start_game(opener: each(0..3)).first_three()
    for losses in 1..=3 {
      _ = send(first, "claim attic older chapel 80")
      expect receive(second)
        == "{first} claims that the attic is at least 80 years older than the chapel.\n"
          + "Your turn: claim or challenge.\n"

      verdict = send(second, "challenge")
      expect verdict.contains("The pile is impossible.")
      expect verdict.contains("{first} loses the round.") and verdict.contains("{first} {losses}")
      expect verdict.contains("The game is over") == (losses == 3)
    }

    expect receive(third).contains("{[second, third].sorted().join(" and ")} share the win.")
    expect send(third, "start").contains("ann 0, bob 0, cat 0.")
  })
}

test "only its sender hears of a refused move" with scenarios {
  with_server(() => {
    (first, second, third) = start_game(opener: each(0..3)).first_three()
    before = send(first, "look")
    expect send(second, "claim a after 1850") == "! It isn't your turn.\n"
    expect send(first, "challenge") == "! There's no claim to challenge yet.\n"
    expect send(first, "claim a after 1825").starts_with("! Too timid.")
    expect send(first, "claim cellar after 1850").starts_with("! The panes are attic,")
    expect send(first, "start") == "! The game has already begun.\n"
    expect receive(third) == "" and send(first, "look") == before
  })
}

test "when all challenge at once, there's one verdict" with scenarios {
  with_server(() => {
    (first, second, third) = start_game(opener: each(0..3)).first_three()
    _ = send(first, "claim a after 1850")
    names = [first, second, third]
    replies = simulate(only: [], () => tasks.map(names, name => send(name, "challenge")))
    for at, name in names {
      heard = replies[at] + receive(name)
      expect heard.count(" challenges!") == 1 and heard.contains("{second} challenges!")
    }
  })
}

test "a challenge and a departure at once are heard in the same order by all" with scenarios {
  with_server(() => {
    (first, second, third) = start_game(opener: each(0..3)).first_three()
    _ = send(first, "claim a after 1850")
    for name in [second, third] { _ = receive(name) }
    moves = [(first, "leave"), (second, "challenge")]
    replies = simulate(only: [], () => tasks.map(moves, ((name, line)) => send(name, line)))
    (challenger, bystander) = (replies[1] + receive(second), receive(third))
    takeover = "{first} leaves.\nbot1 takes over from {first}.\n"
    for heard in [challenger, bystander] {
      if bystander.starts_with(takeover) {
        expect heard.starts_with("{takeover}{second} challenges!") and heard.count(first) == 2
      } else {
        turn = if heard.contains("{first} loses") { "It's bot1's turn.\n" } else { "" }
        expect heard.starts_with("{second} challenges!") and heard.ends_with("{takeover}{turn}")
      }
    }
  })
}

test "help and rules explain computer dealers, coming back and the pass" with scenarios {
  with_server(() => {
    enter("ann")
    expect send("ann", "help").contains(each("\n  invite ", "\n  dismiss "))
    expect send("ann", "rules").contains(
      each("one takes over your seat", "you can take it all back", "your name and then your pass")
    )
  })
}
