// Reading a guest's lines and sending them the news, however slow either is.
import server/scenarios { checkpoint, send_sigterm, wait, write_bytes }
import /src/main {
  enter, gather, no_room, receive, send, send_start, start_game, too_long, with_server,
}

test "a line may have 256 bytes, and a blank one is ignored" with scenarios {
  with_server(() => {
    enter("ann")
    expect send("ann", " \t") == ""
    expect send("ann", "look".pad_end(256)) == no_room
    expect send("ann", "look".pad_end(257)) == too_long

    reply = write_bytes("b", "{"b".pad_end(257)}\n", 1s)
    expect reply.bytes().ends_with(too_long) and reply.is_closed()
  })
}

test "a line that's too long is refused, and the guest stays" with scenarios {
  with_server(() => {
    enter("ann")
    expect send("ann", "x".repeat(5000)) == too_long
    expect send("ann", "quit") == "Goodbye.\n"
  })
}

test "a dealer partway through a line that's too long is still sent the verdict" with scenarios {
  with_server(() => {
    (first, second, third) = start_game(opener: each(0..3)).first_three()
    _ = write_bytes(third, "x".repeat(300), 1s)
    _ = send(first, "claim a before 1820")
    _ = send(second, "challenge")
    expect receive(third).contains("{first} loses the round.")
  })
}

type PieceSize = Int where 0 <= it <= 600

test "a guest hears the news at every point in a line, and the line gets one reply" (
  sizes: [PieceSize; 3],
) with scenarios {
  with_server(() => {
    gather(["ann"])
    enter("bob")
    for size in sizes {
      expect write_bytes("ann", " ".repeat(size), 1s).bytes() == ""
      _ = send("bob", "join parlor\nleave")
      expect receive("ann")
        == "bob sits down. Room parlor: ann, bob. A game needs 1 more.\nbob leaves.\n"
    }

    // The end of a line that's too long isn't taken for a command.
    sight = "Room parlor: ann. A game needs 2 more.\n"
    is_too_long = sizes.sum() + "look".size > 256
    expect send("ann", "look") == if is_too_long { too_long } else { sight }
    expect send("ann", "look") == sight
  })
}

test "a guest who stops reading delays nobody, and loses their seat" with scenarios {
  with_server(() => {
    gather(["ann", "cat", "bob"])

    // This is more news than bob's socket and outbox hold.
    var news = ""
    while news.size < 180_000 {
      _ = send_start()
      for _ in 0..3 {
        news.add(send("ann", "claim a before 1820"))
        expect send("cat", "challenge").contains("ann loses the round.")
      }
    }

    expect receive("ann").ends_with("Type start to play again.\n")
    wait(65s)
    expect receive("ann") == "bob leaves.\n"
  })
}

test "a shutdown tells an idle guest, and doesn't wait" with scenarios {
  with_server(() => {
    enter("ann")
    since = checkpoint()
    send_sigterm()
    expect since.exit_codes() == [0]
    expect checkpoint().at - since.at < 1000
    expect receive("ann") == "! The server is shutting down.\n"
  })
}
