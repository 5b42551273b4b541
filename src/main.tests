// These tests run the real main on a simulated network and clock.
import tasks
import server/scenarios { checkpoint, close, send_sigterm, wait, write_bytes }

fn with_server(scenario: fn()) {
  scenarios.run(main, settings: ["--listen", "127.0.0.1:8090"], scenario)
}

// Sends a line on the named connection, which stays open, and returns what has arrived since the
// last time that it was read.
fn send(connection: Str, line: Str) -> Text {
  write_bytes(connection, "{line}\n", 1s).bytes().utf8_lossy()
}

fn receive(connection: Str) -> Text { write_bytes(connection, "", 1s).bytes().utf8_lossy() }

// Connects a guest, on a connection that has the guest's name.
fn enter(name: Str) { expect send(name, name).contains("Welcome, {name}.") }

test "a guest is asked until they give a name that's free" with scenarios {
  with_server(() => {
    enter("ann")
    expect receive("b") == "Dating the Violet Windows\nWhat is your name?\n"
    expect send("b", "Ann") == "! That name is taken. Try another.\n"
    expect send("b", "b b") == "! A name is 1 to 16 letters or digits. Try another.\n"
    expect send("b", "Bob\r").starts_with("Welcome, bob.")
  })
}

test "a name is free again once its guest has quit or hung up" with scenarios {
  with_server(() => {
    enter("ann")
    reply = write_bytes("ann", "quit\n", 1s)
    expect reply.bytes() == "Goodbye.\n" and reply.is_closed()

    expect send("b", "ann").contains("Welcome, ann.")
    close("b")
    wait(1s)
    expect send("c", "ann").contains("Welcome, ann.")
  })
}

test "of guests who ask for one name at once, just one gets it" with scenarios {
  with_server(() => {
    replies = simulate(only: [], () => tasks.map_index(3, i => send("client-{i}", "ann")))
    expect replies.count(reply => reply.contains("Welcome, ann.")) == 1
    expect replies.count(reply => reply.contains("That name is taken.")) == 2
  })
}

test "a line that's too long is refused, and the guest stays" with scenarios {
  with_server(() => {
    enter("ann")
    expect send("ann", "x".repeat(5000)) == "! That line is too long.\n"
    expect send("ann", "quit") == "Goodbye.\n"
  })
}

test "a shutdown tells an idle guest, and doesn't wait" with scenarios {
  with_server(() => {
    enter("ann")
    since = checkpoint()
    send_sigterm()
    expect since.exit_codes() == [0]
    expect checkpoint().at - since.at < 1000
    expect receive("ann") == "! The server is shutting down.\n"
  })
}

// Brings guests into a room, and reads what they've been sent so far.
fn gather(room: Str, names: [Str]) {
  for name in names {
    enter(name)
    expect send(name, "join {room}").starts_with("{name} sits down.")
  }

  for name in names { _ = receive(name) }
}

test "members hear who comes and goes, and an empty room is gone" with scenarios {
  with_server(() => {
    gather("parlor", ["ann"])
    enter("bob")
    expect send("bob", "look") == "! Join a room first.\n"
    expect send("bob", "rooms") == "Room parlor: ann.\n"
    expect send("bob", "join parlor") == "bob sits down. Room parlor: ann, bob.\n"
    expect receive("ann") == "bob sits down. Room parlor: ann, bob.\n"
    expect send("bob", "join den") == "! You're in room parlor. Leave it first.\n"

    close("ann")
    expect receive("bob") == "ann leaves.\n"
    expect send("bob", "leave") == "You leave room parlor.\n"
    expect send("bob", "rooms").starts_with("No room has a free seat.")
  })
}

test "of guests who ask for the sixth seat at once, just one gets it" with scenarios {
  with_server(() => {
    gather("parlor", ["ann", "bob", "cat", "dan", "eve"])
    late = ["fay", "gus", "hal"]
    for name in late { enter(name) }
    replies = simulate(only: [], () => tasks.map(late, name => send(name, "join parlor")))
    expect replies.count(reply => reply.contains("sits down.")) == 1
    expect replies.count(reply => reply == "! That room is full.\n") == 2
  })
}
