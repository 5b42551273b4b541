// Giving a name.
import tasks
import server/scenarios { close, wait, write_bytes }
import /src/main { bad_name, enter, name_prompt, name_taken, receive, send, with_server }

test "a guest is asked until they give a name that's free" with scenarios {
  with_server(() => {
    enter("ann")
    expect receive("b") == name_prompt
    expect send("b", "Ann") == name_taken
    expect send("b", "b b") == bad_name
    expect send("b", "Bob\r").starts_with("Welcome, bob.")
  })
}

test "a blank line or a third word is refused as a bad name, and the guest is asked again"
    with scenarios {
  with_server(() => {
    expect receive("ann") == name_prompt
    for greeting in ["", "ann plum42pear07 x"] { expect send("ann", greeting) == bad_name }

    expect send("ann", "ann").starts_with("Welcome, ann.\n")
  })
}

test "a name is free again once its guest has quit or hung up" with scenarios {
  with_server(() => {
    enter("ann")
    reply = write_bytes("ann", "quit\n", 1s)
    expect reply.bytes() == "Goodbye.\n" and reply.is_closed()

    expect send("b", "ann").contains("Welcome, ann.")
    close("b")
    wait(1s)
    expect send("c", "ann").contains("Welcome, ann.")
  })
}

test "of guests who ask for one name at once, just one gets it" with scenarios {
  with_server(() => {
    replies = simulate(only: [], () => tasks.map_index(3, i => send("client-{i}", "ann")))
    expect replies.count(reply => reply.contains("Welcome, ann.")) == 1
    expect replies.count(reply => reply.contains(name_taken)) == 2
  })
}

test "a minute's silence ends a connection only before a name is given" with scenarios {
  with_server(() => {
    enter("ann")
    _ = receive("b")
    wait(55s)
    expect receive("b") == ""
    wait(5s)
    reply = write_bytes("b", "", 1s)
    expect reply.bytes() == "! You were silent for too long.\n" and reply.is_closed()

    wait(10m)
    expect send("ann", "help").starts_with("Commands:")
  })
}
