// Passes: who gets one, the seats that are kept for them, and replacing a connection.
import tasks
import server/scenarios { close, wait, write_bytes }
import /src/main {
  bad_name, catch_up, enter_for_pass, gather, hang_up, mid_game, name_prompt, name_taken, receive,
  replaced, send, start_game, welcome, with_server,
}
import /src/referee { listed_under }

test "a bare name gets a new pass each time, and a free name keeps the pass that's given with it"
    with scenarios {
  with_server(() => {
    first = enter_for_pass("ann")
    hang_up("ann")
    expect enter_for_pass("ann") != first
    expect send("bob", "BOB Plum42Pear07") == name_prompt + welcome("bob", "plum42pear07")
  })
}

test "whoever takes a leaver's name without their pass is refused like any stranger"
    with scenarios {
  with_server(() => {
    pass = start_game().passes["cat"]
    hang_up("cat")
    _ = send("ann", "claim attic before 1820")
    _ = send("bob", "challenge")
    _ = receive("ann")
    for greeting in ["cat", "cat 000000000000"] {
      heard = send("spy", greeting)
      expect heard.contains("Welcome, cat.") and not heard.contains(pass)
      expect send("spy", "join parlor") == mid_game and send("spy", "quit") == "Goodbye.\n"
      close("spy")
    }

    expect receive("ann") == "" and receive("bob") == ""
    expect send("cat", "CAT {pass.upper_ascii()}") == name_prompt + welcome("cat", pass)
    sight = send("cat", "join parlor")
    expect sight.starts_with("cat takes over from bot1.\n")
    expect sight.contains("\nLosses (out of 3): ann 1, bob 0, cat 0.\n")
    expect listed_under(sight, "Your records:").size == 3
  })
}

test "a kept seat takes its owner's name as well as their pass, on any connection" with scenarios {
  with_server(() => {
    pass = start_game().passes["cat"]
    _ = send("cat", "leave")
    expect send("dan", "dan {pass}") == name_prompt + welcome("dan", pass)
    expect send("dan", "join parlor") == mid_game
    expect send("new", "cat {pass}") == name_prompt + welcome("cat", pass)
    expect receive("cat") == replaced
    expect send("new", "join parlor").starts_with("cat takes over from bot1.\n")
  })
}

test "a name and its pass replace a connection that's still open, and nobody else hears of it"
    with scenarios {
  with_server(() => {
    pass = start_game().passes["bob"]
    _ = send("ann", "claim attic before 1860")
    catch_up(["bob", "cat", "new"])
    sight = send("bob", "look")
    for greeting in ["bob", "bob 000000000000", "bot1 000000000000"] {
      expect send("new", greeting) == name_taken
    }

    expect send("new", "bob smith") == bad_name
    expect send("new", "bob {pass}") == welcome("bob", pass) + sight
    expect sight.starts_with("Room parlor: ann, bob, cat.\n")
    expect listed_under(sight, "Your records:").size == 3
    expect sight.ends_with("\nYour turn: claim or challenge.\n")

    reply = write_bytes("bob", "challenge\nleave\n", 1s)
    expect reply.bytes() == replaced and reply.is_closed()
    expect receive("ann") == "" and receive("cat") == "" and send("new", "look") == sight
    expect send("new", "leave\njoin parlor").contains("\nbob takes over from bot1.\n")
    expect send("new", "leave\njoin parlor").ends_with(mid_game)
  })
}

test "a lone person whose link dies gets their locked game back, and keeps it when the link ends"
    with scenarios {
  with_server(() => {
    pass = start_game(["ann"], key: "plum42", bot_count: 2).passes["ann"]
    sight = send("ann", "look")
    expect send("new", "ann {pass}") == name_prompt + welcome("ann", pass) + sight
    hang_up("ann")
    wait(10s)
    expect send("new", "look") == sight and send("eve", "ann") == name_prompt + name_taken
  })
}

test "a command that races its connection's replacement either comes first or does nothing"
    with scenarios {
  with_server(() => {
    pass = start_game().passes["ann"]
    sight = send("ann", "look")
    _ = receive("new")
    lines: List<(Text, Text)> = [("ann", "dance\nleave"), ("new", "ann {pass}")]
    replies = simulate(only: [], () => tasks.map(lines, ((link, line)) => send(link, line)))
    expect replies[0].ends_with(replaced)
    has_left = receive("bob").starts_with("ann leaves.\n")
    expect replies[1] == welcome("ann", pass) + if has_left { "" } else { sight }
  })
}

test "of connections that give one name and pass at once, just one is left" with scenarios {
  with_server(() => {
    pass = start_game().passes["ann"]
    replies = simulate(only: [], () => tasks.map_index(3, i => send("link{i}", "ann {pass}")))
    expect replies.count(reply => reply.ends_with(replaced)) == 2
    expect replies.count(reply => reply.ends_with("\nYour turn: make the first claim.\n")) == 1
    expect receive("ann") == replaced and receive("bob") == ""
  })
}

type LinkNumber = Int where 0 <= it <= 2
type Greeting = bare | own_pass | other_pass
type LinkStep = greet(Greeting) | join_or_leave | hang_up

// A plain model of who has the name ann.
data Holder { link: Text, pass: Text, is_seated: Bool = false }

test "only the newest connection that gave a name's pass acts for it, or is sent its news" (
  steps: [(LinkNumber, LinkStep); 10],
) with scenarios {
  with_server(() => {
    gather(["bob"])
    var holder: Holder? = none, links: List<Text> = ["first", "second", "third"]
    for link in links { expect receive(link) == name_prompt }
    for at, (number, step) in steps {
      link = links[number]
      ended = if holder?.link == link {
        act_as_holder(edit holder, step)
      } else {
        greet_as_ann(edit holder, link, if step is :greet(how) { how } else { :own_pass })
      }

      if ended is some(gone) and links.find(gone) is some(place) {
        hang_up(gone)
        links[place] = "link{at}"
        expect receive(links[place]) == name_prompt
      }

      // All that bob may have yet to hear is that ann has hung up.
      heard = send("bob", "look")
      expect (if holder is none { heard.trim_prefix("ann leaves.\n") } else { heard })
        == parlor_sight(holder?.is_seated else false)
    }
  })
}

fn parlor_sight(has_ann: Bool) -> Text {
  if has_ann {
    "Room parlor: bob, ann. A game needs 1 more.\n"
  } else {
    "Room parlor: bob. A game needs 2 more.\n"
  }
}

// This and `greet_as_ann` return the link that's to end, if there is one.
fn act_as_holder(edit holder: Holder?, step: LinkStep) -> Text? {
  if step is :hang_up { return holder.take()?.link }
  edit ann = holder else panic("nobody has the name")
  if step is :greet(_) {
    expect send(ann.link, "ann") == "! That isn't a command. Type help for the list.\n"
  } else if ann.is_seated {
    expect send(ann.link, "leave") == "You leave room parlor.\n"
      and receive("bob") == "ann leaves.\n"
    ann.is_seated = false
  } else {
    news = "ann sits down. {parlor_sight(true)}"
    expect send(ann.link, "join parlor") == news and receive("bob") == news
    ann.is_seated = true
  }

  none
}

fn greet_as_ann(edit holder: Holder?, link: Str, how: Greeting) -> Text? {
  given: Text = match how {
    :bare => ""
    :own_pass => holder?.pass else "violet123456"
    :other_pass => link.pad_end(12, 'x')
  }

  reply = send(link, "ann {given}")
  edit ann = holder else {
    pass = if how is :bare { reply.lines()[1].last_bytes(12) } else { given }
    expect reply == welcome("ann", pass)
    holder = Holder { link, pass }
    return none
  }

  if given != ann.pass {
    expect reply == name_taken
    return none
  }

  expect reply == welcome("ann", ann.pass) + if ann.is_seated { parlor_sight(true) } else { "" }
  expect send(ann.link, "leave\njoin parlor") == replaced
  replace(edit ann.link, link)
}
