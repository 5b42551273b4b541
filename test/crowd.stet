// Fills a server that has little memory with guests who stop reading. It may turn newcomers away,
// but it mustn't drop anyone that it has let in for want of memory.
import exec
import net
import tasks
import ./harness { Guest, with_server }

const min_guests = 24      // The server has to have room for four full tables.
const max_guests = 500     // Far more than should be let in.
const guests_per_room = 3  // That leaves seats for three visitors.
const news_size = 56_000   // One more game's news still fits in an outbox.

// Sends commands that mustn't be refused, and returns all that has arrived once they're done.
fn act(guest: Guest, lines: Str) -> Text {
  // The refusal of one more line marks the end.
  guest.send("{lines}\nover\n")
  var heard = ""
  while not heard.ends_with("Type help for the list.\n") {
    bytes = (guest.socket.next() catch _ { none }) else panic("{guest.name} was cut off")
    heard.add(bytes.utf8_lossy())
  }

  if heard.lines().count(line => line.starts_with("!")) > 1 { panic("{guest.name} got: {heard}") }
  heard
}

// Three visitors play games in a room until their news has nearly filled its members' outboxes.
fn fill_outboxes(visitors: [Guest], room: Str) {
  for visitor in visitors { _ = act(visitor, "join {room}") }
  var size = 0, games = 0
  while size < news_size {
    // The next seat opens after a walkout, so the turn never reaches a guest who isn't reading.
    leaver = visitors[games % 3]
    bluffer = visitors[(games + 1) % 3]
    challenger = visitors[(games + 2) % 3]
    _ = act(leaver, "start\nleave")
    for _ in 0..3 {
      _ = act(bluffer, "claim attic before 1820")
      size += act(challenger, "challenge").size
    }

    _ = act(leaver, "join {room}")
    games += 1
  }

  for visitor in visitors { _ = act(visitor, "leave") }
}

fn fill_server(port: net.Port) -> List<Guest> {
  var guests = List<Guest>()
  for i in 0..max_guests {
    guest = Guest { name: "guest{i}", socket: net.connect("127.0.0.1", port) }
    if not guest.hears("What is your name?\n") { return guests }
    guest.ask("{guest.name}\n", "A first letter will do.\n")
    guests.push(guest)
  }

  panic("the server never filled")
}

// Each guest ties up memory in every way: unread commands, unsent replies and an outbox of news.
fn crowd(port: net.Port) {
  var guests = fill_server(port)
  if guests.size < min_guests { panic("only {guests.size} guests were let in") }
  visitors = guests.split_off(guests.size - 3)

  // The replies are more than a socket holds, so they back up in the server.
  for at, guest in guests {
    guest.socket.add("join room{at / guests_per_room}\n{"help\n".repeat(8000)}".bytes)
  }

  _ = tasks.sleep(2s)

  for room in 0..guests.size.ceil_div(guests_per_room) { fill_outboxes(visitors, "room{room}") }

  // Then the visitors stop reading too.
  for visitor in visitors { visitor.send("help\n".repeat(8000)) }
  _ = tasks.sleep(1s)

  guests.append(take visitors)
  for guest in guests { guest.ask("quit\n", "Goodbye.\n") }
}

fn main() {
  memory = exec.EnvVar { name: "STET_MEMORY", value: "16M" }
  with_server(crowd, environment: [memory])
}
