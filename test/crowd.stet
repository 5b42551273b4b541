// Fills a server that has little memory with guests who stop reading. It may turn newcomers away,
// but it mustn't drop anyone that it has let in for want of memory.
import exec
import net
import settings
import tasks

const min_guests = 24      // The server has to have room for four full tables.
const max_guests = 500     // Far more than should be let in.
const guests_per_room = 3  // That leaves seats for three visitors.
const news_size = 56_000   // One more game's news still fits in an outbox.

data Guest { name: Text, socket: net.Conn }

// Reads until what has arrived ends with `ending`. Returns false if the connection ends first.
fn Guest.hears(self, ending: Str) -> Bool {
  var heard = ""
  while not heard.ends_with(ending) {
    bytes = (@socket.next() catch _ { none }) else return false
    heard = heard.last_bytes(ending.size) + bytes.utf8_lossy()
  }

  true
}

fn Guest.send(self, lines: Str) {
  @socket.add(lines.bytes) catch _ { panic("{@name} was cut off") }
}

fn Guest.ask(self, lines: Str, ending: Str) {
  @send(lines)
  if not @hears(ending) { panic("{@name} was cut off") }
}

// Sends commands that mustn't be refused, and returns all that has arrived once they're done.
fn Guest.act(self, lines: Str) -> Text {
  // The refusal of one more line marks the end.
  @send("{lines}\nover\n")
  var heard = ""
  while not heard.ends_with("Type help for the list.\n") {
    bytes = (@socket.next() catch _ { none }) else panic("{@name} was cut off")
    heard.add(bytes.utf8_lossy())
  }

  if heard.lines().count(line => line.starts_with("!")) > 1 { panic("{@name} got: {heard}") }
  heard
}

// Three visitors play games in a room until their news has nearly filled its members' outboxes.
fn fill_outboxes(visitors: [Guest], room: Str) {
  for visitor in visitors { _ = visitor.act("join {room}") }
  var size = 0, games = 0
  while size < news_size {
    // The next seat opens after a walkout, so the turn never reaches a guest who isn't reading.
    leaver = visitors[games % 3]
    bluffer = visitors[(games + 1) % 3]
    challenger = visitors[(games + 2) % 3]
    _ = leaver.act("start\nleave")
    for _ in 0..3 {
      _ = bluffer.act("claim attic before 1820")
      size += challenger.act("challenge").size
    }

    _ = leaver.act("join {room}")
    games += 1
  }

  for visitor in visitors { _ = visitor.act("leave") }
}

fn fill_server(port: net.Port) -> List<Guest> {
  var guests = List<Guest>()
  for i in 0..max_guests {
    guest = Guest { name: "guest{i}", socket: net.connect("127.0.0.1", port) }
    if not guest.hears("What is your name?\n") { return guests }
    guest.ask("{guest.name}\n", "A first letter will do.\n")
    guests.push(guest)
  }

  panic("the server never filled")
}

// Each guest ties up memory in every way: unread commands, unsent replies and an outbox of news.
fn crowd(port: net.Port) {
  var guests = fill_server(port)
  if guests.size < min_guests { panic("only {guests.size} guests were let in") }
  visitors = guests.split_off(guests.size - 3)

  // The replies are more than a socket holds, so they back up in the server.
  for at, guest in guests {
    guest.socket.add("join room{at / guests_per_room}\n{"help\n".repeat(8000)}".bytes)
  }

  _ = tasks.sleep(2s)

  for room in 0..guests.size.ceil_div(guests_per_room) { fill_outboxes(visitors, "room{room}") }

  // Then the visitors stop reading too.
  for visitor in visitors { visitor.send("help\n".repeat(8000)) }
  _ = tasks.sleep(1s)

  guests.append(take visitors)
  for guest in guests { guest.ask("quit\n", "Goodbye.\n") }
}

fn main() {
  program = Env.get("PROGRAM") else panic("PROGRAM isn't set")
  port = settings.port("PORT") else panic("PORT isn't set")
  command = exec.any_program(program, ["--listen", "127.0.0.1:{port}"])
  memory = exec.EnvVar { name: "STET_MEMORY", value: "16M" }
  :started(server) = exec.start(command, exec.Start {
    output: :pipe,
    error: :inherit,
    settings: [memory],
  }) else panic("the server didn't start")

  if Exec.stream(server, :output)?.next() is none { panic("the server didn't start") }

  if tasks.within(60s, () => crowd(port)) is :cut_short(_) { panic("the crowd took too long") }
  if exec.stop(server, :term, 10s) is not :exited(0) { panic("the server didn't stop cleanly") }
}
