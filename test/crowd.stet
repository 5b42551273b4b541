// Fills a server that has little memory with guests who stop reading. It may turn newcomers away,
// but it mustn't drop anyone that it has let in for want of memory.
import exec
import net
import settings
import tasks

const min_guests = 24      // The server has to have room for four full tables.
const max_guests = 500     // Far more than should be let in.
const guests_per_room = 5  // That leaves a seat for a visitor.

data Guest { name: Text, socket: net.Conn }

// Reads until what has arrived ends with `ending`. Returns false if the connection ends first.
fn Guest.hears(self, ending: Str) -> Bool {
  var heard = ""
  while not heard.ends_with(ending) {
    bytes = (@socket.next() catch _ { none }) else return false
    heard = heard.last_bytes(ending.size) + bytes.utf8_lossy()
  }

  true
}

fn Guest.ask(self, lines: Str, ending: Str) {
  @socket.add(lines.bytes) catch _ { panic("{@name} was cut off") }
  if not @hears(ending) { panic("{@name} was cut off") }
}

fn fill_server(port: net.Port) -> List<Guest> {
  var guests = List<Guest>()
  for i in 0..max_guests {
    guest = Guest { name: "guest{i}", socket: net.connect("127.0.0.1", port) }
    if not guest.hears("What is your name?\n") { return guests }
    guest.ask("{guest.name}\n", "A first letter will do.\n")
    guests.push(guest)
  }

  panic("the server never filled")
}

// Each guest ties up memory in every way: unread commands, unsent replies and an outbox of news.
fn crowd(port: net.Port) {
  var guests = fill_server(port)
  if guests.size < min_guests { panic("only {guests.size} guests were let in") }
  visitor = guests.remove(0)

  // The replies are more than a socket holds, so they back up in the server.
  for at, guest in guests {
    guest.socket.add("join room{at / guests_per_room}\n{"help\n".repeat(8000)}".bytes)
  }

  _ = tasks.sleep(2s)

  // The news of these visits nearly fills each outbox.
  for room in 0..guests.size.ceil_div(guests_per_room) {
    visitor.ask("join room{room}\nleave\n".repeat(500) + "look\n", "! Join a room first.\n")
  }

  for guest in guests { guest.ask("quit\n", "Goodbye.\n") }
}

fn main() {
  program = Env.get("PROGRAM") else panic("PROGRAM isn't set")
  port = settings.port("PORT") else panic("PORT isn't set")
  command = exec.any_program(program, ["--listen", "127.0.0.1:{port}"])
  memory = exec.EnvVar { name: "STET_MEMORY", value: "16M" }
  :started(server) = exec.start(command, exec.Start {
    output: :pipe,
    error: :inherit,
    settings: [memory],
  }) else panic("the server didn't start")

  if Exec.stream(server, :output)?.next() is none { panic("the server didn't start") }

  if tasks.within(60s, () => crowd(port)) is :cut_short(_) { panic("the crowd took too long") }
  if exec.stop(server, :term, 10s) is not :exited(0) { panic("the server didn't stop cleanly") }
}
