// A stranger joins a room, makes what news she can and leaves, as fast as she can. Those who wait
// there, on slow lines, have to keep their connections and their seats.
import net
import tasks
import ./harness { Guest, with_server }

const flood_time = 12s
const time_per_byte = 8us  // That's 1 Mbit/s.

// What she does on each visit, and how that leaves the end of the room's line in `look`. A game
// that she has started lets her back just once, so it's the other that tests the limit on joins.
table Mischief | lines: Str        | outcome: Str {
  start        | "start"           | ", bot1."
  invite       | "invite\ndismiss" | ". A game needs 1 more."
}

fn enter(port: net.Port, name: Str) -> Guest {
  guest = Guest { name, socket: net.connect("127.0.0.1", port) }
  guest.ask("{name}\n", "A first letter will do.\n")
  guest
}

fn read_slowly(guest: Guest, mark: Str) {
  var heard = ""
  while not heard.contains(mark) {
    bytes = (guest.socket.next() catch _ { none }) else panic("{guest.name} was cut off")
    heard = heard.last_bytes(mark.size) + bytes.utf8_lossy()
    _ = tasks.sleep(time_per_byte * bytes.size)
  }
}

// Seats two guests in `room`, and has them read slowly while `pester` is called over and over.
fn wait_out<E>(port: net.Port, room: Str, mischief: Mischief, pester: concurrent fn(Int) fails E) {
  names = ["{room}ann", "{room}bob"]
  guests = names.map(name => enter(port, name))
  for guest in guests { guest.ask("join {room}\n", " more.\n") }
  sight = "\nRoom {room}: {names.join(", ")}{mischief.outcome}\n"
  _ = tasks.all(
    () => tasks.map(guests, guest => read_slowly(guest, sight)),
    () => {
      end = Clock.monotonic() + flood_time
      var visits = 0
      while Clock.monotonic() < end {
        pester(visits)
        visits += 1
      }

      for guest in guests { guest.send("look\n") }
    },
  )
}

fn flood_on_one_connection(port: net.Port, mischief: Mischief) {
  room = "parlor{Int(mischief)}"
  eve = enter(port, "{room}eve")
  wait_out(port, room, mischief, _ => {
    visits = "join {room}\n{mischief.lines}\nleave\n".repeat(100)
    eve.ask("{visits}help\n", "A first letter will do.\n")
  })
}

fn flood_under_new_names(port: net.Port, mischief: Mischief) {
  room = "den{Int(mischief)}"
  wait_out(port, room, mischief, visits => {
    eve = enter(port, "{room}eve{visits}")
    eve.ask("join {room}\n{mischief.lines}\nleave\nquit\n", "Goodbye.\n")
  })
}

fn main() {
  with_server((port, _) => {
    _ = tasks.map(
      Mischief.all,
      mischief => tasks.all(
        () => flood_on_one_connection(port, mischief),
        () => flood_under_new_names(port, mischief),
      ),
    )
  })
}
