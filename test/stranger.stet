// A stranger joins a room, starts a game and leaves, as fast as she can. Those who wait there, on
// slow lines, have to keep their connections and their seats.
import net
import tasks
import ./harness { Guest, with_server }

const flood_time = 12s
const time_per_byte = 8us  // That's 1 Mbit/s.

fn enter(port: net.Port, name: Str) -> Guest {
  guest = Guest { name, socket: net.connect("127.0.0.1", port) }
  guest.ask("{name}\n", "A first letter will do.\n")
  guest
}

fn read_slowly(guest: Guest, ending: Str) {
  var heard = ""
  while not heard.ends_with(ending) {
    bytes = (guest.socket.next() catch _ { none }) else panic("{guest.name} was cut off")
    heard = heard.last_bytes(ending.size) + bytes.utf8_lossy()
    _ = tasks.sleep(time_per_byte * bytes.size)
  }
}

// Seats two guests in `room`, and has them read slowly while `pester` is called over and over.
fn wait_out<E>(port: net.Port, room: Str, names: [Str], pester: concurrent fn(Int) fails E) {
  guests = names.map(name => enter(port, name))
  for guest in guests { guest.ask("join {room}\n", " more.\n") }
  sight = "\nRoom {room}: {names.join(", ")}. A game needs 1 more.\n"
  _ = tasks.all(
    () => tasks.map(guests, guest => read_slowly(guest, sight)),
    () => {
      end = Clock.monotonic() + flood_time
      var visits = 0
      while Clock.monotonic() < end {
        pester(visits)
        visits += 1
      }

      for guest in guests { guest.send("look\n") }
    },
  )
}

fn flood_on_one_connection(port: net.Port) {
  eve = enter(port, "eve")
  wait_out(port, "parlor", ["ann", "bob"], _ => {
    eve.ask("join parlor\nstart\nleave\n".repeat(100) + "help\n", "A first letter will do.\n")
  })
}

fn flood_under_new_names(port: net.Port) {
  wait_out(port, "study", ["cat", "dan"], visits => {
    enter(port, "eve{visits}").ask("join study\nstart\nleave\nquit\n", "Goodbye.\n")
  })
}

fn main() {
  with_server(port => {
    _ = tasks.all(() => flood_on_one_connection(port), () => flood_under_new_names(port))
  })
}
