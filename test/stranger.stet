// A stranger joins a room, makes what news she can and leaves, as fast as she can. Those who wait
// there, on slow lines, have to keep their connections and their seats.
import net
import tasks
import ./harness { Guest, end_of_help, enter, with_server }

const flood_time = 12s
const time_per_byte = 8us  // That's 1 Mbit/s.

// What she does on each visit, and how that leaves the end of the room's line in `look`. A game
// that she has started lets her back just once, so it's the other that tests the limit on joins.
table Mischief | lines: Str        | outcome: Str {
  start        | "start"           | ", bot1."
  invite       | "invite\ndismiss" | ". A game needs 1 more."
}

// Reads until `mark` comes, or until it's canceled.
fn read_slowly(edit guests: List<Guest>, mark: Str) {
  tasks.each(edit guests, (_, guest) => {
    if not guest.hears(mark, time_per_byte) and not tasks.is_canceled() {
      panic("{guest.name} was cut off")
    }
  })
}

// Seats two guests in `room`, and has them read slowly while `pester` is called over and over.
fn wait_out<E>(port: net.Port, room: Str, mischief: Mischief, pester: fn(Int) fails E) {
  names = ["{room}ann", "{room}bob"]
  var guests = names.map(name => enter(port, name))
  for edit guest in guests { guest.ask("join {room}", " more.\n") }
  sight = "\nRoom {room}: {names.join(", ")}{mischief.outcome}\n"
  tasks.cancel_when_with(
    edit guests,
    () => {
      end = Clock.monotonic() + flood_time
      var visits = 0
      while Clock.monotonic() < end {
        pester(visits)
        visits += 1
      }
    },
    readers => read_slowly(edit readers, sight),
  )

  for guest in guests { guest.send("look") }
  read_slowly(edit guests, sight)
}

fn flood_on_one_connection(port: net.Port, mischief: Mischief) {
  room = "parlor{Int(mischief)}"
  var eve = enter(port, "{room}eve")
  wait_out(port, room, mischief, _ => {
    visits = "join {room}\n{mischief.lines}\nleave\n".repeat(100)
    eve.ask("{visits}help", end_of_help)
  })
}

fn flood_under_new_names(port: net.Port, mischief: Mischief) {
  room = "den{Int(mischief)}"
  wait_out(port, room, mischief, visits => {
    var eve = enter(port, "{room}eve{visits}")
    eve.ask("join {room}\n{mischief.lines}\nleave\nquit", "Goodbye.\n")
  })
}

fn main() {
  with_server((port, _) => {
    _ = tasks.map(
      Mischief.all,
      mischief => tasks.all(
        () => flood_on_one_connection(port, mischief),
        () => flood_under_new_names(port, mischief),
      ),
    )
  })
}
