// Fills a server that has little memory with guests who stop reading. It may turn newcomers away,
// but it mustn't drop anyone that it has let in for want of memory.
import exec
import net
import settings
import shared_state
import tasks
import server/listener
import /src/hall { Shared, max_outbox_size }
import /src/talk
import ./harness { Guest, try_enter, with_server }

const min_guests = 24      // The server has to have room for four full tables.
const max_guests = 500     // Far more than should be let in.
const guests_per_room = 5  // That leaves a seat for a visitor.

// A reply and the news of the visit still fit in the outbox.
const news_size = max_outbox_size - 3000

fn fill_server(port: net.Port) -> List<Guest> {
  var guests = List<Guest>()
  for i in 0..max_guests { guests.push(try_enter(port, "guest{i}") else return guests) }

  panic("the server never filled")
}

// Each guest ties up memory in every way: unread commands, unsent replies and any news that comes.
fn crowd(port: net.Port, send_news: fn(Str)) {
  var guests = fill_server(port)
  if guests.size < min_guests { panic("only {guests.size} guests were let in") }
  var visitor = guests.remove(0)
  for at, edit guest in guests { guest.ask("join room{at / guests_per_room}", ".\n") }

  // The replies are more than a socket holds, so they back up in the server. The blank lines let
  // any news back up first, since it's larger than a reply.
  for guest in guests { guest.write("\n".repeat(20_000) + "help\n".repeat(8000)) }
  end = Clock.monotonic() + 2s
  while Clock.monotonic() < end {
    for guest in guests { send_news(guest.name) }
    _ = tasks.yield_now()
  }

  // Each visit is a change that copies five outboxes, while memory is at its shortest.
  for room in 0..guests.size.ceil_div(guests_per_room) {
    visitor.ask("join room{room}\nleave", "You leave room room{room}.\n")
  }

  for edit guest in guests { guest.ask("quit", "Goodbye.\n") }
}

// Each outbox that's taken is replaced, so a stuck guest ends up holding two.
fn refill_outbox(name: Str) {
  shared_state.change(Shared, (state, tx) => {
    if not state.has_output(name) { state.tell(edit tx, name, "x".repeat(news_size)) }
  })
}

// A game soon waits for a guest who isn't reading, so no client can be sure of filling their
// outbox. This serves connections as main does, but in this process, where news can be put straight
// in.
fn crowd_with_full_outboxes() {
  port = settings.port("PORT") else panic("PORT isn't set")
  with Shared = hall.new(3m) {
    _ = listener.serve(
      "127.0.0.1",
      port,
      talk.options,
      _ => {},
      connection => talk.handle_connection(edit connection),
      talk.send_goodbye,
      background: () => {
        crowd(port, name => refill_outbox(name)) catch why { panic("{why}") }
        tasks.quit(0)
      },
    )
  }

  panic("the server stopped too soon")
}

fn main() {
  tasks.set_process_memory_limit(16 << 20)
  memory = exec.EnvVar { name: "STET_MEMORY", value: "16M" }
  with_server((port, _) => crowd(port, _ => {}), environment: [memory])
  crowd_with_full_outboxes()
}
