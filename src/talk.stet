// Handles one connection: it asks for a name, and then passes lines in and the guest's outbox out.
import net
import shared_state { Tx }
import tasks
import server/listener
import ./command { parse_command, parse_greeting }
import ./hall { Hall, Link, Outbox, Shared, max_outbox_size }
import ./name { name_rule }

const max_line_size = 256

// An allowance for a connection's unread input and held-back replies. They measure about 150 KiB.
const connection_buffers_size = 192 << 10

pub const options: listener.Options = listener.Options {
  shutdown_timeout: 4s,
  files_per_connection: 0,
  // A guest who stops reading can hold an outbox that's being sent, and another that's filling.
  memory_per_connection: connection_buffers_size + 2 * max_outbox_size,
  limits: tasks.Limits { cpu: :per_slice(10s), memory: 2 << 20 },
}

// However the connection ends, even in a panic, this is dropped and the guest departs.
unique type Visit { link: Link } cleanup depart(link)

fn depart(link: Link) {
  _ = change_if_newest(link, (state, tx) => state.depart(edit tx, link.name))
}

// Once a connection has been welcomed, it changes the hall only through this. Returns none if it
// has been replaced.
fn change_if_newest<R: Owned, E>(link: Link, act: fn(edit Hall, edit Tx) -> R fails E) -> R? {
  shared_state.change(Shared, (state, tx) => {
    claim if not (old state).is_newest(link) {
      identical(state, old state) and succeeds and result is none
    }

    if state.is_newest(link) { some(act(edit state, edit tx)) } else { none }
  })
}

pub fn handle_connection(edit connection: listener.Connection) {
  connection.send("Dating the Violet Windows\nWhat is your name?\n")
  visit = admit(edit connection)
  link = visit.link

  // A guest may wait a long time for company. TCP keepalive drops a dead one.
  connection.idle_timeout = forever
  var is_line_too_long = false
  loop {
    outbox = change_if_newest(link, (state, _) => state.take_outbox(link.name))
      else Outbox { text: "! You connected again elsewhere.\n", is_last: true }
    connection.send(outbox.text)
    if outbox.is_last { return }

    connection.mark_idle()
    line = connection.read_line_or(
      max_line_size,
      hall.output_for(link.name),
      () => shared_state.read(
        Shared,
        state => not state.is_newest(link) or state.has_output(link.name),
      ),
    ) catch :too_long {
      // The line is dropped a piece at a time, since waiting for its end would hold up the outbox.
      connection.skip(max_line_size)
      is_line_too_long = true
      continue
    }

    bytes = line else continue
    if is_line_too_long {
      connection.send("! That line is too long.\n")
      is_line_too_long = false
    } else {
      handle_line(link, bytes.utf8_lossy())
    }
  }
}

// A refusal fails the change, so nothing that the command had begun is kept.
fn handle_line(link: Link, line: Str) {
  if line.is_blank() { return }
  _ = change_if_newest(
    link,
    (state, tx) => state.obey(edit tx, link.name, parse_command(line)),
  ) catch refusal {
    _ = change_if_newest(link, (state, tx) => state.tell(edit tx, link.name, "! {refusal.reason}"))
  }
}

// Reads lines until one is a name that's free, or a name with its pass.
fn admit(edit connection: listener.Connection) -> Visit {
  loop {
    connection.mark_idle()
    (name, pass) = parse_greeting(connection.read_line(max_line_size).utf8_lossy()) else {
      connection.send("! {name_rule} Try another.\n")
      continue
    }

    admitted = shared_state.change(Shared, (state, tx) => state.enter(edit tx, name, pass))
    if admitted is some(link) { return Visit { link } }
    connection.send("! That name is taken. Try another.\n")
  }
}

pub fn send_goodbye(socket: net.Conn, reason: listener.EndReason) {
  match reason {
    :full => _ = Net.write(socket, "! The server is full.\n")
    :draining => _ = Net.write(socket, "! The server is shutting down.\n")
    :idle => _ = Net.write(socket, "! You were silent for too long.\n")
    :too_long => _ = Net.write(socket, "! That line is too long.\n")
    :stopped(_) | :closed | :aborted => {}
  }
}
