// The state that all connections share: who is here, and what they have yet to be sent.
import shared_state { SharedState, Table, Tx, Visitor }
import tasks
import ./name { Name }

const max_outbox_size = 64 << 10  // A guest who falls further behind than this is disconnected.
const output_added = tasks.Notify.new()

pub shared port Shared = SharedState<Hall>

// If `is_last` is set, the connection ends once `text` has been sent.
pub data Outbox { text: Text = "", is_last: Bool = false }

type Guest { outbox: Outbox = Outbox {} }

pub type Hall { guests: Table<Text, Guest> = Table() }

fn Hall.visit_tables(edit self, edit visitor: Visitor) { @guests.visit(edit visitor) }

pub fn new() -> SharedState<Hall> { shared_state.new(Hall {}, Hall.visit_tables) }

// What to wait on for this guest's output.
pub fn output_for(name: Str) -> tasks.Notify { output_added.derive_from_text(name) }

pub fn Hall.has_output(self, name: Str) -> Bool { @guests.at(name).outbox.text != "" }

pub fn Hall.take_outbox(edit self, name: Str) -> Outbox {
  replace(edit @guests.at_to_edit(name).outbox, Outbox {})
}

// Sends a guest one or more lines. `text` doesn't include the last line's end.
pub fn Hall.tell(edit self, edit tx: Tx, name: Str, text: Str) {
  edit outbox = @guests.at_to_edit(name).outbox
  if outbox.is_last { return }
  outbox.is_last = outbox.text.size + text.size > max_outbox_size
  outbox.text.add(if outbox.is_last { "! You fell too far behind.\n" } else { "{text}\n" })
  tx.wake_all(output_for(name))
}

// Returns false if the name is taken.
pub fn Hall.enter(edit self, edit tx: Tx, name: Name) -> Bool {
  if @guests.has(name) { return false }
  @guests.put(name, Guest {})
  @tell(edit tx, name, "Welcome, {name}.")
  true
}

pub fn Hall.depart(edit self, name: Str) { @guests.remove(name) }
