// A room, where dealers gather. Each change returns the messages that it causes.
import ./command { Refusal }
import ./deal { max_dealers }
import ./name { Name }

// `text` is one or more lines, without the last line's end.
pub data Message { to: Name, text: Text }

pub type Room { pub readonly name: Name, pub readonly members: List<Name> }
  claim @members.size <= max_dealers

pub fn Room.new(name: Name) -> Room { Room { name, members: [] } }

pub fn Room.has_free_seat(self) -> Bool { @members.size < max_dealers }

pub fn Room.roster(self) -> Text { "Room {@name}: {@members.join(", ")}." }

pub fn Room.join(edit self, guest: Name) -> List<Message> fails Refusal {
  if not @has_free_seat() { fail Refusal { reason: "That room is full." } }
  @members.push(guest)
  @announce("{guest} sits down. {@roster()}")
}

pub fn Room.leave(edit self, member: Name) -> List<Message> {
  @members.retain(other => other != member)
  @announce("{member} leaves.")
}

fn Room.announce(self, text: Str) -> List<Message> {
  @members.map(member => Message { to: member, text })
}
