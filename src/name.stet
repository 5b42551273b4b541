// The names of dealers and rooms.

pub const max_name_size = 16

pub const name_rule = "A name is 1 to {max_name_size} letters or digits."

// Other players see a name, so it can't hold anything that would pass for the server's own words
// or control a terminal.
pub type Name = Text where is_name(it)

fn is_name(text: Str) -> Bool {
  1 <= text.size <= max_name_size and text.bytes.all(byte => byte is 'a'..='z' | '0'..='9')
}

pub spec fn are_distinct(names: [Name]) -> Bool { names.all_distinct(name => name) }

// These belong to the computer dealers of every room, so no guest may have one.
const bot_names: List<Name> = ["bot1", "bot2", "bot3", "bot4", "bot5"]

pub fn is_bot(name: Name) -> Bool { bot_names.has(name) }

pub spec fn has_person(names: [Name]) -> Bool {
  any name in names { not is_bot(name) }
}

// A room has six seats and a person in one of them, so the names can't run out.
pub fn free_bot_name(members: [Name]) -> Name {
  proved require members.count(member => is_bot(member)) < 5
  claim never panics
  claim is_bot(result) and not members.has(result)

  // If all five names were taken, that would be five computer dealers.
  prove any name in bot_names { not members.has(name) } by {
    if every name in bot_names { members.has(name) } {
      pigeonhole(bot_names, name => name, members.filter(member => is_bot(member)))
    }
  }

  bot_names.first_where(name => not members.has(name)) else panic("the room has five bots")
}

// What `name` becomes when `incoming` takes over from `outgoing`.
pub fn renamed(name: Name, outgoing: Name, incoming: Name) -> Name {
  claim if name == outgoing { result == incoming } else { result == name }

  if name == outgoing { incoming } else { name }
}

pub fn parse_name(text: Str) -> Name? { Name.of(text.trim().lower_ascii()) }

expect parse_name(" Ann2 ") == "ann2"
expect parse_name("a".repeat(16)) is not none
expect parse_name(each("", "ann lee", "ann:", "zoë", "abcdefghijklmnopq")) is none
expect free_bot_name(["bot3", "ann", "bot1"]) == "bot2"
