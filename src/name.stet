// The names of dealers and rooms.

pub const max_name_size = 16

pub const name_rule = "A name is 1 to {max_name_size} letters or digits."

// Other players see a name, so it can't hold anything that would pass for the server's own words
// or control a terminal.
pub type Name = Text where is_name(it)

fn is_name(text: Str) -> Bool {
  1 <= text.size <= max_name_size and text.bytes.all(byte => byte is 'a'..='z' | '0'..='9')
}

pub spec fn are_distinct(names: [Name]) -> Bool { names.all_distinct(name => name) }

pub fn parse_name(text: Str) -> Name? { Name.of(text.trim().lower_ascii()) }

expect parse_name(" Ann2 ") == "ann2"
expect parse_name("a".repeat(16)) is not none
expect parse_name(each("", "ann lee", "ann:", "zoë", "abcdefghijklmnopq")) is none
