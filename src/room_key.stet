// The key of a locked room.
import ./name { Name, max_name_size, parse_name }

pub const key_rule = "A key is 1 to {max_name_size} letters or digits."

// Other modules can only compare keys. They can't read one or put it in a message, so keep the
// field private, and don't give this type a format or a line for Shown.
pub type RoomKey { text: Name }

pub RoomKey is Equal

// A key is spelled as a name is.
pub fn parse_key(text: Str) -> RoomKey? { RoomKey { text: try parse_name(text) } }

expect parse_key("Plum42") == RoomKey { text: "plum42" }
expect parse_key(each("a", "a".repeat(16))) is not none
expect parse_key(each("", "plum-42", "plüm", "abcdefghijklmnopq")) is none
