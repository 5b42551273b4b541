// The lines that a guest can send.
import ./name { Name, name_rule, parse_name }

pub type Command = help | rooms | join(Name) | leave | look | quit

// Why a command wasn't carried out, in words for the guest who sent it.
pub data Refusal { reason: Text }

pub const help_text = """
  Commands:
    rooms       list the rooms that have a free seat
    join ROOM   sit down in a room, or open a new one
    look        show your room
    leave       leave your room
    quit        hang up
  """

pub fn parse_command(line: Str) -> Command fails Refusal {
  lowered = line.lower_ascii()
  words = lowered.words().list()
  match words {
    ["help"] => :help
    ["rooms"] => :rooms
    ["join", room] => :join(parse_name(room) else fail Refusal { reason: name_rule })
    ["leave"] => :leave
    ["look"] => :look
    ["quit"] => :quit
    else => fail Refusal { reason: "That isn't a command. Type help for the list." }
  }
}

expect parse_command("  JOIN \t Parlor ") == :join("parlor")
expect parse_command("join a\u{1b}b") fails Refusal { reason: name_rule }
expect parse_command(each("dance", "join", "join a b", "quit now")) fails Refusal { .. }
