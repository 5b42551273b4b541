// The lines that a guest can send.
import ./deal { max_dealers, min_dealers }
import ./game { max_losses }
import ./judge { min_advance }
import ./name { Name, name_rule, parse_name }
import ./pass { Pass, parse_pass }
import ./room_key { RoomKey, key_rule, parse_key }
import ./statement {
  BadStatement, Pane, Statement, first_year, last_year, max_lead, max_spread, parse_statement,
}

pub type Command =
  | help
  | rules
  | rooms
  | join(Name, RoomKey?)
  | invite
  | dismiss
  | start
  | make_claim(Statement)
  | challenge
  | look
  | leave
  | quit

// Why a command wasn't carried out, in words for the guest who sent it.
pub data Refusal { reason: Text }

const pane_list = "The panes are {Pane.all.map(pane => pane.name).join(", ")}."

pub const help_text = """
  Commands:
    rules                          explain the game
    rooms                          list the rooms that have a free seat
    join ROOM                      sit down in a room, or open a new one
    join ROOM KEY                  sit down in a locked room, or open a new one
    invite                         seat a computer dealer in your room
    dismiss                        remove the computer dealer that's listed last
    start                          begin a game in your room
    claim attic older chapel 20    it's at least 20 years older (or say younger)
    claim attic within chapel 10   they're at most 10 years apart
    claim attic before 1860        it was fitted before that year (or say after)
    challenge                      say that the pile is impossible
    look                           show your room, your records and the pile
    leave                          leave your room (a computer dealer plays on)
    quit                           hang up
  {pane_list} A first letter will do.
  """

pub fn rules_text(turn_time: Duration) -> Text {
  """
    {min_dealers} to {max_dealers} dealers argue over when a mansion's violet panes were fitted.
    The deeds date every pane after {first_year} and before {last_year}. Each dealer also
    holds private records. The deeds and all the records are true.
    On your turn, add a claim to the pile or challenge it. A claim may be a bluff,
    but must go {min_advance} years beyond what the deeds and the pile already imply.
    If no whole years fit the deeds, everyone's records and the whole pile, a
    challenge succeeds and the last claimant loses the round. If some do, the
    challenger loses. When someone has lost {max_losses} rounds, the fewest losses win.
    Type invite to seat a computer dealer, or dismiss to remove one. It sees only
    what you would in its seat, and moves in 1 to 3 seconds. If you go during a
    game, one takes over your seat, records, losses and claims. Once in that game,
    you can take it all back: with the same name and pass, join the room again.
    Your pass is in your welcome, and is for you alone. If you're cut off, give
    your name and then your pass, on one line. That replaces your old connection
    if it's still open, and you carry on where you were.
    A room goes when its last person does.
    A dealer who takes more than {turn_time} over a turn loses their seat.
    """
}

// Reads an answer to the name prompt.
pub fn parse_greeting(line: Str) -> (Name, Pass?)? {
  match line.words().list() {
    [name] => (try parse_name(name), none)
    [name, pass] => (try parse_name(name), try parse_pass(pass))
    else => none
  }
}

pub fn parse_command(line: Str) -> Command fails Refusal {
  lowered = line.lower_ascii()
  words = lowered.words().list()
  match words {
    ["help"] => :help
    ["rules"] => :rules
    ["rooms"] => :rooms
    ["join", room] => :join(room_name(room), none)
    ["join", room, key] =>
      :join(room_name(room), parse_key(key) else fail Refusal { reason: key_rule })
    ["invite"] => :invite
    ["dismiss"] => :dismiss
    ["start"] => :start
    ["claim", ..] =>
      :make_claim(parse_statement(words[1..]) catch why { fail Refusal { reason: advice(why) } })
    ["challenge"] => :challenge
    ["look"] => :look
    ["leave"] => :leave
    ["quit"] => :quit
    else => fail Refusal { reason: "That isn't a command. Type help for the list." }
  }
}

fn room_name(word: Str) -> Name fails Refusal {
  parse_name(word) else fail Refusal { reason: name_rule }
}

fn advice(problem: BadStatement) -> Text {
  match problem {
    :wrong_form => "That isn't a claim. Type help for examples."
    :no_such_pane => pane_list
    :same_pane => "Compare two different panes."
    :bad_year => "Give a year from {first_year} to {last_year}."
    :bad_lead => "Give 1 to {max_lead} years."
    :bad_spread => "Give 0 to {max_spread} years."
  }
}

expect parse_greeting(" Ann ") is some(("ann", none))
expect parse_greeting(" ANN \t PLUM42PEAR07 ")?.1 == parse_pass("plum42pear07")
expect parse_greeting(each("", "ann lee", "a-n plum42pear07", "ann plum42pear07 x")) is none

expect parse_command("  JOIN \t Parlor ") == :join("parlor", none)
expect parse_command("join Parlor Plum42") == :join("parlor", parse_key("plum42"))
expect parse_command("join a\u{1b}b") fails Refusal { reason: name_rule }
expect parse_command("join a-b c-d") fails Refusal { reason: name_rule }
expect parse_command("join a c-d") fails Refusal { reason: key_rule }
expect parse_command(each("dance", "join", "join a b c", "quit now")) fails Refusal { .. }
expect parse_command("Claim A older Chapel 20") == :make_claim(:older(:attic, :chapel, 20))

expect parse_command("claim a after 1700") fails Refusal {
  reason: "Give a year from 1820 to 1900.",
}

expect parse_command("claim a older b 81") fails Refusal { reason: "Give 1 to 80 years." }
expect parse_command("claim a within b 21") fails Refusal { reason: "Give 0 to 20 years." }
