// The state that all connections share: who is here, what they have yet to be sent, and the rooms.
import shared_state { SharedState, Table, Tx, Visitor }
import tasks
import ./command { Command, Refusal, help_text, rules_text }
import ./game { Game, adds_one_loss }
import ./name { Name, has_person, is_bot }
import ./pass { Pass, draw_pass }
import ./room { Exit, Message, Room }
import ./room_key { RoomKey }
import ./round { Claim }

pub const max_outbox_size = 64 << 10  // A guest who falls further behind than this is disconnected.
const max_rooms_listed = 20
const output_added = tasks.Notify.new()

pub shared port Shared = SharedState<Hall>

// If `is_last` is set, the connection ends once `text` has been sent.
pub data Outbox { text: Text = "", is_last: Bool = false }

// This tells apart the connections that have had one name.
type ConnectionId = Int

// A connection that has been welcomed. It acts for its guest only while it's their newest.
pub data Link { name: Name, connection: ConnectionId }

type Guest { pass: Pass, connection: ConnectionId, outbox: Outbox = Outbox {}, room: Name? = none }

// A room exists for as long as it has a person in it.
pub type Hall {
  turn_time: Duration,
  last_connection: ConnectionId = 0,
  guests: Table<Text, Guest> = Table(),
  rooms: Table<Text, Room> = Table(),
}
  claim every pub method {
    if (old self).is_in_step() { @is_in_step() }
  }
  claim every pub method { @keeps_locks(old self) }
  claim every pub method {
    if (old self).has_no_empty_room() { @has_no_empty_room() }
  }
  // Only a guest's own command gives them a seat.
  claim every pub method except [obey] {
    every name: Text {
      @guests.get(name)?.room is none or @guests.get(name)?.room == (old @guests).get(name)?.room
    }
  }
  // A guest keeps their pass. A connection gets a number higher than any before, so one that has
  // been replaced or has ended is never the newest again.
  claim every pub method {
    @last_connection >= old @last_connection and every name: Text {
      if @guests.get(name) is some(guest) {
        (if (old @guests).get(name) is some(earlier) { guest.pass == earlier.pass })
          and ((old @guests).get(name)?.connection == guest.connection
            or old @last_connection < guest.connection <= @last_connection)
      }
    }
  }
  claim every pub method except [enter, depart] { @keeps_connections_and_passes(old self) }

// Computer dealers don't count.
spec fn Hall.has_no_empty_room(self) -> Bool {
  every name: Text {
    if @rooms.get(name) is some(room) { has_person(room.members) }
  }
}

// A room that was there before still has the same key, or still has none.
spec fn Hall.keeps_locks(self, before: Hall) -> Bool {
  every name: Text {
    if before.rooms.get(name) is some(earlier) and @rooms.get(name) is some(room) {
      room.key == earlier.key
    }
  }
}

// A guest is a member of just the room that they're noted to be in, so they have one seat at most.
spec fn Hall.is_in_step(self) -> Bool {
  every name: Name {
    every key: Text {
      (@guests.get(name)?.room == key)
        == (not is_bot(name) and @rooms.get(key) is some(room) and room.members.has(name))
    }
  }
}

// Every guest but this one is in the same room as in `before`, or still in none.
spec fn Hall.moves_only(self, name: Name, before: Hall) -> Bool {
  every other: Text {
    other == name or @guests.get(other)?.room == before.guests.get(other)?.room
  }
}

spec fn Hall.keeps_connections_and_passes(self, before: Hall) -> Bool {
  every name: Text {
    @guests.get(name)?.connection == before.guests.get(name)?.connection
      and @guests.get(name)?.pass == before.guests.get(name)?.pass
  }
}

fn Hall.visit_tables(edit self, edit visitor: Visitor) {
  @guests.visit(edit visitor)
  @rooms.visit(edit visitor)
}

pub fn new(turn_time: Duration) -> SharedState<Hall> {
  shared_state.new(Hall.empty(turn_time), Hall.visit_tables)
}

fn Hall.empty(turn_time: Duration) -> Hall {
  claim result.is_in_step() and result.has_no_empty_room()

  Hall { turn_time }
}

// What to wait on for this guest's output.
pub fn output_for(name: Str) -> tasks.Notify { output_added.derive_from_text(name) }

pub fn Hall.has_output(self, name: Str) -> Bool { @guests.at(name).outbox.text != "" }

pub fn Hall.take_outbox(edit self, name: Str) -> Outbox {
  replace(edit @guests.at_to_edit(name).outbox, Outbox {})
}

// Sends a guest one or more lines. `text` doesn't include the last line's end.
pub fn Hall.tell(edit self, edit tx: Tx, name: Str, text: Str) {
  claim every other: Text {
    other == name or @guests.get(other) == (old @guests).get(other)
  }

  // The text is added whole, unless the guest is on their way out or 64 KiB behind.
  claim if (old @guests).get(name) is some(before) and @guests.get(name) is some(after) {
    after.room == before.room
      and after.connection == before.connection
      and if not before.outbox.is_last and before.outbox.text.size + text.size <= 65_536 {
        after.outbox.text == before.outbox.text + text + "\n" and not after.outbox.is_last
      }
  }

  edit outbox = @guests.at_to_edit(name).outbox
  if outbox.is_last { return }
  outbox.is_last = outbox.text.size + text.size > max_outbox_size
  outbox.text.add(if outbox.is_last { "! You fell too far behind.\n" } else { "{text}\n" })
  tx.wake_all(output_for(name))
}

// Returns the guest's new link, or none if the name is taken. A guest who gives no pass gets a new
// one, and one who is here already has their connection replaced.
pub fn Hall.enter(edit self, edit tx: Tx, name: Name, given: Pass? = none) -> Link? {
  claim (result is not none)
    == (not is_bot(name) and if (old @guests).get(name) is some(holder) { given == holder.pass })
  claim if result is none { @guests.get(name) == (old @guests).get(name) }
  claim if result is some(link) {
    @guests.get(name) is some(guest)
      and link == Link { name, connection: guest.connection }
      and guest.connection > old @last_connection
      and (given is none or given == guest.pass)
  }

  // The welcome has nobody's pass or hand but the guest's own.
  claim before Room.look(_, member) { member == name }
  claim after Pass.spell(spelled) returned _ { @guests.get(name)?.pass == spelled }

  // No room, game or clock changes, and nobody else hears of it.
  claim identical(@rooms, old @rooms) and @guests.get(name)?.room == (old @guests).get(name)?.room
  claim every other: Text {
    other == name or @guests.get(other) == (old @guests).get(other)
  }

  if is_bot(name) or (@guests.get(name) is some(holder) and given != holder.pass) { return none }
  @last_connection += 1
  pass = given else draw_pass()
  room = @guests.get(name)?.room
  @guests.put(name, Guest { pass, connection: @last_connection, room })
  @tell(edit tx, name, welcome(name, pass))
  if room is some(current) {
    @show_room(edit tx, name, current)

    // The old connection may have been dead when the warning was given, or not been sent it yet.
    if @rooms.at(current).standing_warning(name) is some(warning) { @tell(edit tx, name, warning) }
  }

  Link { name, connection: @last_connection }
}

pub fn Hall.is_newest(self, link: Link) -> Bool {
  claim result == (@guests.get(link.name) is some(guest) and guest.connection == link.connection)

  @guests.get(link.name)?.connection == link.connection
}

fn welcome(name: Name, pass: Pass) -> Text {
  "Welcome, {name}.\nIf you're cut off, give this as your name: {name} {pass.spell()}\n{help_text}"
}

pub fn Hall.depart(edit self, edit tx: Tx, name: Name) {
  claim not @guests.has(name)
  claim every other: Text {
    other == name or @guests.get(other)?.connection == (old @guests).get(other)?.connection
  }

  claim @moves_only(name, old self)

  if @guests.at(name).room is some(room) { @unseat(edit tx, name, room, :left) }
  @guests.remove(name)
}

// The game in this guest's room.
spec fn Hall.game_of(self, name: Name) -> Game? {
  room = try @guests.get(name)?.room
  @rooms.get(room)?.playing()
}

// In `before`, a seat was kept for this guest's name and pass. Their game is that one, with them in
// place of their stand-in.
spec fn Hall.has_given_back(self, name: Name, before: Game) -> Bool {
  @guests.get(name) is some(guest)
    and before.stand_in_for(name, guest.pass) is some(stand_in)
    and @game_of(name) is some(after)
    and after.is_handed_over(before, stand_in, name, guest.pass)
}

pub fn Hall.obey(edit self, edit tx: Tx, name: Name, command: Command) fails Refusal {
  // Every valid move is accepted, and the game that follows from it is kept.
  claim if command is :make_claim(statement) and (old self).game_of(name) is some(before) {
    succeeds == before.round.allows_claim(name, statement)
      and if succeeds {
        @game_of(name) is some(after)
          and after.round.follows(before.round, Claim { maker: name, statement })
      }
  }

  claim if command is :challenge and (old self).game_of(name) is some(before) {
    succeeds == before.round.allows_challenge(name)
      and if succeeds and @game_of(name) is some(after) {
        adds_one_loss(after.seats, before.seats, before.round.loser())
      }
  }

  claim if succeeds and command is :start { @game_of(name) is some(game) and game.is_new() }

  // A guest can always leave their room, and nobody's command takes away another's seat.
  claim if command is :leave { @guests.get(name)?.room is none }
  claim @moves_only(name, old self)

  // A guest comes to be in a room only by joining it, with its key if it has one.
  claim if @guests.get(name)?.room is some(room) and (old @guests).get(name)?.room != room {
    @rooms.get(room) is some(joined) and command == :join(room, joined.key)
  }

  // A guest only joins a game by taking over from their own stand-in, with the pass that they had.
  claim if succeeds and command is :join(room, _) {
    if (old @rooms).get(room)?.playing() is some(before) { @has_given_back(name, before) }
  }

  // A join either seats the guest, or changes no room and no outbox. Nor does a refused invitation
  // or dismissal.
  claim if succeeds and command is :join(room, _) { @guests.get(name)?.room == room }
  claim if fails and command is :join(_, _) | :invite | :dismiss {
    every key: Text {
      identical(@rooms.get(key), (old @rooms).get(key))
        and @guests.get(key) == (old @guests).get(key)
    }
  }

  // A refused move changes no game.
  claim if fails and command is :make_claim(_) | :challenge | :start {
    every key: Text { @rooms.get(key) == (old @rooms).get(key) }
  }

  // The news of a move is sent out.
  claim after Room.start(_) returned news { Hall.deliver(messages: news) called }
  claim after Room.add_claim(_, _, _) returned news { Hall.deliver(messages: news) called }
  claim after Room.challenge(_, _) returned news { Hall.deliver(messages: news) called }

  // A guest only ever acts as themselves, and what they look at goes to nobody else.
  claim before Room.add_claim(_, maker, _) { maker == name and command is :make_claim(_) }
  claim before Room.challenge(_, challenger) { challenger == name and command is :challenge }
  claim before Room.leave(_, member, _, _) { member == name and command is :leave }
  claim before Room.look(_, member) { member == name }
  claim before Hall.tell(_, _, to, _) { to == name or Room.look never called }

  match command {
    :help => @tell(edit tx, name, help_text)
    :rules => @tell(edit tx, name, rules_text(@turn_time))
    :rooms => @tell(edit tx, name, @list_rooms())
    :join(room, key) => @seat(edit tx, name, room, key)
    :invite => @play(edit tx, name, room => room.invite(Clock.monotonic()))
    :dismiss => @play(edit tx, name, room => room.dismiss())
    :start => @play(edit tx, name, room => room.start())
    :make_claim(statement) => @play(edit tx, name, room => room.add_claim(name, statement))
    :challenge => @play(edit tx, name, room => room.challenge(name))
    :look => @show_room(edit tx, name, @room_of(name))
    :leave => {
      room = @room_of(name)
      @unseat(edit tx, name, room, :left)
      @tell(edit tx, name, "You leave room {room}.")
    }
    :quit => {
      @tell(edit tx, name, "Goodbye.")
      @guests.at_to_edit(name).outbox.is_last = true
    }
  }
}

pub fn Hall.rooms_due(self, now: MonotonicTime) -> List<Text> {
  @rooms.keys_where((_, room) => room.due(now, @turn_time) is not none)
}

// Does what's due in this room, if it's still there. That's how a computer dealer makes each of its
// moves. A person on turn is warned, given their last second and unseated, by three separate
// checks.
pub fn Hall.check_clock(edit self, edit tx: Tx, room: Str, now: MonotonicTime) {
  claim if (old @rooms).has(room) { Room.due(now: now, turn_time: @turn_time) called }
  claim before Room.leave(_, member, _, _) { Room.due returned some(:unseating(member)) }
  claim after Room.due(_, _, _) returned some(:unseating(dealer)) {
    Room.leave(member: dealer) called
  }

  claim after Room.due(_, _, _) returned some(:warning) { Room.warn returned _ }
  claim after Room.due(_, _, _) returned some(:last_second) { Room.begin_last_second called }
  claim before Room.begin_last_second(_, began) {
    began == now and Room.due returned some(:last_second)
  }

  // The dealer who is out of time is then in no room, and everyone else stays where they were.
  claim every name: Name {
    if Room.due returned some(:unseating(name)) {
      @guests.get(name)?.room is none
    } else {
      @guests.get(name)?.room == (old @guests).get(name)?.room
    }
  }

  // However late the checks come, nobody loses their seat until a second after their warning.
  claim every name: Name {
    if @guests.get(name)?.room != (old @guests).get(name)?.room {
      (old @rooms).get(room) is some(before) and before.has_given_notice(name, now)
    }
  }

  claim after Room.warn(_) returned warning { Hall.deliver(messages: [warning]) called }

  claim before Room.challenge(_, challenger) { is_bot(challenger) }
  claim after Room.due(_, _, _) returned some(:bot_move) { Room.move_bot returned _ }
  claim after Room.move_bot(_) returned moved { Hall.deliver(messages: moved) called }

  due = @rooms.get(room)?.due(now, @turn_time) else return
  match due {
    :bot_move => {
      news = @rooms.at_to_edit(room).move_bot() catch _ { panic("a bot's move was refused") }
      @deliver(edit tx, news)
    }
    :warning => {
      warning = @rooms.at_to_edit(room).warn()
      @deliver(edit tx, [warning])
    }
    :last_second => @rooms.at_to_edit(room).begin_last_second(now)
    :unseating(dealer) => {
      @unseat(edit tx, dealer, room, :timed_out)
      @tell(edit tx, dealer, "You ran out of time, and lost your seat in room {room}.")
    }
  }
}

fn Hall.room_of(self, name: Name) -> Name fails Refusal {
  @guests.at(name).room else fail Refusal { reason: "Join a room first." }
}

// Makes a move in this guest's room, and sends the news of it.
fn Hall.play(edit self, edit tx: Tx, name: Name, move: fn(edit Room) -> List<Message> fails Refusal)
    fails Refusal {
  room = @room_of(name)
  messages = move(edit @rooms.at_to_edit(room))
  @deliver(edit tx, messages)
}

fn Hall.seat(edit self, edit tx: Tx, name: Name, room: Name, key: RoomKey?) fails Refusal {
  // A guest who is in no room is refused only by a room that's there already.
  claim if (old @guests).get(name) is some(guest) and guest.room is none {
    any Clock.monotonic() returned now {
      succeeds == ((old @rooms).get(room)?.lets_in(name, guest.pass, key, now) else true)
    }
  }

  claim @keeps_connections_and_passes(old self)
    and @keeps_locks(old self)
    and @moves_only(name, old self)
  claim if (old self).is_in_step() { @is_in_step() }
  claim if (old self).has_no_empty_room() { @has_no_empty_room() }
  claim if succeeds {
    @guests.get(name)?.room == room and @rooms.get(room) is some(joined) and joined.key == key
  }

  claim if succeeds and (old @rooms).get(room)?.playing() is some(before) {
    @has_given_back(name, before)
  }

  if @guests.at(name).room is some(current) {
    fail Refusal { reason: "You're in room {current}. Leave it first." }
  }

  pass = @guests.at(name).pass

  // allow(slow-guard): a room has six members at most.
  messages =
    @rooms.get_or_insert(room, Room.new(room, key)).join(name, pass, key, Clock.monotonic())
  @guests.at_to_edit(name).room = room
  @deliver(edit tx, messages)

  // Someone who has come back to a game needs to see where it stands.
  if @rooms.at(room).has_game() { @show_room(edit tx, name, room) }
}

fn Hall.show_room(edit self, edit tx: Tx, name: Name, room: Str) {
  claim @keeps_connections_and_passes(old self) and identical(@rooms, old @rooms)
  claim every other: Text { @guests.get(other)?.room == (old @guests).get(other)?.room }

  @tell(edit tx, name, @rooms.at(room).look(name))
}

fn Hall.unseat(edit self, edit tx: Tx, name: Name, room: Str, exit: Exit) {
  claim @guests.get(name)?.room is none and @moves_only(name, old self)
  claim if (old self).is_in_step() { @is_in_step() }
  claim if (old self).has_no_empty_room() { @has_no_empty_room() }
  claim @keeps_connections_and_passes(old self) and @keeps_locks(old self)
  claim Room.leave(member: name) called
  claim before Room.leave(_, _, pass, _) { (old @guests).get(name)?.pass == pass }
  claim after Room.leave(_, _, _, _) returned news { Hall.deliver(messages: news) called }

  // allow(slow-guard): a room has six members at most.
  messages = @rooms.at_to_edit(room).leave(name, @guests.at(name).pass, exit)
  if @rooms.at(room).members.is_empty() { @rooms.remove(room) }
  @guests.at_to_edit(name).room = none
  @deliver(edit tx, messages)
}

fn Hall.deliver(edit self, edit tx: Tx, messages: [Message]) {
  claim before Hall.tell(_, _, to, text) {
    any message in messages { message.to == to and message.text == text }
  }

  claim every message in messages { Hall.tell(name: message.to, text: message.text) called }
  claim every name: Text { @guests.get(name)?.room == (old @guests).get(name)?.room }
  claim @keeps_connections_and_passes(old self)

  for message in messages { @tell(edit tx, message.to, message.text) }
}

// The list is cut short, so that it fits in an outbox however many rooms there are.
fn Hall.list_rooms(self) -> Text {
  var lines = List<Text>(), unlisted = 0
  @rooms.each((_, room) => {
    if room.key is not none or not room.has_free_seat() { return }
    if lines.size < max_rooms_listed { lines.push(room.roster()) } else { unlisted += 1 }
  })

  if lines.is_empty() { return "No room has a free seat. Open one with join ROOM." }
  lines.sort()
  if unlisted > 0 { lines.push("And {unlisted} more.") }
  lines.join("\n")
}
