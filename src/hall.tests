import ./command { parse_command }
import ./pass { parse_pass }
import ./referee { can_all_be_true, check_verdict, listed_under }
import ./room_key { parse_key }
import ./statement { Pane, Statement }

const names: List<Name> = ["ann", "bob", "cat", "dan", "eve", "fay", "gus"]
const bots: List<Name> = ["bot1", "bot2", "bot3", "bot4", "bot5"]

// The room where the games are played. Its name is as long as any can be.
const parlor: Name = "parlorxxxxxxxxxx"

// Lets in all the guests, seats `dealers` in the parlor, and starts a game. Its opening is all
// that's in the dealers' outboxes.
fn hall_with_game(dealers: [Name]) -> Hall {
  var hall = Hall.empty(3m), tx = Tx.for_test()
  for name in names { expect hall.enter(edit tx, name) is not none }
  for name in dealers { hall.obey(edit tx, name, :join(parlor, none)) }
  _ = hall.read_all(dealers)
  hall.obey(edit tx, dealers[0], :start)
  hall
}

fn Hall.read_all(edit self, readers: [Name]) -> List<Text> {
  readers.map(name => @take_outbox(name).text)
}

fn find_turn(texts: [Text]) -> Int {
  expect texts.count(text => text.contains("Your turn")) == 1
  texts.find_where(text => text.contains("Your turn")) else panic("nobody is on turn")
}

// What `look` shows in the parlor, even for a computer dealer.
fn Hall.sight_of(self, dealer: Name) -> Text { @rooms.at(parlor).look(dealer) }

// Obeys a person's command, or makes a computer dealer's claim or challenge in the parlor.
fn Hall.move_as(edit self, edit tx: Tx, dealer: Name, move: Command) {
  if not bots.has(dealer) { return @obey(edit tx, dealer, move) }
  edit room = @rooms.get_to_edit(parlor) else return
  news = if move is :make_claim(statement) {
    room.add_claim(dealer, statement)
  } else {
    room.challenge(dealer)
  }

  @deliver(edit tx, news)
}

// Checks the parlor's clock until the person on turn is unseated, or the computer dealer has moved.
fn Hall.run_out_clock(edit self, edit tx: Tx) {
  end = Clock.monotonic() + 3m
  if @awaits_bot() { return @check_clock(edit tx, parlor, end) }

  // It takes a check to warn a person, one to begin their last second and one to unseat them. If
  // some of that was done already, the spare checks mustn't make their stand-in move.
  for time in [end, end, end + 1s] {
    if not @awaits_bot() { @check_clock(edit tx, parlor, time) }
  }
}

fn Hall.awaits_bot(self) -> Bool {
  @rooms.get(parlor)?.due(Clock.monotonic() + 3m, @turn_time) == :bot_move
}

type GuestNumber = Int where 0 <= it <= 6
type Pause = Int where 0 <= it <= 12_000  // In milliseconds.

// What can happen in a hall. The usual commands have cases of their own, since a generated `send`
// gives each of them too seldom. A test that can't take some of these filters them out, because a
// type that's narrowed by `where` is generated in much shorter lists.
type Step =
  | send(Command)
  | join_parlor
  | invite
  | dismiss
  | start
  | leave
  | hang_up_and_return  // They lose their seat, and then give their name and pass.
  | replace_connection  // They give their name and pass without hanging up, and so keep their seat.
  | pause(Pause)
  | dawdle  // The dealer on turn waits until the warning is due.
  | stall   // The dealer on turn waits until their time is up.
  | everyone_claims(Statement)
  | everyone_moves(Statement)  // They all claim, and then all challenge. A new game may follow.

// Any command may be refused here, but nothing may panic.
fn Hall.take_step(edit self, edit tx: Tx, name: Name, step: Step) {
  match step {
    :hang_up_and_return => {
      pass = @guests.at(name).pass
      @depart(edit tx, name)
      expect @enter(edit tx, name, pass) is not none
    }
    :replace_connection => {
      expect @enter(edit tx, name, @guests.at(name).pass) is not none
    }
    :pause(ms) => _ = tasks.sleep(Duration.from_ms(ms))
    :dawdle => @check_clock(edit tx, parlor, Clock.monotonic() + 150s)
    :stall => @run_out_clock(edit tx)
    else => for (sender, command) in step.commands(name) {
      @move_as(edit tx, sender, command) catch _ {}
    }
  }
}

// The commands that a step of this guest's is made of, if any, with who sends each.
fn Step.commands(self, name: Name) -> List<(Name, Command)> {
  match self {
    :send(command) => [(name, command)]
    :join_parlor => [(name, :join(parlor, none))]
    :invite => [(name, :invite)]
    :dismiss => [(name, :dismiss)]
    :start => [(name, :start)]
    :leave => [(name, :leave)]
    :everyone_claims(statement) => from_everyone(:make_claim(statement))
    :everyone_moves(statement) =>
      from_everyone(:make_claim(statement)) + from_everyone(:challenge) + [(name, :start)]
    else => []
  }
}

fn from_everyone(command: Command) -> List<(Name, Command)> {
  (names + bots).map(name => (name, command))
}

test "a long list of rooms is cut short" {
  var hall = Hall.empty(3m), tx = Tx.for_test()
  for i in 0..25 {
    name: Name = "guest{i}"
    expect hall.enter(edit tx, name) is not none
    hall.obey(edit tx, name, :join(name, none))
  }

  expect hall.list_rooms().lines().size == 21 and hall.list_rooms().ends_with("\nAnd 5 more.")
}

test "locked rooms are neither listed nor counted" {
  open_count = each(0, 1, 20, 21)
  var hall = Hall.empty(3m), without_locked = Hall.empty(3m), tx = Tx.for_test()
  for i in 0..25 {
    name: Name = "locked{i}"
    expect hall.enter(edit tx, name) is not none
    hall.obey(edit tx, name, :join(name, parse_key("plum42")))
  }

  for i in 0..open_count {
    name: Name = "open{i}"
    expect hall.enter(edit tx, name) is not none
    expect without_locked.enter(edit tx, name) is not none
    hall.obey(edit tx, name, :join(name, none))
    without_locked.obey(edit tx, name, :join(name, none))
  }

  expect hall.list_rooms() == without_locked.list_rooms()
}

test "a guest who stops reading is cut off, and their outbox stops growing" {
  var hall = Hall.empty(3m), tx = Tx.for_test()
  expect hall.enter(edit tx, "ann") is not none
  for _ in 0..200 { hall.tell(edit tx, "ann", "x".repeat(1000)) }
  outbox = hall.take_outbox("ann")
  expect outbox.is_last and outbox.text.ends_with("x\n! You fell too far behind.\n")
  expect outbox.text.size < max_outbox_size + 100
}

const deeds = Pane.all.flat_map(pane => [
  "the {pane.name} was fitted after 1820 (the deeds)",
  "the {pane.name} was fitted before 1900 (the deeds)",
])

type DealerCount = Int where 3 <= it <= 6

test "a referee agrees with each verdict, and no record is shown before it" (
  count: DealerCount,
  claims: List<Statement>,
) {
  dealers = names[..count]
  var hall = hall_with_game(dealers), tx = Tx.for_test()
  openings = hall.read_all(dealers)
  var turn = find_turn(openings), records = List<Text>(), pile = List<Text>()
  for at, opening in openings {
    hand = listed_under(opening, "Your records:")
    expect hand.size == if count <= 4 { 3 } else { 2 }
    expect opening.lines().size == hand.size + 6
    records.append(hand.map(sentence => "{sentence} ({dealers[at]}'s record)"))
  }

  for statement in claims {
    maker = dealers[turn]
    hall.obey(edit tx, maker, :make_claim(statement)) catch refusal {
      reason = if can_all_be_true(deeds + pile) { "Too timid." } else { "The pile is impossible" }
      expect refusal.reason.starts_with(reason)
      continue
    }

    pile.push("{statement.sentence()} ({maker}'s claim)")
    turn = (turn + 1) % count
    for at, text in hall.read_all(dealers) {
      prompt = if at == turn {
        "Your turn: claim or challenge."
      } else {
        "It's {dealers[turn]}'s turn."
      }

      expect text == "{maker} claims that {statement.sentence()}.\n{prompt}\n"
    }
  }

  if pile.is_empty() { return }
  hall.obey(edit tx, dealers[turn], :challenge)
  at_stake = deeds + records + pile
  loser = if can_all_be_true(at_stake) { turn } else { (turn + count - 1) % count }
  for verdict in hall.read_all(dealers) {
    expect listed_under(verdict, "The records are laid out:").sorted() == records.sorted()
    expect verdict.contains("\n{dealers[loser]} loses the round.\n")
    check_verdict(verdict, at_stake)
  }
}

// What happens in a round, between its opener's claim and the challenge to that.
type Incident = nothing_after(Statement) | walkout(GuestNumber) | timeout

test "the scores, openers and winners that players are sent agree with a plain tally" (
  count: DealerCount,
  incidents: List<Incident>,
) {
  var hall = hall_with_game(names[..count]), tx = Tx.for_test()
  var ring = copy names[..count], losses = List.filled(count, 0)
  var opener = find_turn(hall.read_all(ring))
  bluff = Statement.before(:attic, 1820)

  // Three lost bluffs in a row end any game.
  for incident in incidents + List.filled(3, Incident.nothing_after(bluff)) {
    next = (opener + 1) % count
    statement = if incident is :nothing_after(chosen) { chosen } else { bluff }
    hall.move_as(edit tx, ring[opener], :make_claim(statement)) catch refusal {
      expect statement != bluff and refusal.reason.starts_with("Too timid.")
      continue
    }

    hands = hall.hands_of(ring)
    leaver = if incident is :walkout(number) { number % count } else { next }
    if incident is not :nothing_after(_) and not bots.has(ring[leaver]) {
      going: Step = if incident is :timeout { :stall } else { :hang_up_and_return }
      hall.take_step(edit tx, ring[leaver], going)
      if people(ring).size == 1 {
        expect hall.rooms.is_empty()
        return
      }

      ring[leaver] = next_bot(ring)
      expect hall.hands_of(ring) == hands
      expect listed_under(hall.sight_of(ring[0]), "The pile:")
        == ["{statement.sentence()} ({ring[opener]}'s claim)"]
    }

    hall.move_as(edit tx, ring[next], :challenge)
    if can_all_be_true(deeds + hands + [statement.sentence()]) { opener = next }
    losses[opener] += 1
    for name in people(ring) {
      text = hall.take_outbox(name).text
      prompt = if name == ring[opener] {
        "Your turn: make the first claim."
      } else {
        "It's {ring[opener]}'s turn."
      }

      expect text.contains(standing(ring, losses))
      expect losses.has(3) or text.ends_with("\n{prompt}\n")
    }

    if losses.has(3) { return }
  }

  panic("the game didn't end")
}

fn people(members: [Name]) -> List<Name> { members.filter(member => not bots.has(member)) }

fn next_bot(members: [Name]) -> Name { bots.filter(bot => not members.has(bot))[0] }

fn Hall.hands_of(self, dealers: [Name]) -> List<Text> {
  dealers.flat_map(name => listed_under(@sight_of(name), "Your records:"))
}

// What everyone should be told between rounds.
fn standing(ring: [Name], losses: [Int]) -> Text {
  var scores = List<Text>(), winners = List<Text>()
  for at, name in ring {
    scores.push("{name} {losses[at]}")
    if losses[at] == losses.min() { winners.push(name) }
  }

  tally = "Losses (out of 3): {scores.join(", ")}.\n"
  if not losses.has(3) { return "== A new round ==\n{tally}" }
  verb = if winners.size == 1 { "wins" } else { "share the win" }
  "{tally}The game is over: {winners.join(" and ")} {verb}."
}

test "a game of four goes on without a dealer who stalls" {
  var hall = hall_with_game(names[..4]), tx = Tx.for_test()
  staller = names[find_turn(hall.read_all(names[..4]))]
  hall.run_out_clock(edit tx)
  for text in hall.read_all(names[..4].filter(name => name != staller)) {
    expect text
      == "{staller} runs out of time, and leaves.\n"
        + "bot1 takes over from {staller}.\nIt's bot1's turn.\n"
  }
}

test "a computer dealer moves however late its clock is checked, and isn't warned or unseated" {
  var hall = hall_with_game(names[..3]), tx = Tx.for_test()
  opener = find_turn(hall.read_all(names[..3]))
  next = names[(opener + 1) % 3]
  hall.obey(edit tx, names[opener], :leave)
  _ = hall.take_outbox(next)
  hall.check_clock(edit tx, parlor, Clock.monotonic() + each(150s, 24h))
  expect hall.take_outbox(next).text.starts_with("bot1 claims that ")
}

test "guests and rooms stay in step, whatever anyone does" (steps: List<(GuestNumber, Step)>) {
  set_time_limit(120s)
  var hall = hall_with_game(names[..5]), tx = Tx.for_test()
  for (number, step) in steps {
    hall.take_step(edit tx, names[number], step)
    for name in names {
      rooms = hall.rooms.keys_where((_, room) => room.members.has(name))
      expect rooms.size <= 1 and rooms.join("") == (hall.guests.at(name).room else "")
    }

    expect not hall.rooms.any((_, room) => room.members.all(member => bots.has(member)))
  }
}

type Gap = Int where 0 <= it <= 40  // In quarters of a second.
type BurstSize = Int where 1 <= it <= 25

test "a join is refused as busy exactly when 20 were accepted in the last 10 seconds" (
  bursts: List<(Gap, GuestNumber, BurstSize)>,
) {
  var hall = Hall.empty(3m), tx = Tx.for_test()
  for name in names + ["host"] { expect hall.enter(edit tx, name) is not none }
  hall.obey(edit tx, "host", :join(parlor, none))
  var accepted: List<MonotonicTime> = [Clock.monotonic()]
  for (gap, number, size) in bursts {
    _ = tasks.sleep(250ms * gap)
    for _ in 0..size {
      now = Clock.monotonic()
      is_busy = accepted.count(at => now - at < 10s) >= 20
      hall.obey(edit tx, names[number], :join(parlor, none)) catch refusal {
        expect is_busy and refusal.reason == "That room is too busy. Try again in a few seconds."
        continue
      }

      expect not is_busy
      accepted.push(now)
      hall.obey(edit tx, names[number], :leave)
    }
  }
}

// The rules for joining, from README.md and NOTES.md. It shares no code with the server.
type PlainRoom {
  key: Text,  // This is empty if the room is open to all.
  members: List<Name> = [],
  is_playing: Bool = false,
  stand_ins: Map<Text, Name> = Map(),  // For each name and pass that may come back.
  came_back: List<Name> = [],
  joins: List<MonotonicTime> = [],
}

type PlainHall { passes: Map<Text, Text> = Map(), rooms: Map<Text, PlainRoom> = Map() }

fn PlainHall.person(self, name: Name) -> Text { "{name} {@passes[name]}" }

fn PlainHall.room_of(self, name: Name) -> Text? {
  @rooms.keys().first_where(room => @rooms[room].members.has(name))
}

fn PlainHall.refusal(self, name: Name, room: Str, key: Str) -> Text? {
  if @room_of(name) is some(current) { return "You're in room {current}. Leave it first." }
  found = try @rooms.get(room)
  if found.key == "" and key != "" { return "That room has no key." }
  if found.key != key { return "That room needs its key." }
  if found.stand_ins.has(@person(name)) { found.busy_refusal() } else { found.seat_refusal() }
}

fn PlainRoom.seat_refusal(self) -> Text? {
  if @is_playing { return "That room is in the middle of a game." }
  if @members.size == 6 { return "That room is full." }
  @busy_refusal()
}

fn PlainRoom.busy_refusal(self) -> Text? {
  if @joins.count(at => Clock.monotonic() - at < 10s) < 20 { return none }
  "That room is too busy. Try again in a few seconds."
}

fn PlainHall.unseat(edit self, name: Name) {
  room = @room_of(name) else return
  if people(@rooms[room].members) == [name] {
    @rooms.swap_remove(room)
    return
  }

  person = @person(name)
  edit found = @rooms[room]
  at = found.members.find(name) else panic("{name} has no seat")
  if found.is_playing {
    found.members[at] = next_bot(found.members)
    if not found.came_back.has(name) { found.stand_ins[person] = found.members[at] }
  } else {
    found.members.remove(at)
  }
}

// This and `dismiss` return the line that the sender gets.
fn PlainHall.invite(edit self, name: Name) -> Text {
  room = @room_of(name) else return "! Join a room first."
  edit found = @rooms[room]
  if found.seat_refusal() is some(reason) { return "! {reason}" }
  bot = next_bot(found.members)
  found.members.push(bot)
  found.joins.push(Clock.monotonic())
  hint = if found.members.size == 2 { "A game needs 1 more." } else { "Type start to play." }
  "{bot} sits down. Room {room}: {found.members.join(", ")}. {hint}"
}

fn PlainHall.dismiss(edit self, name: Name) -> Text {
  room = @room_of(name) else return "! Join a room first."
  edit found = @rooms[room]
  if found.is_playing { return "! That room is in the middle of a game." }
  seated = found.members.filter(member => bots.has(member))
  bot = seated.last() else return "! There's no computer dealer here."
  found.members.retain(member => member != bot)
  "{bot} leaves."
}

type DoorRoom = parlor | study
type DoorKey = no_key | plum42 | pear7
type DoorPass = no_pass | violet123456 | indigo654321

// The model has steps of its own, since it has to answer each one, and it knows nothing of play.
type DoorStep =
  | join(DoorRoom, DoorKey)
  | everyone_joins(DoorRoom, DoorKey)
  | come_and_go(DoorRoom, DoorKey, BurstSize)
  | invite
  | dismiss
  | invite_and_dismiss(BurstSize)
  | start
  | leave
  | hang_up_and_give(DoorPass)
  | pause(Gap)

test "every join, invitation and dismissal gets a plain model's answer, and no key is sent" (
  steps: List<(GuestNumber, DoorStep)>,
) {
  compare_doors(steps)
}

test "a join is refused for the key, a game, a full room and a busy room, in that order" {
  key = each(DoorKey.all)
  attempt = DoorStep.everyone_joins(:parlor, each(DoorKey.all))

  // The twentieth join fills the room. Then it starts a game, with or without a seat free.
  compare_doors([
    (0, :join(:parlor, key)),
    (1, :come_and_go(:parlor, key, 14)),
    (0, :everyone_joins(:parlor, key)),
    (0, attempt),
    (5, each(DoorStep.pause(0), DoorStep.leave)),
    (0, attempt),
    (0, :start),
    (0, attempt),
    (0, :leave),
    (0, attempt),
    (1, :leave),
    (2, :leave),
    (3, :leave),
    (0, attempt),
  ])
}

test "people come back in any order, each to their own seat and just once" {
  key = each(DoorKey.all)
  going = each(DoorStep.leave, DoorStep.hang_up_and_give(:violet123456))
  join = DoorStep.join(:parlor, key)

  // bot1 stands in for 1 and then for 3. Depending on the visits, any of the returns may be busy.
  compare_doors([
    (0, join),
    (1, :come_and_go(:parlor, key, each(1, 12, 13, 14))),
    (0, :everyone_joins(:parlor, key)),
    (0, :start),
    (1, going),
    (2, going),
    (1, :join(:parlor, each(DoorKey.all))),
    (3, going),
    (1, going),
    (0, :everyone_joins(:parlor, key)),
    (0, :pause(40)),
    (0, :everyone_joins(:parlor, key)),
  ])
}

test "a seat is kept for the pass that its owner had, whoever has had their name since" {
  join = DoorStep.join(:parlor, each(DoorKey.no_key, DoorKey.plum42))
  compare_doors([
    (1, :hang_up_and_give(each(DoorPass.all))),
    (0, join),
    (1, join),
    (2, join),
    (0, :start),
    (1, :hang_up_and_give(each(DoorPass.all))),
    (1, join),
    (1, :hang_up_and_give(each(DoorPass.all))),
    (1, join),
  ])
}

test "an invitation is refused for a game, a full room and a busy room, in that order" {
  // The twentieth join fills the room.
  steps: List<DoorStep> = [:join(:parlor, each(DoorKey.all)), :invite_and_dismiss(14)]
  refused: List<DoorStep> = [:invite, each(DoorStep.start, DoorStep.dismiss), :invite, :dismiss]
  compare_doors((steps + List.filled(5, DoorStep.invite) + refused).map(step => (0, step)))
}

fn compare_doors(steps: [(GuestNumber, DoorStep)]) {
  var hall = Hall.empty(3m), plain = PlainHall {}, tx = Tx.for_test()
  for name in names { hall.enter_both(edit plain, name, :violet123456) }
  for (number, step) in steps {
    name = names[number]
    match step {
      :join(room, key) => hall.compare_join(edit plain, name, room, key)
      :everyone_joins(room, key) => for guest in names {
        hall.compare_join(edit plain, guest, room, key)
      }
      :come_and_go(room, key, times) => for _ in 0..times {
        hall.compare_join(edit plain, name, room, key)
        hall.take_step(edit tx, name, :leave)
        plain.unseat(name)
      }
      :invite => hall.compare_reply(name, :invite, plain.invite(name))
      :dismiss => hall.compare_reply(name, :dismiss, plain.dismiss(name))
      :invite_and_dismiss(times) => for _ in 0..times {
        hall.compare_reply(name, :invite, plain.invite(name))
        hall.compare_reply(name, :dismiss, plain.dismiss(name))
      }
      :start => {
        hall.take_step(edit tx, name, :start)
        if plain.room_of(name) is some(room) {
          plain.rooms[room].is_playing = plain.rooms[room].members.size >= 3
        }
      }
      :leave => {
        hall.take_step(edit tx, name, :leave)
        plain.unseat(name)
      }
      :hang_up_and_give(pass) => {
        hall.depart(edit tx, name)
        plain.unseat(name)
        hall.enter_both(edit plain, name, pass)
      }
      :pause(gap) => _ = tasks.sleep(250ms * gap)
    }

    for query in [Command.look, :rooms] { hall.take_step(edit tx, name, :send(query)) }
    _ = hall.read_without_secrets()
  }
}

// The model learns the guest's pass from their welcome, which is the only message that may have it.
fn Hall.enter_both(edit self, edit plain: PlainHall, name: Name, given: DoorPass) {
  var tx = Tx.for_test()
  expect @enter(edit tx, name, if given is :no_pass { none } else { parse_pass(given.name) })
    is not none
  plain.passes[name] = @take_outbox(name).text.lines()[1].last_bytes(12)
}

fn Hall.compare_join(edit self, edit plain: PlainHall, name: Name, room: DoorRoom, given: DoorKey) {
  _ = @read_without_secrets()
  key = if given is :no_key { "" } else { given.name }
  expected = plain.refusal(name, room.name, key)
  var tx = Tx.for_test()
  @obey(edit tx, name, parse_command("join {room.name} {key}")) catch refusal {
    expect expected == refusal.reason and @read_all(names).join("") == ""
    return
  }

  expect expected is none
  is_locked_now = key != "" and not plain.rooms.has(room.name)
  person = plain.person(name)
  edit found = plain.rooms.get_or_insert(room.name, PlainRoom { key })
  found.joins.push(Clock.monotonic())
  if found.stand_ins.swap_remove(person) is some(bot) {
    found.members = found.members.map(member => if member == bot { name } else { member })
    found.came_back.push(name)
    return @compare_comeback(name, bot, room.name, found.members)
  }

  found.members.push(name)
  for at, text in @read_without_secrets() {
    if not found.members.has(names[at]) {
      expect text == ""
      continue
    }

    expect text.starts_with("{name} sits down. Room {room.name}: {found.members.join(", ")}. ")
    expect text.cut('\n').1
      == if is_locked_now { "The room is locked. Others need its key.\n" } else { "" }
  }
}

fn Hall.compare_comeback(edit self, name: Name, bot: Name, room: Str, members: [Name]) {
  heard = @read_without_secrets()
  var tx = Tx.for_test()
  @obey(edit tx, name, :look)
  sight = @take_outbox(name).text
  expect sight.starts_with("Room {room}: {members.join(", ")}.\n")

  turn = if sight.contains("Your turn") { "It's {name}'s turn.\n" } else { "" }
  for at, text in heard {
    rest = if names[at] == name { sight } else { turn }
    expect text == if members.has(names[at]) { "{name} takes over from {bot}.\n{rest}" } else { "" }
  }
}

// The whole room hears the expected line, unless it's a refusal.
fn Hall.compare_reply(edit self, name: Name, command: Command, expected: Str) {
  _ = @read_without_secrets()
  var tx = Tx.for_test()
  @obey(edit tx, name, command) catch refusal {
    expect expected == "! {refusal.reason}" and @read_all(names).join("") == ""
    return
  }

  for at, text in @read_without_secrets() {
    is_member = @guests.at(names[at]).room == @guests.at(name).room
    expect text == if is_member { "{expected}\n" } else { "" }
  }
}

fn Hall.read_without_secrets(edit self) -> List<Text> {
  texts = @read_all(names)
  for secret in ["plum42", "pear7", "violet123456", "indigo654321"] {
    expect not texts.any(text => text.contains(secret))
  }

  texts
}

type WaitingCount = Int where 1 <= it <= 5

// These are all that the rule against cutting a guest off allows a stranger.
fn Step.is_coming_or_going(self) -> Bool {
  self is :join_parlor
    | :invite
    | :dismiss
    | :start
    | :leave
    | :hang_up_and_return
    | :replace_connection
    | :pause(_)
}

// No socket takes up any slack here, and the names are as long as they can be.
test "nobody who reads at 1 Mbit/s is cut off, however others join, start and leave" (
  count: WaitingCount,
  steps: List<(GuestNumber, Step)>,
) {
  var hall = Hall.empty(3m), tx = Tx.for_test()
  waiting: List<Name> = List.filled_by(count, i => "guest{i}".pad_end(16, 'x'))
  strangers: List<Name> = names.map(name => name.pad_end(16, 'x'))
  for name in waiting + strangers { expect hall.enter(edit tx, name) is not none }
  for name in waiting { hall.obey(edit tx, name, :join(parlor, none)) }

  var busy_until = Clock.monotonic()
  mischief = steps.filter(((_, step)) => step.is_coming_or_going())
  for _ in 0..500 {
    for (number, step) in mischief {
      hall.take_step(edit tx, strangers[number], step)
      expect waiting.all(name => not hall.guests.at(name).outbox.is_last)

      // A connection takes an outbox only once it has sent the one before.
      if Clock.monotonic() >= busy_until {
        busy_until = Clock.monotonic() + 8us * hall.read_all(waiting)[0].size
      }
    }

    _ = hall.read_all(strangers)
  }

  expect waiting.all(name => hall.guests.at(name).room == parlor)
}

test "everyone in a seat is shown its hand, and nobody else is shown one" (
  steps: List<(GuestNumber, Step)>,
) {
  set_time_limit(120s)

  // A `send` could take a dealer to a game in another room.
  follow_hands(steps.filter(((_, step)) => step is not :send(_)))
}

test "whoever comes back is shown their hand, however they went and whatever they missed" {
  bold_claim = Step.everyone_claims(:after(:attic, 1860))
  lost_round = Step.everyone_moves(:before(:attic, 1820))
  steps: List<Step> = [
    each(Step.leave, Step.hang_up_and_return, Step.stall),
    each(Step.hang_up_and_return, bold_claim, lost_round),
    each(Step.hang_up_and_return, bold_claim, lost_round),
    :join_parlor,
    bold_claim,
    lost_round,
  ]
  guest: GuestNumber = each(0..3)
  follow_hands(steps.map(step => (guest, step)))
}

fn follow_hands(steps: [(GuestNumber, Step)]) {
  dealers = names[..3]
  var hall = hall_with_game(dealers), tx = Tx.for_test()
  var hands = hall.read_all(dealers).map(opening => listed_under(opening, "Your records:"))
  for (number, step) in steps {
    hall.take_step(edit tx, dealers[number % 3], step)
    if not (hall.rooms.get(parlor)?.has_game() else false) { return }
    heard = hall.read_all(dealers)
    if heard.any(text => text.contains("== A new round ==")) {
      hands = hall.rooms.at(parlor).members.map(member => hall.hands_of([member]))
    }

    for at, name in dealers {
      hall.take_step(edit tx, name, :send(:look))
      sight = hall.take_outbox(name).text
      is_seated = hall.guests.at(name).room is not none
      expect sight.contains("Your records:") == is_seated
      expect not is_seated or listed_under(sight, "Your records:") == hands[at]
      expect not heard[at].starts_with("{name} takes over") or heard[at].ends_with(sight)
    }
  }
}

test "before a challenge, two deals sound alike to everyone, apart from their own hand" (
  count: DealerCount,
  steps: List<(GuestNumber, Step)>,
) {
  set_time_limit(120s)
  compare_two_deals(count, steps)
}

test "no look, listing, refusal, warning or departure tells two deals apart" {
  guest: GuestNumber = each(0..=6)
  steps: List<Step> = [
    :send(:challenge),
    :everyone_claims(:after(:attic, 1870)),
    :everyone_claims(:older(:dairy, :chapel, 30)),
    :join_parlor,
    :start,
    :dawdle,
    :replace_connection,
    :stall,
    :hang_up_and_return,
    :join_parlor,
    :start,
  ]
  compare_two_deals(each(3, 6), steps.map(step => (guest, step)))
}

test "coming back from a game in another room doesn't tell two deals apart" {
  steps: List<Step> = [
    :leave,
    :send(:join("den", none)),
    :invite,
    :invite,
    :start,
    :leave,
    :join_parlor,
  ]
  compare_two_deals(3, steps.map(step => (1, step)))
}

test "a stall that begins in the last second doesn't tell two deals apart" {
  steps: List<Step> = [:pause(12_000), :dawdle, :pause(12_000), :pause(12_000), :dawdle, :stall]
  compare_two_deals(3, steps.map(step => (0, step)))
}

test "more looks than an outbox holds don't tell two deals apart" {
  look: (GuestNumber, Step) = (2, :send(:look))
  compare_two_deals(3, List.filled(each(226, 300), look))
}

// Makes the same things happen in two halls whose games differ only in their records.
fn compare_two_deals(count: DealerCount, steps: [(GuestNumber, Step)]) {
  expect transcript(count, steps) == transcript(count, steps)
}

// All that each guest is sent around a newly dealt game, but for the lines of their own hand.
fn transcript(count: DealerCount, steps: [(GuestNumber, Step)]) -> List<Text> {
  var hall = Hall.empty(3m), tx = Tx.for_test()
  for name in names {
    expect hall.enter(edit tx, name, parse_pass(name.repeat(4))) is not none
  }

  for name in names[..count] { hall.obey(edit tx, name, :join(parlor, none)) }
  hall.step_short_of_showdown(edit tx, "ann", :start)

  // Guests read as they go. When one who doesn't is cut off depends on their own hand's length.
  var heard = hall.read_all(names)
  for (number, step) in steps {
    hall.step_short_of_showdown(edit tx, names[number], step)
    for query in [Command.look, :rooms] {
      hall.obey_short_of_showdown(edit tx, names[number], query)
    }

    for at, text in hall.read_all(names) { heard[at].add(text) }
  }

  List.filled_by(names.size, at => without_hands(heard[at], names[at]))
}

// Only the hand that opened a round is taken out of that round, so any other would be left in. But
// a guest who comes back is in a round that opened earlier.
fn without_hands(text: Str, guest: Name) -> Text {
  var dealt = List<Text>(), rounds = List<Text>()
  for round in text.split_text("== A new round ==") {
    if not round.contains("Your records:") {
      rounds.push(copy round)
      continue
    }

    dealt.push("Your records:\n  " + listed_under(round, "Your records:").join("\n  "))
    has_come_back = round.contains("\n{guest} takes over from ")
    var rest = copy round
    for hand in if has_come_back { dealt[..] } else { dealt.last_items(1) } {
      rest = rest.replace(hand, "")
    }

    rounds.push(rest)
  }

  rounds.join("== A new round ==")
}

// A computer dealer's choice depends on its own hand, as a person's would. So it doesn't choose
// here, and both halls make the same claims for it.
fn Hall.step_short_of_showdown(edit self, edit tx: Tx, name: Name, step: Step) {
  if step is :dawdle | :stall and @awaits_bot() { return }
  commands = step.commands(name)
  if commands.is_empty() { return @take_step(edit tx, name, step) }

  for (sender, command) in commands {
    if not bots.has(sender) {
      @obey_short_of_showdown(edit tx, sender, command)
    } else if command is not :challenge {
      @move_as(edit tx, sender, command) catch _ {}
    }
  }
}

// A refusal is sent as talk.stet sends it. An accepted challenge is undone.
fn Hall.obey_short_of_showdown(edit self, edit tx: Tx, name: Name, command: Command) {
  var draft = copy self
  draft.obey(edit tx, name, command) catch refusal {
    return @tell(edit tx, name, "! {refusal.reason}")
  }

  // The opener is drawn at random. Drawing again until it's the first member keeps two halls alike.
  if command is :start {
    room = draft.rooms.at(draft.room_of(name))
    if not room.look(room.members[0]).contains("Your turn") {
      return @obey_short_of_showdown(edit tx, name, command)
    }
  }

  if command is not :challenge { self = draft }
}
