// A room, where dealers gather and play. Each change returns the messages that it causes.
part secrecy, turn_clock

import rate_limit { Window, WindowLimit }
import ./bot
import ./command { Refusal }
import ./deal { max_dealers, min_dealers }
import ./game { Game, adds_one_loss, dealers_in, have_fewest_losses }
import ./name { Name, are_distinct, free_bot_name, has_person, is_bot, renamed }
import ./pass { Pass }
import ./report
import ./room_key { RoomKey }
import ./round { Claim, comeback_tells_nothing, takeover_tells_nothing }
import ./statement { Statement }

// A guest who doesn't play can only cause news by joining first, so this limits all of that news.
const join_limit = WindowLimit { n: 20, per: 10s }

// `text` is one or more lines, without the last line's end.
pub data Message { to: Name, text: Text }

// A game in progress, with the clock of the dealer on turn.
type Play { game: Game, clock: TurnClock }
  claim not @game.is_over()

pub table Exit | wording: Str {
  left         | "leaves"
  timed_out    | "runs out of time, and leaves"
}

pub type Room {
  name: Name,
  pub readonly key: RoomKey?,             // This is none if the room is open to all.
  pub readonly members: List<Name> = [],  // Both people and computer dealers.
  joins: Window = Window.new(),
  play: Play? = none,
}
  claim @members.size <= max_dealers
  claim are_distinct(@members)
  claim @members.is_empty() or has_person(@members)
  // While there's a game, its dealers are just the members, in the order that they sat down.
  claim if @play is some(play) { dealers_in(play.game.seats) == @members }
  // Nothing restarts the clock or changes the game without bringing its end nearer, or using up a
  // takeover.
  claim every pub method {
    if old @play is some(before) and @play is some(after) {
      after.game.moves_left() + after.game.takeovers_left()
          < before.game.moves_left() + before.game.takeovers_left()
        or (after.game == before.game and after.clock.began == before.clock.began)
    }
  }
  // A dealer only counts as warned, or as in their last second, if that was done in this turn.
  claim every pub method except [warn, begin_last_second] {
    if @play is some(after) and after.clock.stage is not :running {
      old @play is some(before)
        and after.clock == before.clock
        and after.game.round.on_turn() == before.game.round.on_turn()
    }
  }
  // A seat has one owner for the whole game, and isn't taken back twice.
  claim every pub method {
    if (old self).playing() is some(before) and @playing() is some(after) {
      after.seats.size == before.seats.size and every at, seat in before.seats {
        after.seats[at].owner == seat.owner
          and if seat.comeback is :used { after.seats[at].comeback is :used }
      }
    }
  }
  // During a game, the pass that a seat is kept for is only set by a person's going.
  claim every pub method except [leave] {
    if (old self).playing() is some(before) and @playing() is some(after) {
      after.seats.size == before.seats.size and every at, seat in before.seats {
        after.seats[at].comeback == seat.comeback or after.seats[at].comeback is :used
      }
    }
  }

// The game in progress, if there is one.
pub spec fn Room.playing(self) -> Game? { @play?.game }

pub spec fn Room.awaits_bot(self) -> Bool {
  @playing() is some(game) and is_bot(game.round.on_turn())
}

spec fn Room.all_hear(self, messages: [Message], text: [u8]) -> Bool {
  every member in @members {
    is_bot(member)
      or any message in messages { message.to == member and text.is_prefix_of(message.text) }
  }
}

pub fn Room.new(name: Name, key: RoomKey?) -> Room { Room { name, key } }

pub fn Room.has_game(self) -> Bool { @play is not none }

pub fn Room.has_free_seat(self) -> Bool { @play is none and @members.size < max_dealers }

pub fn Room.roster(self) -> Text { "Room {@name}: {@members.join(", ")}." }

pub fn Room.look(self, member: Name) -> Text {
  play = @play else return "{@roster()} {@readiness()}"
  "{@roster()}\n{position(play.game, member)}"
}

fn Room.readiness(self) -> Text {
  missing = min_dealers - @members.size
  if missing > 0 { "A game needs {missing} more." } else { "Type start to play." }
}

fn Room.is_busy(self, now: MonotonicTime) -> Bool { @joins.remaining(join_limit, now) == 0 }

pub spec fn Room.admits(self, key: RoomKey?, now: MonotonicTime) -> Bool {
  key == @key and @play is none and @members.size < 6 and not @is_busy(now)
}

// They may either sit down or come back.
pub spec fn Room.lets_in(self, guest: Name, pass: Pass, key: RoomKey?, now: MonotonicTime) -> Bool {
  @admits(key, now)
    or (key == @key and @playing()?.stand_in_for(guest, pass) is not none and not @is_busy(now))
}

pub fn Room.join(
  edit self,
  guest: Name,
  pass: Pass,
  key: RoomKey?,
  now: MonotonicTime,
) -> List<Message> fails Refusal {
  require not @members.has(guest), not is_bot(guest)
  claim succeeds == (old self).lets_in(guest, pass, key, now)
  claim if fails { identical(self, old self) }
  claim if succeeds { identical(@joins, with_one_more(old @joins, now)) }
  claim if succeeds and old @play is none { @members == old @members + [guest] and @play is none }
  claim every name: Name {
    if succeeds and not is_bot(name) {
      @members.has(name) == ((old @members).has(name) or name == guest)
    }
  }

  // Nobody gets into a game unless a computer dealer is keeping a seat for their name and pass.
  // Coming back changes only the name on that seat.
  claim if succeeds and (old self).playing() is some(before) {
    before.stand_in_for(guest, pass) is some(stand_in)
      and is_bot(stand_in)
      and @playing() is some(after)
      and after.is_handed_over(before, stand_in, guest, pass)
      and @has_clock_after_takeover(old @play, stand_in)
  }

  if key != @key {
    fail Refusal {
      reason: if @key is none { "That room has no key." } else { "That room needs its key." },
    }
  }

  match @play?.game.stand_in_for(guest, pass) {
    some(stand_in) => @come_back(guest, pass, stand_in, now)
    none => @sit_down(guest, now)
  }
}

fn Room.sit_down(edit self, guest: Name, now: MonotonicTime) -> List<Message> fails Refusal {
  proved require not @members.has(guest), not is_bot(guest)

  @refuse_without_free_seat()
  @count_join(now)
  news = @seat(guest)
  is_opener = @members.size == 1
  if @key is none or not is_opener { return news }
  news + @announce("The room is locked. Others need its key.")
}

// The owner isn't told whose turn it is, since the hall goes on to show them the whole table.
fn Room.come_back(
  edit self,
  owner: Name,
  pass: Pass,
  stand_in: Name,
  now: MonotonicTime,
) -> List<Message> fails Refusal {
  proved require not @members.has(owner), not is_bot(owner)
  proved require @playing() is some(game) and game.keeps_seat(owner, pass, stand_in)

  @count_join(now)
  news = @hand_over(stand_in, owner, pass)
  to_each(@members, member => if member == owner { takeover(stand_in, owner) } else { news })
}

pub fn Room.invite(edit self, now: MonotonicTime) -> List<Message> fails Refusal {
  require not @members.is_empty()
  claim succeeds == (old self).admits(@key, now)
  claim if fails { identical(self, old self) }
  claim if succeeds {
    @members.last() is some(invited) and is_bot(invited) and @members == old @members + [invited]
  }

  @refuse_without_free_seat()
  @count_join(now)
  @seat(free_bot_name(@members))
}

pub fn Room.dismiss(edit self) -> List<Message> fails Refusal {
  claim succeeds == (old @play is none and any member in old @members { is_bot(member) })
  claim if fails { identical(self, old self) }

  // Just the computer dealer that's listed last goes.
  claim if succeeds {
    any at, member in old @members {
      is_bot(member)
        and (every later in (old @members)[at + 1..] { not is_bot(later) })
        and @members == (old @members)[..at] + (old @members)[at + 1..]
    }
  }

  @refuse_during_game()
  at = @members.find_last_where(member => is_bot(member))
    else fail Refusal { reason: "There's no computer dealer here." }
  dismissed = @members.remove(at)
  @announce(departure(dismissed, :left))
}

fn Room.refuse_during_game(self) fails Refusal {
  if @play is not none {
    fail Refusal { reason: "That room is in the middle of a game." }
  }
}

fn Room.refuse_without_free_seat(self) fails Refusal {
  @refuse_during_game()
  if not @has_free_seat() { fail Refusal { reason: "That room is full." } }
}

// Uses up one of the room's joins, unless it has none to spare.
fn Room.count_join(edit self, now: MonotonicTime) fails Refusal {
  if @is_busy(now) {
    fail Refusal { reason: "That room is too busy. Try again in a few seconds." }
  }

  @joins = with_one_more(@joins, now)
}

fn with_one_more(take joins: Window, now: MonotonicTime) -> Window {
  if joins.try_take(join_limit, now) is :wait(_) { panic("the room had a join to spare") }
  joins
}

fn Room.seat(edit self, newcomer: Name) -> List<Message> {
  proved require @has_free_seat(), not @members.has(newcomer)
  proved require has_person(@members) or not is_bot(newcomer)

  @members.push(newcomer)
  @announce("{newcomer} sits down. {@roster()} {@readiness()}")
}

// The last person to go leaves the room empty, whoever else was in it.
pub fn Room.leave(edit self, member: Name, pass: Pass, exit: Exit) -> List<Message> {
  require @members.has(member), not is_bot(member)
  claim every name: Name {
    if not is_bot(name) {
      @members.has(name) == ((old @members).has(name) and name != member)
    }
  }

  claim if old @play is none and not @members.is_empty() {
    @members == (old @members).filter(other => other != member)
  }

  // While a person is left, the game goes on, and only the name on the leaver's seat changes.
  claim (@play is not none) == (old @play is not none and has_person(@members))
  claim if (old self).playing() is some(before) and @playing() is some(after) {
    after.is_handed_over(before, member, free_bot_name(old @members), pass)
  }

  claim @has_clock_after_takeover(old @play, member)

  // The seat is kept for their pass, unless they've already come back.
  claim if (old self).playing() is some(before) and @playing() is some(after) {
    after.keeps_seat(member, pass, free_bot_name(old @members))
      == any seat in before.seats { seat.dealer == member and seat.comeback is not :used }
  }

  if @members.all(other => other == member or is_bot(other)) {
    @play = none
    @members.clear()
    return []
  }

  if @play is none {
    @members.retain(other => other != member)
    return @announce(departure(member, exit))
  }

  news = @hand_over(member, free_bot_name(@members), pass)
  @announce("{departure(member, exit)}\n{news}")
}

// Passes a seat from a person to their stand-in, or back again, and returns the news of that.
fn Room.hand_over(edit self, outgoing: Name, incoming: Name, pass: Pass) -> Text {
  proved require if @playing() is some(game) { game.may_hand_over(outgoing, incoming, pass) }
  proved require any other in @members { other != outgoing and not is_bot(other) }
  claim @members == (old @members).map(member => renamed(member, outgoing, incoming))
  claim @has_clock_after_takeover(old @play, outgoing)
  claim (old self).playing() is some(before)
    and @playing() is some(after)
    and after.is_handed_over(before, outgoing, incoming, pass)
    and after.moves_left() == before.moves_left()
    and after.takeovers_left() < before.takeovers_left()

  edit play = @play else panic("there's no game")
  was_on_turn = play.game.round.on_turn() == outgoing
  play.game.hand_over(outgoing, incoming, pass)
  @members = @members.map(member => renamed(member, outgoing, incoming))
  news = takeover(outgoing, incoming)
  if not was_on_turn { return news }
  @begin_turn(play.game)
  "{news}\n{report.turn_of(incoming)}"
}

fn takeover(outgoing: Name, incoming: Name) -> Text { "{incoming} takes over from {outgoing}." }

fn departure(member: Name, exit: Exit) -> Text { "{member} {exit.wording}." }

pub fn Room.start(edit self) -> List<Message> fails Refusal {
  claim succeeds == (old @play is none and 3 <= old @members.size <= 6)
  claim if fails { identical(self, old self) }
  claim @members == old @members
  claim if succeeds {
    @playing() is some(game) and game.is_new() and @has_new_turn()
  }

  // The deal shows only in its opening.
  claim if succeeds and @playing() is some(game) { result == opening(@members, game) }

  if @play is not none { fail Refusal { reason: "The game has already begun." } }
  if @members.size < min_dealers {
    fail Refusal { reason: "{@readiness()} Type invite for a computer dealer." }
  }

  @open_round(Game.new(@members))
}

pub fn Room.add_claim(edit self, maker: Name, statement: Statement) -> List<Message> fails Refusal {
  claim succeeds
    == ((old self).playing() is some(before) and before.round.allows_claim(maker, statement))
  claim if fails refusal and @playing() is some(game) {
    refusal.reason == report.bad_move(game.round.objection_to_claim(maker))
  }

  claim if fails { identical(self, old self) }
  claim if succeeds and (old self).playing() is some(before) {
    @playing() is some(after)
      and after.seats == before.seats
      and after.round.follows(before.round, Claim { maker, statement })
  }

  claim if succeeds { @has_new_turn() }
  claim @members == old @members

  claim if succeeds and @playing() is some(after) {
    result == @members.filter(member => not is_bot(member)).map(member => Message {
      to: member,
      text: report.new_claim(member, Claim { maker, statement }, after.round.view(member)),
    })
  }

  var game = @game()
  game.add_claim(maker, statement) catch why { fail Refusal { reason: report.bad_move(why) } }
  @begin_turn(game)
  made = Claim { maker, statement }
  to_each(@members, member => report.new_claim(member, made, game.round.view(member)))
}

pub fn Room.challenge(edit self, challenger: Name) -> List<Message> fails Refusal {
  claim succeeds
    == ((old self).playing() is some(before) and before.round.allows_challenge(challenger))
  claim if fails refusal and @playing() is some(game) {
    refusal.reason == report.bad_move(game.round.objection_to_challenge(challenger))
  }

  claim if fails { identical(self, old self) }
  claim @members == old @members

  // Everyone is sent the right verdict, and the game ends just at the loser's third loss.
  claim if succeeds {
    (old self).playing() is some(before) and any report.verdict(showdown) returned verdict {
      before.round.is_settled_by(showdown) and @all_hear(result, verdict)
    }
  }

  claim if succeeds and (old self).playing() is some(before) {
    (@play is none)
      == any seat in before.seats { seat.dealer == before.round.loser() and seat.losses == 2 }
  }

  // The new score is kept for the next round, or else everyone is sent it with the winners.
  claim if succeeds and (old self).playing() is some(before) and @playing() is some(after) {
    adds_one_loss(after.seats, before.seats, before.round.loser())
      and after.is_opened_by(before.round.loser())
      and @has_new_turn()
  }

  claim if succeeds and (old self).playing() is some(before) and @play is none {
    any report.ending(seats, winners) returned ending {
      adds_one_loss(seats, before.seats, before.round.loser())
        and have_fewest_losses(winners, seats)
        and @all_hear(result, ending)
    }
  }

  // The next deal shows only in its opening.
  claim if succeeds and (old self).playing() is some(before) and @playing() is some(after) {
    any report.verdict(showdown) returned verdict {
      before.round.is_settled_by(showdown)
        and result == @announce(verdict) + opening(@members, after)
    }
  }

  var game = @game()
  showdown = game.challenge(challenger) catch why { fail Refusal { reason: report.bad_move(why) } }
  prove (old self).playing() is some(before)
    and game.is_over()
      == any seat in before.seats { seat.dealer == showdown.loser and seat.losses == 2 }
  news = @announce(report.verdict(showdown))
  if not game.is_over() { return news + @open_round(game) }

  @play = none
  news + @announce("{report.ending(game.seats, game.winners())} Type start to play again.")
}

// Makes the move of the computer dealer on turn.
pub fn Room.move_bot(edit self) -> List<Message> fails Refusal {
  proved require @awaits_bot()
  claim succeeds
  claim @members == old @members
  claim if (old self).playing() is some(before) and @playing() is some(after) {
    after.moves_left() < before.moves_left()
  }

  // It chooses once, from its own seat's view, and moves only as itself.
  claim bot.choose.calls.size == 1
  claim before bot.choose(view, dealers) {
    (old self).playing() is some(game)
      and view == game.round.view(game.round.on_turn())
      and dealers == game.round.dealers
  }

  claim before Room.add_claim(_, maker, statement) {
    is_bot(maker) and bot.choose returned :make_claim(statement)
  }

  claim before Room.challenge(_, challenger) {
    is_bot(challenger) and bot.choose returned :challenge
  }

  round = @game().round
  dealer = round.on_turn()
  match bot.choose(round.view(dealer), round.dealers) {
    :make_claim(statement) => @add_claim(dealer, statement)
    :challenge => @challenge(dealer)
  }
}

fn Room.game(self) -> Game fails Refusal {
  @play?.game else fail Refusal { reason: "No game has begun." }
}

fn Room.begin_turn(edit self, game: Game) {
  proved require not game.is_over(), dealers_in(game.seats) == @members

  @play = Play { game, clock: TurnClock { began: Clock.monotonic() } }
}

// Carries on with `game`, whose round has just been dealt.
fn Room.open_round(edit self, game: Game) -> List<Message> {
  proved require not game.is_over(), dealers_in(game.seats) == @members
  claim @playing() == game and @has_new_turn()
  claim @members == old @members and result == opening(@members, game)

  @begin_turn(game)
  opening(@members, game)
}

fn opening(members: [Name], game: Game) -> List<Message> {
  to_each(members, member => "\n== A new round ==\n{position(game, member)}")
}

fn position(game: Game, member: Name) -> Text {
  report.position(member, game.seats, game.round.view(member))
}

fn Room.announce(self, text: Str) -> List<Message> {
  claim @all_hear(result, text)

  to_each(@members, _ => text)
}

// Computer dealers aren't sent anything.
fn to_each(members: [Name], text_for: fn(Name) -> Text) -> List<Message> {
  members
    .filter(member => not is_bot(member))
    .map(member => Message { to: member, text: text_for(member) })
}
