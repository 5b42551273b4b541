// Proves that until a challenge is accepted, a room tells a guest nothing of the others' records.
// Nothing calls this code.
//
// Each function takes two rooms that look alike to a guest, who may or may not be a member, and
// does the same thing in both. The guest hears the same from each, and they still look alike
// afterward. So the same goes for any series of such steps. Add a function for each new pub method
// of Room.
part of room

// The two rooms differ only in the records that `guest` doesn't hold.
pub spec fn Room.looks_like(self, other: Room, guest: Name) -> Bool {
  @name == other.name
    and @key == other.key
    and @members == other.members
    and identical(@joins, other.joins)
    and match (@play, other.play) {
      (some(a), some(b)) => a.clock == b.clock and games_look_alike(a.game, b.game, guest)
      (none, none) => true
      else => false
    }
}

spec fn games_look_alike(a: Game, b: Game, guest: Name) -> Bool {
  a.seats == b.seats and a.round.looks_like(b.round, guest)
}

// Each pair is the two rooms' games. There's nothing to show unless all four are in progress.
proof fn handing_over_tells_nothing(
  before: (Game?, Game?),
  after: (Game?, Game?),
  outgoing: Name,
  incoming: Name,
  pass: Pass,
  guest: Name,
) {
  require if (before, after) is ((some(was_a), some(was_b)), (some(a), some(b))) {
    games_look_alike(was_a, was_b, if incoming == guest { outgoing } else { guest })
      and not dealers_in(was_a.seats).has(incoming)
      and a.is_handed_over(was_a, outgoing, incoming, pass)
      and b.is_handed_over(was_b, outgoing, incoming, pass)
  }

  claim if (before, after) is ((some(_), some(_)), (some(a), some(b))) {
    games_look_alike(a, b, guest)
  }

  if (before, after) is ((some(was_a), some(was_b)), (some(a), some(b))) {
    (was, now) = ((was_a.round, was_b.round), (a.round, b.round))
    if incoming == guest {
      comeback_tells_nothing(was, now, outgoing, incoming)
    } else {
      takeover_tells_nothing(was, now, outgoing, incoming, guest)
    }
  }
}

// A refusal is compared whoever it's for.
type Heard = news(List<Message>) | refused(Refusal)

fn heard_by(guest: Name, messages: [Message]) -> Heard {
  :news(messages.filter(message => message.to == guest))
}

pub proof fn looking_tells_nothing(a: Room, b: Room, guest: Name) {
  require a.looks_like(b, guest)
  claim a.look(guest) == b.look(guest)
}

pub proof fn listing_tells_nothing(a: Room, b: Room, guest: Name) {
  require a.looks_like(b, guest)
  claim a.has_free_seat() == b.has_free_seat() and a.roster() == b.roster()
}

pub proof fn clock_tells_nothing(
  a: Room,
  b: Room,
  guest: Name,
  now: MonotonicTime,
  turn: Duration,
) {
  require a.looks_like(b, guest)
  claim a.due(now, turn) == b.due(now, turn)
  claim a.stage() == b.stage() and a.standing_warning(guest) == b.standing_warning(guest)
}

// Twins get the same new deal, so they'd miss a leak of that. But `start` and `challenge` each
// claim to show it only through `opening`, which this covers.
pub proof fn opening_tells_nothing(members: [Name], a: Game, b: Game, guest: Name) {
  require a.seats == b.seats, a.round.looks_like(b.round, guest)
  claim heard_by(guest, opening(members, a)) == heard_by(guest, opening(members, b))
}

// A computer dealer never peeks. `move_bot` claims to make the move that `bot.choose` picks from
// just these two things, and that can use nothing else but chance.
pub proof fn bot_sees_nothing(a: Game, b: Game) {
  require a.round.looks_like(b.round, a.round.on_turn())
  claim a.round.view(a.round.on_turn()) == b.round.view(b.round.on_turn())
  claim a.round.dealers == b.round.dealers
}

// Two rooms that `guest` can't tell apart. Both get the same time and the same random numbers,
// whatever those are.
//
// The prover needs different steps for each change, to see that the rooms still look alike. So each
// method makes both runs itself, and three repeat the step that both succeed or neither does.
pub type Twins { guest: Name, a: Room, b: Room, clock: StoppedClock, rolls: List<Size> }
  claim @a.looks_like(@b, @guest)
  claim not is_bot(@guest)  // No guest has such a name, so none is handed a leaver's records.

// The changes that may read the clock or roll the dice. They're cases and not closures, since a
// helper's `with` doesn't reach into a closure that it's given.
type Change =
  | join(Name, Pass, RoomKey?)
  | start
  | leave(Name, Pass, Exit)
  | add_claim(Name, Statement)

// Makes a change with the clock stopped and these rolls, and returns what `guest` hears of it.
inline fn replay(
  edit room: Room,
  change: Change,
  guest: Name,
  clock: StoppedClock,
  rolls: List<Size>,
) -> Heard {
  with Clock = clock, Random = Dice { rolls } {
    heard_by(guest, match change {
      :join(newcomer, pass, key) => room.join(newcomer, pass, key, clock.at)
      :start => room.start()
      :leave(member, pass, exit) => room.leave(member, pass, exit)
      :add_claim(maker, statement) => room.add_claim(maker, statement)
    }) catch why {
      :refused(why)
    }
  }
}

pub fn Twins.warn(edit self) -> Bool fails nothing {
  proved require @a.stage() is some(:running)
  claim result

  @a.warn() == @b.warn()
}

pub fn Twins.begin_last_second(edit self) {
  proved require @a.stage() is some(:warned)

  @a.begin_last_second(@clock.at)
  @b.begin_last_second(@clock.at)
}

pub fn Twins.join(edit self, newcomer: Name, pass: Pass, key: RoomKey?) -> Bool fails nothing {
  // A guest who comes back with the right pass may learn their stand-in's hand.
  proved require if newcomer == @guest {
    if (@a.play, @b.play) is (some(a), some(b))
        and a.game.stand_in_for(@guest, pass) is some(stand_in) {
      a.game.round.looks_like(b.game.round, stand_in)
    }
  }

  claim result

  from_a = replay(edit @a, :join(newcomer, pass, key), @guest, @clock, @rolls)
  from_b = replay(edit @b, :join(newcomer, pass, key), @guest, @clock, @rolls)
  spec before = ((old @a).playing(), (old @b).playing())
  spec after = (@a.playing(), @b.playing())
  prove (from_a is :news(_)) == (from_b is :news(_))
  proof if before.0?.stand_in_for(newcomer, pass) is some(stand_in) and from_a is :news(_) {
    handing_over_tells_nothing(before, after, stand_in, newcomer, pass, @guest)
  }

  from_a == from_b
}

pub fn Twins.invite(edit self) -> Bool fails nothing {
  claim result

  from_a = heard_by(@guest, @a.invite(@clock.at)) catch why { :refused(why) }
  from_b = heard_by(@guest, @b.invite(@clock.at)) catch why { :refused(why) }
  from_a == from_b
}

pub fn Twins.dismiss(edit self) -> Bool fails nothing {
  claim result

  from_a = heard_by(@guest, @a.dismiss()) catch why { :refused(why) }
  from_b = heard_by(@guest, @b.dismiss()) catch why { :refused(why) }
  from_a == from_b
}

pub fn Twins.start(edit self) -> Bool fails nothing {
  claim result

  from_a = replay(edit @a, :start, @guest, @clock, @rolls)
  from_b = replay(edit @b, :start, @guest, @clock, @rolls)
  prove (from_a is :news(_)) == (from_b is :news(_))
  prove if from_a is :news(_) { @a.playing() == @b.playing() }

  from_a == from_b
}

pub fn Twins.leave(edit self, member: Name, pass: Pass, exit: Exit) -> Bool fails nothing {
  claim result

  from_a = replay(edit @a, :leave(member, pass, exit), @guest, @clock, @rolls)
  from_b = replay(edit @b, :leave(member, pass, exit), @guest, @clock, @rolls)
  prove (@a.play is none) == (@b.play is none)
  prove @a.members == @b.members
  prove if old @a.play is none or @a.play is none { from_a == from_b }
  prove if @a.play is not none { from_a == from_b }

  spec before = ((old @a).playing(), (old @b).playing())
  spec after = (@a.playing(), @b.playing())
  proof if @a.play is not none {
    handing_over_tells_nothing(before, after, member, free_bot_name(old @a.members), pass, @guest)
  }

  from_a == from_b
}

pub fn Twins.add_claim(edit self, maker: Name, statement: Statement) -> Bool fails nothing {
  claim result

  from_a = replay(edit @a, :add_claim(maker, statement), @guest, @clock, @rolls)
  from_b = replay(edit @b, :add_claim(maker, statement), @guest, @clock, @rolls)
  prove (from_a is :news(_)) == (from_b is :news(_))
  prove if from_a is :refused(_) { from_a == from_b }
  prove if (@a.playing(), @b.playing()) is (some(a), some(b)) {
    a.round.looks_like(b.round, @guest)
  }

  prove if (@a.playing(), @b.playing()) is (some(a), some(b)) {
    a.round.view(@guest) == b.round.view(@guest)
  }

  prove if from_a is :news(_) { from_a == from_b }

  from_a == from_b
}

// An accepted challenge lays the records out, so this only compares whether and why it's refused.
pub fn Twins.challenge(self, challenger: Name) -> Bool fails nothing {
  claim result

  refusal_of_challenge(@a, challenger) == refusal_of_challenge(@b, challenger)
}

fn refusal_of_challenge(take room: Room, challenger: Name) -> Refusal? {
  claim result == match (old room).playing() {
    none => Refusal { reason: "No game has begun." }
    some(game) if game.round.allows_challenge(challenger) => none
    some(game) => Refusal { reason: report.bad_move(game.round.objection_to_challenge(challenger)) }
  }

  _ = room.challenge(challenger) catch why { return why }
  none
}

type StoppedClock { at: MonotonicTime }

StoppedClock is Clock {
  fn monotonic(self) -> MonotonicTime { @at }
  forward now, monotonic_micros
}

type Dice { rolls: List<Size> }

Dice is Random {
  fn below(edit self, n: Int) -> Int {
    if @rolls.pop() is some(roll) and roll < n { roll } else { 0 }
  }

  forward bytes
}
