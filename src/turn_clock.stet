// The clock of the dealer on turn, and what a check of it finds to be due.
part of room

// A computer dealer moves at the first check of its clock after this much of its turn.
const bot_pause = 1.5s

// A move that was sent in time may still be unread when the server finds the time up, above all
// after a pause. So the seat is kept for this long from that check, and not from the end of the
// turn.
const grace = 1s

const warning_text = "Time is short. Move soon, or lose your seat."

type TurnClock { began: MonotonicTime, stage: Stage = :running }

// A person's turn goes through these in order. The last holds when their time was found to be up.
type Stage = running | warned | last_second(MonotonicTime)

// What has to be done next, while the dealer on turn hasn't moved.
pub type Due = bot_move | warning | last_second | unseating(Name)

// The clock was started during this call, so the dealer on turn has all of their time.
spec fn Room.has_new_turn(self) -> Bool {
  @play is some(play)
    and play.clock.stage is :running
    and any Clock.monotonic() returned now { now == play.clock.began }
}

// The clock was restarted if it was `outgoing`'s turn, and otherwise ran on.
spec fn Room.has_clock_after_takeover(self, earlier: Play?, outgoing: Name) -> Bool {
  if earlier is some(before) and @play is some(after) {
    if before.game.round.on_turn() == outgoing {
      @has_new_turn()
    } else {
      after.clock == before.clock
    }
  }
}

// A person has been on turn for at least this long.
spec fn Room.has_waited(self, now: MonotonicTime, time: Duration) -> Bool {
  @play is some(play) and not @awaits_bot() and now - play.clock.began >= time
}

// This person is on turn, and had been warned by a check that was at least a second ago.
pub spec fn Room.has_given_notice(self, person: Name, now: MonotonicTime) -> Bool {
  @play is some(play)
    and play.game.round.on_turn() == person
    and play.clock.stage is :last_second(since)
    and now - since >= 1s
}

// This is none if there's no game.
pub spec fn Room.stage(self) -> Stage? { @play?.clock.stage }

// A person is warned once, when a quarter of their time is left. A check takes only one step, so
// however late it comes, the warning and the last second aren't skipped.
pub fn Room.due(self, now: MonotonicTime, turn_time: Duration) -> Due? {
  claim (result is some(:bot_move))
    == (@play is some(play) and @awaits_bot() and now - play.clock.began >= 1.5s)
  claim (result is some(:warning))
    == (@has_waited(now, turn_time - turn_time / 4) and @stage() is some(:running))
  claim (result is some(:last_second))
    == (@has_waited(now, turn_time) and @stage() is some(:warned))
  claim (result is some(:unseating(_)))
    == (@has_waited(now, turn_time) and @stage() is some(:last_second(since)) and now - since >= 1s)
  claim if result is some(:unseating(dealer)) {
    @playing() is some(game) and dealer == game.round.on_turn() and @members.has(dealer)
  }

  play = try @play
  time_taken = now - play.clock.began
  if is_bot(play.game.round.on_turn()) {
    return if time_taken >= bot_pause { :bot_move } else { none }
  }

  time_left = turn_time - time_taken
  match play.clock.stage {
    :running if time_left <= turn_time / 4 => :warning
    :warned if time_left <= 0s => :last_second
    :last_second(since) if time_left <= 0s and now - since >= grace =>
      :unseating(play.game.round.on_turn())
    else => none
  }
}

pub fn Room.warn(edit self) -> Message {
  proved require @stage() is some(:running)
  claim @playing() == (old self).playing() and @stage() is some(:warned)
  claim @playing() is some(game) and result.to == game.round.on_turn()

  edit play = @play else panic("nobody is on turn")
  play.clock.stage = :warned
  Message { to: play.game.round.on_turn(), text: warning_text }
}

pub fn Room.begin_last_second(edit self, now: MonotonicTime) {
  proved require @stage() is some(:warned)
  claim @playing() == (old self).playing() and @stage() == :last_second(now)

  edit play = @play else panic("nobody is on turn")
  play.clock.stage = :last_second(now)
}

// The warning that this member has been given, if it's still their turn.
pub fn Room.standing_warning(self, member: Name) -> Text? {
  play = try @play
  is_warned = play.clock.stage is not :running and play.game.round.on_turn() == member
  if is_warned { warning_text } else { none }
}
