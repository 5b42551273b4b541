// Watches the clock in every room, and has the computer dealers move. It doesn't depend on a
// dealer's own connection, which may be stuck.
import shared_state
import tasks
import ./hall { Shared }

// It takes two checks to unseat someone, and each may be this late.
const tick = 250ms

// The warning comes with a quarter of a turn left, which has to be enough to act on.
pub type TurnTime = Duration where it >= 5s, "must be at least 5s"

// Runs until it's canceled.
pub fn run() {
  while tasks.sleep(tick) is :woke {
    now = Clock.monotonic()
    for room in shared_state.read(Shared, state => state.rooms_due(now)) {
      // A bug in one room mustn't end the server.
      tasks.isolated(() => check_clock(room)) catch why {
        Log.line("couldn't keep time in room {room}: {why}")
      }
    }
  }
}

// The time is read afresh, since the rooms before this one may have taken seconds.
fn check_clock(room: Str) {
  shared_state.change(Shared, (state, tx) => state.check_clock(edit tx, room, Clock.monotonic()))
}
