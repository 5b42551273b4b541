// A person who plays game after game against five computer dealers, to keep a server busy.
import net
import tasks
import ./harness { Player, sit_down }

const opening_time = 5s

// The rooms open one after another, and this is number `at` of `count`.
pub fn open_room(port: net.Port, at: Int, count: Int) -> Player {
  _ = tasks.sleep(opening_time * at / count)
  player = sit_down(port, "guest{at}", "room{at}")
  player.send("invite\n".repeat(5) + "start")
  player
}

// Returns at the player's first turn after `end`, with the longest that a computer dealer took.
pub fn play_until(edit player: Player, end: MonotonicTime) -> Duration {
  var slowest = 0s, bot_began: MonotonicTime? = none
  loop {
    heard = player.read_until([" turn", "Type start to play again.", "lost your seat"])
    now = Clock.monotonic()
    if bot_began.take() is some(began) { slowest = max(slowest, now - began) }
    if heard.contains("lost your seat") {
      panic("{player.name} moved at once, but lost their seat")
    }

    if heard.ends_with("'s turn.\n") {
      bot_began = now
    } else if heard.ends_with("play again.\n") {
      player.send("start")
    } else if now >= end {
      return slowest
    } else {
      player.send(
        if heard.ends_with("first claim.\n") { "claim a after 1830" } else { "challenge" }
      )
    }
  }
}
