// Two thousand rooms play with short turns, and then a tenth of their people fall silent. Each of
// those has to be warned before they lose their seat.
import net
import tasks
import ./harness { with_server }
import ./solo { play_until }

const room_count = 2000
const silent_count = 200

fn fall_silent(port: net.Port, at: Int, end: MonotonicTime) {
  var (guest, _) = play_until(port, at, room_count, end)
  guest.run_out_of_time()
}

// This ends when it's canceled.
fn play_on(port: net.Port, at: Int) { _ = play_until(port, at, room_count, Clock.monotonic() + 1h) }

fn main() {
  with_server((port, _) => {
    end = Clock.monotonic() + 20s
    tasks.cancel_when(
      () => tasks.each_index(silent_count, i => fall_silent(port, i, end)),
      () => tasks.each_index(
        room_count - silent_count,
        i => play_on(port, silent_count + i),
      ) catch why {
        if not tasks.is_canceled() { panic("{why}") }
      },
    )
  }, turn_time: 5s, time_limit: 3m)
}
