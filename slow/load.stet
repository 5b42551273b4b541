// Checks whether the clocks are punctual on this machine, under the first two loads in README.md.
// That varies from run to run. It takes minutes, wants the machine to itself, and opens over 10,000
// sockets.
//
//     stet build && PROGRAM=tmp/main PORT=9000 stet run slow/load.stet
import net
import tasks
import /test/harness { Guest, enter, with_server }
import /test/solo { play_until }

const play_time = 30s
const time_before_flood = 15s

// The guests are returned, so that they stay connected.
fn flood(port: net.Port, count: Int, at: MonotonicTime) -> List<Guest> {
  guests = tasks.map_index(count, max_tasks: 100, i => enter(port, "idler{i}"))
  _ = tasks.sleep(at - Clock.monotonic())
  for guest in guests {
    guest.write("\n".repeat(16 << 10))
    _ = tasks.yield_now()
  }

  guests
}

fn measure(room_count: Int, flooder_count: Int) {
  with_server((port, _) => {
    began = Clock.monotonic()
    (times, _) = tasks.all(
      () => tasks.map_index(room_count, i => play_until(port, i, room_count, began + play_time).1),
      () => flood(port, flooder_count, began + time_before_flood),
    )
    slowest = times.join([]).max() else panic("no computer dealer moved")
    Console.print("{room_count} rooms and {flooder_count} floods: the slowest move took {slowest}")
    if slowest > 3s { panic("a computer dealer was late") }
  }, time_limit: 5m)
}

fn main() {
  measure(5000, 0)
  measure(200, 10_000)
}
