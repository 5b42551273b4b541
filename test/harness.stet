// What the scripts share: the built server, and a guest on a real socket.
import exec
import net
import settings
import tasks

// The built program, with these arguments.
pub fn program(arguments: [Text]) -> exec.Command {
  exec.any_program(Env.get("PROGRAM") else panic("PROGRAM isn't set"), arguments)
}

// Runs the server for as long as `visit` takes.
pub fn with_server<E>(
  visit: fn(net.Port, exec.Child) fails E,
  turn_time: Duration = 3m,
  environment: List<exec.EnvVar> = [],
  time_limit: Duration = 60s,
) {
  port = settings.port("PORT") else panic("PORT isn't set")
  command = program(["--listen", "127.0.0.1:{port}", "--turn-time", "{turn_time}"])
  start = exec.Start { output: :pipe, error: :inherit, settings: environment }
  :started(server) = exec.start(command, start) else panic("the server didn't start")
  if Exec.stream(server, :output)?.next() is none { panic("the server didn't start") }

  if tasks.within(time_limit, () => visit(port, server)) is :cut_short(_) {
    panic("the script took too long")
  }

  if exec.stop(server, :term, 10s) is not :exited(0) { panic("the server didn't stop cleanly") }
}

pub data Guest { name: Text, socket: net.Conn }

// Reads until what has arrived ends with `ending`. Returns false if the connection ends first.
pub fn Guest.hears(self, ending: Str) -> Bool {
  var heard = ""
  while not heard.ends_with(ending) {
    bytes = (@socket.next() catch _ { none }) else return false
    heard = heard.last_bytes(ending.size) + bytes.utf8_lossy()
  }

  true
}

pub fn Guest.send(self, lines: Str) {
  @socket.add(lines.bytes) catch _ { panic("{@name} was cut off") }
}

pub fn Guest.ask(self, lines: Str, ending: Str) {
  @send(lines)
  if not @hears(ending) { panic("{@name} was cut off") }
}

// A guest who reads by lines.
pub type Player { pub readonly name: Text, socket: net.Conn, unread: Text = "" }

pub fn Player.send(self, line: Str) { @socket.add("{line}\r\n".bytes) }

// Returns all up to and including the first line that has one of `marks`.
pub fn Player.read_until(edit self, marks: [Str]) -> Text {
  var heard = ""
  loop {
    end = @unread.find('\n') else {
      bytes = @socket.next() else panic("{@name} was cut off after: {heard}")
      @unread.add(bytes.utf8_lossy())
      continue
    }

    heard.add(@unread[..end + 1])
    @unread = copy @unread[end + 1..]
    if marks.any(mark => heard.contains(mark)) { return heard }
  }
}

pub fn sit_down(port: net.Port, name: Str, room: Str) -> Player {
  var player = Player { name, socket: net.connect("127.0.0.1", port) }
  player.send(name)
  player.send("join {room}")
  _ = player.read_until(["{name} sits down."])
  player
}

// Says nothing until the seat is lost, which has to be at least a second after just one warning.
pub fn Player.run_out_of_time(edit self) {
  marks = ["Time is short. Move soon, or lose your seat.", "You ran out of time"]
  if not @read_until(marks).contains(marks[0]) { panic("{@name} lost their seat unwarned") }
  warned = Clock.monotonic()
  if not @read_until(marks).contains(marks[1]) { panic("{@name} was warned twice") }
  notice = Clock.monotonic() - warned
  if notice < 1s { panic("{@name} lost their seat {notice} after the warning") }
}
