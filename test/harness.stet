// What the scripts share: the built server, and a guest on a real socket.
import exec
import net
import settings
import tasks

// The built program, with these arguments.
pub fn program(arguments: [Text]) -> exec.Command {
  exec.any_program(Env.get("PROGRAM") else panic("PROGRAM isn't set"), arguments)
}

// Runs the server for as long as `visit` takes.
pub fn with_server<E>(
  visit: fn(net.Port, exec.Child) fails E,
  turn_time: Duration = 3m,
  environment: List<exec.EnvVar> = [],
  time_limit: Duration = 60s,
) {
  port = settings.port("PORT") else panic("PORT isn't set")
  command = program(["--listen", "127.0.0.1:{port}", "--turn-time", "{turn_time}"])
  start = exec.Start { output: :pipe, error: :inherit, settings: environment }
  :started(server) = exec.start(command, start) else panic("the server didn't start")
  if Exec.stream(server, :output)?.next() is none { panic("the server didn't start") }

  if tasks.within(time_limit, () => visit(port, server)) is :cut_short(_) {
    panic("the script took too long")
  }

  if exec.stop(server, :term, 10s) is not :exited(0) { panic("the server didn't stop cleanly") }
}

// The last words of the help, and so of a welcome.
pub const end_of_help = "A first letter will do.\n"

pub type Guest { pub readonly name: Text, socket: net.Conn, unread: Text = "" }

pub fn connect(port: net.Port, name: Str) -> Guest {
  Guest { name, socket: net.connect("127.0.0.1", port) }
}

// Connects a guest, and waits for their welcome. Returns none if the server is full.
pub fn try_enter(port: net.Port, name: Str) -> Guest? {
  var guest = connect(port, name)
  if not guest.hears("What is your name?\n") { return none }
  guest.ask(name, end_of_help)
  guest
}

pub fn enter(port: net.Port, name: Str) -> Guest {
  try_enter(port, name) else panic("{name} wasn't let in")
}

// The name and the join are sent together, without waiting to be asked.
pub fn sit_down(port: net.Port, name: Str, room: Str) -> Guest {
  var guest = connect(port, name)
  guest.ask("{name}\njoin {room}", "{name} sits down.")
  guest
}

pub fn Guest.write(self, text: Str) { @socket.add(text.bytes) }

// Ends the line as telnet does.
pub fn Guest.send(self, line: Str) { @write("{line}\r\n") }

// Sends a line, and skips to the end of `mark`.
pub fn Guest.ask(edit self, line: Str, mark: Str) {
  @send(line)
  if not @hears(mark) { panic("{@name} was cut off") }
}

// Waits for more to arrive, and then for as long as it would take on a slow line. Returns false if
// the connection has ended.
fn Guest.receive(edit self, time_per_byte: Duration = 0s) -> Bool {
  bytes = @socket.next() else return false
  @unread.add(bytes.utf8_lossy())
  if time_per_byte > 0s { _ = tasks.sleep(time_per_byte * bytes.size) }
  true
}

// Skips to the end of `mark`, and keeps nothing from before it, which may be megabytes. Returns
// false if the connection ends or fails first.
pub fn Guest.hears(edit self, mark: Str, time_per_byte: Duration = 0s) -> Bool {
  loop {
    if @unread.cut_text(mark).1 is some(rest) {
      @unread = copy rest
      return true
    }

    @unread = copy @unread.last_bytes(mark.size)
    if not (@receive(time_per_byte) catch _ { false }) { return false }
  }
}

// Returns all up to and including the first line that has one of `marks`.
pub fn Guest.read_until(edit self, marks: [Str]) -> Text {
  var heard = ""
  loop {
    end = @unread.find('\n') else {
      if not @receive() { panic("{@name} was cut off after: {heard}") }
      continue
    }

    heard.add(@unread[..end + 1])
    @unread = copy @unread[end + 1..]
    if marks.any(mark => heard.contains(mark)) { return heard }
  }
}

// Says nothing until the seat is lost, which has to be at least a second after just one warning.
pub fn Guest.run_out_of_time(edit self) {
  marks = ["Time is short. Move soon, or lose your seat.", "You ran out of time"]
  if not @read_until(marks).contains(marks[0]) { panic("{@name} lost their seat unwarned") }
  warned = Clock.monotonic()
  if not @read_until(marks).contains(marks[1]) { panic("{@name} was warned twice") }
  notice = Clock.monotonic() - warned
  if notice < 1s { panic("{@name} lost their seat {notice} after the warning") }
}
