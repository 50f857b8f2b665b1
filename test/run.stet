// Tries the built server, for what a simulation can't show: real sockets, time and memory.
// The program's path is in PROGRAM, and a free port is in PORT.
import exec
import net
import settings
import unix
import server/listener

// Sends one line, and returns the reply's last line, which is the only one that isn't indented.
fn ask(edit director: listener.Connection, line: Str) -> Text {
  director.send("{line}\n")
  last_line(edit director)
}

fn last_line(edit director: listener.Connection) -> Text {
  loop {
    line = director.read_line(1 << 20).utf8_lossy()
    if not line.starts_with(" ") { return line }
  }
}

fn check(edit director: listener.Connection, line: Str, start: Str) {
  answer = ask(edit director, line)
  if not answer.starts_with(start) { panic("{line.first_bytes(40)} got: {answer}") }
}

fn with_director(port: net.Port, talk: fn(edit listener.Connection) fails listener.EndReason) {
  socket = net.connect("127.0.0.1", port)
  var director = listener.wrap_outgoing(socket.id(), 120s)
  if not last_line(edit director).starts_with("OK") { panic("there was no greeting") }
  talk(edit director)
}

fn main() {
  program = Env.get("PROGRAM") else panic("PROGRAM isn't set")
  port = settings.port("PORT") else panic("PORT isn't set")
  command = exec.any_program(program, ["--listen", "127.0.0.1:{port}"])
  :started(server) = exec.start(command, exec.Start { output: :pipe, error: :inherit })
    else panic("the server didn't start")
  if Exec.stream(server, :output)?.next() is none { panic("the server didn't start") }

  with_director(port, director => check(edit director, "VOICE alto G3 C5", "OK alto G3-C5"))

  // On Windows, :term is a kill.
  stopped = exec.stop(server, :term, 10s)
  if stopped is not :exited(0) and Process.system() is not :windows {
    panic("the server didn't stop cleanly")
  }
}
