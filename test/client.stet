// How the scripts start the built server, talk to it and read its tables.
// The program's path is in PROGRAM, and a free port is in PORT.
import exec
import net
import settings
import tasks
import unix
import server/listener

pub const too_many =
  "ERR there are too many choices to search, so narrow the ranges or drop a voice"

// The status is a reply's last line, which is the only one that isn't indented.
pub data Reply { rows: List<Text>, status: Text }

pub fn ask(edit director: listener.Connection, line: Str) -> Reply {
  director.send("{line}\n")
  read_reply(edit director)
}

fn read_reply(edit director: listener.Connection) -> Reply {
  var rows = List<Text>()
  loop {
    line = director.read_line(2 << 20).utf8_lossy()
    if not line.starts_with(" ") { return Reply { rows, status: line } }
    rows.push(line)
  }
}

// Sends one line, checks how its status line starts, and returns the rows above that.
pub fn rows_for(edit director: listener.Connection, line: Str, start: Str) -> List<Text> {
  Reply { rows, status } = ask(edit director, line)
  if not status.starts_with(start) { panic("{line.first_bytes(40)} got: {status}") }
  rows
}

pub fn check(edit director: listener.Connection, line: Str, start: Str) {
  _ = rows_for(edit director, line, start)
}

pub fn read_greeting(edit director: listener.Connection) {
  if not read_reply(edit director).status.starts_with("OK") { panic("there was no greeting") }
}

pub fn with_director<R>(
  port: net.Port,
  talk: fn(edit listener.Connection) -> R fails listener.EndReason,
) -> R {
  socket = net.connect("127.0.0.1", port)
  var director = listener.wrap_outgoing(socket.id(), 120s)
  read_greeting(edit director)
  talk(edit director)
}

pub fn with_server<E>(
  search_time: Str,
  limits: [exec.ResourceLimit] = [],
  scenario: fn(net.Port) fails E,
) {
  _ = time_server(search_time, limits, scenario)
}

// Returns all the processor time that the server used.
pub fn time_server<E>(
  search_time: Str,
  limits: [exec.ResourceLimit] = [],
  scenario: fn(net.Port) fails E,
) -> Duration {
  program = Env.get("PROGRAM") else panic("PROGRAM isn't set")
  port = settings.port("PORT") else panic("PORT isn't set")
  command =
    exec.any_program(program, ["--listen", "127.0.0.1:{port}", "--search-time", search_time])
  :started(server) = exec.start(command, exec.Start { output: :pipe, error: :inherit, limits })
    else panic("the server didn't start")
  if Exec.stream(server, :output)?.next() is none { panic("the server didn't start") }

  scenario(port)

  _ = Exec.signal(server, :term, false)
  _ = tasks.limit_waits(10s, () => Exec.wait_without_reaping(server))
  :ok(user, system, _) = Exec.resource_usage(server) else panic("the server didn't stop")

  // On Windows, :term is a kill.
  if exec.wait_for_end(server) is not :exited(0) and Process.system() is not :windows {
    panic("the server didn't stop cleanly")
  }

  Duration.from_ms((user + system) / 1000)
}

// After the delay, another director keeps the server busy for a moment, with long lines that are
// slow to read and start no search. Returns how long that took, which is the most processor time
// that it can have cost.
pub fn interrupt(port: net.Port, delay: Duration) -> Duration {
  _ = tasks.sleep(delay)
  lines = "MELODY{" C4".repeat(5400)} ?\n".repeat(8)
  start = Clock.monotonic()
  with_director(port, director => {
    while Clock.monotonic() - start < 500ms {
      director.send(lines)
      for _ in 0..8 {
        if not read_reply(edit director).status.starts_with("ERR") { panic("? was read as a note") }
      }
    }
  })

  Clock.monotonic() - start
}

// All that follows the label, in the rows that begin with it.
pub fn notes_in(rows: [Text], label: Str) -> List<Text> {
  rows
    .filter_map(row => row.strip_prefix("  {label} "))
    .flat_map(rest => rest.words().map(word => Text(word)))
}

pub const fifths = 7
pub const octaves = 0

// Whether two of the parts move in parallel from their last notes to their first, this many
// semitones apart.
pub fn returns_in(semitones: Int, tables: [Text]) -> Bool {
  ends = List.filled_by(8, part => {
    notes = notes_in(tables, "v{part}")
    (pitch_of(notes[notes.size - 1]), pitch_of(notes[0]))
  })

  for upper, (last, first) in ends {
    for (last_below, first_below) in ends[upper + 1..] {
      if (first - last) * (first_below - last_below) > 0
          and (last - last_below) % 12 == semitones
          and (first - first_below) % 12 == semitones {
        return true
      }
    }
  }

  false
}

// How many semitones each letter is above C.
table semitones_of(letter: u8) -> Int? {
  'C'  => 0
  'D'  => 2
  'E'  => 4
  'F'  => 5
  'G'  => 7
  'A'  => 9
  'B'  => 11
  else => none
}

// Reads a note such as F#3 or Bb2, as semitones above C0.
fn pitch_of(name: Str) -> Int {
  natural = semitones_of(name[0]) else panic("{name} isn't a note")
  (sharps, flats) = (name.count("#"), name.count("b"))
  octave = name[1 + sharps + flats..].to_int() else panic("{name} isn't a note")
  12 * octave + natural + sharps - flats
}

test pitch_of {
  "C0"   => 0
  "F#3"  => 42
  "Bb2"  => 34
  "Cb4"  => 47
  "Ebb4" => 50
}
