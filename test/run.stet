// Tries the built server, for what a simulation can't show: real sockets, time and memory.
import exec
import net
import random
import tasks
import server/listener
import ./choirs { declare, divided, hymn_of_sevenths, narrower, one_of }
import ./client {
  ask, check, fifths, notes_in, read_greeting, returns_in, rows_for, too_many, with_director,
  with_server,
}

const phrase = " G4:G F#4:D E4:Em D4:Bm G4:Em A4:D7 B4:G C5:C B4:G A4:D7"

// Declares the most voices and the longest melody that are allowed.
fn draft_largest(edit director: listener.Connection, choir: [Text]) {
  declare(edit director, choir)
  check(edit director, "FORBID fifths", "OK")
  check(edit director, "MELODY{phrase.repeat(100)}", "OK 1,000 notes")
}

fn arrange_largest(edit director: listener.Connection) {
  draft_largest(edit director, narrower)
  tables = rows_for(edit director, "ARRANGE", "OK arranged")
  parts = rows_for(edit director, "FINISH", "OK finished")
  if parts.size != 8 { panic("there are {parts.size} parts") }
  for part in 0..8 {
    notes = notes_in(parts, "v{part}:")
    if notes.size != 1000 { panic("v{part} has {notes.size} notes") }
    if notes != notes_in(tables, "v{part}") { panic("v{part} isn't what the tables showed") }
  }

  melody = phrase.repeat(100).words().map(step => Text(step.cut(':').0))
  if notes_in(parts, "v0:") != melody { panic("the melody has changed") }
}

// With this first chord, the largest piece's best verse can't be repeated, and another is found.
fn repeat_largest(edit director: listener.Connection) {
  draft_largest(edit director, narrower)
  check(edit director, "CLEAR", "OK")
  check(edit director, "MELODY B4:Em{phrase.repeat(100).trim_prefix(" G4:G")}", "OK 1,000 notes")
  if not returns_in(fifths, rows_for(edit director, "ARRANGE", "OK arranged")) {
    panic("the best verse can be repeated, so this tries nothing")
  }

  tables = rows_for(edit director, "VERSES 8", "OK arranged")
  if returns_in(fifths, tables) { panic("there are fifths between the verses") }
  expected = List.filled_by(8, part => {
    "  v{part}: {List.filled(8, notes_in(tables, "v{part}").join(" ")).join(" || ")}"
  })

  if rows_for(edit director, "FINISH", "OK finished") != expected {
    panic("the verses aren't what the tables showed")
  }
}

// The most voices, notes and rests, at the greatest length and in the shortest bars. Every other
// note is a passing one.
fn print_longest(edit director: listener.Connection, verses: Int) {
  declare(edit director, divided)
  for _ in 0..2 {
    check(edit director, "MELODY{" F#4:F#=16 G#4=16 R=16 R=16".repeat(250)}", "OK")
  }

  check(edit director, "METER 2", "OK meter 2")
  check(edit director, "ARRANGE", "OK arranged")
  tables = rows_for(edit director, "HOLD passing", "OK arranged")
  parts = rows_for(edit director, "PARTS", "OK parts")
  if parts.size != 8 { panic("there are {parts.size} parts") }
  for part, line in parts {
    var bars = List<Text>()
    for pair in notes_in(tables, "v{part}").chunks(2) {
      if part > 0 and pair[1] != "~{pair[0]}" { panic("v{part} moves under a passing note") }
      for name in if part == 0 { pair } else { pair[..1] } {
        bars.grow_by(if part == 0 { 7 } else { 15 }, "{name}=2~")
        bars.push("{name}=2")
      }

      bars.grow_by(16, "R=2")
    }

    if bars.size != 16_000 or line != "  v{part}: {bars.join(" | ")}" {
      panic("v{part} isn't what the tables showed")
    }
  }

  if rows_for(edit director, "VERSES {verses}", "OK arranged") != tables {
    panic("VERSES changed the tables")
  }

  repeated = parts.map(line => line + " ||{line.cut(':').1 else ""}".repeat(verses - 1))
  if rows_for(edit director, "FINISH", "OK finished") != repeated {
    panic("FINISH differs from PARTS")
  }
}

const lower_parts: List<Int> = [1, 2, 3, 4, 5, 6, 7]

fn arrange_hymn_with_leaps(edit director: listener.Connection) {
  declare(edit director, divided, leaps: Map.of(lower_parts, part => (part, 4)))
  check(edit director, "FORBID fifths octaves", "OK")
  check(edit director, "MELODY{hymn_of_sevenths}", "OK 60 notes")
  check(edit director, "ARRANGE", "OK arranged")
}

// Chords in G, each with a melody note that's high enough to leave the other parts many voicings.
const high_steps: List<Text> = [
  "D5:G", "B4:G", "D5:G7", "C5:C", "E5:C", "E5:Cmaj7", "D5:D", "C5:D7", "D5:D7", "B4:Em7", "C5:Am7",
]

// None, a high one, the lowest, or all of the lower parts.
const uncertain_parts: List<List<Int>> = [[], [2], [7], lower_parts]

// A hymn for eight voices, in which the uncertain parts can't leap far. The seed draws its melody
// and their leaps.
data Hymn { seed: u64, uncertain: List<Int>, forbidden: Text }

// One for each mix of leaps and parallels.
fn drawn_hymns() -> List<Hymn> {
  var hymns = List<Hymn>()
  for uncertain in uncertain_parts {
    for forbidden in ["none", "fifths octaves"] {
      hymns.push(Hymn { seed: u64(hymns.size), uncertain, forbidden })
    }
  }

  hymns
}

fn arrange_drawn_hymn(edit director: listener.Connection, hymn: Hymn) {
  var rng = random.new(hymn.seed)
  declare(edit director, divided, leaps: Map.of(hymn.uncertain, part => (part, 3 + rng.below(3))))
  melody = List.filled_by(60, _ => one_of(edit rng, high_steps))
  check(edit director, "FORBID {hymn.forbidden}", "OK")
  check(edit director, "MELODY {melody.join(" ")}", "OK 60 notes")
  check(edit director, "ARRANGE", "OK arranged")
}

fn revise_hymn(edit director: listener.Connection) {
  check(edit director, "VOICE soprano C4 G5", "OK")
  check(edit director, "VOICE alto G3 C5", "OK")
  check(edit director, "VOICE bass A2 A3 LEAP 5", "OK")
  check(edit director, "MELODY{phrase.repeat(6)}", "OK")
  check(edit director, "ARRANGE", "OK arranged")
  check(edit director, "PIN alto 59 F4", "IMPOSSIBLE at chord 59 (G)")
  check(edit director, "PIN alto 59 G4", "OK arranged")
  check(edit director, "KEY -2", "OK arranged")
  check(edit director, "AGREE", "OK arranged")
  check(edit director, "FINISH", "OK finished")
}

fn run_out_of_memory(edit director: listener.Connection) {
  declare(edit director, List.filled(4, Text("C0 B8")))
  check(edit director, "MELODY B8:G7", "OK")
  check(edit director, "ARRANGE", too_many)
  for part in 2..8 { check(edit director, "DROP v{part}", "OK v0") }
  check(edit director, "ARRANGE", "OK arranged")
}

// Adds wide voices until there are too many choices, which mustn't disturb what was arranged.
fn run_out_while_revising(edit director: listener.Connection) {
  for part in 0..2 { check(edit director, "VOICE v{part} C0 B8", "OK") }
  check(edit director, "MELODY B8:G7", "OK")
  check(edit director, "ARRANGE", "OK arranged")
  var kept = ask(edit director, "PIN v1 1 F8")
  for part in 2..8 {
    reply = ask(edit director, "VOICE v{part} C0 B8")
    if reply.status.starts_with(too_many) {
      if ask(edit director, "ARRANGE") != kept { panic("a refused line changed the piece") }
      return
    }

    if reply.status != "OK arranged" { panic("v{part} got: {reply.status}") }
    kept = reply
  }

  panic("no limit was reached")
}

fn run_out_of_time(edit director: listener.Connection) {
  draft_largest(edit director, divided)
  check(edit director, "ARRANGE", too_many)
  for part in [1, 3, 5, 7] { check(edit director, "DROP v{part}", "OK v0") }
  check(edit director, "ARRANGE", "OK arranged")
}

const few_files = exec.ResourceLimit { resource: :files, soft: 128, hard: 128 }
const room_with_few_files = 80

// Fills the server, and checks that one more director is told so, and that the rest can go on.
fn overfill(port: net.Port) {
  sockets = List.filled_by(room_with_few_files, _ => net.connect("127.0.0.1", port))
  var directors = sockets.map(socket => listener.wrap_outgoing(socket.id(), 120s))
  for edit director in directors {
    read_greeting(edit director)
    check(edit director, "VOICE s C4 G5", "OK s C4-G5")
  }

  socket = net.connect("127.0.0.1", port)
  var late = listener.wrap_outgoing(socket.id(), 120s), heard = List<u8>()
  loop {
    heard.extend(late.read_some(1024) catch :closed { break })
  }

  if heard != "BYE the server is full\n".bytes { panic("a full server said: {heard.utf8_lossy()}") }

  check(edit directors[0], "VOICE a G3 C5", "OK s C4-G5, a G3-C5")
}

type Job =
  | arrange_largest
  | repeat_largest
  | print_longest(verses: Int)
  | run_out_of_memory
  | run_out_while_revising
  | revise_hymn

fn carry_out(edit director: listener.Connection, job: Job) {
  match job {
    :arrange_largest => arrange_largest(edit director)
    :repeat_largest => repeat_largest(edit director)
    :print_longest(verses) => print_longest(edit director, verses)
    :run_out_of_memory => run_out_of_memory(edit director)
    :run_out_while_revising => run_out_while_revising(edit director)
    :revise_hymn => revise_hymn(edit director)
  }
}

// A hundred directors talk at once. A few have heavy jobs, and the rest revise a hymn.
fn crowd(port: net.Port) {
  var jobs: List<Job> = [
    :arrange_largest,
    :run_out_of_memory,
    :run_out_while_revising,
    :print_longest(verses: 1),
    :print_longest(verses: 8),
    :repeat_largest,
  ]

  jobs.grow_to(100, :revise_hymn)
  _ = tasks.map(jobs, job => with_director(port, director => carry_out(edit director, job)))
}

fn main() {
  with_server("100s", crowd)
  with_server("20s", port => {
    _ = tasks.map(
      drawn_hymns(),
      hymn => with_director(port, director => arrange_drawn_hymn(edit director, hymn)),
    )
    with_director(port, director => arrange_hymn_with_leaps(edit director))
  })

  with_server("500ms", port => with_director(port, director => run_out_of_time(edit director)))
  with_server("20s", limits: [few_files], overfill)
}
