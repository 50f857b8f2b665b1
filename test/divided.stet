// Gives the built server short pieces for eight voices, which it mustn't refuse.
import net
import random
import tasks
import server/listener
import ./client {
  check, fifths, notes_in, octaves, returns_in, rows_for, with_director, with_server,
}

// A choir has two voices in each of four ranges.
const divided: List<Text> = ["C4 G5", "G3 C5", "C3 G4", "F2 C4"]
const wider: List<Text> = ["C4 G5", "G3 D5", "C3 G4", "E2 C4"]
const widest: List<Text> = ["C4 A5", "F3 F5", "C3 A4", "E2 E4"]

// Returns the table.
fn arrange(edit director: listener.Connection, choir: [Text], melody: Str) -> List<Text> {
  for part in 0..8 {
    check(edit director, "VOICE v{part} {choir[part / 2]}", "OK")
  }

  check(edit director, "FORBID fifths octaves", "OK")
  check(edit director, "MELODY {melody}", "OK")
  rows_for(edit director, "ARRANGE", "OK arranged")
}

// Holds these chords, and returns the table.
fn hold(edit director: listener.Connection, first: Size, last: Size) -> List<Text> {
  numbers = List.filled_by(last + 1 - first, step => "{first + step}")
  table = rows_for(edit director, "HOLD {numbers.join(" ")}", "OK arranged")
  for part in 1..8 {
    notes = notes_in(table, "v{part}")
    if notes[first - 1..last].any(note => note != "~{notes[first - 2]}") {
      panic("v{part} doesn't hold its note")
    }
  }

  table
}

// Has one director get a table alone, and then several at once, who have to get the same.
fn get_same_tables(
  port: net.Port,
  directors: Size,
  talk: concurrent fn(edit listener.Connection) -> List<Text> fails listener.EndReason,
) {
  alone = with_director(port, director => talk(edit director))
  tables = tasks.map_index(directors, _ => with_director(port, director => talk(edit director)))
  if tables.any(table => table != alone) { panic("the same lines got different tables") }
}

fn arrange_cadences(port: net.Port) {
  for (choir, melody) in [
    (wider, "E5:C F5:Dm7/G G5 E5:C"),
    (widest, "E5:C F5:Dm7/G G5 E5:C"),
    (widest, "G5:C A5:Dm7/G G5 G5:C"),
  ] {
    get_same_tables(port, 2, director => arrange(edit director, choir, melody))
  }
}

// Sets the meter, which has to be quick and keep the notes. Returns the new table.
fn set_meter(edit director: listener.Connection, meter: Str, before: [Text]) -> List<Text> {
  start = Clock.monotonic()
  table = rows_for(edit director, "METER {meter}", "OK arranged")
  if Clock.monotonic() - start > 1s { panic("METER {meter} wasn't answered at once") }
  for part in 0..8 {
    if notes_in(table, "v{part}") != notes_in(before, "v{part}") { panic("METER changed v{part}") }
  }

  table
}

fn bar_hymn(edit director: listener.Connection) {
  line = " D5:G D5:D7 E5:Cmaj7 E5:Am7 D5:G7 C5:Am7 B4:Em7 C5:D7 D5:Bm7 B4:G"
  table = arrange(edit director, divided, line.repeat(6))
  for meter in ["4", "3 PICKUP 1"] { _ = set_meter(edit director, meter, table) }
  if set_meter(edit director, "none", table) != table { panic("METER none left a trace") }
}

fn hold_short_notes(port: net.Port) {
  get_same_tables(port, 8, director => {
    _ = arrange(edit director, divided, "E5:C G5:Dm7/G F5 E5 D5 C5:C")
    held = hold(edit director, 3, 5)
    barred = set_meter(edit director, "4", held)
    if notes_in(barred, "(bar)").join(" ") != "1 1 1 1 2 2" { panic("the bars are wrong") }
    barred
  })

  for (melody, first, last) in [
    ("E5:C G5:Dm7/G G5 G5 E5:C", 3, 4),
    ("G5:G7{" G5".repeat(15)} E5:C", 2, 16),
  ] {
    with_director(port, director => {
      _ = arrange(edit director, divided, melody)
      _ = hold(edit director, first, last)
    })
  }
}

// A chord of five notes, under a high melody, has the most voicings.
const full_chords: List<Text> = ["Dm7/G", "Fmaj7/G", "Em7/A", "Am7/D", "G7/C", "Bm7b5/E"]
const high_notes: List<Text> = ["D5", "E5", "F5", "G5"]

fn one_of(edit rng: random.Rng, words: [Text]) -> Text { words[rng.below(words.size)] }

// Draws sixteen notes over full chords, and holds the chord that lasts. The cases go through the
// choirs.
fn arrange_and_hold_drawn_piece(edit director: listener.Connection, case: Size) {
  var rng = random.new(u64(case)), melody = ""
  first = 2 + rng.below(6)
  last = first + 2 + rng.below(8)
  for number in 1..=16 {
    melody.add(" {one_of(edit rng, high_notes)}")
    if not (first <= number <= last) { melody.add(":{one_of(edit rng, full_chords)}") }
  }

  _ = arrange(edit director, [divided, wider, widest][case % 3], melody)
  _ = hold(edit director, first, last)
}

// To be sure that a hold can't go on, every voicing has to be followed to its end.
fn hold_too_long(edit director: listener.Connection) {
  _ = arrange(edit director, divided, "G5:G7{" G5".repeat(79)} F#5:F#")
  numbers = List.filled_by(80, step => "{2 + step}")
  check(edit director, "HOLD {numbers.join(" ")}", "IMPOSSIBLE at chord 81 ")
}

fn arrange_long_pedal(edit director: listener.Connection) {
  _ = arrange(edit director, widest, "G5:C A5:Dm7/G{" G5 A5".repeat(9)} G5:C")
}

fn repeat_chant(edit director: listener.Connection, choir: [Text], melody: Str) {
  _ = arrange(edit director, choir, melody)
  table = rows_for(edit director, "VERSES 2", "OK arranged")
  if returns_in(fifths, table) or returns_in(octaves, table) {
    panic("{melody} has a parallel between its verses")
  }
}

const sevenths: List<Text> = ["Cmaj7", "Dm7", "Em7", "Fmaj7", "G7", "Am7", "Dm7/G"]

// Draws a chant of three to five chords. The cases go through the choirs.
fn repeat_drawn_chant(edit director: listener.Connection, case: Size) {
  var rng = random.new(u64(case))
  steps = List.filled_by(
    3 + rng.below(3),
    _ => "{one_of(edit rng, high_notes)}:{one_of(edit rng, sevenths)}",
  )
  repeat_chant(edit director, [divided, wider, widest][case % 3], steps.join(" "))
}

fn main() {
  with_server("20s", port => {
    for melody in ["E5:Cmaj7 G5:G7 D5:Dm7", "F5:Dm7 F5:G7 G5:Cmaj7"] {
      with_director(port, director => repeat_chant(edit director, divided, melody))
    }

    _ = tasks.map_index(
      18,
      case => with_director(port, director => repeat_drawn_chant(edit director, case)),
    )
  })

  with_server("30s", port => {
    with_director(port, director => bar_hymn(edit director))
    arrange_cadences(port)
    hold_short_notes(port)
    _ = tasks.map_index(5, case => with_director(port, director => match case {
      0 => hold_too_long(edit director)
      1 => arrange_long_pedal(edit director)
      else => arrange_and_hold_drawn_piece(edit director, case)
    }))
  })
}
