// Choirs of eight voices, and what the scripts ask of them. Each request has to be accepted.
import random
import server/listener
import ./client { check, fifths, notes_in, octaves, returns_in, rows_for }

// A choir has two voices in each of four ranges.
pub const divided: List<Text> = ["C4 G5", "G3 C5", "C3 G4", "F2 C4"]
pub const wider: List<Text> = ["C4 G5", "G3 D5", "C3 G4", "E2 C4"]
pub const widest: List<Text> = ["C4 A5", "F3 F5", "C3 A4", "E2 E4"]

// Ranges in which the longest melody is arranged in good time.
pub const narrower: List<Text> = ["C4 E5", "A3 B4", "D3 E4", "G2 B3"]

// Ten notes of a high melody, most of them with seventh chords.
pub const phrase_of_sevenths = " D5:G D5:D7 E5:Cmaj7 E5:Am7 D5:G7 C5:Am7 B4:Em7 C5:D7 D5:Bm7 B4:G"
pub const hymn_of_sevenths: Text = phrase_of_sevenths.repeat(6)

pub fn one_of(edit rng: random.Rng, words: [Text]) -> Text { words[rng.below(words.size)] }

// Declares v0 to v7, from the top. `leaps` has the LEAP of each part that has one.
pub fn declare(edit director: listener.Connection, choir: [Text], leaps: Map<Int, Int> = Map()) {
  for part in 0..8 {
    leap = if leaps.get(part) is some(limit) { " LEAP {limit}" } else { "" }
    check(edit director, "VOICE v{part} {choir[part / 2]}{leap}", "OK")
  }
}

pub fn draft(edit director: listener.Connection, choir: [Text], melody: Str) {
  declare(edit director, choir)
  check(edit director, "FORBID fifths octaves", "OK")
  check(edit director, "MELODY {melody}", "OK")
}

// Returns the table.
pub fn arrange(edit director: listener.Connection, choir: [Text], melody: Str) -> List<Text> {
  draft(edit director, choir, melody)
  rows_for(edit director, "ARRANGE", "OK arranged")
}

// Holds these chords, and returns the table.
pub fn hold(edit director: listener.Connection, first: Size, last: Size) -> List<Text> {
  numbers = List.filled_by(last + 1 - first, step => "{first + step}")
  table = rows_for(edit director, "HOLD {numbers.join(" ")}", "OK arranged")
  for part in 1..8 {
    notes = notes_in(table, "v{part}")
    if notes[first - 1..last].any(note => note != "~{notes[first - 2]}") {
      panic("v{part} doesn't hold its note")
    }
  }

  table
}

pub fn repeat_chant(edit director: listener.Connection, choir: [Text], melody: Str) {
  _ = arrange(edit director, choir, melody)
  table = rows_for(edit director, "VERSES 2", "OK arranged")
  if returns_in(fifths, table) or returns_in(octaves, table) {
    panic("{melody} has a parallel between its verses")
  }
}
