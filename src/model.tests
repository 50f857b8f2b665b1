// A model of the music, written from the spec in plain semitones. It calls none of the server's
// code, even to read or write a note, so that one slip can't change both.
import ./note { Pitch }

pub data Singer { low: Int, high: Int, max_leap: Int? }

// A note of the melody, and the chord under it. These are all in the key that's sung, except for
// `chord_name`.
pub data Step {
  tune: Int,
  chord_name: Text,
  tones: List<Int>,
  pins: Map<Int, Int>,
  is_held: Bool = false,
}

pub data Case {
  singers: List<Singer>,
  steps: List<Step>,
  forbidden: List<Text>,
  shift: Int,
  verses: Int = 1,
}

// The notes that are sung together, from the top.
pub type Row = List<Pitch>

pub const chords: List<(Text, List<Int>)> = [
  ("C", [0, 4, 7]),
  ("Dm", [2, 5, 9]),
  ("G7", [7, 11, 2, 5]),
  ("F/A", [5, 9, 0]),
  ("Bb", [10, 2, 5]),
  ("C/D", [0, 4, 7, 2]),
  ("F#dim7", [6, 9, 0, 3]),
]

pub const interval_names: List<Text> = [
  "octaves", "seconds", "seconds", "thirds", "thirds", "fourths",
  "tritones", "fifths", "sixths", "sixths", "sevenths", "sevenths",
]

const note_names: List<Text> = ["C", "Db", "D", "D#", "E", "F", "Gb", "G", "Ab", "A", "A#", "B"]

pub fn written(pitch: Int) -> Text { "{note_names[pitch % 12]}{pitch / 12 - 1}" }

// What follows the name in a VOICE command.
pub fn Singer.words(self) -> Text {
  leap = if @max_leap is some(limit) { " LEAP {limit}" } else { "" }
  "{written(@low)} {written(@high)}{leap}"
}

// Reads a letter and any sharps or flats. Returns the semitones above C, and the rest of the word.
pub fn split_name(word: Str) -> (Int, Text) {
  var semitones = note_names.find(word[..1]) else panic("{word} doesn't start with a note")
  var at = 1
  while word.get(at) is some('#' | 'b') {
    semitones += if word[at] == '#' { 1 } else { -1 }
    at += 1
  }

  (semitones, word[at..])
}

pub fn pitch_of(word: Str) -> Int {
  (semitones, rest) = split_name(word)
  octave = rest.to_int() else panic("{word} has no octave")
  12 * (octave + 1) + semitones
}

// Whether these notes, for the top few parts, can be sung at this step. At the very start,
// `before` is empty.
pub fn Case.allows(self, at: Size, before: [Pitch], row: [Pitch]) -> Bool {
  step = @steps[at]
  for part, pitch in row {
    if pitch < @singers[part].low or pitch > @singers[part].high { return false }
    if part == 0 and pitch != step.tune { return false }
    if part > 0 and (not step.tones.has(pitch % 12) or pitch > row[part - 1]) { return false }
    if step.pins.get(part) is some(pinned) and pinned != pitch { return false }
    if before.is_empty() { continue }
    if step.is_held and part > 0 and pitch != before[part] { return false }
    if @singers[part].max_leap is some(limit) and (pitch - before[part]).abs() > limit {
      return false
    }

    for upper in 0..part {
      is_similar = (pitch - before[part]) * (row[upper] - before[upper]) > 0
      was = interval_names[(before[upper] - before[part]) % 12]
      now = interval_names[(row[upper] - pitch) % 12]
      if is_similar and was == now and @forbidden.has(now) { return false }
    }
  }

  true
}

// Every way to sing this step, after the row before it.
pub fn Case.rows_after(self, at: Size, before: [Pitch]) -> List<Row> {
  var partial: List<Row> = [[]]
  for singer in @singers {
    var wider = List<Row>()
    for row in partial {
      for pitch in singer.low..=singer.high {
        next = copy row + [Pitch(pitch)]
        if @allows(at, before, next) { wider.push(next) }
      }
    }

    partial = wider
  }

  partial
}

// How many steps some arrangement can get through.
pub fn Case.reach(self) -> Size {
  var reached: List<Row> = [[]]
  for at in 0..@steps.size {
    var next = Set<Row>()
    for before in reached { next.extend(@rows_after(at, before)) }
    if next.is_empty() { return at }
    reached = next.keys()
  }

  @steps.size
}

// Whether these rows can be sung at the first few steps.
pub fn Case.allows_start(self, rows: [Row]) -> Bool {
  for at, row in rows {
    if not @allows(at, rows.get(at - 1) else [], row) { return false }
  }

  true
}

// Whether these rows, one for each step, can be sung through every verse with no break.
pub fn Case.allows_all(self, rows: [Row]) -> Bool {
  var before = Row()
  for _ in 0..@verses {
    for at, row in rows {
      if not @allows(at, before, row) { return false }
      before = row
    }
  }

  rows.size == @steps.size
}

// Whether any arrangement gets to the end of the last verse. Every verse has the same notes, so it
// has to come back to the row that it began with.
pub fn Case.is_possible(self) -> Bool {
  if @reach() < @steps.size { return false }
  @verses == 1 or @rows_after(0, []).any(first => {
    var reached: List<Row> = [copy first]
    for at in 1..@steps.size {
      reached = Set.of(reached.flat_map(before => @rows_after(at, before))).keys()
    }

    reached.any(last => @allows(0, last, first))
  })
}
