// Writes an arrangement out for people to read. Every line is indented, as a reply's lines are.
import ./arrangement { Arrangement }
import ./length
import ./meter { Meter }
import ./note
import ./piece { Piece }
import ./rhythm { Mark, Span }
import ./rules { Voicing }

const steps_per_system = 12

// A section's name, and then its own line for each verse.
spec fn part_line(arrangement: Arrangement, part: Int) -> [u8] {
  piece = arrangement.piece
  notes = line_text(piece, arrangement.voicings, part).bytes
  later_verses = range_list(1, piece.verses).flat_map(_ => " ||".bytes + notes)
  "  {piece.voices[part].name}:".bytes + notes + later_verses + "\n".bytes
}

// A line for each section, to hand out to its singers. The whole piece has to have been arranged.
pub fn parts(arrangement: Arrangement) -> Text {
  claim result.bytes
    == range_list(0, arrangement.piece.voices.size).flat_map(part => part_line(arrangement, part))

  piece = arrangement.piece
  var text = ""
  for part, voice in piece.voices {
    verse = line_text(piece, arrangement.voicings, part)
    text.add("  {voice.name}:{verse}")
    for _ in 1..piece.verses { text.add(" ||{verse}") }
    text.add("\n")
  }

  text
}

// The melody's line, for a director to check before there's an arrangement.
pub fn melody(piece: Piece) -> Text {
  solo: List<Voicing> = List.filled_by(piece.melody.size, at => [note.Pitch(piece.tune(at))])
  "  melody:{line_text(piece, solo, 0)}\n"
}

fn line_text(piece: Piece, voicings: [Voicing], part: Size) -> Text {
  // It has all of the section's notes and rests, in order.
  claim result.bytes == piece.line(part)
    .flat_map(span => span.marks(piece.meter))
    .flat_map(mark => written_mark(piece, voicings, part, mark))

  marks = piece.line(part).flat_map(span => span.marks(piece.meter))
  var text = ""
  for done, mark in marks {
    invariant text.bytes
      == marks[..done].flat_map(each => written_mark(piece, voicings, part, each))

    text.add(mark_text(piece, voicings, part, mark))
  }

  text
}

// Any bar line, a rest or the note that this section was given, its length, and any tie.
spec fn written_mark(piece: Piece, voicings: [Voicing], part: Size, mark: Mark) -> [u8] {
  // A note that wasn't given can't be written, and no mark's text is empty.
  if mark.span.step is some(at) and (at >= voicings.size or part >= voicings[at].size) { return [] }

  name = match mark.span.step {
    some(at) => note_text(piece, at, part, voicings[at][part]).bytes
    none => "R".bytes
  }

  (if mark.follows_bar_line { " | " } else { " " }).bytes
    + name
    + length.suffix(mark.span.end - mark.span.start).bytes
    + (if mark.is_tied { "~" } else { "" }).bytes
}

fn mark_text(piece: Piece, voicings: [Voicing], part: Size, mark: Mark) -> Text {
  claim result.bytes == written_mark(piece, voicings, part, mark)

  Span { step, start, end } = mark.span
  var text: Text = if mark.follows_bar_line { " | " } else { " " }
  text.add(if step is some(at) { note_text(piece, at, part, voicings[at][part]) } else { "R" })
  text.add(length.suffix(end - start))
  if mark.is_tied { text.add("~") }
  text
}

// One row of a table, with a cell for each step.
data Row { label: Text, cells: List<Text> }

// A table to revise from, with a numbered column for each chord, cut into lengths that fit a
// screen.
pub fn overview(arrangement: Arrangement) -> Text {
  piece = arrangement.piece
  steps = piece.melody.size
  var rows: List<Row> = [
    Row { label: "", cells: List.filled_by(steps, at => "{at + 1}") },
    Row { label: "", cells: List.filled_by(steps, at => chord_text(piece, at)) },
  ]

  if piece.meter is some(meter) { rows.push(bar_row(piece, meter)) }
  for part in 0..piece.voices.size { rows.push(part_row(arrangement, part)) }

  var systems = List<Text>()
  for first in 0..steps by steps_per_system {
    systems.push(lay_out(rows, first, min(first + steps_per_system, steps)))
  }

  systems.join("  \n")
}

// The bar in which each note begins.
fn bar_row(piece: Piece, meter: Meter) -> Row {
  notes = rhythm.spans(piece.rhythm).filter(span => span.step is not none)
  Row { label: "(bar)", cells: notes.map(span => "{meter.bar_at(span.start)}") }
}

fn part_row(arrangement: Arrangement, part: Size) -> Row {
  piece = arrangement.piece
  cells = List.filled_by(piece.melody.size, at => {
    "{if piece.is_held(at, part) { "~" } else { "" }}{cell(arrangement, at, part)}"
  })

  Row { label: piece.voices[part].name, cells }
}

// A pin is marked with a star. From the first unreachable chord on, only what the director gave is
// known.
fn cell(arrangement: Arrangement, at: Size, part: Size) -> Text {
  piece = arrangement.piece
  if piece.pinned(at, part) is some(pitch) { return "{note_text(piece, at, part, pitch)}*" }
  if part == 0 { return note_text(piece, at, part, piece.tune(at)) }
  voicing = arrangement.voicings.get(at) else return "."
  note_text(piece, at, part, voicing[part])
}

// The labels, and the columns from step `first` up to step `end`.
fn lay_out(rows: [Row], first: Size, end: Size) -> Text {
  label_width = rows.map(row => row.label.size).max() else 0
  widths = List.filled_by(
    end - first,
    column => rows.map(row => row.cells[first + column].size).max() else 0,
  )
  var text = ""
  for row in rows {
    var line = "  {row.label.pad_end(label_width)}"
    for column, cell in row.cells[first..end] { line.add("  {cell.pad_end(widths[column])}") }
    text.add("{line.trim_end()}\n")
  }

  text
}

// The melody keeps the director's spelling, and an added note is spelled as its chord spells it.
// Only a pin can be outside its chord.
pub fn note_text(piece: Piece, at: Size, part: Size, pitch: Int) -> Text {
  step = piece.melody[at]
  name = if part == 0 {
    Int(step.note.name)
  } else if piece.role(at, pitch) is some(role) and step.chord.name(role) is some(in_chord) {
    in_chord
  } else {
    return note.spell(note.usual_name(pitch), pitch)
  }

  note.spell(name + piece.key.fifths, pitch)
}

pub fn chord_text(piece: Piece, at: Size) -> Text { piece.melody[at].chord.text(piece.key.fifths) }
