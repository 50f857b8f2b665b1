// Writes an arrangement out for people to read. Every line is indented, as a reply's lines are.
import ./arrangement { Arrangement }
import ./note
import ./piece { Piece }

const steps_per_system = 12

// A section's name, and then its note at every step that has been arranged.
spec fn part_line(arrangement: Arrangement, part: Int) -> [u8] {
  piece = arrangement.piece
  notes = range_list(0, arrangement.voicings.size)
    .flat_map(at => " {note_text(piece, at, part, arrangement.voicings[at][part])}".bytes)
  "  {piece.voices[part].name}:".bytes + notes + "\n".bytes
}

// A line for each section, to hand out to its singers.
pub fn parts(arrangement: Arrangement) -> Text {
  claim result.bytes
    == range_list(0, arrangement.piece.voices.size).flat_map(part => part_line(arrangement, part))

  piece = arrangement.piece
  var text = ""
  for part, voice in piece.voices {
    text.add("  {voice.name}:")
    for at, voicing in arrangement.voicings {
      text.add(" {note_text(piece, at, part, voicing[part])}")
    }

    text.add("\n")
  }

  text
}

// A table to revise from, with a numbered column for each chord, cut into lengths that fit a
// screen.
pub fn overview(arrangement: Arrangement) -> Text {
  piece = arrangement.piece
  labels: List<Text> = ["", ""] + piece.voices.map(voice => copy voice.name)
  columns = List.filled_by(piece.melody.size, at => column(arrangement, at))
  columns.chunks(steps_per_system).map(system => lay_out([copy labels] + system)).join("  \n")
}

fn column(arrangement: Arrangement, at: Size) -> List<Text> {
  piece = arrangement.piece
  ["{at + 1}", chord_text(piece, at)]
    + List.filled_by(piece.voices.size, part => cell(arrangement, at, part))
}

// A pin is marked with a star. From the first unreachable chord on, only what the director gave is
// known.
fn cell(arrangement: Arrangement, at: Size, part: Size) -> Text {
  piece = arrangement.piece
  if piece.pinned(at, part) is some(pitch) { return "{note_text(piece, at, part, pitch)}*" }
  if part == 0 { return note_text(piece, at, part, piece.tune(at)) }
  voicing = arrangement.voicings.get(at) else return "."
  note_text(piece, at, part, voicing[part])
}

fn lay_out(columns: [List<Text>]) -> Text {
  widths = columns.map(cells => cells.map(cell => cell.size).max() else 0)
  var text = ""
  for row in 0..columns[0].size {
    var line = ""
    for index, cells in columns { line.add("  {cells[row].pad_end(widths[index])}") }
    text.add("{line.trim_end()}\n")
  }

  text
}

// The melody keeps the director's spelling, and an added note is spelled as its chord spells it.
// Only a pin can be outside its chord.
pub fn note_text(piece: Piece, at: Size, part: Size, pitch: Int) -> Text {
  step = piece.melody[at]
  name = if part == 0 {
    Int(step.note.name)
  } else if piece.role(at, pitch) is some(role) and step.chord.name(role) is some(in_chord) {
    in_chord
  } else {
    return note.spell(note.usual_name(pitch), pitch)
  }

  note.spell(name + piece.key.fifths, pitch)
}

pub fn chord_text(piece: Piece, at: Size) -> Text { piece.melody[at].chord.text(piece.key.fifths) }
