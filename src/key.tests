import ./samples
import ./score

fn tonic_after(tonic: Str, shift: Shift) -> Text {
  (name, _) = note.split_name(tonic) else panic("that isn't a name")
  major_scale = List.filled_by(7, i => name - 1 + i)
  note.name_text(name + choose(shift, major_scale).fifths)
}

test "a new key has as few sharps or flats as it can" {
  tonics = List.filled_by(12, shift => tonic_after("C", Shift(shift)))
  expect tonics.join(" ") == "C Db D Eb E F Gb G Ab A Bb B"
  expect tonic_after("Eb", -1) == "D"
  expect tonic_after("F#", 2) == "Ab"
}

test "a shift by octaves keeps the director's spelling" {
  expect tonic_after("C#", each(-24, -12, 0, 12)) == "C#"
}

test "the names move as far as the pitches do" (shift: Shift, names: List<note.Name>) {
  expect note.pitch_class(choose(shift, names.map(name => Int(name))).fifths) == shift.floor_mod(12)
}

// The name that's printed for the first chord, once the melody has been moved.
fn first_chord_after(melody: Str, shift: Int) -> Text {
  piece = samples.piece("VOICE all C2 C7\nMELODY {melody}\nARRANGE\nKEY {shift}\nAGREE")
  score.chord_text(piece, 0)
}

test "a tune in C goes up to D flat, and not to C sharp" {
  expect first_chord_after("C4:C C4 G4 G4 A4:F A4 G4:C F4:F F4 E4:C E4 D4:G D4 C4:C", 1) == "Db"
}
