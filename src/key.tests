import random
import ./samples
import ./score

fn tonic_after(tonic: Str, shift: Shift) -> Text {
  (name, _) = note.split_name(tonic) else panic("that isn't a name")
  major_scale = List.filled_by(7, i => name - 1 + i)
  note.name_text(name + choose(shift, major_scale).fifths)
}

test "a new key has as few sharps or flats as it can" {
  tonics = List.filled_by(12, shift => tonic_after("C", Shift(shift)))
  expect tonics.join(" ") == "C Db D Eb E F Gb G Ab A Bb B"
  expect tonic_after("Eb", -1) == "D"
  expect tonic_after("F#", 2) == "Ab"
}

test "a shift by octaves keeps the director's spelling" {
  expect tonic_after("C#", each(-24, -12, 0, 12)) == "C#"
}

test "the names move as far as the pitches do" (shift: Shift, names: List<note.Name>) {
  expect note.pitch_class(choose(shift, names.map(name => Int(name))).fifths) == shift.floor_mod(12)
}

// The name that's printed for the first chord, once the melody has been moved.
fn first_chord_after(melody: Str, shift: Int) -> Text {
  piece = samples.piece("VOICE all C2 C7\nMELODY {melody}\nARRANGE\nKEY {shift}\nAGREE")
  score.chord_text(piece, 0)
}

test "a tune in C goes up to D flat, and not to C sharp" {
  expect first_chord_after("C4:C C4 G4 G4 A4:F A4 G4:C F4:F F4 E4:C E4 D4:G D4 C4:C", 1) == "Db"
}

const major_keys: List<Text> = [
  "Gb", "Db", "Ab", "Eb", "Bb", "F", "C", "G", "D", "A", "E", "B", "F#",
]

// A major key's chords, each with its root as a count of fifths above the tonic.
const diatonic_chords: List<(Int, Text)> = [
  (0, ""),
  (-1, ""),
  (1, ""),
  (1, "7"),
  (2, "m"),
  (3, "m"),
  (4, "m"),
  (5, "dim"),
]

// A tune that starts on its tonic chord, and stays in its key.
fn major_tune(edit rng: random.Rng) -> Text {
  tonic = rng.below(15) - 7
  List
    .filled_by(1 + rng.below(16), at => {
      (root, suffix) = diatonic_chords[if at == 0 { 0 } else { rng.below(diatonic_chords.size) }]
      "{note.name_text(tonic - 1 + rng.below(7))}4:{note.name_text(tonic + root)}{suffix}"
    })
    .join(" ")
}

test "no shift puts a major tune in a key with more than six sharps or flats" (seed: u64) {
  var rng = random.new(seed)
  tune = major_tune(edit rng)
  for shift in -23..=23 {
    if shift % 12 != 0 { expect major_keys.has(first_chord_after(tune, shift)) }
  }
}

// The melody alone has as many flats in G flat minor, but the lower parts would get B double flat.
test "the chords' own notes count toward the spelling" {
  expect first_chord_after("E4:Em B4", 2) == "F#m"
}
