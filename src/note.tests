import ./model

test "notes have their MIDI pitches" {
  (text, pitch) = each(
    ("C4", 60),
    ("A4", 69),
    ("F#3", 54),
    ("Bb2", 46),
    ("Cb4", 59),
    ("B#3", 60),
    ("Ebb4", 62),
    ("Cbb0", 10),
    ("B##8", 121),
  )
  expect parse(text)?.pitch == pitch
}

test "every note is written as it was read" {
  letter = each("A", "B", "C", "D", "E", "F", "G")
  sign = each("", "#", "b", "##", "bb")
  text = "{letter}{sign}{each(0..9)}"
  expect parse(text)?.text() == text
  expect parse(text) is some(read) and read.pitch == model.pitch_of(text)
}

// A shift of key can take a name beyond double sharps, and a pin below the lowest octave.
test "however a pitch is spelled, a singer reads it as that pitch" {
  for name in -60..=60 {
    for pitch in -48..176 {
      if pitch_class(name) == pitch.floor_mod(12) {
        expect model.pitch_of(spell(name, pitch)) == pitch
      }
    }
  }
}

test "anything else isn't a note" {
  expect parse(each("", "C", "4", "H4", "c4", "C9", "C44", "C-1", "C#b4", "C###4", "é4", "Cé"))
    is none
}

test "every pitch has a usual name" {
  names = List.filled_by(12, i => spell(usual_name(60 + i), 60 + i))
  expect names.join(" ") == "C4 C#4 D4 Eb4 E4 F4 F#4 G4 G#4 A4 Bb4 B4"
}
