import ./model

// These are in semitones, as a chord book gives them, where the code counts in fifths.
const shapes: List<(Text, List<Int>)> = [
  ("", [0, 4, 7]),
  ("m", [0, 3, 7]),
  ("dim", [0, 3, 6]),
  ("aug", [0, 4, 8]),
  ("sus2", [0, 2, 7]),
  ("sus4", [0, 5, 7]),
  ("6", [0, 4, 7, 9]),
  ("m6", [0, 3, 7, 9]),
  ("7", [0, 4, 7, 10]),
  ("maj7", [0, 4, 7, 11]),
  ("m7", [0, 3, 7, 10]),
  ("m7b5", [0, 3, 6, 10]),
  ("dim7", [0, 3, 6, 9]),
  ("7sus4", [0, 5, 7, 10]),
  ("add9", [0, 2, 4, 7]),
]

fn Chord.has(self, pitch: Int) -> Bool { @role(pitch) is not none }

fn read(text: Str) -> Chord { parse(text) else panic("{text} isn't a chord") }

test "every chord, on every root, has just the notes that a chord book gives it" {
  expect shapes.size == Quality.all.size
  for (letter, natural) in [("C", 0), ("D", 2), ("E", 4), ("F", 5), ("G", 7), ("A", 9), ("B", 11)] {
    for (sign, change) in [("", 0), ("#", 1), ("b", -1), ("##", 2), ("bb", -2)] {
      for (suffix, semitones) in shapes {
        text = "{letter}{sign}{suffix}"
        chord = read(text)
        expect chord.text() == text
        for pitch in -24..150 {
          expect chord.has(pitch) == semitones.has((pitch - natural - change).floor_mod(12))
        }
      }
    }
  }
}

test "a slash adds its note to the chord" {
  expect read("C/E").role(52) == :third
  expect read("C/Bb").role(46) == :bass
  expect not read("C/Bb").has(47)
  expect read("F#m7/C#").text() == "F#m7/C#"
}

test "a slash adds nothing else, and takes nothing away" {
  names = ["C", "C#", "Db", "D", "Eb", "Fb", "E#", "F#", "G", "Ab", "A", "Cbb", "B"]
  for root in names {
    for bass in names {
      for (suffix, _) in shapes {
        (plain, slashed) = (read("{root}{suffix}"), read("{root}{suffix}/{bass}"))
        added = model.split_name(bass).0.floor_mod(12)
        for pitch in 0..12 {
          expect slashed.has(pitch) == (plain.has(pitch) or pitch == added)
        }
      }
    }
  }
}

test "a chord's notes are spelled from its root" {
  (text, names) = each(("Db7", "Db F Ab Cb"), ("F#", "F# A# C#"), ("Bdim7", "B D F Ab"))
  expect read(text).names().map(note.name_text).join(" ") == names
}

test "anything else isn't a chord" {
  expect parse(each("", "H", "am", "Cmin", "C13", "C/", "C/E4", "C/E/G", "/E")) is none
}
