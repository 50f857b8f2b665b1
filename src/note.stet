// Notes, and how they're written.

// A count of semitones, as in MIDI. Middle C is 60, and is written C4.
pub type Pitch = Int where 0 <= it <= 127

// A note's name without its octave, as a count of fifths above C: F is -1, G is 1 and F# is 6.
// Adding the same count to several names moves them to another key, and keeps them well spelled.
// The range is from F double flat to B double sharp.
pub type Name = Int where -15 <= it <= 19

pub data Note { name: Name, pitch: Pitch }

const letters = "FCGDAEB"

// How many semitones the name is above C, from 0 to 11.
pub fn pitch_class(name: Int) -> Int { (name.floor_mod(12) * 7) % 12 }

// The commonest name for a pitch, which is one of the twelve from Eb to G#.
pub fn usual_name(pitch: Int) -> Int { (pitch.floor_mod(12) * 7 + 3) % 12 - 3 }

// This is negative for flats.
pub fn sharps(name: Int) -> Int { (name + 1).floor_div(7) }

// Reads a name such as "Bb" from the start of the text, and returns it with the rest.
pub fn split_name(text: Str) -> (Name, Str)? {
  natural = (try letters.bytes.find(try text.get(0))) - 1
  for (sign, count) in [("##", 2), ("#", 1), ("bb", -2), ("b", -1)] {
    if text[1..].strip_prefix(sign) is some(rest) { return (Name(natural + 7 * count), rest) }
  }

  (Name(natural), text[1..])
}

// Reads a note such as "F#4". The octave is the letter's, so Cb4 is a semitone below C4.
pub fn parse(text: Str) -> Note? {
  (name, rest) = try split_name(text)
  [digit] = rest.bytes else return none
  if digit is not '0'..='8' { return none }
  octave = Int(digit - '0')
  pitch = 12 * (octave + 1) + pitch_class(name - 7 * sharps(name)) + sharps(name)
  Note { name, pitch }
}

pub fn name_text(name: Int) -> Text {
  sign = if sharps(name) < 0 { "b" } else { "#" }
  "{Char(letters[(name + 1).floor_mod(7)])}{sign.repeat(sharps(name).abs())}"
}

// Writes a pitch by one of its names, with its octave.
pub fn spell(name: Int, pitch: Int) -> Text {
  require pitch_class(name) == pitch.floor_mod(12)

  "{name_text(name)}{(pitch - sharps(name)).floor_div(12) - 1}"
}

pub fn Note.text(self) -> Text { spell(@name, @pitch) }
