// The key that a piece is sung in, compared with the one that it was submitted in.
import ./note

// A number of semitones up, to at most two octaves either way.
pub type Shift = Int where -24 <= it <= 24

// `fifths` is what to add to each note's name. It's all that tells F# major from Gb major.
pub data Key { shift: Shift, fifths: Int }

// Chooses the spelling that gives these names the fewest sharps and flats, and prefers flats on a
// tie. A piece that's only moved by octaves keeps the director's spelling.
pub fn choose(shift: Shift, names: [Int]) -> Key {
  if shift % 12 == 0 { return Key { shift, fifths: 0 } }
  nearest = note.usual_name(shift)
  fifths = [nearest - 12, nearest, nearest + 12].min_by(
    change => names.sum(name => note.sharps(name + change).abs())
  ) else panic("there are three to choose from")
  Key { shift, fifths }
}

pub fn Key.text(self) -> Text {
  if @shift == 0 { return "the submitted key" }
  "{@shift.abs().with_noun("semitone", "semitones")} {if @shift > 0 { "up" } else { "down" }}"
}
