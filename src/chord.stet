// Chord names, and the notes that belong to each.
import ./note { Name }

// Each column is a note of the chord, as a count of fifths above its root: a major third is 4, and
// a minor third is -3. A suspension takes the third's place.
table Quality        | suffix: Str | third: Name | fifth: Name | added: Name? {
  major              | ""          | 4           | 1           | none
  minor              | "m"         | -3          | 1           | none
  diminished         | "dim"       | -3          | -6          | none
  augmented          | "aug"       | 4           | 8           | none
  suspended_second   | "sus2"      | 2           | 1           | none
  suspended_fourth   | "sus4"      | -1          | 1           | none
  sixth              | "6"         | 4           | 1           | 3
  minor_sixth        | "m6"        | -3          | 1           | 3
  seventh            | "7"         | 4           | 1           | -2
  major_seventh      | "maj7"      | 4           | 1           | 5
  minor_seventh      | "m7"        | -3          | 1           | -2
  half_diminished    | "m7b5"      | -3          | -6          | -2
  diminished_seventh | "dim7"      | -3          | -6          | -9
  suspended_seventh  | "7sus4"     | -1          | 1           | -2
  added_ninth        | "add9"      | 4           | 1           | 2
}

// `bass` is the note after the slash in a name such as C/E.
pub type Chord { pub readonly root: Name, quality: Quality, pub readonly bass: Name? }

// What a note is to its chord. `bass` is a note that's only there because of the slash, as in C/D.
pub type Role = root | third | fifth | added | bass

pub fn parse(text: Str) -> Chord? {
  (symbol, after_slash) = text.cut('/')
  (root, suffix) = try note.split_name(symbol)
  quality = try Quality.all.first_where(each => each.suffix == suffix)
  bass_text = after_slash else return Chord { root, quality, bass: none }
  (bass, rest) = try note.split_name(bass_text)
  if rest.is_empty() { Chord { root, quality, bass } } else { none }
}

// Writes the chord in a key that's this many fifths higher.
pub fn Chord.text(self, fifths: Int = 0) -> Text {
  slash = if @bass is some(bass) { "/{note.name_text(bass + fifths)}" } else { "" }
  "{note.name_text(@root + fifths)}{@quality.suffix}{slash}"
}

// The name of the note that has this role, if the chord has one.
pub fn Chord.name(self, role: Role) -> Int? {
  match role {
    :root => @root
    :third => @root + @quality.third
    :fifth => @root + @quality.fifth
    :added => @root + try @quality.added
    :bass => Int(try @bass)
  }
}

pub fn Chord.names(self) -> List<Int> { Role.all.filter_map(role => @name(role)) }

// Returns none if the pitch doesn't belong to the chord.
pub fn Chord.role(self, pitch: Int) -> Role? {
  Role.all.first_where(role => {
    @name(role) is some(name) and note.pitch_class(name) == pitch.floor_mod(12)
  })
}
