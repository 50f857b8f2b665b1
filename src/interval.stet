// The intervals in which a director can forbid two parts to move in parallel.
import ./note { Pitch }

pub type Interval = seconds | thirds | fourths | tritones | fifths | sixths | sevenths | octaves

// Extra octaves are ignored, so a twelfth is a fifth, and a unison is an octave.
pub fn between(a: Pitch, b: Pitch) -> Interval { of_semitones((a - b).abs() % 12) }

table of_semitones(semitones: Int) -> Interval {
  1 or 2   => :seconds
  3 or 4   => :thirds
  5        => :fourths
  6        => :tritones
  7        => :fifths
  8 or 9   => :sixths
  10 or 11 => :sevenths
  else     => :octaves
}
