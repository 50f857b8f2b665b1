// A piece together with its notes, so that the notes can't be those of an earlier version.
import ./meter { Meter }
import ./piece { Piece }
import ./promises {
  avoids_parallels, is_complete, is_fit_note, is_impossible, is_longest, is_singable, keeps_leaps,
}
import ./refusal { Refusal }
import ./rules { Voicing }
import ./search

pub type Arrangement { pub readonly piece: Piece, pub readonly voicings: List<Voicing> }
  claim not @piece.voices.is_empty() and not @piece.melody.is_empty()
  claim is_singable(@piece, @voicings)
  claim is_longest(@piece, @voicings.size)
  claim is_complete(@piece, @voicings) or is_impossible(@piece)

pub fn Arrangement.new(take piece: Piece) -> Arrangement {
  if piece.voices.is_empty() { fail Refusal.no_voices }
  if piece.melody.is_empty() { fail Refusal.no_melody }
  voicings = search.arrange(piece)
  Arrangement { piece, voicings }
}

// Bars have no bearing on the notes, so there's nothing to search for.
pub fn Arrangement.with_meter(self, meter: Meter?) -> Arrangement {
  var piece = copy @piece
  piece.set_meter(meter)
  Arrangement { piece, voicings: @voicings }
}

// Where the choir is stopped.
pub type Blockage =
  // No arrangement reaches this step, even in the first verse.
  | in_verse(at: Size)
  // A whole verse can be sung, but none can lead into the next.
  | between_verses

// The first step that can't be reached, which may be that of the second verse.
pub fn Blockage.step(self) -> Size {
  match self {
    :in_verse(at) => at
    :between_verses => 0
  }
}

// Returns none if the whole piece has been arranged.
pub fn Arrangement.blockage(self) -> Blockage? {
  claim (result is none) == is_complete(@piece, @voicings)
  claim if result is some(:in_verse(at)) { at == @voicings.size < @piece.melody.size }
  claim if result is some(:between_verses) { @voicings.size == @piece.melody.size }

  if @voicings.size < @piece.melody.size { return :in_verse(@voicings.size) }
  if rules.is_repeatable(@piece, @voicings) { none } else { :between_verses }
}

// Whatever the director has asked for, no section is left without a note, is sent outside its
// range, or sings above any section that's higher than it.
pub proof fn nobody_is_let_down(arrangement: Arrangement, at: Size, upper: Size, lower: Size) {
  require at < arrangement.voicings.size, upper <= lower < arrangement.piece.voices.size

  claim lower < arrangement.voicings[at].size
  claim arrangement.piece.voices[lower].low.pitch
    <= arrangement.voicings[at][lower]
    <= arrangement.piece.voices[lower].high.pitch
  claim arrangement.voicings[at][lower] <= arrangement.voicings[at][upper]

  if upper < lower { nobody_is_let_down(arrangement, at, upper, lower - 1) }
}

// However long a hold lasts, the note that a section started on is in every chord along the way,
// isn't above the section over it, and is any note that's pinned there.
pub proof fn a_held_note_stays_fit(arrangement: Arrangement, first: Size, at: Size, part: Size) {
  require first <= at < arrangement.voicings.size, 0 < part < arrangement.piece.voices.size
  require every later in first + 1..=at { arrangement.piece.holds.has(later) }

  claim part < arrangement.voicings[first].size and part < arrangement.voicings[at].size
  claim arrangement.voicings[at][part] == arrangement.voicings[first][part]
  claim is_fit_note(arrangement.piece, at, part, arrangement.voicings[first][part])
  claim arrangement.voicings[first][part] <= arrangement.voicings[at][part - 1]

  if first < at { a_held_note_stays_fit(arrangement, first, at - 1, part) }
}

// All that the choir sings, from the start of the first of these verses to the end of the last.
spec fn sung_through(verse: [Voicing], verses: Int) -> [Voicing] {
  if verses <= 0 { [] } else { sung_through(verse, verses - 1) + verse }
}

// A choir that's given its parts, and sings them straight through, is never asked for a leap that
// it can't manage or a parallel that was forbidden.
pub proof fn no_verse_trips_anyone(arrangement: Arrangement, verses: Int) {
  require is_complete(arrangement.piece, arrangement.voicings)
  require 1 <= verses <= arrangement.piece.verses

  spec sung = sung_through(arrangement.voicings, verses)
  claim sung.size > 0 and sung[sung.size - 1] == arrangement.voicings[arrangement.voicings.size - 1]
  claim every at in 1..sung.size {
    keeps_leaps(arrangement.piece, sung[at - 1], sung[at])
      and avoids_parallels(arrangement.piece, sung[at - 1], sung[at])
  }

  if verses > 1 { no_verse_trips_anyone(arrangement, verses - 1) }
}
