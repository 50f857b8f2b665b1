// A piece together with its notes, so that the notes can't be those of an earlier version.
import ./piece { Piece }
import ./promises { is_longest, is_singable }
import ./refusal { Refusal }
import ./rules { Voicing }
import ./search

pub type Arrangement { pub readonly piece: Piece, pub readonly voicings: List<Voicing> }
  claim is_singable(@piece, @voicings)
  claim is_longest(@piece, @voicings.size)

pub fn Arrangement.new(take piece: Piece) -> Arrangement {
  if piece.voices.is_empty() { fail Refusal.no_voices }
  if piece.melody.is_empty() { fail Refusal.no_melody }
  voicings = search.arrange(piece)
  Arrangement { piece, voicings }
}

// The first step that can't be reached, or none if the whole piece has been arranged.
pub fn Arrangement.first_unreachable(self) -> Size? {
  if @voicings.size < @piece.melody.size { @voicings.size } else { none }
}
