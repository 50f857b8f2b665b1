// What a director is promised about an arrangement, in terms for the claims to use.
// It's kept apart from rules.stet on purpose, so that one slip can't change both.
import ./interval
import ./note { Pitch }
import ./piece { Piece }

// The top part has the melody, in the agreed key. Any other part has a note of the chord. Each note
// is in its singers' range, and is the pinned one if there's a pin.
pub spec fn is_fit_note(piece: Piece, at: Size, part: Size, pitch: Pitch) -> Bool {
  if at >= piece.melody.size or part >= piece.voices.size { return false }
  step = piece.melody[at]
  voice = piece.voices[part]
  unshifted = pitch - piece.key.shift
  (if part == 0 { unshifted == step.note.pitch } else { step.chord.role(unshifted) is not none })
    and voice.low.pitch <= pitch <= voice.high.pitch
    and (if piece.pins.get((voice.name, at)) is some(pinned) { unshifted == pinned })
}

// Each of these top few parts has a fit note, and none is above the part before it.
pub spec fn is_fit_top(piece: Piece, at: Size, notes: [Pitch]) -> Bool {
  (every part in 0..notes.size {
    part < piece.voices.size and is_fit_note(piece, at, part, notes[part])
  }) and (every part in 1..notes.size { notes[part] <= notes[part - 1] })
}

pub spec fn is_fit_voicing(piece: Piece, at: Size, notes: [Pitch]) -> Bool {
  notes.size == piece.voices.size and is_fit_top(piece, at, notes)
}

// Whether one part, going from a to next_a, moves in a forbidden parallel with another.
pub spec fn is_forbidden(piece: Piece, a: Pitch, next_a: Pitch, b: Pitch, next_b: Pitch) -> Bool {
  ((a < next_a and b < next_b) or (a > next_a and b > next_b))
    and interval.between(a, b) == interval.between(next_a, next_b)
    and piece.forbidden.has(interval.between(a, b))
}

pub spec fn keeps_leaps(piece: Piece, before: [Pitch], after: [Pitch]) -> Bool {
  before.size == piece.voices.size
    and after.size == before.size
    and every part, voice in piece.voices {
      if voice.max_leap is some(limit) { -limit <= after[part] - before[part] <= limit }
    }
}

pub spec fn avoids_parallels(piece: Piece, before: [Pitch], after: [Pitch]) -> Bool {
  before.size == after.size and every lower in 0..after.size {
    every upper in 0..lower {
      not is_forbidden(piece, before[upper], after[upper], before[lower], after[lower])
    }
  }
}

spec fn moves_only_the_melody(before: [Pitch], after: [Pitch]) -> Bool {
  before.size == after.size and every part in 1..after.size { after[part] == before[part] }
}

// `is_held` says whether the move is to a held chord.
pub spec fn is_fit_move(piece: Piece, is_held: Bool, before: [Pitch], after: [Pitch]) -> Bool {
  keeps_leaps(piece, before, after)
    and avoids_parallels(piece, before, after)
    and (if is_held { moves_only_the_melody(before, after) })
}

// Whether these are voicings for the piece's first few steps, or all of them, that keep every rule.
pub spec fn is_singable(piece: Piece, voicings: [List<Pitch>]) -> Bool {
  voicings.size <= piece.melody.size
    and (every at in 0..voicings.size { is_fit_voicing(piece, at, voicings[at]) })
    and (every at in 1..voicings.size {
      is_fit_move(piece, piece.holds.has(at), voicings[at - 1], voicings[at])
    })
}

// Whether no arrangement that keeps every rule gets further into the piece than this many steps.
pub spec fn is_longest(piece: Piece, steps: Int) -> Bool {
  every rival: List<List<Pitch>> {
    if is_singable(piece, rival) { rival.size <= steps }
  }
}

// Whether these voicings are a whole verse, which can be sung as many times as was asked. There's
// no break between verses, so going from the last voicing back to the first is a move like any
// other.
pub spec fn is_complete(piece: Piece, voicings: [List<Pitch>]) -> Bool {
  0 < voicings.size == piece.melody.size
    and (piece.verses == 1 or is_fit_move(piece, false, voicings[voicings.size - 1], voicings[0]))
}

// Whether no arrangement that keeps every rule gets to the end of the last verse.
pub spec fn is_impossible(piece: Piece) -> Bool {
  every rival: List<List<Pitch>> {
    not (is_singable(piece, rival) and is_complete(piece, rival))
  }
}
