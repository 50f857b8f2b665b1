// What an arrangement has to obey. What it merely prefers is in taste.stet.
import ./interval { Interval }
import ./note { Pitch }
import ./piece { Piece }

// The notes that are sung together at one step, with one for each part, from the top.
pub type Voicing = List<Pitch>

// Whether a part may sing this pitch at this step, whatever the others sing.
pub fn may_sing(piece: Piece, at: Size, part: Size, pitch: Pitch) -> Bool {
  voice = piece.voices[part]
  is_called_for = if part == 0 {
    pitch == piece.tune(at)
  } else {
    piece.role(at, pitch) is not none
  }

  is_called_for
    and (piece.pinned(at, part) else pitch) == pitch
    and voice.low.pitch <= pitch <= voice.high.pitch
}

// Every pitch that a part may sing at this step.
pub fn choices(piece: Piece, at: Size, part: Size) -> List<Pitch> {
  var found = List<Pitch>()
  for pitch in 0..128 {
    if may_sing(piece, at, part, pitch) { found.push(pitch) }
  }

  found
}

// Every way to sing this step in which no parts cross.
pub fn voicings(piece: Piece, at: Size) -> List<Voicing> {
  var found: List<Voicing> = [[]]
  for part in 0..piece.voices.size { found = add_part_below(found, choices(piece, at, part)) }
  found
}

fn add_part_below(uppers: [Voicing], pitches: [Pitch]) -> List<Voicing> {
  var found = List<Voicing>()
  for upper in uppers {
    for pitch in pitches {
      if upper.is_empty() or pitch <= upper[upper.size - 1] { found.push(upper + [pitch]) }
    }
  }

  found
}

// Whether the choir may go from one voicing straight to another.
pub fn may_follow(piece: Piece, before: [Pitch], after: [Pitch]) -> Bool {
  not has_wide_leap(piece, before, after) and not has_parallel(piece.forbidden, before, after)
}

fn has_wide_leap(piece: Piece, before: [Pitch], after: [Pitch]) -> Bool {
  for part, voice in piece.voices {
    if voice.max_leap is some(limit) and (after[part] - before[part]).abs() > limit { return true }
  }

  false
}

// Two parts are parallel if they move in the same direction, and keep the same interval.
fn has_parallel(forbidden: [Interval], before: [Pitch], after: [Pitch]) -> Bool {
  for lower in 0..after.size {
    direction = (after[lower] - before[lower]).sign()
    if direction == 0 { continue }
    for upper in 0..lower {
      if (after[upper] - before[upper]).sign() != direction { continue }
      kept = interval.between(before[upper], before[lower])
      if kept == interval.between(after[upper], after[lower]) and forbidden.has(kept) {
        return true
      }
    }
  }

  false
}
