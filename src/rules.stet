// What an arrangement has to obey. What it merely prefers is in taste.stet.
import ./interval
import ./note { Pitch }
import ./piece { Piece }
import ./promises {
  avoids_parallels, is_fit_move, is_fit_note, is_fit_top, is_fit_voicing, is_forbidden, keeps_leaps,
}

// The notes that are sung together at one step, with one for each part, from the top.
pub type Voicing = List<Pitch>

// Whether a part may sing this pitch at this step, whatever the others sing.
pub fn may_sing(piece: Piece, at: Size, part: Size, pitch: Pitch) -> Bool {
  claim result == is_fit_note(piece, at, part, pitch)

  voice = piece.voices[part]
  is_called_for = if part == 0 {
    pitch == piece.tune(at)
  } else {
    piece.role(at, pitch) is not none
  }

  is_called_for
    and (piece.pinned(at, part) else pitch) == pitch
    and voice.low.pitch <= pitch <= voice.high.pitch
}

// Every pitch that a part may sing at this step.
pub fn choices(piece: Piece, at: Size, part: Size) -> List<Pitch> {
  claim every pitch: Pitch { result.has(pitch) == is_fit_note(piece, at, part, pitch) }

  var found = List<Pitch>()
  for pitch in 0..128 {
    if may_sing(piece, at, part, pitch) { found.push(pitch) }
  }

  found
}

// Every way to sing this step in which no parts cross.
pub fn voicings(piece: Piece, at: Size) -> List<Voicing> {
  claim every notes in result { is_fit_voicing(piece, at, notes) }
  claim every notes: Voicing {
    if is_fit_voicing(piece, at, notes) { result.has(notes) }
  }

  var found: List<Voicing> = [[]]
  for part in 0..piece.voices.size {
    invariant every notes in found { notes.size == part and is_fit_top(piece, at, notes) }

    found = add_part_below(found, choices(piece, at, part))
  }

  found
}

// Whether these notes are one of the upper voicings, with one of the pitches at or below it.
spec fn is_extension(notes: [Pitch], uppers: [Voicing], pitches: [Pitch]) -> Bool {
  last = notes.size - 1
  last >= 0
    and uppers.has(notes[..last])
    and pitches.has(notes[last])
    and (last == 0 or notes[last] <= notes[last - 1])
}

fn add_part_below(uppers: [Voicing], pitches: [Pitch]) -> List<Voicing> {
  claim every notes: Voicing { result.has(notes) == is_extension(notes, uppers, pitches) }

  var found = List<Voicing>()
  for i, upper in uppers {
    for j, pitch in pitches {
      invariant every notes: Voicing {
        found.has(notes)
          == (is_extension(notes, uppers[..i], pitches)
            or is_extension(notes, [upper], pitches[..j]))
      }

      if upper.is_empty() or pitch <= upper[upper.size - 1] { found.push(upper + [pitch]) }
    }
  }

  found
}

// Whether the choir may go from one voicing straight to another.
pub fn may_follow(piece: Piece, before: [Pitch], after: [Pitch]) -> Bool {
  proved require before.size == piece.voices.size and after.size == before.size
  claim result == is_fit_move(piece, before, after)

  not has_wide_leap(piece, before, after) and not has_parallel(piece, before, after)
}

fn has_wide_leap(piece: Piece, before: [Pitch], after: [Pitch]) -> Bool {
  proved require before.size == piece.voices.size and after.size == before.size
  claim result == not keeps_leaps(piece, before, after)

  for part, voice in piece.voices {
    if voice.max_leap is some(limit) and (after[part] - before[part]).abs() > limit { return true }
  }

  false
}

// Two parts are parallel if they move in the same direction, and keep the same interval.
fn has_parallel(piece: Piece, before: [Pitch], after: [Pitch]) -> Bool {
  proved require before.size == after.size
  claim result == not avoids_parallels(piece, before, after)

  for lower in 0..after.size {
    direction = (after[lower] - before[lower]).sign()
    if direction == 0 { continue }
    for upper in 0..lower {
      if (after[upper] - before[upper]).sign() != direction { continue }
      kept = interval.between(before[upper], before[lower])
      if kept == interval.between(after[upper], after[lower]) and piece.forbidden.has(kept) {
        return true
      }
    }
  }

  false
}
