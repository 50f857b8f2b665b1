// What an arrangement has to obey. What it merely prefers is in taste.stet.
import ./interval
import ./note { Pitch }
import ./piece { Piece }
import ./promises {
  is_complete, is_fit_move, is_fit_note, is_fit_top, is_fit_voicing, is_forbidden, is_singable,
}

// The notes that are sung together at one step, with one for each part, from the top.
pub type Voicing = List<Pitch>

// Whether a part may sing this pitch at this step, whatever the others sing.
pub fn may_sing(piece: Piece, at: Size, part: Size, pitch: Pitch) -> Bool {
  claim result == is_fit_note(piece, at, part, pitch)

  voice = piece.voices[part]
  is_called_for = if part == 0 {
    pitch == piece.tune(at)
  } else {
    piece.role(at, pitch) is not none
  }

  is_called_for
    and (piece.pinned(at, part) else pitch) == pitch
    and voice.low.pitch <= pitch <= voice.high.pitch
}

// Every pitch that a part may sing at this step.
pub fn choices(piece: Piece, at: Size, part: Size) -> List<Pitch> {
  claim every pitch: Pitch { result.has(pitch) == is_fit_note(piece, at, part, pitch) }

  var found = List<Pitch>()
  for pitch in 0..128 {
    if may_sing(piece, at, part, pitch) { found.push(pitch) }
  }

  found
}

// Every way to sing this step in which no parts cross.
pub fn voicings(piece: Piece, at: Size) -> List<Voicing> {
  claim every notes in result { is_fit_voicing(piece, at, notes) }
  claim every notes: Voicing {
    if is_fit_voicing(piece, at, notes) { result.has(notes) }
  }

  var found: List<Voicing> = [[]]
  for part in 0..piece.voices.size {
    invariant every notes in found { notes.size == part and is_fit_top(piece, at, notes) }

    found = add_part_below(found, choices(piece, at, part))
  }

  found
}

// Whether these notes are one of the upper voicings, with one of the pitches at or below it.
spec fn is_extension(notes: [Pitch], uppers: [Voicing], pitches: [Pitch]) -> Bool {
  last = notes.size - 1
  last >= 0
    and uppers.has(notes[..last])
    and pitches.has(notes[last])
    and (last == 0 or notes[last] <= notes[last - 1])
}

fn add_part_below(uppers: [Voicing], pitches: [Pitch]) -> List<Voicing> {
  claim every notes: Voicing { result.has(notes) == is_extension(notes, uppers, pitches) }

  var found = List<Voicing>()
  for i, upper in uppers {
    for j, pitch in pitches {
      invariant every notes: Voicing {
        found.has(notes)
          == (is_extension(notes, uppers[..i], pitches)
            or is_extension(notes, [upper], pitches[..j]))
      }

      if upper.is_empty() or pitch <= upper[upper.size - 1] { found.push(upper + [pitch]) }
    }
  }

  found
}

// Whether these parts could go from one voicing to the other, if nobody else were singing.
pub spec fn is_fit_move_for(
  piece: Piece,
  is_held: Bool,
  before: [Pitch],
  after: [Pitch],
  parts: [Size],
) -> Bool {
  before.size == piece.voices.size
    and after.size == before.size
    and (every part in parts { part < after.size })
    and (every part in parts {
      if is_held and part > 0 { after[part] == before[part] }
    })
    and (every part in parts {
      if piece.voices[part].max_leap is some(limit) {
        -limit <= after[part] - before[part] <= limit
      }
    })
    and every a in parts {
      every b in parts {
        a == b or not is_forbidden(piece, before[a], after[a], before[b], after[b])
      }
    }
}

// Whether one more part may go from one voicing to the other, along with others that already do.
pub fn may_join(
  piece: Piece,
  is_held: Bool,
  before: [Pitch],
  after: [Pitch],
  others: [Size],
  part: Size,
) -> Bool {
  proved require is_fit_move_for(piece, is_held, before, after, others)
  proved require part < after.size and not others.has(part)
  claim result == is_fit_move_for(piece, is_held, before, after, others + [part])

  move = after[part] - before[part]
  if is_held and part > 0 and move != 0 { return false }
  if piece.voices[part].max_leap is some(limit) and move.abs() > limit { return false }
  if move == 0 or piece.forbidden.is_empty() { return true }

  // Two parts are parallel if they move in the same direction, and keep the same interval.
  for other in others {
    if (after[other] - before[other]).sign() != move.sign() { continue }
    kept = interval.between(before[other], before[part])
    if kept == interval.between(after[other], after[part]) and piece.forbidden.has(kept) {
      return false
    }
  }

  true
}

// Whether the whole choir may go from a verse's last voicing straight to the next one's first.
pub fn may_return(piece: Piece, last: Voicing, first: Voicing) -> Bool {
  proved require last.size == piece.voices.size and first.size == last.size
  claim result == is_fit_move(piece, false, last, first)

  parts = List.filled_by(piece.voices.size, part => Size(part))
  for part in 0..parts.size {
    invariant is_fit_move_for(piece, false, last, first, parts[..part])

    if not may_join(piece, false, last, first, parts[..part], part) { return false }
  }

  true
}

// Whether a whole verse can be sung as many times as was asked.
pub fn is_repeatable(piece: Piece, verse: [Voicing]) -> Bool {
  proved require 0 < verse.size == piece.melody.size and is_singable(piece, verse)
  claim result == is_complete(piece, verse)

  piece.verses == 1 or may_return(piece, verse[verse.size - 1], verse[0])
}
