// Tells a director what's in the way at a step that can't be reached.
import ./arrangement { Blockage }
import ./piece { Piece }
import ./rules
import ./score

pub fn explain(piece: Piece, blockage: Blockage) -> Text {
  match blockage {
    :in_verse(at) => explain_step(piece, at)
    :between_verses => "every way from chord {piece.melody.size} into the next verse has {faults(piece, is_held: false)}"
  }
}

fn explain_step(piece: Piece, at: Size) -> Text {
  for part in 0..piece.voices.size {
    if rules.choices(piece, at, part).is_empty() { return explain_silence(piece, at, part) }
  }

  if must_cross(piece, at) { return "the parts would have to cross" }

  // The step can be sung by itself, so the trouble is in getting there.
  "every way from chord {at} has {faults(piece, piece.holds.has(at))}"
}

// All that could be wrong with a move in this piece.
fn faults(piece: Piece, is_held: Bool) -> Text {
  var causes = List<Text>()
  if not piece.forbidden.is_empty() { causes.push("a forbidden parallel") }
  if piece.voices.any(voice => voice.max_leap is not none) { causes.push("too wide a leap") }
  if is_held { causes.push("a move during a hold") }
  causes.join(" or ")
}

// Each part leaves the most room for those below by taking its highest note. This doesn't list the
// voicings, since a METER gets an explanation too, and there may be too many.
fn must_cross(piece: Piece, at: Size) -> Bool {
  var above = piece.tune(at)
  for part in 1..piece.voices.size {
    above = rules.choices(piece, at, part).filter(pitch => pitch <= above).max() else return true
  }

  false
}

// Says why a part has no note at all.
fn explain_silence(piece: Piece, at: Size, part: Size) -> Text {
  name = piece.voices[part].name
  if part == 0 {
    return "the melody's {score.note_text(piece, at, part, piece.tune(at))} is out of range for {name}"
  }

  pitch = piece.pinned(at, part) else return "none of its notes is in range for {name}"
  fault = if piece.role(at, pitch) is none { "isn't in the chord" } else { "is out of range" }
  "the pin {score.note_text(piece, at, part, pitch)} in {name} {fault}"
}
