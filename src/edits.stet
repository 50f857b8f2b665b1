// What each command does to a piece, and when it's valid, in terms for the claims to use.
// Each `keeps` rule names the commands that may touch its part of the piece. Any other command,
// including one that's added later, has to leave that part alone.
import ./chord { Chord }
import ./command { Change, Command }
import ./interval { Interval }
import ./note { Note }
import ./piece { Entry, Piece, Step, Voice }
import ./rhythm { Slot }

pub spec fn notes_in(phrase: [Entry]) -> [(Note, Chord?)] { phrase.filter_map(entry => entry.sung) }

// Whether the melody has grown by just this phrase. A note with no chord keeps the one before.
pub spec fn is_continued(before: [Step], phrase: [(Note, Chord?)], now: [Step]) -> Bool {
  now.size == before.size + phrase.size
    and now[..before.size] == before
    and every at in before.size..now.size {
      now[at].note == phrase[at - before.size].0 and match phrase[at - before.size].1 {
        some(named) => now[at].chord == named
        none => at > 0 and now[at].chord == now[at - 1].chord
      }
    }
}

pub spec fn keeps_melody(before: Piece, command: Command, now: Piece) -> Bool {
  match command {
    :melody(phrase) => is_continued(before.melody, notes_in(phrase), now.melody)
    :clear => now.melody.is_empty()
    else => now.melody == before.melody
  }
}

pub spec fn slots_in(phrase: [Entry]) -> [Slot] {
  phrase.map(entry => Slot { length: entry.length, is_rest: entry.sung is none })
}

pub spec fn keeps_rhythm(before: Piece, command: Command, now: Piece) -> Bool {
  match command {
    :melody(phrase) => now.rhythm == before.rhythm + slots_in(phrase)
    :clear => now.rhythm.is_empty()
    else => now.rhythm == before.rhythm
  }
}

pub spec fn keeps_meter(before: Piece, command: Command, now: Piece) -> Bool {
  now.meter == if command is :change(:meter(meter)) { meter } else { before.meter }
}

pub spec fn keeps_verses(before: Piece, command: Command, now: Piece) -> Bool {
  now.verses == if command is :change(:verses(verses)) { verses } else { before.verses }
}

pub spec fn keeps_key(before: Piece, command: Command, now: Piece) -> Bool {
  command is :agree or now.key == before.key
}

// Whether the command asks to replace or remove the pin at this place.
pub spec fn lifts_pin(command: Command, name: Text, at: Size) -> Bool {
  match command {
    :pin(named, step, _) | :unpin(named, step) => named == name and step == at
    :change(:drop(named)) => named == name
    else => false
  }
}

// Pins are kept in the submitted key, and a director gives them in the agreed one.
pub spec fn keeps_pins(before: Piece, command: Command, now: Piece) -> Bool {
  every name: Text, at: Size {
    if not lifts_pin(command, name, at) {
      now.pins.get((name, at)) == before.pins.get((name, at))
    } else if command is :pin(_, _, pitch) {
      now.pins.get((name, at)) is some(pinned) and pinned + before.key.shift == pitch
    } else {
      not now.pins.has((name, at))
    }
  }
}

// Whether this step is in the piece, and isn't the first or just after a rest.
pub spec fn can_be_held(slots: [Slot], at: Int) -> Bool {
  0 < at < slots.count(slot => not slot.is_rest) and every index in 0..slots.size {
    if slots[index].is_rest { slots[..index].count(slot => not slot.is_rest) != at }
  }
}

pub spec fn is_passing(piece: Piece, at: Int) -> Bool {
  0 < at < piece.melody.size
    and piece.melody[at].chord.role(piece.melody[at].note.pitch) is none
    and piece.melody[at].chord == piece.melody[at - 1].chord
    and can_be_held(piece.rhythm, at)
}

pub spec fn keeps_holds(before: Piece, command: Command, now: Piece) -> Bool {
  every at: Size {
    now.holds.has(at) == match command {
      :hold(steps) => before.holds.has(at) or steps.has(at)
      :hold_passing => before.holds.has(at) or is_passing(before, at)
      :unhold(steps) => before.holds.has(at) and not steps.has(at)
      :clear => false
      else => before.holds.has(at)
    }
  }
}

pub spec fn keeps_forbidden(before: Piece, command: Command, now: Piece) -> Bool {
  :change(:forbid(intervals)) = command else return now.forbidden == before.forbidden
  every interval: Interval { now.forbidden.has(interval) == intervals.has(interval) }
}

// Whether the middle of one voice's range is lower than the middle of the other's.
spec fn is_lower(a: Voice, b: Voice) -> Bool {
  a.high.pitch - b.high.pitch < b.low.pitch - a.low.pitch
}

// Whether the voice has joined just above the first lower one, or last if there's none, and the
// others are as they were. The search for a lower one starts at part `first`.
spec fn joins_where_it_fits(before: [Voice], voice: Voice, first: Int, now: [Voice]) -> Bool {
  part = now.find_where(each => each.name == voice.name) else return false
  0 <= first <= part <= before.size
    and now == before[..part] + [voice] + before[part..]
    and (every above in first..part { not is_lower(before[above], voice) })
    and (part == before.size or is_lower(before[part], voice))
}

// A voice keeps its place among the others, its range and its leap until a command names it.
pub spec fn keeps_voices(before: Piece, command: Command, now: Piece, is_draft: Bool) -> Bool {
  match command {
    :change(:voice(voice)) => match before.voices.find_where(each => each.name == voice.name) {
      some(part) => now.voices == before.voices.with_item_at(part, voice)
      none => joins_where_it_fits(before.voices, voice, if is_draft { 0 } else { 1 }, now.voices)
    }
    :change(:drop(name)) => before.voices.find_where(each => each.name == name) is some(part)
      and now.voices == before.voices.without(part)
    else => now.voices == before.voices
  }
}

// Whether no voice has to sing under a lower one.
pub spec fn is_in_order(voices: [Voice]) -> Bool {
  every under in 0..voices.size {
    every over in 0..under { not is_lower(voices[over], voices[under]) }
  }
}

// Whether a parallel that was forbidden is now allowed.
pub spec fn lifts_a_parallel(before: Piece, now: Piece) -> Bool {
  any interval in before.forbidden { not now.forbidden.has(interval) }
}

// Whether a voice that's still singing has lost its limit on leaps.
pub spec fn lifts_a_leap(before: Piece, now: Piece) -> Bool {
  any voice in now.voices {
    voice.max_leap is none
      and any was in before.voices { was.name == voice.name and was.max_leap is not none }
  }
}

pub spec fn differs_only_in_key(a: Piece, b: Piece) -> Bool {
  a.voices == b.voices
    and a.melody == b.melody
    and a.rhythm == b.rhythm
    and a.meter == b.meter
    and a.verses == b.verses
    and a.forbidden == b.forbidden
    and identical(a.pins, b.pins)
    and identical(a.holds, b.holds)
}

spec fn has_voice(piece: Piece, name: Text) -> Bool { piece.voices.any(each => each.name == name) }

spec fn is_lower_voice(piece: Piece, name: Text) -> Bool {
  has_voice(piece, name) and piece.voices[0].name != name
}

// The limits here are README.md's, and are written out so that the code's can't drift from them.
spec fn is_valid_change(piece: Piece, change: Change) -> Bool {
  match change {
    :voice(voice) => voice.low.pitch <= voice.high.pitch
      and (has_voice(piece, voice.name) or piece.voices.size < 8)
    :drop(name) => has_voice(piece, name)
    :forbid(_) | :meter(_) | :verses(_) => true
  }
}

pub spec fn is_valid_phrase(piece: Piece, phrase: [Entry]) -> Bool {
  piece.melody.size + notes_in(phrase).size <= 1000
    and piece.rhythm.count(slot => slot.is_rest) + phrase.count(entry => entry.sung is none) <= 1000
    and not (piece.melody.is_empty() and notes_in(phrase).first() is some((_, none)))
}

pub spec fn is_valid_in_draft(piece: Piece, command: Command) -> Bool {
  match command {
    :change(change) => is_valid_change(piece, change)
    :melody(phrase) => is_valid_phrase(piece, phrase)
    :arrange => not piece.voices.is_empty() and not piece.melody.is_empty()
    :parts => not piece.melody.is_empty()
    :clear | :help | :quit => true
    :pin(_, _, _)
      | :unpin(_, _)
      | :hold(_)
      | :hold_passing
      | :unhold(_)
      | :key(_)
      | :agree
      | :finish => false
  }
}

// `is_arranged` says whether the piece can be sung to the end of its last verse.
pub spec fn is_valid_in_revision(piece: Piece, is_arranged: Bool, command: Command) -> Bool {
  match command {
    :change(:drop(name)) => is_lower_voice(piece, name)
    :change(change) => is_valid_change(piece, change)
    :pin(name, at, _) => is_lower_voice(piece, name) and at < piece.melody.size
    :unpin(name, at) =>
      is_lower_voice(piece, name) and at < piece.melody.size and piece.pins.has((name, at))
    :hold(steps) => every at in steps { can_be_held(piece.rhythm, at) }
    :unhold(steps) => every at in steps { piece.holds.has(at) }
    :parts | :finish => is_arranged
    :hold_passing | :key(_) | :arrange | :help | :quit => true
    :melody(_) | :clear | :agree => false
  }
}
