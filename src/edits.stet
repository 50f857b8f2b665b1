// What each command does to what the director has told us, in terms for the claims to use.
// Each rule names the commands that may touch its part of the piece. Any other command, including
// one that's added later, has to leave that part alone.
import ./chord { Chord }
import ./command { Command }
import ./interval { Interval }
import ./note { Note }
import ./piece { Piece, Step }

// Whether the melody has grown by just this phrase. A note with no chord keeps the one before.
pub spec fn is_continued(before: [Step], phrase: [(Note, Chord?)], now: [Step]) -> Bool {
  now.size == before.size + phrase.size
    and now[..before.size] == before
    and every at in before.size..now.size {
      now[at].note == phrase[at - before.size].0 and match phrase[at - before.size].1 {
        some(named) => now[at].chord == named
        none => at > 0 and now[at].chord == now[at - 1].chord
      }
    }
}

pub spec fn keeps_melody(before: Piece, command: Command, now: Piece) -> Bool {
  match command {
    :melody(phrase) => is_continued(before.melody, phrase, now.melody)
    :clear => now.melody.is_empty()
    else => now.melody == before.melody
  }
}

pub spec fn keeps_key(before: Piece, command: Command, now: Piece) -> Bool {
  command is :agree or now.key == before.key
}

// Whether the command asks to replace or remove the pin at this place.
pub spec fn lifts_pin(command: Command, name: Text, at: Size) -> Bool {
  match command {
    :pin(named, step, _) | :unpin(named, step) => named == name and step == at
    :change(:drop(named)) => named == name
    else => false
  }
}

// Pins are kept in the submitted key, and a director gives them in the agreed one.
pub spec fn keeps_pins(before: Piece, command: Command, now: Piece) -> Bool {
  every name: Text, at: Size {
    if not lifts_pin(command, name, at) {
      now.pins.get((name, at)) == before.pins.get((name, at))
    } else if command is :pin(_, _, pitch) {
      now.pins.get((name, at)) is some(pinned) and pinned + before.key.shift == pitch
    } else {
      not now.pins.has((name, at))
    }
  }
}

pub spec fn keeps_forbidden(before: Piece, command: Command, now: Piece) -> Bool {
  :change(:forbid(intervals)) = command else return now.forbidden == before.forbidden
  every interval: Interval { now.forbidden.has(interval) == intervals.has(interval) }
}

// A voice keeps its place, its range and its leap until a command names it.
pub spec fn keeps_voices(before: Piece, command: Command, now: Piece) -> Bool {
  match command {
    :change(:voice(voice)) => match before.voices.find_where(each => each.name == voice.name) {
      some(part) => now.voices == before.voices.with_item_at(part, voice)
      none => now.voices == before.voices + [voice]
    }
    :change(:drop(name)) => before.voices.find_where(each => each.name == name) is some(part)
      and now.voices == before.voices.without(part)
    else => now.voices == before.voices
  }
}

pub spec fn differs_only_in_key(a: Piece, b: Piece) -> Bool {
  a.voices == b.voices
    and a.melody == b.melody
    and a.forbidden == b.forbidden
    and identical(a.pins, b.pins)
}
