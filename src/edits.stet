// What each command does to what the director has told us, in terms for the claims to use.
// Each rule names the commands that may touch its part of the piece. Any other command, including
// one that's added later, has to leave that part alone.
import ./chord { Chord }
import ./command { Command }
import ./note { Note }
import ./piece { Piece, Step }

// Whether the melody has grown by just this phrase. A note with no chord keeps the one before.
spec fn is_continued(before: [Step], phrase: [(Note, Chord?)], now: [Step]) -> Bool {
  now.size == before.size + phrase.size
    and now[..before.size] == before
    and every at in before.size..now.size {
      now[at].note == phrase[at - before.size].0 and match phrase[at - before.size].1 {
        some(named) => now[at].chord == named
        none => at > 0 and now[at].chord == now[at - 1].chord
      }
    }
}

pub spec fn keeps_melody(before: Piece, command: Command, now: Piece) -> Bool {
  match command {
    :melody(phrase) => is_continued(before.melody, phrase, now.melody)
    :clear => now.melody.is_empty()
    else => now.melody == before.melody
  }
}

pub spec fn keeps_key(before: Piece, command: Command, now: Piece) -> Bool {
  command is :agree or now.key == before.key
}
