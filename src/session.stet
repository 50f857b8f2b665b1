// Where one dialogue stands, and how each command moves it on.
import ./arrangement { Arrangement }
import ./command { Change, Command }
import ./piece { Piece }
import ./refusal { Refusal }

pub type Session =
  | drafting(Piece)
  // The melody is settled, and each change is arranged at once. A change that makes the piece
  // impossible is kept, since the director's next one may mend it.
  | revising(Arrangement)
  | finished(Arrangement)
  | abandoned

pub fn new() -> Session { :drafting(Piece()) }

pub fn Session.is_over(self) -> Bool { self is :finished(_) | :abandoned }

// Returns a new session, so a command that fails or is stopped leaves this one as it was.
pub fn Session.after(self, command: Command) -> Session {
  require not @is_over()

  match self {
    :drafting(piece) => draft(piece, command)
    :revising(current) => revise(current, command)
    :finished(_) | :abandoned => panic("the dialogue is over")
  }
}

fn draft(piece: Piece, command: Command) -> Session {
  var next = copy piece
  match command {
    :change(change) => apply(edit next, change)
    :melody(phrase) => next.add_phrase(phrase)
    :clear => next.clear_melody()
    :arrange => return :revising(Arrangement(next))
    :pin(_, _, _) | :unpin(_, _) | :finish => fail Refusal.not_arranged
    :help => {}
    :quit => return :abandoned
  }

  :drafting(next)
}

fn revise(current: Arrangement, command: Command) -> Session {
  var next = copy current.piece
  match command {
    :change(:drop(name)) if name == next.voices[0].name => fail Refusal.has_the_melody(name)
    :change(change) => apply(edit next, change)
    :pin(name, at, pitch) => next.pin(name, at, pitch)
    :unpin(name, at) => next.unpin(name, at)
    :melody(_) | :clear => fail Refusal.melody_is_settled
    :arrange | :help => return :revising(copy current)
    :finish => {
      if current.first_unreachable() is some(at) { fail Refusal.unfinished(at + 1) }
      return :finished(copy current)
    }
    :quit => return :abandoned
  }

  :revising(Arrangement(next))
}

fn apply(edit piece: Piece, change: Change) {
  match change {
    :voice(voice) => piece.declare(voice)
    :drop(name) => piece.drop(name)
    :forbid(intervals) => piece.forbid(intervals)
  }
}
