// Where one dialogue stands, and how each command moves it on.
import ./arrangement { Arrangement }
import ./command { Change, Command }
import ./piece { Piece }
import ./refusal { Refusal }

pub type Session =
  | drafting(Piece)
  // The melody is settled, and each change is arranged at once. A change that makes the piece
  // impossible is kept, since the director's next one may mend it.
  | revising(Arrangement)
  | finished(Arrangement)
  | abandoned

pub fn new() -> Session { :drafting(Piece()) }

pub fn Session.is_over(self) -> Bool { self is :finished(_) | :abandoned }

// Returns a new session, so a command that fails or is stopped leaves this one as it was.
pub fn Session.after(self, command: Command) -> Session {
  require not @is_over()

  match self {
    :drafting(piece) => draft(piece, command)
    :revising(current) => revise(current, command)
    :finished(_) | :abandoned => panic("the dialogue is over")
  }
}

fn draft(piece: Piece, command: Command) -> Session {
  var next = copy piece
  match command {
    :change(change) => apply(edit next, change)
    :melody(phrase) => next.add_phrase(phrase)
    :clear => next.clear_melody()
    :arrange => return :revising(Arrangement(next))
    :finish => fail Refusal.not_arranged
    :help => {}
    :quit => return :abandoned
  }

  :drafting(next)
}

fn revise(current: Arrangement, command: Command) -> Session {
  match command {
    :change(change) => {
      if change is :drop(name) and name == current.piece.voices[0].name {
        fail Refusal.has_the_melody(name)
      }

      var next = copy current.piece
      apply(edit next, change)
      :revising(Arrangement(next))
    }
    :melody(_) | :clear => fail Refusal.melody_is_settled
    :arrange | :help => :revising(copy current)
    :finish => {
      if current.first_unreachable() is some(at) { fail Refusal.unfinished(at + 1) }
      :finished(copy current)
    }
    :quit => :abandoned
  }
}

fn apply(edit piece: Piece, change: Change) {
  match change {
    :voice(voice) => piece.declare(voice)
    :drop(name) => piece.drop(name)
    :forbid(intervals) => piece.forbid(intervals)
  }
}
