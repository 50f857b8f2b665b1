// Where one dialogue stands, and how each command moves it on.
import ./arrangement { Arrangement }
import ./command { Change, Command }
import ./piece { Piece }
import ./refusal { Refusal }

pub type Session =
  | drafting(Piece)
  // The melody is settled, and each change is arranged at once. A change that makes the piece
  // impossible is kept, since the director's next one may mend it.
  | revising(Arrangement)
  // A new key has been shown, but isn't in force unless the director agrees to it.
  | proposing(current: Arrangement, proposal: Arrangement)
  | finished(Arrangement)
  | abandoned

pub fn new() -> Session { :drafting(Piece()) }

pub fn Session.is_over(self) -> Bool { self is :finished(_) | :abandoned }

// Returns a new session, so a command that fails or is stopped leaves this one as it was.
pub fn Session.after(self, command: Command) -> Session {
  require not @is_over()

  match self {
    :drafting(piece) => draft(piece, command)
    :revising(current) => revise(current, command)
    :proposing(current, proposal) => decide(current, proposal, command)
    :finished(_) | :abandoned => panic("the dialogue is over")
  }
}

fn draft(piece: Piece, command: Command) -> Session {
  var next = copy piece
  match command {
    :change(change) => apply(edit next, change)
    :melody(phrase) => next.add_phrase(phrase)
    :clear => next.clear_melody()
    :arrange => return :revising(Arrangement(next))
    :pin(_, _, _) | :unpin(_, _) | :key(_) | :agree | :finish => fail Refusal.not_arranged
    :help => {}
    :quit => return :abandoned
  }

  :drafting(next)
}

fn revise(current: Arrangement, command: Command) -> Session {
  var next = copy current.piece
  match command {
    :change(:drop(name)) if name == next.voices[0].name => fail Refusal.has_the_melody(name)
    :change(change) => apply(edit next, change)
    :pin(name, at, pitch) => next.pin(name, at, pitch)
    :unpin(name, at) => next.unpin(name, at)
    :key(shift) => {
      next.change_key(shift)
      return :proposing(copy current, Arrangement(next))
    }
    :agree => fail Refusal.no_proposal
    :melody(_) | :clear => fail Refusal.melody_is_settled
    :arrange | :help => return :revising(copy current)
    :finish => {
      if current.first_unreachable() is some(at) { fail Refusal.unfinished(at + 1) }
      return :finished(copy current)
    }
    :quit => return :abandoned
  }

  :revising(Arrangement(next))
}

// Until the director has decided, it would be unclear which key a pin or the parts are meant for.
fn decide(current: Arrangement, proposal: Arrangement, command: Command) -> Session {
  match command {
    :agree => :revising(copy proposal)
    :help => :proposing(copy current, copy proposal)
    :arrange | :key(_) | :quit => revise(current, command)
    :change(_) | :melody(_) | :clear | :pin(_, _, _) | :unpin(_, _) | :finish =>
      fail Refusal.key_undecided
  }
}

fn apply(edit piece: Piece, change: Change) {
  match change {
    :voice(voice) => piece.declare(voice)
    :drop(name) => piece.drop(name)
    :forbid(intervals) => piece.forbid(intervals)
  }
}
