// Where one dialogue stands, and how each command moves it on.
import ./command { Command }
import ./piece { Piece }

pub type Session = drafting(Piece) | ended

pub fn new() -> Session { :drafting(Piece()) }

// Returns a new session, so a command that fails or is stopped leaves this one as it was.
pub fn Session.after(self, command: Command) -> Session {
  :drafting(piece) = self else return self
  var next = copy piece
  match command {
    :voice(voice) => next.declare(voice)
    :drop(name) => next.drop(name)
    :melody(phrase) => next.add_phrase(phrase)
    :clear => next.clear_melody()
    :help => {}
    :quit => return :ended
  }

  :drafting(next)
}
