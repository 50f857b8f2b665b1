// What the server says. A reply is any number of indented lines, and then one that isn't indented.
import ./arrangement { Arrangement }
import ./command { Command, Verb }
import ./piece { Piece }
import ./refusal { Refusal }
import ./score
import ./session { Session }

pub const greeting = "OK Harmony for Sunday's Singers. Who is singing? HELP lists the commands.\n"

pub fn refused(refusal: Refusal) -> Text { "ERR {refusal.message()}\n" }

// The reply to a command that has been carried out, and has left the session as it's given.
pub fn accepted(command: Command, session: Session) -> Text {
  if command is :help { return help() }
  match session {
    :drafting(piece) if command is :melody(_) | :clear => "OK {melody_summary(piece)}\n"
    :drafting(piece) => "OK {choir_summary(piece)}\n"
    :revising(current) => score.overview(current) + verdict(current)
    :finished(final) => score.parts(final) + "OK finished\n"
    :abandoned => "OK goodbye\n"
  }
}

fn verdict(arrangement: Arrangement) -> Text {
  at = arrangement.first_unreachable() else return "OK arranged\n"
  "IMPOSSIBLE at chord {at + 1} ({arrangement.piece.melody[at].chord.text()})\n"
}

fn help() -> Text {
  Verb.all.map(verb => "  {verb.form.pad_end(30)}{verb.purpose}\n").join("") + "OK\n"
}

fn choir_summary(piece: Piece) -> Text {
  voices = piece.voices.map(voice => "{voice.name} {voice.low.text()}-{voice.high.text()}")
  if voices.is_empty() { "no voices" } else { voices.join(", ") }
}

fn melody_summary(piece: Piece) -> Text {
  last = piece.melody.last() else return "no melody"
  "{piece.melody.size.with_noun("note", "notes")}, ending on {last.note.text()}:{last.chord.text()}"
}
