// What the server says. A reply is any number of indented lines, and then one that isn't indented.
import ./arrangement { Arrangement }
import ./command { Command, Verb }
import ./edits
import ./interval { Interval }
import ./obstacle
import ./piece { Piece, Voice }
import ./promises { is_complete }
import ./refusal { Refusal }
import ./score
import ./session { Session }

pub const greeting = "OK Harmony for Sunday's Singers. Who is singing? HELP lists the commands.\n"

pub fn refused(refusal: Refusal) -> Text { "ERR {refusal.message()}\n" }

// The reply to a command that has been carried out, and has turned `before` into `session`.
pub fn accepted(command: Command, before: Session, session: Session) -> Text {
  // The parts go out whole.
  claim if command is :finish and session is :finished(final) {
    result.starts_with(score.parts(final))
  }

  claim if command is :parts and session is :revising(current) {
    result.starts_with(score.parts(current))
  }

  if command is :help { return help() }
  match session {
    :drafting(piece) if command is :parts => score.melody(piece) + "OK parts\n"
    :drafting(piece) => now_allowed(before, piece) + "OK {summary(command, piece)}\n"
    :revising(current) if command is :parts => score.parts(current) + "OK parts\n"
    :revising(current) =>
      score.overview(current) + now_allowed(before, current.piece) + verdict(current)
    :proposing(proposal) => preview(proposal.tried)
    :finished(final) => score.parts(final) + "OK finished\n"
    :abandoned => "OK goodbye\n"
  }
}

// Warns of a rule that has been lifted. VOICE and FORBID replace what was said before, so it's easy
// to lift one by leaving it out.
fn now_allowed(before: Session, now: Piece) -> Text {
  match before {
    :drafting(piece) => lifted_leap(piece, now) + lifted_parallels(piece, now)
    :revising(current) => lifted_leap(current.piece, now) + lifted_parallels(current.piece, now)
    :proposing(_) | :finished(_) | :abandoned => ""
  }
}

fn lifted_leap(before: Piece, now: Piece) -> Text {
  claim if edits.lifts_a_leap(before, now) { result.starts_with("  Now allowed: any leap in ") }

  freed = now.voices.first_where(voice => {
    voice.max_leap is none
      and before.voices.any(was => was.name == voice.name and was.max_leap is not none)
  })

  if freed is some(voice) { "  Now allowed: any leap in {voice.name}\n" } else { "" }
}

fn lifted_parallels(before: Piece, now: Piece) -> Text {
  claim if edits.lifts_a_parallel(before, now) { result.starts_with("  Now allowed: parallel ") }

  lifted = before.forbidden.filter(interval => not now.forbidden.has(interval))
  if lifted.is_empty() { "" } else { "  Now allowed: {parallels_text(lifted)}\n" }
}

fn preview(tried: Arrangement) -> Text {
  question = "  Trying {tried.piece.key.text()}. AGREE adopts it, and ARRANGE goes back.\n"
  score.overview(tried) + question + verdict(tried)
}

fn verdict(arrangement: Arrangement) -> Text {
  // The chord that's named is the one after the last that any arrangement can reach.
  claim if is_complete(arrangement.piece, arrangement.voicings) {
    result == "OK arranged\n"
  } else if arrangement.voicings.size == arrangement.piece.melody.size {
    result.starts_with("IMPOSSIBLE at chord 1 (")
  } else {
    result.starts_with("IMPOSSIBLE at chord {arrangement.voicings.size + 1} (")
  }

  blockage = arrangement.blockage() else return "OK arranged\n"
  piece = arrangement.piece
  at = blockage.step()
  "IMPOSSIBLE at chord {at + 1} ({score.chord_text(piece, at)}): {obstacle.explain(piece, blockage)}\n"
}

const rhythm_help: List<Text> = [
  "A note in MELODY lasts one beat, unless it ends in a length, as in G4:G=2 or B4=1/2.",
  "A length is whole or over 2, 3, 4, 6 or 8, and at most 16. R or R=3/2 is a rest for everyone.",
  "HOLD passing holds wherever the melody is outside a chord that carries on with no rest.",
  "In the table, ~ comes before a held note. In the parts, | is a bar line, and ~ ties across it.",
]

const verses_help: List<Text> = [
  "The table shows one verse. The parts have them all, with || between, and they're all the same.",
  "There's no break between verses, so leaps and parallels count from the last chord to the first.",
]

fn help() -> Text {
  lines = Verb.all.map(verb => "{verb.form.pad_end(38)}{verb.purpose}") + rhythm_help + verses_help
  lines.map(line => "  {line}\n").join("") + "OK\n"
}

// Describes the part of a draft that the command changed.
fn summary(command: Command, piece: Piece) -> Text {
  match command {
    :melody(_) | :clear => melody_summary(piece)
    :change(:forbid(_)) => parallels_summary(piece)
    :change(:meter(_)) => "meter {piece.meter?.text() else "none"}"
    :change(:verses(_)) => piece.verses.with_noun("verse", "verses")
    else => choir_summary(piece)
  }
}

fn choir_summary(piece: Piece) -> Text {
  if piece.voices.is_empty() { "no voices" } else { piece.voices.map(voice_summary).join(", ") }
}

fn voice_summary(voice: Voice) -> Text {
  leap = if voice.max_leap is some(limit) { " leap {limit}" } else { "" }
  "{voice.name} {voice.low.text()}-{voice.high.text()}{leap}"
}

fn parallels_summary(piece: Piece) -> Text {
  if piece.forbidden.is_empty() { return "any parallels" }
  "no {parallels_text(piece.forbidden)}"
}

fn parallels_text(intervals: [Interval]) -> Text {
  "parallel {intervals.map(each => each.name).join(" or ")}"
}

fn melody_summary(piece: Piece) -> Text {
  last = piece.melody.last() else return "no melody"
  "{piece.melody.size.with_noun("note", "notes")}, ending on {last.note.text()}:{last.chord.text()}"
}
