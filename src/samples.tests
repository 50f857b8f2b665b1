// Pieces for the tests, which are written as a director would send them.
import ./command
import ./piece { Piece }
import ./reply
import ./session { Session }

pub const full_choir = """
  VOICE soprano C4 G5
  VOICE alto G3 C5
  VOICE tenor C3 G4
  VOICE bass F2 C4

  """

pub const two_voices = "VOICE s C4 G5\nVOICE a G3 C5\n"

pub const women_and_men = "VOICE women C4 G5\nVOICE men A2 C4\nMELODY E4:C F4:Bb G4:Eb\n"

pub const chant = "MELODY E4:C F4:F G4:C=2\n"

// The first two lines of the Old Hundredth.
pub const hymn = """
  MELODY G4:G G4:G F#4:D E4:Em D4:Bm G4:Em A4:D B4:G
  MELODY B4:G B4:G B4:G A4:D G4:Em C5:C B4:G A4:D

  """

pub fn piece(script: Str) -> Piece {
  var current = session.new()
  for line in script.lines() {
    current = current.after(command.parse(line)) catch e { panic("{line}: {e.message()}") }
  }

  match current {
    :drafting(drafted) => drafted
    :revising(arrangement) => arrangement.piece
    else => panic("the dialogue is over")
  }
}

// One director's dialogue, without the network.
pub type Dialogue { pub readonly current: Session }

// Every line of the opening has to be accepted.
pub fn Dialogue.new(opening: Str) -> Dialogue {
  var dialogue = Dialogue { current: session.new() }
  expect not dialogue.ask(opening).starts_with("ERR")
  dialogue
}

// Returns the reply to one line, which may be a refusal.
pub fn Dialogue.answer(edit self, line: Str) -> Text {
  @carry_out(line) catch refusal { reply.refused(refusal) }
}

fn Dialogue.carry_out(edit self, line: Str) -> Text {
  request = command.parse(line)
  before = replace(edit @current, @current.after(request))
  reply.accepted(request, before, @current)
}

// Returns the reply to the last line. Those before it have to be accepted.
pub fn Dialogue.ask(edit self, script: Str) -> Text {
  var last = ""
  for line in script.lines() {
    expect not last.starts_with("ERR")
    last = @answer(line)
  }

  last
}

// The same, in a dialogue of its own.
pub fn reply_to(script: Str) -> Text {
  var dialogue = Dialogue("")
  dialogue.ask(script)
}
