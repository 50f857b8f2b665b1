// Pieces for the tests, which are written as a director would send them.
import ./command
import ./piece { Piece }
import ./session

pub const full_choir = """
  VOICE soprano C4 G5
  VOICE alto G3 C5
  VOICE tenor C3 G4
  VOICE bass F2 C4

  """

// The first two lines of the Old Hundredth.
pub const hymn = """
  MELODY G4:G G4:G F#4:D E4:Em D4:Bm G4:Em A4:D B4:G
  MELODY B4:G B4:G B4:G A4:D G4:Em C5:C B4:G A4:D

  """

pub fn piece(script: Str) -> Piece {
  var current = session.new()
  for line in script.lines() {
    current = current.after(command.parse(line)) catch e { panic("{line}: {e.message()}") }
  }

  match current {
    :drafting(drafted) => drafted
    :revising(arrangement) => arrangement.piece
    else => panic("the dialogue is over")
  }
}
