// Dialogues about holds.
import /src/samples { Dialogue }

test "a hold is accepted before there's a lower part, and binds the first that joins" {
  var director = Dialogue("VOICE s C4 G5\nMELODY G4:C A4:Am")
  solo = director.ask("ARRANGE")
  expect director.ask("HOLD 2") == solo
  expect director.ask("VOICE a G3 C5\nPARTS") == "  s: G4 A4\n  a: C4=2\nOK parts\n"
}
