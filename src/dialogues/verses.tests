// Dialogues about verses, and the move from the end of one into the next.
import /src/samples { Dialogue, two_voices }

// Left to itself under G4:C G4:Em B4:G, b climbs from C3 to G3, which is too far to leap back.
const climbers = "VOICE a C4 G5\nVOICE b C3 G3 LEAP 4\n"

test "a verse that needs other notes keeps a hold in its middle" {
  var director = Dialogue("{two_voices}VOICE b F2 C4 LEAP 5\nFORBID fifths octaves")
  expect director.ask("MELODY G4:C E4:Em E4 E4:Am\nARRANGE\nHOLD 3\nVERSES 2")
    .ends_with("\n  a  C4  B3  ~B3  C4\n  b  E3  G3  ~G3  A3\nOK arranged\n")
}

test "a verse that needs other notes can end in a hold" {
  var director = Dialogue("{climbers}MELODY G4:C G4:Em B4:G A4 G4\nARRANGE\nHOLD 4 5")
  expect director.ask("PARTS").contains("\n  b: C3 E3 G3=3\n")
  expect director.ask("VERSES 2\nPARTS").contains("\n  b: E3 E3 G3=3 || E3 E3 G3=3\n")
}

test "a verse gets the same notes on either side of 100 notes, where the shortcuts end" {
  repeats = each(98, 99)
  rest = " G3".repeat(repeats)
  var director = Dialogue("{climbers}MELODY G4:C G4:Em{" B4:G".repeat(repeats)}\nARRANGE")
  expect director.ask("PARTS").contains("\n  b: C3 E3{rest}\n")
  expect director.ask("VERSES 2\nPARTS").contains("\n  b: E3 E3{rest} || E3 E3{rest}\n")
}
