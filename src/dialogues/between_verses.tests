// Dialogues about the move from the end of one verse into the next.
import /src/samples { Dialogue, reply_to, two_voices }

const climbers = "VOICE a C4 G5\nVOICE b C3 G3 LEAP 4\n"

// Left to itself, b climbs from C3 to G3, which is too far to leap back.
const climb = "{climbers}MELODY G4:C G4:Em B4:G\nARRANGE\n"

test "nobody leaps too far into the next verse" {
  var director = Dialogue(climb)
  one_verse = director.ask("PARTS")
  expect one_verse == "  a: G4 G4 B4\n  b: C3 E3 G3\nOK parts\n"
  expect director.ask("VERSES 2").ends_with("\n  b  E3  E3  G3\nOK arranged\n")
  expect director.ask("PARTS") == "  a: G4 G4 B4 || G4 G4 B4\n  b: E3 E3 G3 || E3 E3 G3\nOK parts\n"
  expect director.ask("VERSES 1\nPARTS") == one_verse
}

test "a pin at the start of the verse can change how it ends" {
  expect reply_to("{climb}VERSES 2\nPIN b 1 C3").ends_with("\n  b  C3*  E3  D3\nOK arranged\n")
}

test "a leap that's allowed between verses changes no note, however wide it is" {
  var director = Dialogue(climb)
  one_verse = director.ask("VOICE b C3 G3 LEAP 7")
  expect one_verse.contains("\n  b  C3  E3  G3\n")
  expect director.ask("VERSES 8") == one_verse
}

test "no forbidden parallel leads into the next verse, even across a rest" {
  var director = Dialogue("VOICE a C4 G5\nVOICE b A2 F3\nFORBID fifths")
  expect director.ask("MELODY G4:C F4:F A4:Dm{each("", " R=4")}\nARRANGE")
    .ends_with("\n  b  C3  A2  D3\nOK arranged\n")
  expect director.ask("VERSES 2").ends_with("\n  b  E3  A2  D3\nOK arranged\n")
  expect director.ask("PIN b 1 C3\nPIN b 3 D3").ends_with(
    "\nIMPOSSIBLE at chord 1 (C): every way from chord 3 into the next verse has a forbidden parallel\n"
  )
}

test "a verse that can't be repeated is shown whole, but has no parts until it's mended" {
  var director = Dialogue("{climb}PIN b 1 C3\nPIN b 3 G3")
  expect director.ask("VERSES 2") == """
         1    2   3
         C    Em  G
      a  G4   G4  B4
      b  C3*  E3  G3*
    IMPOSSIBLE at chord 1 (C): every way from chord 3 into the next verse has too wide a leap

    """
  expect director.ask(each("PARTS", "FINISH"))
    == "ERR there are no parts to print while chord 1 can't be reached\n"
  expect director.ask(each("VERSES 1", "UNPIN b 1", "VOICE b C3 G3 LEAP 7"))
    .ends_with("\nOK arranged\n")
}

test "the melody's own leap into the next verse counts" {
  expect reply_to("VOICE a C4 G5 LEAP 2\nMELODY C4:C D4 E4\nVERSES 2\nARRANGE").ends_with(
    "\nIMPOSSIBLE at chord 1 (C): every way from chord 3 into the next verse has too wide a leap\n"
  )
}

test "a chord in the first verse is named before the way into the second" {
  expect reply_to("VOICE a C4 G5 LEAP 2\nMELODY C4:C D4 G4\nVERSES 2\nARRANGE")
    .ends_with("\nIMPOSSIBLE at chord 3 (C): every way from chord 2 has too wide a leap\n")
}

test "METER keeps the notes and the verdict, whether or not the verse can be repeated" {
  var director = Dialogue("{climb}VERSES 2")
  before = director.ask(each("ARRANGE", "PIN b 1 C3\nPIN b 3 G3", "PIN b 2 C3"))
  expect director.ask("METER 2").contains("(bar)")
  expect director.ask("METER none") == before
}

test "a verse that needs other notes keeps a hold in its middle" {
  var director = Dialogue("{two_voices}VOICE b F2 C4 LEAP 5\nFORBID fifths octaves")
  expect director.ask("MELODY G4:C E4:Em E4 E4:Am\nARRANGE\nHOLD 3\nVERSES 2")
    .ends_with("\n  a  C4  B3  ~B3  C4\n  b  E3  G3  ~G3  A3\nOK arranged\n")
}

test "a verse that needs other notes can end in a hold" {
  var director = Dialogue("{climbers}MELODY G4:C G4:Em B4:G A4 G4\nARRANGE\nHOLD 4 5")
  expect director.ask("PARTS").contains("\n  b: C3 E3 G3=3\n")
  expect director.ask("VERSES 2\nPARTS").contains("\n  b: E3 E3 G3=3 || E3 E3 G3=3\n")
}

test "a verse gets the same notes on either side of 100 notes, where the shortcuts end" {
  repeats = each(98, 99)
  rest = " G3".repeat(repeats)
  var director = Dialogue("{climbers}MELODY G4:C G4:Em{" B4:G".repeat(repeats)}\nARRANGE")
  expect director.ask("PARTS").contains("\n  b: C3 E3{rest}\n")
  expect director.ask("VERSES 2\nPARTS").contains("\n  b: E3 E3{rest} || E3 E3{rest}\n")
}
