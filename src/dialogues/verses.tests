// Dialogues about how many verses there are, and how they're printed.
import /src/samples { Dialogue, chant, full_choir, two_voices }

test "there are 1 to 8 verses, which outlast CLEAR and don't count toward the limits" {
  var director = Dialogue("")
  expect director.ask("VERSES 1") == "OK 1 verse\n"
  expect director.ask("verses 8") == "OK 8 verses\n"
  for words in [" 0", " 9", " -2", " 3/2", " two", " 2 3", ""] {
    expect director.ask("VERSES{words}").starts_with("ERR ")
  }

  expect director.ask("VOICE s C4 G5\nMELODY{" C4:C R".repeat(1000)}")
    == "OK 1,000 notes, ending on C4:C\n"
  expect director.ask("CLEAR\nMELODY C4:C\nARRANGE\nFINISH")
    == "  s: C4 || C4 || C4 || C4 || C4 || C4 || C4 || C4\nOK finished\n"
}

test "each section's line has every verse, and the table and the draft's melody have one" {
  var director = Dialogue(two_voices + chant)
  expect director.ask("VERSES 3") == "OK 3 verses\n"
  expect director.ask("PARTS") == "  melody: E4 F4 G4=2\nOK parts\n"
  expect director.ask("ARRANGE") == """
         1   2   3
         C   F   C
      s  E4  F4  G4
      a  C4  A3  C4
    OK arranged

    """
  expect director.ask("FINISH") == """
      s: E4 F4 G4=2 || E4 F4 G4=2 || E4 F4 G4=2
      a: C4 A3 C4=2 || C4 A3 C4=2 || C4 A3 C4=2
    OK finished

    """
}

test "every verse has its own pickup, bar lines and holds" {
  var director = Dialogue("{full_choir}FORBID fifths octaves\nMETER 3 PICKUP 1")
  _ = director.ask("MELODY D4:G G4=2 B4=1/2 G4=1/2 B4:G7=2 A4 G4:C=2 E4 D4:G=2")
  one_verse = director.ask("ARRANGE\nHOLD 4\nHOLD passing")
  expect director.ask("VERSES 2") == one_verse
  expect director.ask("PARTS") == """
      soprano: D4 | G4=2 B4=1/2 G4=1/2 | B4=2 A4 | G4=2 E4 | D4=2 || D4 | G4=2 B4=1/2 G4=1/2 | B4=2 A4 | G4=2 E4 | D4=2
      alto: B3 | B3=2 B3 | B3=3 | C4=2 C4 | B3=2 || B3 | B3=2 B3 | B3=3 | C4=2 C4 | B3=2
      tenor: D3 | D3=2 D3 | F3=3 | E3=2 G3 | G3=2 || D3 | D3=2 D3 | F3=3 | E3=2 G3 | G3=2
      bass: G2 | G2=2 G2 | G2=3 | C3=2 C3 | G2=2 || G2 | G2=2 G2 | G2=3 | C3=2 C3 | G2=2
    OK parts

    """
}

test "a short last bar and a rest aren't joined to the next verse" {
  var director = Dialogue("{two_voices}METER 2\nMELODY R G4:C=2 E4 G4 R=1/2\nVERSES 2\nARRANGE")
  expect director.ask("HOLD 2").contains("\n  (bar)  1   2    3\n")
  expect director.ask("PARTS") == """
      s: R G4~ | G4 E4 | G4 R=1/2 || R G4~ | G4 E4 | G4 R=1/2
      a: R C4~ | C4=2 | C4 R=1/2 || R C4~ | C4=2 | C4 R=1/2
    OK parts

    """
}

test "the verses survive a change of key, and the chords keep their numbers" {
  var director = Dialogue("{two_voices}{chant}METER 2\nARRANGE\nVERSES 2\nPIN a 2 C4\nKEY +2")
  expect director.ask("VERSES 3") == "ERR AGREE to the new key, or go back with ARRANGE\n"
  expect director.ask("AGREE\nPIN a 4 D4") == "ERR the last chord is number 3\n"
  expect director.ask("HOLD 4") == "ERR the last chord is number 3\n"
  expect director.ask("PARTS")
    == "  s: F#4 G4 | A4=2 || F#4 G4 | A4=2\n  a: D4 D4 | D4=2 || D4 D4 | D4=2\nOK parts\n"
  expect director.ask("VERSES 1\nFINISH") == "  s: F#4 G4 | A4=2\n  a: D4 D4 | D4=2\nOK finished\n"
}

test "VERSES is kept while the piece is impossible" {
  var director = Dialogue("{two_voices}{chant}ARRANGE\nPIN a 2 B3")
  expect director.ask("VERSES 2")
    .ends_with("\nIMPOSSIBLE at chord 2 (F): the pin B3 in a isn't in the chord\n")
  expect director.ask("PARTS") == "ERR there are no parts to print while chord 2 can't be reached\n"
  expect director.ask("UNPIN a 2\nPARTS")
    == "  s: E4 F4 G4=2 || E4 F4 G4=2\n  a: C4 A3 C4=2 || C4 A3 C4=2\nOK parts\n"
}
