// Dialogues about rhythm and verses.
import ./samples { Dialogue, chant, full_choir, reply_to, two_voices }

test "every part has the melody's lengths and rests, in lowest terms" {
  var director = Dialogue(two_voices)
  expect director.ask("MELODY R=2/4 G4:C=4/2 R R=3/2") == "OK 1 note, ending on G4:C\n"
  expect director.ask("MELODY G4=4/4 A4:F=2/6 R") == "OK 3 notes, ending on A4:F\n"
  expect director.ask("ARRANGE") == reply_to("{two_voices}MELODY G4:C G4 A4:F\nARRANGE")
  expect director.ask("MELODY R") == "ERR the melody was settled by ARRANGE\n"
  expect director.ask("FINISH") == """
      s: R=1/2 G4=2 R R=3/2 G4 A4=1/3 R
      a: R=1/2 C4=2 R R=3/2 C4 F4=1/3 R
    OK finished

    """
}

test "rests alone aren't a melody, and don't give the first note a chord" {
  var director = Dialogue(two_voices)
  expect director.ask("MELODY R R=2") == "OK no melody\n"
  expect director.ask("ARRANGE") == "ERR submit a MELODY first\n"
  expect director.ask("MELODY R E4") == "ERR the first note needs a chord, as in E4:C\n"
}

test "leaps and parallels are judged across a rest" {
  expect reply_to(
    "VOICE s C4 G5\nVOICE a G3 C5 LEAP 2\nMELODY G4:C R=4 G4 A4:F\nARRANGE\nPIN a 1 E4\nPIN a 2 C4"
  ).ends_with("\nIMPOSSIBLE at chord 2 (C): every way from chord 1 has too wide a leap\n")
  expect reply_to("VOICE s C4 G5\nVOICE b C3 D3\nFORBID fifths\nMELODY G4:C R A4:D\nARRANGE")
    .ends_with("\nIMPOSSIBLE at chord 2 (D): every way from chord 1 has a forbidden parallel\n")
}

test "a piece may have 1,000 rests as well as 1,000 notes, and CLEAR empties both" {
  too_many = "ERR a melody can have at most 1,000 rests\n"
  var director = Dialogue(two_voices)
  expect director.ask("MELODY{" R".repeat(1001)}") == too_many
  expect director.ask("MELODY{" C4:C R".repeat(999)}") == "OK 999 notes, ending on C4:C\n"
  expect director.ask("MELODY R D4 R") == too_many
  expect director.ask("MELODY E4\nMELODY R") == "OK 1,000 notes, ending on E4:C\n"
  expect director.ask("MELODY R") == too_many
  expect director.ask("CLEAR\nMELODY E4:C R\nARRANGE\nFINISH")
    == "  s: E4 R\n  a: C4 R\nOK finished\n"
}

test "a refusal only speaks of lengths and rests to a director who used them" {
  var director = Dialogue("")
  expect director.ask("MELODY") == "ERR write MELODY note:chord ...\n"
  expect director.ask("MELODY r") == "ERR r isn't a note like C4, F#3 or Bb2\n"
  expect director.ask("MELODY R:C") == "ERR a rest has no chord\n"
  expect director.ask("MELODY E4:C=1/5").starts_with("ERR E4:C=1/5 needs a length like 2 or 3/2: ")
}

test "PARTS prints or refuses as FINISH would, and the dialogue goes on" {
  var director = Dialogue("{two_voices}MELODY G4:C=2 R A4:F\nARRANGE")
  lines = "  s: G4=2 R A4\n  a: C4=2 R F4\n"
  expect director.ask("PARTS") == "{lines}OK parts\n"
  expect director.ask("KEY 2\nPARTS") == "ERR AGREE to the new key, or go back with ARRANGE\n"
  expect director.ask("ARRANGE\nPIN a 2 B3\nPARTS")
    == "ERR there are no parts to print while chord 2 can't be reached\n"
  expect director.ask("UNPIN a 2\nFINISH") == "{lines}OK finished\n"
}

test "before ARRANGE, PARTS prints the melody alone, with or without voices" {
  var director = Dialogue(each("", two_voices))
  expect director.ask("MELODY R=1/2\nPARTS") == "ERR submit a MELODY first\n"
  expect director.ask("MELODY Cb4:G=3 B##8\nPARTS") == "  melody: R=1/2 Cb4=3 B##8\nOK parts\n"
}

test "a phrase with a bad length or rest adds nothing" {
  var director = Dialogue("MELODY C4:C=32/2")
  for phrase in [
    "D4 E4=0", "E4=17", "E4=33/2", "E4=1/5", "E4=1.5", "E4=", "E4=2:C", "R:C", "R R=0",
  ] {
    expect director.ask("MELODY {phrase}").starts_with("ERR ")
  }

  expect director.ask("MELODY{" R".repeat(1001)}").starts_with("ERR ")
  expect director.ask("PARTS") == "  melody: C4=16\nOK parts\n"
  expect director.ask("MELODY{" R D4".repeat(999)} R") == "OK 1,000 notes, ending on D4:C\n"
}

test "METER is answered as FORBID is, at each stage" {
  var director = Dialogue(two_voices)
  expect director.ask("METER 3 PICKUP 1") == "OK meter 3 pickup 1\n"
  expect director.ask("meter 12 Pickup 95/8") == "OK meter 12 pickup 95/8\n"
  expect director.ask("METER None") == "OK meter none\n"
  unbarred = director.ask("MELODY G4:C=1/2 G4=1/2 G4=5 R G4\nARRANGE")
  expect director.ask("METER 2 PICKUP 1") == """
             1   2   3   4
             C   C   C   C
      (bar)  0   0   1   4
      s      G4  G4  G4  G4
      a      C4  C4  C4  C4
    OK arranged

    """
  expect director.ask("KEY 2").contains("\n  (bar)  0   0   1   4\n")
  expect director.ask("METER 3") == "ERR AGREE to the new key, or go back with ARRANGE\n"
  expect director.ask("ARRANGE\nMETER none") == unbarred
}

test "a bar has 2 to 12 whole beats, and a pickup is shorter" {
  var director = Dialogue("MELODY C4:C=32/2")
  for words in ["1", "13", "3/4", "", "3 UP 1", "none PICKUP 1"] {
    expect director.ask("METER {words}").starts_with("ERR ")
  }

  for pickup in ["3", "0", "1/5", ""] {
    expect director.ask("METER 3 PICKUP {pickup}").starts_with("ERR ")
  }

  expect director.ask("PARTS") == "  melody: C4=16\nOK parts\n"
}

test "notes and rests are split at bar lines, and the meter outlasts CLEAR" {
  var director = Dialogue("")
  expect director.ask("METER 2 PICKUP 2/4") == "OK meter 2 pickup 1/2\n"
  expect director.ask("MELODY R=1/2") == "OK no melody\n"
  expect director.ask("PARTS") == "ERR submit a MELODY first\n"
  expect director.ask("MELODY E4:C=5 R=2 R D4=1/3 E4=2/6 F4=1/3 G4:G/B=4/4\nPARTS")
    == "  melody: R=1/2 | E4=2~ | E4=2~ | E4 R | R R | D4=1/3 E4=1/3 F4=1/3 G4\nOK parts\n"
  expect director.ask("METER none") == "OK meter none\n"
  expect director.ask("PARTS") == "  melody: R=1/2 E4=5 R=2 R D4=1/3 E4=1/3 F4=1/3 G4\nOK parts\n"
  expect director.ask("METER 2") == "OK meter 2\n"
  expect director.ask("CLEAR\nMELODY C4:C=3\nPARTS") == "  melody: C4=2~ | C4\nOK parts\n"
}

test "a bar line can leave a length that couldn't be typed" {
  expect reply_to("METER 2 PICKUP 1/8\nMELODY C4:C=1/3\nPARTS")
    == "  melody: C4=1/8~ | C4=5/24\nOK parts\n"
}

test "each section's line has every verse, and the table and the draft's melody have one" {
  var director = Dialogue(two_voices + chant)
  expect director.ask("VERSES 3") == "OK 3 verses\n"
  expect director.ask("PARTS") == "  melody: E4 F4 G4=2\nOK parts\n"
  expect director.ask("ARRANGE") == """
         1   2   3
         C   F   C
      s  E4  F4  G4
      a  C4  A3  C4
    OK arranged

    """
  expect director.ask("FINISH") == """
      s: E4 F4 G4=2 || E4 F4 G4=2 || E4 F4 G4=2
      a: C4 A3 C4=2 || C4 A3 C4=2 || C4 A3 C4=2
    OK finished

    """
}

test "every verse has its own pickup, bar lines and holds" {
  var director = Dialogue("{full_choir}FORBID fifths octaves\nMETER 3 PICKUP 1")
  _ = director.ask("MELODY D4:G G4=2 B4=1/2 G4=1/2 B4:G7=2 A4 G4:C=2 E4 D4:G=2")
  one_verse = director.ask("ARRANGE\nHOLD 4\nHOLD passing")
  expect director.ask("VERSES 2") == one_verse
  expect director.ask("PARTS") == """
      soprano: D4 | G4=2 B4=1/2 G4=1/2 | B4=2 A4 | G4=2 E4 | D4=2 || D4 | G4=2 B4=1/2 G4=1/2 | B4=2 A4 | G4=2 E4 | D4=2
      alto: B3 | B3=2 B3 | B3=3 | C4=2 C4 | B3=2 || B3 | B3=2 B3 | B3=3 | C4=2 C4 | B3=2
      tenor: D3 | D3=2 D3 | F3=3 | E3=2 G3 | G3=2 || D3 | D3=2 D3 | F3=3 | E3=2 G3 | G3=2
      bass: G2 | G2=2 G2 | G2=3 | C3=2 C3 | G2=2 || G2 | G2=2 G2 | G2=3 | C3=2 C3 | G2=2
    OK parts

    """
}

test "a short last bar and a rest aren't joined to the next verse" {
  var director = Dialogue("{two_voices}METER 2\nMELODY R G4:C=2 E4 G4 R=1/2\nVERSES 2\nARRANGE")
  expect director.ask("HOLD 2").contains("\n  (bar)  1   2    3\n")
  expect director.ask("PARTS") == """
      s: R G4~ | G4 E4 | G4 R=1/2 || R G4~ | G4 E4 | G4 R=1/2
      a: R C4~ | C4=2 | C4 R=1/2 || R C4~ | C4=2 | C4 R=1/2
    OK parts

    """
}

test "the verses survive a change of key, and the chords keep their numbers" {
  var director = Dialogue("{two_voices}{chant}METER 2\nARRANGE\nVERSES 2\nPIN a 2 C4\nKEY +2")
  expect director.ask("VERSES 3") == "ERR AGREE to the new key, or go back with ARRANGE\n"
  expect director.ask("AGREE\nPIN a 4 D4") == "ERR the last chord is number 3\n"
  expect director.ask("HOLD 4") == "ERR the last chord is number 3\n"
  expect director.ask("PARTS")
    == "  s: F#4 G4 | A4=2 || F#4 G4 | A4=2\n  a: D4 D4 | D4=2 || D4 D4 | D4=2\nOK parts\n"
  expect director.ask("VERSES 1\nFINISH") == "  s: F#4 G4 | A4=2\n  a: D4 D4 | D4=2\nOK finished\n"
}

test "VERSES is kept while the piece is impossible" {
  var director = Dialogue("{two_voices}{chant}ARRANGE\nPIN a 2 B3")
  expect director.ask("VERSES 2")
    .ends_with("\nIMPOSSIBLE at chord 2 (F): the pin B3 in a isn't in the chord\n")
  expect director.ask("PARTS") == "ERR there are no parts to print while chord 2 can't be reached\n"
  expect director.ask("UNPIN a 2\nPARTS")
    == "  s: E4 F4 G4=2 || E4 F4 G4=2\n  a: C4 A3 C4=2 || C4 A3 C4=2\nOK parts\n"
}

test "there are 1 to 8 verses, which outlast CLEAR and don't count toward the limits" {
  var director = Dialogue("")
  expect director.ask("VERSES 1") == "OK 1 verse\n"
  expect director.ask("verses 8") == "OK 8 verses\n"
  for words in [" 0", " 9", " -2", " 3/2", " two", " 2 3", ""] {
    expect director.ask("VERSES{words}").starts_with("ERR ")
  }

  expect director.ask("VOICE s C4 G5\nMELODY{" C4:C R".repeat(1000)}")
    == "OK 1,000 notes, ending on C4:C\n"
  expect director.ask("CLEAR\nMELODY C4:C\nARRANGE\nFINISH")
    == "  s: C4 || C4 || C4 || C4 || C4 || C4 || C4 || C4\nOK finished\n"
}
