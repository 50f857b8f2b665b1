// Dialogues about meters, and the bars that they make.
import /src/samples { Dialogue, reply_to, two_voices }

test "METER is answered as FORBID is, at each stage" {
  var director = Dialogue(two_voices)
  expect director.ask("METER 3 PICKUP 1") == "OK meter 3 pickup 1\n"
  expect director.ask("meter 12 Pickup 95/8") == "OK meter 12 pickup 95/8\n"
  expect director.ask("METER None") == "OK meter none\n"
  unbarred = director.ask("MELODY G4:C=1/2 G4=1/2 G4=5 R G4\nARRANGE")
  expect director.ask("METER 2 PICKUP 1") == """
             1   2   3   4
             C   C   C   C
      (bar)  0   0   1   4
      s      G4  G4  G4  G4
      a      C4  C4  C4  C4
    OK arranged

    """
  expect director.ask("KEY 2").contains("\n  (bar)  0   0   1   4\n")
  expect director.ask("METER 3") == "ERR AGREE to the new key, or go back with ARRANGE\n"
  expect director.ask("ARRANGE\nMETER none") == unbarred
}

test "a bar has 2 to 12 whole beats, and a pickup is shorter" {
  var director = Dialogue("MELODY C4:C=32/2")
  for words in ["1", "13", "3/4", "", "3 UP 1", "none PICKUP 1"] {
    expect director.ask("METER {words}").starts_with("ERR ")
  }

  for pickup in ["3", "0", "1/5", ""] {
    expect director.ask("METER 3 PICKUP {pickup}").starts_with("ERR ")
  }

  expect director.ask("PARTS") == "  melody: C4=16\nOK parts\n"
}

test "notes and rests are split at bar lines, and the meter outlasts CLEAR" {
  var director = Dialogue("")
  expect director.ask("METER 2 PICKUP 2/4") == "OK meter 2 pickup 1/2\n"
  expect director.ask("MELODY R=1/2") == "OK no melody\n"
  expect director.ask("PARTS") == "ERR submit a MELODY first\n"
  expect director.ask("MELODY E4:C=5 R=2 R D4=1/3 E4=2/6 F4=1/3 G4:G/B=4/4\nPARTS")
    == "  melody: R=1/2 | E4=2~ | E4=2~ | E4 R | R R | D4=1/3 E4=1/3 F4=1/3 G4\nOK parts\n"
  expect director.ask("METER none") == "OK meter none\n"
  expect director.ask("PARTS") == "  melody: R=1/2 E4=5 R=2 R D4=1/3 E4=1/3 F4=1/3 G4\nOK parts\n"
  expect director.ask("METER 2") == "OK meter 2\n"
  expect director.ask("CLEAR\nMELODY C4:C=3\nPARTS") == "  melody: C4=2~ | C4\nOK parts\n"
}

test "a bar line can leave a length that couldn't be typed" {
  expect reply_to("METER 2 PICKUP 1/8\nMELODY C4:C=1/3\nPARTS")
    == "  melody: C4=1/8~ | C4=5/24\nOK parts\n"
}

test "a pickup that isn't a length is refused as the pickup" {
  expect reply_to("METER 3 PICKUP 1/5")
    == "ERR the pickup needs a length like 2 or 3/2: above 0, at most 16, and whole or over 2, 3, 4, 6 or 8\n"
}

test "METER keeps the reason that a piece is impossible" {
  var director = Dialogue("{two_voices}MELODY A4:Am G#4:E A4:Am\nARRANGE")
  for (pin, meter, why) in [
    ("PIN a 2 Db4", "METER 2", "the pin C#4 in a isn't in the chord"),
    ("PIN a 2 B4", "METER 3", "the parts would have to cross"),
  ] {
    expect director.ask(pin).ends_with("\nIMPOSSIBLE at chord 2 (E): {why}\n")
    expect director.ask(meter).ends_with("\nIMPOSSIBLE at chord 2 (E): {why}\n")
  }
}
