// Dialogues about submitting a melody, with its lengths and rests.
import /src/samples { Dialogue, reply_to, two_voices }

test "a melody is submitted a phrase at a time, and a bad phrase adds nothing" {
  var director = Dialogue("")
  expect director.ask("MELODY E4 D4:G") == "ERR the first note needs a chord, as in E4:C\n"
  expect director.ask("MELODY E4:C D4:G7") == "OK 2 notes, ending on D4:G7\n"
  expect director.ask("MELODY E4:C D4:Gx")
    == "ERR D4:Gx has no chord like C, F#m, Bb7 or G/B after its colon\n"
  expect director.ask("MELODY F4") == "OK 3 notes, ending on F4:G7\n"
  expect director.ask("MELODY{" C4".repeat(998)}") == "ERR a melody can have at most 1,000 notes\n"
  expect director.ask("MELODY{" C4".repeat(997)}") == "OK 1,000 notes, ending on C4:G7\n"
  expect director.ask("CLEAR") == "OK no melody\n"
}

test "rests alone aren't a melody, and don't give the first note a chord" {
  var director = Dialogue(two_voices)
  expect director.ask("MELODY R R=2") == "OK no melody\n"
  expect director.ask("ARRANGE") == "ERR submit a MELODY first\n"
  expect director.ask("MELODY R E4") == "ERR the first note needs a chord, as in E4:C\n"
}

test "a phrase with a bad length or rest adds nothing" {
  var director = Dialogue("MELODY C4:C=32/2")
  for phrase in [
    "D4 E4=0", "E4=17", "E4=33/2", "E4=1/5", "E4=1.5", "E4=", "E4=2:C", "R:C", "R R=0",
  ] {
    expect director.ask("MELODY {phrase}").starts_with("ERR ")
  }

  expect director.ask("MELODY{" R".repeat(1001)}").starts_with("ERR ")
  expect director.ask("PARTS") == "  melody: C4=16\nOK parts\n"
  expect director.ask("MELODY{" R D4".repeat(999)} R") == "OK 1,000 notes, ending on D4:C\n"
}

test "a refusal only speaks of lengths and rests to a director who used them" {
  var director = Dialogue("")
  expect director.ask("MELODY") == "ERR write MELODY note:chord ...\n"
  expect director.ask("MELODY r") == "ERR r isn't a note like C4, F#3 or Bb2\n"
  expect director.ask("MELODY R:C") == "ERR a rest has no chord\n"
  expect director.ask("MELODY E4:C=1/5").starts_with("ERR E4:C=1/5 needs a length like 2 or 3/2: ")
}

test "a piece may have 1,000 rests as well as 1,000 notes, and CLEAR empties both" {
  too_many = "ERR a melody can have at most 1,000 rests\n"
  var director = Dialogue(two_voices)
  expect director.ask("MELODY{" R".repeat(1001)}") == too_many
  expect director.ask("MELODY{" C4:C R".repeat(999)}") == "OK 999 notes, ending on C4:C\n"
  expect director.ask("MELODY R D4 R") == too_many
  expect director.ask("MELODY E4\nMELODY R") == "OK 1,000 notes, ending on E4:C\n"
  expect director.ask("MELODY R") == too_many
  expect director.ask("CLEAR\nMELODY E4:C R\nARRANGE\nFINISH")
    == "  s: E4 R\n  a: C4 R\nOK finished\n"
}

test "leaps and parallels are judged across a rest" {
  expect reply_to(
    "VOICE s C4 G5\nVOICE a G3 C5 LEAP 2\nMELODY G4:C R=4 G4 A4:F\nARRANGE\nPIN a 1 E4\nPIN a 2 C4"
  ).ends_with("\nIMPOSSIBLE at chord 2 (C): every way from chord 1 has too wide a leap\n")
  expect reply_to("VOICE s C4 G5\nVOICE b C3 D3\nFORBID fifths\nMELODY G4:C R A4:D\nARRANGE")
    .ends_with("\nIMPOSSIBLE at chord 2 (D): every way from chord 1 has a forbidden parallel\n")
}
