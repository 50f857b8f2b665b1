// Dialogues about what can be said at each stage, and what can never be.
import /src/samples { Dialogue, women_and_men }

test "a bad line is refused with its reason, and changes nothing" {
  var director = Dialogue("VOICE alto G3 C5")
  for (line, why) in [
    ("sing", "that isn't a command, and HELP lists them"),
    ("DROP", "write DROP name"),
    ("DROP tenor", "there's no voice called tenor"),
    ("VOICE alto C5 G3", "give the lowest note first"),
    ("VOICE alto G3 H5", "H5 isn't a note like C4, F#3 or Bb2"),
    ("VOICE alto: G3 C5", "a voice's name is up to 24 letters from a to z, digits and hyphens"),
    ("VOICE alto G3 \u{1b}[2J", "send plain text, in UTF-8"),
  ] {
    expect director.ask(line) == "ERR {why}\n"
  }

  expect director.ask("VOICE bass G2 C4") == "OK alto G3-C5, bass G2-C4\n"
}

test "HELP covers rhythm and verses" {
  var director = Dialogue("")
  help = director.ask("HELP")
  for topic in [
    "METER beats [PICKUP",
    " HOLD chord",
    "UNHOLD",
    "HOLD passing",
    "PARTS",
    "=1/2",
    "R=",
    "VERSES number",
    "||",
  ] {
    expect help.contains(topic)
  }
}

test "there's nothing to arrange without a voice and a melody" {
  var director = Dialogue("")
  expect director.ask("ARRANGE") == "ERR declare a VOICE first\n"
  _ = director.ask("VOICE all C4 C5")
  expect director.ask("ARRANGE") == "ERR submit a MELODY first\n"
  expect director.ask("FINISH") == "ERR ARRANGE the piece first\n"
}

test "a range can be changed during revision, but the melody can't" {
  var director = Dialogue(women_and_men + "ARRANGE")
  expect director.ask(each("MELODY C4", "CLEAR")) == "ERR the melody was settled by ARRANGE\n"
  expect director.ask("DROP women") == "ERR women has the melody\n"
  expect director.ask("VOICE men C3 C3").contains("men    C3  .   .\nIMPOSSIBLE at chord 2 (Bb)")
  expect director.ask("FINISH")
    == "ERR there are no parts to print while chord 2 can't be reached\n"
  expect director.ask("DROP men\nFINISH") == "  women: E4 F4 G4\nOK finished\n"
}
