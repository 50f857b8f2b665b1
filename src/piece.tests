// Dialogues about holds.
import ./samples { Dialogue, two_voices }

const three_chords = "{two_voices}METER 2\nMELODY G4:C=3/2 A4:Am B4:G=3/2\nARRANGE\n"

test "a hold that can't be sung is kept, and makes the piece impossible" {
  var director = Dialogue(three_chords)
  possible = director.ask("HOLD 2")
  expect director.ask("HOLD 3") == """
             1   2    3
             C   Am   G
      (bar)  1   1    2
      s      G4  A4   B4
      a      C4  ~C4  ~.
    IMPOSSIBLE at chord 3 (G): every way from chord 2 has a move during a hold

    """
  expect director.ask("PARTS") == "ERR there are no parts to print while chord 3 can't be reached\n"
  expect director.ask("HOLD 3 2 3\nUNHOLD 3 3") == possible
}

test "a line with one bad hold holds nothing" {
  var director = Dialogue("VOICE s C4 G5\nVOICE a G3 C5 LEAP 2\nMELODY G4:C R=4 G4 A4:F")
  expect director.ask(each("HOLD 3", "UNHOLD 3")) == "ERR ARRANGE the piece first\n"
  before = director.ask("ARRANGE")
  for (line, why) in [
    ("HOLD 2", "chord 2 has no note just before it to hold"),
    ("HOLD 3 1", "chord 1 has no note just before it to hold"),
    ("HOLD 3 4", "the last chord is number 3"),
    ("UNHOLD 3", "chord 3 isn't held"),
    ("HOLD", "write HOLD chord-number ..."),
    ("HOLD 3 0", "write HOLD chord-number ..."),
    ("UNHOLD", "write UNHOLD chord-number ..."),
  ] {
    expect director.ask(line) == "ERR {why}\n"
  }

  expect director.ask("ARRANGE") == before
  expect director.ask("PARTS") == "  s: G4 R=4 G4 A4\n  a: E4 R=4 E4 F4\nOK parts\n"
}
