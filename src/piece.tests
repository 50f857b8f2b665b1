// Dialogues about holds.
import ./samples { Dialogue, reply_to, two_voices }

const three_chords = "{two_voices}METER 2\nMELODY G4:C=3/2 A4:Am B4:G=3/2\nARRANGE\n"

test "a hold that can't be sung is kept, and makes the piece impossible" {
  var director = Dialogue(three_chords)
  possible = director.ask("HOLD 2")
  expect director.ask("HOLD 3") == """
             1   2    3
             C   Am   G
      (bar)  1   1    2
      s      G4  A4   B4
      a      C4  ~C4  ~.
    IMPOSSIBLE at chord 3 (G): every way from chord 2 has a move during a hold

    """
  expect director.ask("PARTS") == "ERR there are no parts to print while chord 3 can't be reached\n"
  expect director.ask("HOLD 3 2 3\nUNHOLD 3 3") == possible
}

test "a line with one bad hold holds nothing" {
  var director = Dialogue("VOICE s C4 G5\nVOICE a G3 C5 LEAP 2\nMELODY G4:C R=4 G4 A4:F")
  expect director.ask(each("HOLD 3", "UNHOLD 3")) == "ERR ARRANGE the piece first\n"
  before = director.ask("ARRANGE")
  for (line, why) in [
    ("HOLD 2", "chord 2 has no note just before it to hold"),
    ("HOLD 3 1", "chord 1 has no note just before it to hold"),
    ("HOLD 3 4", "the last chord is number 3"),
    ("UNHOLD 3", "chord 3 isn't held"),
    ("HOLD", "write HOLD chord-number ..."),
    ("HOLD 3 0", "write HOLD chord-number ..."),
    ("UNHOLD", "write UNHOLD chord-number ..."),
  ] {
    expect director.ask(line) == "ERR {why}\n"
  }

  expect director.ask("ARRANGE") == before
  expect director.ask("PARTS") == "  s: G4 R=4 G4 A4\n  a: E4 R=4 E4 F4\nOK parts\n"
}

test "a held note is printed once, and split only by a bar line" {
  expect reply_to("{three_chords}HOLD 2\nPARTS") == """
      s: G4=3/2 A4=1/2~ | A4=1/2 B4=3/2
      a: C4=2~ | C4=1/2 G3=3/2
    OK parts

    """
}

test "a held note is spelled as at its start, and may outlast any that can be typed" {
  var director = Dialogue("VOICE s C4 G5\nVOICE a G#3 A3\nMELODY B4:E=16 C5:Fm=4 C5\nARRANGE")
  expect director.ask("HOLD 2").contains("\n  a  G#3  ~Ab3  Ab3\n")
  expect director.ask("PARTS") == "  s: B4=16 C5=4 C5\n  a: G#3=20 Ab3\nOK parts\n"
}

test "a hold binds a voice that joins later, and survives a change of key" {
  var director = Dialogue("{three_chords}HOLD 2\nVOICE b F2 C4\nKEY +2")
  for line in ["HOLD 2", "UNHOLD 2", "METER 3", "PARTS"] {
    expect director.ask(line) == "ERR AGREE to the new key, or go back with ARRANGE\n"
  }

  expect director.ask("AGREE\nFINISH") == """
      s: A4=3/2 B4=1/2~ | B4=1/2 C#5=3/2
      a: F#4=2~ | F#4=1/2 E4=3/2
      b: D3=2~ | D3=1/2 A2=3/2
    OK finished

    """
}
