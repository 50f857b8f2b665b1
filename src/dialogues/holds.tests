// Dialogues about holds.
import /src/samples { Dialogue, full_choir, reply_to, two_voices }

const three_chords = "{two_voices}METER 2\nMELODY G4:C=3/2 A4:Am B4:G=3/2\nARRANGE\n"

test "a hold that can't be sung is kept, and makes the piece impossible" {
  var director = Dialogue(three_chords)
  possible = director.ask("HOLD 2")
  expect director.ask("HOLD 3") == """
             1   2    3
             C   Am   G
      (bar)  1   1    2
      s      G4  A4   B4
      a      C4  ~C4  ~.
    IMPOSSIBLE at chord 3 (G): every way from chord 2 has a move during a hold

    """
  expect director.ask("PARTS") == "ERR there are no parts to print while chord 3 can't be reached\n"
  expect director.ask("HOLD 3 2 3\nUNHOLD 3 3") == possible
}

test "a line with one bad hold holds nothing" {
  var director = Dialogue("VOICE s C4 G5\nVOICE a G3 C5 LEAP 2\nMELODY G4:C R=4 G4 A4:F")
  expect director.ask(each("HOLD 3", "HOLD passing", "UNHOLD 3")) == "ERR ARRANGE the piece first\n"
  before = director.ask("ARRANGE")
  for (line, why) in [
    ("HOLD 2", "chord 2 has no note just before it to hold"),
    ("HOLD 3 1", "chord 1 has no note just before it to hold"),
    ("HOLD 3 4", "the last chord is number 3"),
    ("UNHOLD 3", "chord 3 isn't held"),
    ("HOLD", "write HOLD chord-number ..."),
    ("HOLD 3 0", "write HOLD chord-number ..."),
    ("HOLD passing 3", "write HOLD chord-number ..."),
    ("UNHOLD passing", "write UNHOLD chord-number ..."),
    ("UNHOLD", "write UNHOLD chord-number ..."),
  ] {
    expect director.ask(line) == "ERR {why}\n"
  }

  expect director.ask("ARRANGE") == before
  expect director.ask("HOLD passing") == before and before.ends_with("\nOK arranged\n")
  expect director.ask("PARTS") == "  s: G4 R=4 G4 A4\n  a: E4 R=4 E4 F4\nOK parts\n"
}

test "a held note is printed once, and split only by a bar line" {
  expect reply_to("{three_chords}HOLD 2\nPARTS") == """
      s: G4=3/2 A4=1/2~ | A4=1/2 B4=3/2
      a: C4=2~ | C4=1/2 G3=3/2
    OK parts

    """
}

test "a held note is spelled as at its start, and may outlast any that can be typed" {
  var director = Dialogue("VOICE s C4 G5\nVOICE a G#3 A3\nMELODY B4:E=16 C5:Fm=4 C5\nARRANGE")
  expect director.ask("HOLD 2").contains("\n  a  G#3  ~Ab3  Ab3\n")
  expect director.ask("PARTS") == "  s: B4=16 C5=4 C5\n  a: G#3=20 Ab3\nOK parts\n"
}

test "a hold binds a voice that joins later, and survives a change of key" {
  var director = Dialogue("{three_chords}HOLD 2\nVOICE b F2 C4\nKEY +2")
  for line in ["HOLD 2", "HOLD passing", "UNHOLD 2", "METER 3", "PARTS"] {
    expect director.ask(line) == "ERR AGREE to the new key, or go back with ARRANGE\n"
  }

  expect director.ask("AGREE\nFINISH") == """
      s: A4=3/2 B4=1/2~ | B4=1/2 C#5=3/2
      a: F#4=2~ | F#4=1/2 E4=3/2
      b: D3=2~ | D3=1/2 A2=3/2
    OK finished

    """
}

test "HOLD passing adds to the holds that were given by number" {
  var director = Dialogue("{full_choir}FORBID fifths octaves")
  expect director.ask("METER 3 PICKUP 1") == "OK meter 3 pickup 1\n"
  expect director.ask("MELODY D4:G G4=2 B4=1/2 G4=1/2 B4:G7=2 A4 G4:C=2 E4 D4:G=2 R")
    == "OK 9 notes, ending on D4:G\n"
  expect director.ask("ARRANGE\nHOLD 4\nHOLD passing") == """
               1   2   3   4    5   6    7   8   9
               G   G   G   G    G7  G7   C   C   G
      (bar)    0   1   1   1    2   2    3   3   4
      soprano  D4  G4  B4  G4   B4  A4   G4  E4  D4
      alto     B3  B3  B3  ~B3  B3  ~B3  C4  C4  B3
      tenor    D3  D3  D3  ~D3  F3  ~F3  E3  G3  G3
      bass     G2  G2  G2  ~G2  G2  ~G2  C3  C3  G2
    OK arranged

    """

  lines = """
      soprano: D4 | G4=2 B4=1/2 G4=1/2 | B4=2 A4 | G4=2 E4 | D4=2 R
      alto: B3 | B3=2 B3 | B3=3 | C4=2 C4 | B3=2 R
      tenor: D3 | D3=2 D3 | F3=3 | E3=2 G3 | G3=2 R
      bass: G2 | G2=2 G2 | G2=3 | C3=2 C3 | G2=2 R

    """
  expect director.ask("PARTS") == "{lines}OK parts\n"
  expect director.ask("FINISH") == "{lines}OK finished\n"
}

test "the lower parts keep still under the Ode to Joy's passing notes" {
  var director = Dialogue("{full_choir}FORBID fifths octaves")
  _ = director.ask("MELODY B4:G B4 C5 D5 D5:D7 C5 B4 A4 G4:G G4 A4 B4 B4:D=3/2 A4=1/2 A4=2")
  expect director.ask("ARRANGE\nMETER 4\nHOLD passing\nFINISH") == """
      soprano: B4 B4 C5 D5 | D5 C5 B4 A4 | G4 G4 A4 B4 | B4=3/2 A4=1/2 A4=2
      alto: D4 D4=2 D4 | F#4 F#4=2 F#4 | D4 D4=2 D4 | F#4=3/2 F#4=1/2 F#4=2
      tenor: B3 B3=2 B3 | C4 C4=2 C4 | B3 B3=2 B3 | A3=3/2 A3=1/2 A3=2
      bass: G3 G3=2 G3 | D3 D3=2 D3 | G3 G3=2 G3 | D3=3/2 D3=1/2 D3=2
    OK finished

    """
}

test "a held note can't cross the melody or leave a pin" {
  var director = Dialogue("{two_voices}MELODY G4:C F4 D4 E4\nARRANGE\nPIN a 1 E4")
  expect director.ask("HOLD passing")
    .ends_with("\nIMPOSSIBLE at chord 3 (C): every way from chord 2 has a move during a hold\n")
  expect director.ask("UNHOLD 3").ends_with("\nOK arranged\n")
  expect director.ask("PARTS") == "  s: G4 F4 D4 E4\n  a: E4=2 C4 C4\nOK parts\n"
  expect director.ask("PIN a 2 C4").contains("\n  a  E4*  ~C4*  .   .\nIMPOSSIBLE at chord 2 (C): ")
  expect director.ask("UNPIN a 1").ends_with("\nOK arranged\n")
  expect director.ask("FINISH").ends_with("\n  a: C4=2 C4 C4\nOK finished\n")
}

fn passing_chords(melody: Str) -> List<Int> {
  piece = samples.piece("VOICE s C4 G5\nMELODY {melody}\nARRANGE\nKEY 1\nAGREE\nHold Passing")
  piece.holds.map(at => at + 1).sorted()
}

test passing_chords {
  "D4:C F4 A4:C G4"       => [2, 3]
  "E4:C R F4 D4"          => [3]
  "E4:C F4:C/E D4:C7"     => []
  "F#4:F# G#4:Gb"         => []
  "E4:C/D D4 Fb4 B#4 E#4" => [5]
}

test "a hold is accepted before there's a lower part, and binds the first that joins" {
  var director = Dialogue("VOICE s C4 G5\nMELODY G4:C A4:Am")
  solo = director.ask("ARRANGE")
  expect director.ask("HOLD 2") == solo
  expect director.ask("VOICE a G3 C5\nPARTS") == "  s: G4 A4\n  a: C4=2\nOK parts\n"
}
